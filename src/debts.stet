// Works out who owes whom. No balance is saved, only the credits that it adds up.
import time { Date }
import ./rows { Credit, DaysGiven, Swap, Visit }
import ./state { State }

// Returns how many of an agreed swap's days would have been given, if it were canceled today.
pub fn days_given(agreed: Swap, today: Date, is_by_guest: fn(Visit) -> Bool) -> DaysGiven {
  at_partner = is_given(agreed.at_partner(), today, is_by_guest)
  at_proposer = agreed.at_proposer() is some(visit) and is_given(visit, today, is_by_guest)
  if at_partner and at_proposer { 2 } else if at_partner or at_proposer { 1 } else { 0 }
}

// A host who is canceled on that morning has already taken the day off.
fn is_given(visit: Visit, today: Date, is_by_guest: fn(Visit) -> Bool) -> Bool {
  visit.day < today or (visit.day == today and is_by_guest(visit))
}

// What canceling comes to: the days that count as given, and then how many days the other household
// owes us.
pub data Outcome { given: List<Date>, balance: Int }

pub fn if_canceled(db: State, agreed: Swap, us: Str, today: Date) -> Outcome {
  given = days_given(agreed, today, visit => visit.guest == us)
  ended = Swap { ..agreed, status: :ended(:canceled(by: us, message: "")), days_given: given }
  them = agreed.other_than(us)
  added = ended.credit().map(credit => worth(credit, us, them)) else 0
  Outcome { given: ended.given_days(), balance: balance(db, us, them, today) + added }
}

// Returns those to this household and those from it, even if their day is still ahead.
fn credits_of(db: State, household_id: Str) -> List<Credit> {
  db.credits.all_with_key(it => it.household, household_id).values()
    + db.let_offs.all_with_key(it => it.household, household_id).values()
}

// Returns the credits that count in each of our balances, by the other household's id.
pub fn by_household(db: State, us: Str, today: Date) -> Map<Text, List<Credit>> {
  var found = Map<Text, List<Credit>>()
  for credit in credits_of(db, us) {
    if credit.is_ahead(today) { continue }
    found.get_or_insert(credit.other_than(us), []).push(credit)
  }

  found
}

// Returns how many days each of those households owes us.
pub fn balances(db: State, us: Str, today: Date) -> Map<Text, Int> {
  var days = Map<Text, Int>()
  for them, credits in by_household(db, us, today) {
    days[them] = credits.sum(credit => worth(credit, us, them))
  }

  days
}

// Returns how many days they owe us, which is negative if we owe them.
pub fn balance(db: State, us: Str, them: Str, today: Date) -> Int {
  credits_of(db, us).sum(credit => if credit.is_ahead(today) { 0 } else { worth(credit, us, them) })
}

// Returns what this credit adds to the days that they owe us.
pub fn worth(credit: Credit, us: Str, them: Str) -> Int {
  if credit.to == us and credit.from == them { return 1 }
  if credit.to == them and credit.from == us { -1 } else { 0 }
}

// ## The limit of two

const max_total = 2

// The days that a household owes each one that's still in the swap, as if the single days that are
// booked for its own children had been given. They're negative where it's owed.
pub type Owing { days: Map<Text, Int> }

pub fn Owing.new(db: State, us: Str, today: Date) -> Owing {
  var days = Map<Text, Int>()
  for credit in credits_of(db, us) {
    them = credit.other_than(us)
    if credit.to == us and credit.is_ahead(today) { continue }
    if db.households.get(them)?.standing != :admitted { continue }
    days.get_or_insert(them, 0) -= worth(credit, us, them)
  }

  Owing { days }
}

pub fn Owing.total(self) -> Int { @days.values().sum(it => max(0, it)) }

pub fn Owing.is_at_limit(self) -> Bool { @total() >= max_total }

// Asking a household for a day that it owes doesn't raise the total.
pub fn Owing.may_ask(self, host: Str) -> Bool { (@days.get(host) else 0) < 0 or not @is_at_limit() }
