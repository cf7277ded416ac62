// Works out who owes whom. No balance is saved, only the credits that it adds up.
import time { Date }
import server/store
import ./harms
import ./rows { Credit, DaysGiven, Repeats, Swap, Visit }
import ./state { CreditIndexes, State }

type Credits = store.Table<Text, Credit, store.InMemory, CreditIndexes>

// Returns how many of an agreed swap's days would have been given, if it were canceled today.
pub fn days_given(agreed: Swap, today: Date, is_by_guest: fn(Visit) -> Bool) -> DaysGiven {
  at_partner = is_given(agreed.at_partner(), today, is_by_guest)
  at_proposer = agreed.at_proposer() is some(visit) and is_given(visit, today, is_by_guest)
  if at_partner and at_proposer { 2 } else if at_partner or at_proposer { 1 } else { 0 }
}

// A host who is canceled on that morning has already taken the day off.
fn is_given(visit: Visit, today: Date, is_by_guest: fn(Visit) -> Bool) -> Bool {
  visit.day < today or (visit.day == today and is_by_guest(visit))
}

// Returns which of a proposal's days have already been given, in bookings that were canceled.
pub fn repeats_in(db: State, proposal: Swap) -> Repeats {
  (one, other) = (proposal.proposer, proposal.partner)
  Repeats {
    at_partner: db.was_given(other.hosts_on, other.household, one.household),
    at_proposer: one.hosts_on is some(day) and db.was_given(day, one.household, other.household),
  }
}

// What canceling comes to: the days that count as given, and then how many days the other household
// owes us.
pub data Outcome { given: List<Date>, balance: Int }

pub fn if_canceled(db: State, agreed: Swap, us: Str, today: Date) -> Outcome {
  given = days_given(agreed, today, visit => visit.guest == us)
  ended = Swap { ..agreed, status: :ended(:canceled(by: us, message: "")), days_given: given }
  them = agreed.other_than(us)

  // A return day that comes first is already in the balance once it has passed.
  is_counted = agreed.credit() is some(booked) and not booked.is_ahead(today)
  added = if is_counted { 0 } else { ended.credit().map(credit => worth(credit, us, them)) else 0 }
  Outcome { given: ended.given_days(), balance: balance(db, us, them, today) + added }
}

// Returns those to this household and those from it, even if their day is still ahead.
fn credits_of(db: State, household_id: Str) -> List<Credit> {
  rows_of(db.credits, household_id).map(row => row.1)
    + rows_of(db.let_offs, household_id).map(row => row.1)
}

fn rows_of(credits: Credits, household_id: Str) -> List<(Text, Credit)> {
  claim result.all_distinct(row => row)
  claim every row in result { credits.entries().has(row) }
  claim every row in credits.entries() {
    if row.1.to == household_id or row.1.from == household_id { result.has(row) }
  }

  credits.all_with_key(it => it.household, household_id).to_list()
}

// The index leaves out only other households' credits, and gives none twice.
proof fn finds_every_credit(db: State, us: Str, f: fn(Credit) -> Int) {
  require every credit: Credit { credit.to == us or credit.from == us or f(credit) == 0 }
  claim credits_of(db, us).sum(f)
    == db.credits.entries().sum(row => f(row.1)) + db.let_offs.entries().sum(row => f(row.1))

  sum_of_part(rows_of(db.credits, us), db.credits.entries(), row => f(row.1))
  sum_of_part(rows_of(db.let_offs, us), db.let_offs.entries(), row => f(row.1))
}

// A sum is the same without the items that add nothing to it, in whatever order.
proof fn sum_of_part<T: Exact>(part: [T], whole: [T], f: fn(T) -> Int) {
  require part.all_distinct(it => it), whole.all_distinct(it => it)
  require every it in part { whole.has(it) }
  require every it in whole { part.has(it) or f(it) == 0 }
  claim part.sum(f) == whole.sum(f)

  if part.size > 0 {
    at = whole.find_where(it => identical(it, part[0])) else return
    sum_without(part, 0, f)
    sum_without(whole, at, f)
    distinct_without(part, 0, it => it)
    distinct_without(whole, at, it => it)
    sum_of_part(part.without(0), whole.without(at), f)
  }
}

// Returns the credits that count in each of our balances, by the other household's id.
pub fn by_household(db: State, us: Str, today: Date) -> Map<Text, List<Credit>> {
  var found = Map<Text, List<Credit>>()
  for credit in credits_of(db, us) {
    if credit.is_ahead(today) { continue }
    found.get_or_insert(credit.other_than(us), []).push(credit)
  }

  found
}

// Returns how many days each of those households owes us.
pub fn balances(db: State, us: Str, today: Date) -> Map<Text, Int> {
  var days = Map<Text, Int>()
  for them, credits in by_household(db, us, today) {
    days[them] = credits.sum(credit => worth(credit, us, them))
  }

  days
}

// Returns how many days they owe us, which is negative if we owe them.
pub fn balance(db: State, us: Str, them: Str, today: Date) -> Int {
  claim result == harms.days_owed(db, us, them, today)

  proof finds_every_credit(db, us, credit => harms.counted(credit, us, them, today))
  credits_of(db, us).sum(credit => if credit.is_ahead(today) { 0 } else { worth(credit, us, them) })
}

// Returns what this credit adds to the days that they owe us.
fn worth(credit: Credit, us: Str, them: Str) -> Int {
  if credit.to == us and credit.from == them { return 1 }
  if credit.to == them and credit.from == us { -1 } else { 0 }
}

// ## The limit of two

const max_total = 2

// The days that a household owes each one that's still in the swap, as if the single days and
// return days that are booked for its own children had been given. They're negative where it's
// owed, and those aren't in the total.
pub data Owing { days: Map<Text, Int>, total: Int }

pub fn Owing.new(db: State, us: Str, today: Date) -> Owing {
  claim every them: Text {
    (result.days.get(them) else 0) == harms.days_owing(db, us, them, today)
  }

  claim result.total == harms.total_owing(db, us, today)

  var days = Map<Text, Int>()
  credits = credits_of(db, us)
  for done, credit in credits {
    invariant every id, _ in days { db.households.row(id)?.standing == :admitted }
    invariant every id: Text {
      if db.households.row(id)?.standing == :admitted {
        (days.get(id) else 0) == credits[..done].sum(it => harms.committed(it, us, id, today))
      }
    }

    them = credit.other_than(us)
    if credit.to == us and credit.is_ahead(today) { continue }
    if db.households.get(them)?.standing != :admitted { continue }
    days.get_or_insert(them, 0) -= worth(credit, us, them)
  }

  prove every id: Text { (days.get(id) else 0) == harms.days_owing(db, us, id, today) } by {
    finds_every_credit(db, us, it => harms.committed(it, us, id, today))
  }

  proof sum_of_part(
    days.keys(),
    db.households.entries().map(row => row.0),
    id => max(0, harms.days_owing(db, us, id, today)),
  )
  total = days.values().sum(it => max(0, it))
  Owing { days, total }
}

pub fn Owing.is_at_limit(self) -> Bool { @total >= max_total }

// Asking a household for a day that it owes doesn't raise the total.
pub fn Owing.may_ask(self, host: Str) -> Bool { (@days.get(host) else 0) < 0 or not @is_at_limit() }

// One more day at this host's raises the total by one, unless the host owed a day.
pub proof fn adds_one_day(before: State, after: State, us: Str, host: Str, today: Date) {
  require identical(after.households, before.households), before.households.has(host)
  require every them: Text {
    harms.days_owing(after, us, them, today)
      == harms.days_owing(before, us, them, today) + if them == host { 1 } else { 0 }
  }

  claim harms.total_owing(after, us, today)
    == harms.total_owing(before, us, today)
      + if harms.days_owing(before, us, host, today) < 0 { 0 } else { 1 }

  ids = before.households.entries().map(row => row.0)
  at = ids.find_where(id => id == host) else return
  sum_differs_at(
    ids,
    at,
    them => max(0, harms.days_owing(before, us, them, today)),
    them => max(0, harms.days_owing(after, us, them, today)),
  )
}
