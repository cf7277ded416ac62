// The rules for days owed: which days have been given, what each booking adds to a balance, and the
// limit of two. No balance is saved, only the credits that it adds up.
import time { Date }
import server/store
import ./harms
import ./rows { Cause, Credit, DaysGiven, Repeats, Swap, Visit }
import ./state { CreditIndexes, State }

type Credits = store.Table<Text, Credit, store.InMemory, CreditIndexes>

// ## Which days have been given
// Canceling a booking settles which of its own days it gave, and that's saved as its `days_given`.
// If one of those dates is booked again, the new booking saves it among its `repeats`.

// Returns the `days_given` to save, if this agreed swap is canceled today.
pub fn count_given_by(agreed: Swap, today: Date, is_by_guest: fn(Visit) -> Bool) -> DaysGiven {
  at_partner = is_too_late_to_take_back(agreed.at_partner(), today, is_by_guest)
  at_proposer =
    agreed.at_proposer() is some(visit) and is_too_late_to_take_back(visit, today, is_by_guest)
  if at_partner and at_proposer { 2 } else if at_partner or at_proposer { 1 } else { 0 }
}

// A host who is canceled on that morning has already taken the day off.
fn is_too_late_to_take_back(visit: Visit, today: Date, is_by_guest: fn(Visit) -> Bool) -> Bool {
  visit.day < today or (visit.day == today and is_by_guest(visit))
}

// Whether this very booking gave that one of its days, before it was canceled. An earlier booking
// of the same date makes no difference.
pub fn ended_after_giving(swap: Swap, visit: Visit) -> Bool {
  swap.days_given == 2 or (swap.days_given == 1 and visit.day == swap.first_day())
}

// Whether any booking gave that guest this date at that host's, before it was canceled.
pub fn already_counts(db: State, day: Date, host: Str, guest: Str) -> Bool {
  // The rules and the code both call this, so only this claim would notice a mistake in it.
  claim result == harms.was_given(db, day, host, guest)

  ids = db.swaps.all_with_key(it => it.given, (day, host, guest)).keys()
  prove if not ids.is_empty() { harms.was_given_in(db, ids[0], day, host, guest) }
  not ids.is_empty()
}

// Returns the `repeats` to save, if this proposal is agreed now.
pub fn repeats_in(db: State, proposal: Swap) -> Repeats {
  (one, other) = (proposal.proposer, proposal.partner)
  Repeats {
    at_partner: already_counts(db, other.hosts_on, other.household, one.household),
    at_proposer: one.hosts_on is some(day)
      and already_counts(db, day, one.household, other.household),
  }
}

// Returns the days that its households are told count as given, once it's canceled. Those are the
// ones that it gave itself, and its repeats.
pub fn days_shown_as_given(swap: Swap) -> List<Date> {
  given = swap.visits().filter(visit => ended_after_giving(swap, visit) or is_repeat(swap, visit))
  given.map(visit => visit.day).sorted()
}

fn is_repeat(swap: Swap, visit: Visit) -> Bool {
  if visit.day == swap.partner.hosts_on {
    swap.repeats.at_partner
  } else {
    swap.repeats.at_proposer
  }
}

// ## What a booking adds to a balance

// Returns the credit for the day that it gives with none in return, if it has one.
pub fn credit_for(swap: Swap) -> Credit? {
  // A repeat was counted when it was first given, so only the new days matter.
  at_partner = if swap.repeats.at_partner { none } else { some(swap.at_partner()) }
  at_proposer = if swap.repeats.at_proposer { none } else { swap.at_proposer() }
  match (at_partner, at_proposer) {
    (some(one), some(other)) =>
      credit_for_two_days(swap, if other.day < one.day { other } else { one })
    (some(only), none) | (none, some(only)) => credit_for_one_day(swap, only)
    (none, none) => none
  }
}

// Each day returns the other, unless it's canceled with only the first given.
fn credit_for_two_days(swap: Swap, first: Visit) -> Credit? {
  if swap.is_canceled() and swap.days_given == 1 {
    credit_to_host(first, :canceled_swap)
  } else {
    none
  }
}

// Nothing new returns this day. It's a single day, or the return day of a swap that has a repeat.
fn credit_for_one_day(swap: Swap, visit: Visit) -> Credit? {
  if swap.status is :agreed {
    // This is saved now, and starts to count when its day has passed.
    credit_to_host(visit, if swap.is_single() { :single_day } else { :return_day })
  } else if swap.is_canceled() and ended_after_giving(swap, visit) {
    // It was canceled too late, so this counts at once.
    credit_to_host(
      visit,
      if swap.is_single() { :canceled_single_day } else { :canceled_return_day },
    )
  } else {
    // It was never agreed, or was canceled in time.
    none
  }
}

fn credit_to_host(visit: Visit, cause: Cause) -> Credit {
  Credit { to: visit.host, from: visit.guest, day: visit.day, cause }
}

// Whether it's for a booked day that hasn't been given yet, and so doesn't count.
fn is_ahead(credit: Credit, today: Date) -> Bool {
  credit.cause is :single_day | :return_day and credit.day >= today
}

// ## Balances

// What canceling comes to: the days that count as given, and then how many days the other household
// owes us.
pub data Outcome { given: List<Date>, balance: Int }

pub fn if_canceled(db: State, agreed: Swap, us: Str, today: Date) -> Outcome {
  given = count_given_by(agreed, today, visit => visit.guest == us)
  ended = Swap { ..agreed, status: :ended(:canceled(by: us, message: "")), days_given: given }
  them = agreed.other_than(us)

  // A return day that comes first is already in the balance once it has passed.
  is_counted = credit_for(agreed) is some(booked) and not is_ahead(booked, today)
  added = if is_counted {
    0
  } else {
    credit_for(ended).map(credit => worth(credit, us, them)) else 0
  }

  Outcome { given: days_shown_as_given(ended), balance: balance(db, us, them, today) + added }
}

// Returns those to this household and those from it, even if their day is still ahead.
fn credits_of(db: State, household_id: Str) -> List<Credit> {
  rows_of(db.credits, household_id).map(row => row.1)
    + rows_of(db.let_offs, household_id).map(row => row.1)
}

fn rows_of(credits: Credits, household_id: Str) -> List<(Text, Credit)> {
  claim result.all_distinct(row => row)
  claim every row in result { credits.entries().has(row) }
  claim every row in credits.entries() {
    if row.1.to == household_id or row.1.from == household_id { result.has(row) }
  }

  credits.all_with_key(it => it.household, household_id).to_list()
}

// The index leaves out only other households' credits, and gives none twice.
proof fn finds_every_credit(db: State, us: Str, f: fn(Credit) -> Int) {
  require every credit: Credit { credit.to == us or credit.from == us or f(credit) == 0 }
  claim credits_of(db, us).sum(f)
    == db.credits.entries().sum(row => f(row.1)) + db.let_offs.entries().sum(row => f(row.1))

  sum_of_part(rows_of(db.credits, us), db.credits.entries(), row => f(row.1))
  sum_of_part(rows_of(db.let_offs, us), db.let_offs.entries(), row => f(row.1))
}

// A sum is the same without the items that add nothing to it, in whatever order.
proof fn sum_of_part<T: Exact>(part: [T], whole: [T], f: fn(T) -> Int) {
  require part.all_distinct(it => it), whole.all_distinct(it => it)
  require every it in part { whole.has(it) }
  require every it in whole { part.has(it) or f(it) == 0 }
  claim part.sum(f) == whole.sum(f)

  if part.size > 0 {
    at = whole.find_where(it => identical(it, part[0])) else return
    sum_without(part, 0, f)
    sum_without(whole, at, f)
    distinct_without(part, 0, it => it)
    distinct_without(whole, at, it => it)
    sum_of_part(part.without(0), whole.without(at), f)
  }
}

// Returns the credits that count in each of our balances, by the other household's id.
pub fn by_household(db: State, us: Str, today: Date) -> Map<Text, List<Credit>> {
  var found = Map<Text, List<Credit>>()
  for credit in credits_of(db, us) {
    if is_ahead(credit, today) { continue }
    found.get_or_insert(credit.other_than(us), []).push(credit)
  }

  found
}

// Returns how many days each of those households owes us.
pub fn balances(db: State, us: Str, today: Date) -> Map<Text, Int> {
  var days = Map<Text, Int>()
  for them, credits in by_household(db, us, today) {
    days[them] = credits.sum(credit => worth(credit, us, them))
  }

  days
}

// Returns how many days they owe us, which is negative if we owe them.
pub fn balance(db: State, us: Str, them: Str, today: Date) -> Int {
  claim result == harms.days_owed(db, us, them, today)

  proof finds_every_credit(db, us, credit => harms.counted(credit, us, them, today))
  credits_of(db, us)
    .sum(credit => if is_ahead(credit, today) { 0 } else { worth(credit, us, them) })
}

// Returns what this credit adds to the days that they owe us.
fn worth(credit: Credit, us: Str, them: Str) -> Int {
  if credit.to == us and credit.from == them { return 1 }
  if credit.to == them and credit.from == us { -1 } else { 0 }
}

// ## The limit of two

const max_total = 2

// The days that the `guest` owes each household that's still in the swap, as if the single days and
// return days that are booked for its own children had been given. They're negative where it's
// owed, and those aren't in the total.
pub data Owing { guest: Text, days: Map<Text, Int>, total: Int }

pub fn Owing.new(db: State, us: Str, today: Date) -> Owing {
  claim every them: Text {
    (result.days.get(them) else 0) == harms.days_owing(db, us, them, today)
  }

  claim result.guest == us and result.total == harms.total_owing(db, us, today)

  var days = Map<Text, Int>()
  credits = credits_of(db, us)
  for done, credit in credits {
    invariant every id, _ in days { db.households.row(id)?.standing == :admitted }
    invariant every id: Text {
      if db.households.row(id)?.standing == :admitted {
        (days.get(id) else 0) == credits[..done].sum(it => harms.committed(it, us, id, today))
      }
    }

    them = credit.other_than(us)
    if credit.to == us and is_ahead(credit, today) { continue }
    if db.households.get(them)?.standing != :admitted { continue }
    days.get_or_insert(them, 0) -= worth(credit, us, them)
  }

  prove every id: Text { (days.get(id) else 0) == harms.days_owing(db, us, id, today) } by {
    finds_every_credit(db, us, it => harms.committed(it, us, id, today))
  }

  proof sum_of_part(
    days.keys(),
    db.households.entries().map(row => row.0),
    id => max(0, harms.days_owing(db, us, id, today)),
  )
  total = days.values().sum(it => max(0, it))
  Owing { guest: us, days, total }
}

pub fn Owing.is_at_limit(self) -> Bool { @total >= max_total }

// Whether the limit lets them ask this host for that single day. A day that the host owes them
// doesn't raise their total, and nor does a date that already counts.
pub fn Owing.may_ask(self, db: State, host: Str, day: Date) -> Bool {
  not @is_at_limit() or (@days.get(host) else 0) < 0 or already_counts(db, day, host, @guest)
}

// One more day at this host's raises the total by one, unless the host owed a day.
pub proof fn adds_one_day(before: State, after: State, us: Str, host: Str, today: Date) {
  require identical(after.households, before.households), before.households.has(host)
  require every them: Text {
    harms.days_owing(after, us, them, today)
      == harms.days_owing(before, us, them, today) + if them == host { 1 } else { 0 }
  }

  claim harms.total_owing(after, us, today)
    == harms.total_owing(before, us, today)
      + if harms.days_owing(before, us, host, today) < 0 { 0 } else { 1 }

  ids = before.households.entries().map(row => row.0)
  at = ids.find_where(id => id == host) else return
  sum_differs_at(
    ids,
    at,
    them => max(0, harms.days_owing(before, us, them, today)),
    them => max(0, harms.days_owing(after, us, them, today)),
  )
}
