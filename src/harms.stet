// What must never happen to a family, stated about all the swaps at once. This is written apart
// from the invariants, which only look at the rows that a change touches. A new school `is_safe`,
// and rulebook.stet proves that every change keeps it so.
import time { Date }
import server/members { Members }
import ./deadlines
import ./invariants
import ./rows { Cause, Credit, Swap }
import ./rules
import ./school_clock { SchoolTime }
import ./state { State }

pub spec fn is_safe(db: State) -> Bool {
  has_every_agreed_day_booked(db)
    and has_no_stray_booking(db)
    and has_no_crowded_host(db)
    and sends_nobody_who_is_home(db)
    and sends_nobody_on_a_school_day(db)
    and counts_no_day_twice(db)
}

spec fn has_every_agreed_day_booked(db: State) -> Bool {
  every id: Text {
    if db.swaps.row(id) is some(swap) and swap.status is :agreed {
      (one, other) = (swap.proposer, swap.partner)
      is_booked(db, id, other.hosts_on, other.household, one.household, one.children)
        and if one.hosts_on is some(day) {
          is_booked(db, id, day, one.household, other.household, other.children)
        }
    }
  }
}

spec fn is_booked(
  db: State,
  swap_id: Text,
  day: Date,
  host: Text,
  guest: Text,
  children: Int,
) -> Bool {
  db.visits.row((day, guest)) is some(booking)
    and booking.swap_id == swap_id
    and booking.visit.day == day
    and booking.visit.host == host
    and booking.visit.guest == guest
    and booking.visit.children == children
}

spec fn has_no_stray_booking(db: State) -> Bool {
  every day: Date, guest: Text {
    if db.visits.row((day, guest)) is some(booking) { sends(db, booking.swap_id, guest, day) }
  }
}

spec fn has_no_crowded_host(db: State) -> Bool {
  every day: Date, host: Text {
    if db.places_taken.row((day, host)) is some(coming) and coming > 0 {
      db.marks.row((day, host))?.answer is some(:can_host(places)) and coming <= places
    }
  }
}

spec fn sends_nobody_who_is_home(db: State) -> Bool {
  every day: Date, guest: Text {
    if db.visits.has((day, guest)) { db.marks.row((day, guest))?.answer == :needs_cover }
  }
}

spec fn sends_nobody_on_a_school_day(db: State) -> Bool {
  every id: Text {
    if db.swaps.row(id) is some(swap) and swap.status is :agreed {
      db.closures.has(swap.partner.hosts_on)
        and if swap.proposer.hosts_on is some(day) { db.closures.has(day) }
    }
  }
}

// While it's agreed, a single day has one credit, to its host for that day, and a swap has none,
// since its return is booked. A day that's a repeat is left out of that. There's no other credit,
// apart from one for something that has ended.
spec fn counts_no_day_twice(db: State) -> Bool {
  every id: Text {
    if db.swaps.row(id) is some(swap) and swap.status is :agreed {
      to_proposer = not swap.repeats.at_partner
      to_partner = swap.proposer.hosts_on is not none and not swap.repeats.at_proposer
      is_credited(db.credits.row(id), swap, to_proposer, to_partner)
    } else {
      db.swaps.row(id)?.status is some(:ended(_)) or db.credits.row(id) is none
    }
  }
}

// Whether that's the credit for an agreed swap, given which households it gives a day that counts.
spec fn is_credited(saved: Credit?, swap: Swap, to_proposer: Bool, to_partner: Bool) -> Bool {
  credit = saved else return to_proposer == to_partner
  (one, other) = (swap.proposer, swap.partner)
  to_proposer != to_partner
    and credit.cause == (if one.hosts_on is none { Cause.single_day } else { Cause.return_day })
    and if to_proposer {
      credit.day == other.hosts_on and credit.to == other.household and credit.from == one.household
    } else {
      credit.day == one.hosts_on and credit.to == one.household and credit.from == other.household
    }
}

pub proof fn a_new_school_is_safe() { claim is_safe(State {}) }

// Whether this swap is agreed, and sends that household's children to a host on that day.
spec fn sends(db: State, swap_id: Text, household: Text, day: Date) -> Bool {
  db.swaps.row(swap_id) is some(swap)
    and swap.status is :agreed
    and ((swap.proposer.household == household and swap.partner.hosts_on == day)
      or (swap.partner.household == household and swap.proposer.hosts_on == day))
}

pub proof fn nobody_is_expected_at_two_homes(
  db: State,
  one: Text,
  other: Text,
  household: Text,
  day: Date,
) {
  claim if is_safe(db) and sends(db, one, household, day) and sends(db, other, household, day) {
    one == other
  }
}

pub proof fn no_booking_outlives_its_closure(db: State, household: Text, day: Date) {
  claim if is_safe(db) and db.visits.has((day, household)) { db.closures.has(day) }
}

pub proof fn nobody_hosts_while_their_own_children_are_away(
  db: State,
  id: Text,
  household: Text,
  day: Date,
) {
  claim if is_safe(db) and sends(db, id, household, day) {
    (db.places_taken.row((day, household)) else 0) == 0
  }
}

// ## A host's day with one household counts once
// This isn't part of `is_safe`, since an older build may have counted one twice.

// Only one booking of it counts, and a credit for it can only be that booking's.
spec fn counts_each_date_once(db: State) -> Bool {
  (every one: Text, other: Text, day: Date, host: Text, guest: Text {
    if counts(db, one, day, host, guest) and counts(db, other, day, host, guest) { one == other }
  })
    and every id: Text {
      if db.credits.row(id) is some(credit) { counts(db, id, credit.day, credit.to, credit.from) }
    }
}

spec fn counts(db: State, id: Text, day: Date, host: Text, guest: Text) -> Bool {
  db.swaps.row(id) is some(swap)
    and has_day(swap, day, host, guest)
    and (swap.status is :agreed or has_given(swap, day))
    and not (if day == swap.partner.hosts_on {
      swap.repeats.at_partner
    } else {
      swap.repeats.at_proposer
    })
}

// Whether it counted as given when some booking was canceled.
pub spec fn was_given(db: State, day: Date, host: Str, guest: Str) -> Bool {
  opaque
  any id: Text { was_given_in(db, id, day, host, guest) }
}

pub spec fn was_given_in(db: State, id: Text, day: Date, host: Str, guest: Str) -> Bool {
  db.swaps.row(id) is some(swap) and has_day(swap, day, host, guest) and has_given(swap, day)
}

spec fn has_day(swap: Swap, day: Date, host: Str, guest: Str) -> Bool {
  (one, other) = (swap.proposer, swap.partner)
  (other.hosts_on == day and other.household == host and one.household == guest)
    or (one.hosts_on == day and one.household == host and other.household == guest)
}

spec fn has_given(swap: Swap, day: Date) -> Bool {
  swap.days_given == 2 or (swap.days_given == 1 and day == swap.first_day())
}

// rulebook.stet proves that every change meets these conditions, apart from the first two.
pub proof fn no_change_counts_a_date_twice(
  before: State,
  after: State,
  user_id: Str,
  is_organizer: Bool,
  today: Date,
) {
  require is_safe(before), counts_each_date_once(before)
  require after.swaps.has_same_origin(before.swaps), after.credits.has_same_origin(before.credits)
  require is_safe(after), counts_only_new_days(before, after)
  require rules.swaps_only_by_consent(before, after, user_id, is_organizer)
  require rules.records_the_days_given(before, after, user_id, today)
  require rules.records_the_repeats(before, after)
  require invariants.counts_each_unreturned_day(before, after)
  claim counts_each_date_once(after)

  // A booking only starts to count a day that no other did.
  prove every id: Text, day: Date, host: Text, guest: Text {
    if counts(after, id, day, host, guest) and not counts(before, id, day, host, guest) {
      sends(after, id, guest, day)
        and not before.visits.has((day, guest))
        and not was_given(before, day, host, guest)
    }
  }

  prove every id: Text {
    if after.credits.row(id) is some(credit) {
      counts(after, id, credit.day, credit.to, credit.from)
    }
  }
}

pub proof fn no_date_is_owed_twice(db: State, one: Text, other: Text) {
  claim counts_each_date_once(State {})
  claim if counts_each_date_once(db)
      and db.credits.row(one) is some(a)
      and db.credits.row(other) is some(b)
      and (a.day, a.to, a.from) == (b.day, b.to, b.from) {
    one == other
  }
}

// ## What must never happen on the days that are still to come

pub spec fn is_safe_from(db: State, today: Date) -> Bool {
  has_only_households_that_are_in(db, today) and leaves_no_sibling_behind(db, today)
}

spec fn has_only_households_that_are_in(db: State, today: Date) -> Bool {
  every id: Text {
    if db.swaps.row(id) is some(swap) and swap.status is :agreed and swap.last_day() >= today {
      db.households.row(swap.proposer.household)?.standing == :admitted
        and db.households.row(swap.partner.household)?.standing == :admitted
    }
  }
}

spec fn leaves_no_sibling_behind(db: State, today: Date) -> Bool {
  every day: Date, guest: Text {
    if day >= today and db.visits.row((day, guest)) is some(booking) {
      db.households.row(guest)?.children == booking.visit.children
    }
  }
}

pub proof fn a_school_stays_safe_as_days_pass(db: State, today: Date, later: Date) {
  claim is_safe_from(State {}, today)
  claim if is_safe_from(db, today) and later >= today { is_safe_from(db, later) }
}

// ## What a household owes, from all the rows

// How many days they owe us, or the negative of what we owe them.
pub spec fn days_owed(db: State, us: Str, them: Str, today: Date) -> Int {
  db.credits.entries().sum(row => counted(row.1, us, them, today))
    + db.let_offs.entries().sum(row => counted(row.1, us, them, today))
}

pub spec fn counted(credit: Credit, us: Str, them: Str, today: Date) -> Int {
  if is_only_booked(credit, today) { return 0 }
  if credit.to == us and credit.from == them { return 1 }
  if credit.to == them and credit.from == us { -1 } else { 0 }
}

spec fn is_only_booked(credit: Credit, today: Date) -> Bool {
  credit.cause is :single_day | :return_day and credit.day >= today
}

// How many days we owe a household that's in the swap, with those booked for our own children.
pub spec fn days_owing(db: State, us: Str, them: Str, today: Date) -> Int {
  if db.households.row(them)?.standing != :admitted { return 0 }
  db.credits.entries().sum(row => committed(row.1, us, them, today))
    + db.let_offs.entries().sum(row => committed(row.1, us, them, today))
}

pub spec fn committed(credit: Credit, us: Str, them: Str, today: Date) -> Int {
  if credit.to == us { return -counted(credit, us, them, today) }
  if credit.to == them and credit.from == us { 1 } else { 0 }
}

pub spec fn total_owing(db: State, us: Str, today: Date) -> Int {
  db.households.entries().map(row => row.0).sum(them => max(0, days_owing(db, us, them, today)))
}

// ## What one change must never do

// Whether other families could be counting on this household, though nobody there can sign in.
pub spec fn is_in_but_shut_out(db: State, accounts: Members, household: Text) -> Bool {
  db.households.row(household)?.standing == :admitted and every id: Text {
    if db.parents.row(id)?.household == household { accounts.get(id)?.disabled == true }
  }
}

// A day that's booked again isn't owed again. So a new booking has a credit just when only one of
// its days is new, and that credit is for that day. It marks each day that isn't new as a repeat,
// and takes over none that's booked.
pub spec fn counts_only_new_days(before: State, after: State) -> Bool {
  every id: Text {
    if after.swaps.row(id) is some(swap)
        and swap.status is :agreed
        and before.swaps.row(id)?.status != :agreed {
      (one, other) = (swap.proposer.household, swap.partner.household)
      to_one = not was_given(before, swap.partner.hosts_on, other, one)
      to_other = swap.proposer.hosts_on is some(day) and not was_given(before, day, one, other)
      is_credited(after.credits.row(id), swap, to_one, to_other)
        and (to_one or swap.repeats.at_partner)
        and not before.visits.has((swap.partner.hosts_on, one))
        and if swap.proposer.hosts_on is some(day) {
          (to_other or swap.repeats.at_proposer) and not before.visits.has((day, other))
        }
    }
  }
}

// When a swap or a single day is canceled, its balance moves by the days that one household has
// given in it, less those that the other has. A repeat was counted when it was first given.
pub spec fn loses_no_day_of_cover(before: State, after: State, user_id: Str, today: Date) -> Bool {
  every id: Text {
    if before.swaps.row(id) is some(swap)
        and swap.status is :agreed
        and after.swaps.row(id)?.status != :agreed {
      (one, other) = (swap.proposer.household, swap.partner.household)
      at_other = if swap.repeats.at_partner { none } else { some(swap.partner.hosts_on) }
      at_one = if swap.repeats.at_proposer { none } else { swap.proposer.hosts_on }
      to_one = days_had(before, user_id, at_other, other, one, today)
      to_other = days_had(before, user_id, at_one, one, other, today)
      match after.credits.row(id) {
        none => to_one == to_other
        some(credit) => credit.cause is not :single_day | :return_day
          and ((credit.from == one and credit.to == other and to_one == to_other + 1)
            or (credit.from == other and credit.to == one and to_other == to_one + 1))
      }
    }
  }
}

spec fn days_had(
  db: State,
  user_id: Str,
  booked: Date?,
  host: Text,
  guest: Text,
  today: Date,
) -> Int {
  day = booked else return 0
  own = db.parents.row(user_id)?.household
  is_by_guest = own == guest or (db.former_homes.has((user_id, guest)) and own != host)
  if day < today or (day == today and is_by_guest) { 1 } else { 0 }
}

// A day that has been counted stays counted. And the only new one that counts at once comes from
// canceling a swap or a single day, as above.
pub spec fn wipes_out_no_debt(before: State, after: State, today: Date) -> Bool {
  every id: Text {
    if after.credits.row(id) != before.credits.row(id) {
      (before.credits.row(id) is not some(was)
          or is_only_booked(was, today)
          or (was.cause is :return_day
            and after.credits.row(id) == Credit { ..was, cause: :canceled_return_day }))
        and (after.credits.row(id) is not some(now)
          or is_only_booked(now, today)
          or (before.swaps.row(id)?.status == :agreed and after.swaps.row(id)?.status != :agreed))
    }
  }
}

// Nobody is bound to a day of care that has already begun, unless they asked for it within the
// hour.
pub spec fn binds_nobody_to_a_spent_day(before: State, after: State, now: SchoolTime) -> Bool {
  every id: Text {
    if after.swaps.row(id) is some(swap)
        and swap.status is :agreed
        and before.swaps.row(id)?.status != :agreed {
      has_just_asked = swap.made_at is some(asked) and now.moment < asked + 1h
      is_of_use(swap.partner.hosts_on, now, has_just_asked)
        and if swap.proposer.hosts_on is some(day) { is_of_use(day, now, has_just_asked) }
    }
  }
}

spec fn is_of_use(day: Date, now: SchoolTime, has_just_asked: Bool) -> Bool {
  day > now.today or (day == now.today and (now.clock.hour < 9 or has_just_asked))
}

// Someone whose proposal has run out may have made other plans. So it can't be open again, even if
// the change turns the school's clock back to `new_now`.
pub spec fn brings_no_proposal_back(
  before: State,
  after: State,
  now: SchoolTime,
  new_now: SchoolTime,
) -> Bool {
  every id: Text {
    if before.swaps.row(id) is some(was)
        and was.status is :proposed
        and deadlines.has_run_out(was, now)
        and after.swaps.row(id) is some(swap) {
      swap.status is :ended(_)
        or (swap.status is :proposed and deadlines.has_run_out(swap, new_now))
    }
  }
}
