// What each change to the saved data has to obey. Each function is given the State from before the
// change and after it, and rulebook.stet applies them to every change. A row that has changed is
// `was` before it, and `became` after.
import time { Date }
import ./allowance
import ./allowance { Start }
import ./booking
import ./deadlines
import ./debts
import ./debts { Owing }
import ./rows { Credit, Household, Repeats, Standing, Status, Swap, Visit }
import ./school_clock { SchoolTime }
import ./state { State }

// ## Who may change what

pub fn lets_nobody_in(before: State, after: State) -> Bool {
  after.households.all_new_values(before.households, it => it.standing, it => it != :admitted)
}

// All that an organizer may change about someone else's household is its standing.
pub fn edits_only_own_household(
  before: State,
  after: State,
  user_id: Str,
  is_organizer: Bool,
) -> Bool {
  after.households.all_changes(before.households, (id, was, became) => match (was, became) {
    (none, _) => after.household_of(user_id) == id
    (some(_), none) => false
    (some(old_row), some(new_row)) => before.household_of(user_id) == id
      or (is_organizer and new_row == Household { ..old_row, standing: new_row.standing })
  })
}

// An adult can only put themselves in a household, which they're starting or were invited to. Only
// its own adults can invite someone, or take them out.
pub fn joins_only_by_right(before: State, after: State, user_id: Str, address: Str) -> Bool {
  own = before.household_of(user_id)
  after.parents.all_changes(before.parents, (id, was, became) => {
    parent = became else return was?.household == own
    id == user_id
      and (not before.households.has(parent.household)
        or before.invitations.has((address, parent.household)))
  })
    and after.invitations.all_changes(
      before.invitations,
      ((_, id), _, became) => became is none or own == id,
    )
}

// Otherwise someone who has lost their place could get it back, by a second address of theirs.
pub fn joins_only_on_an_adults_word(
  before: State,
  after: State,
  address: Str,
  is_disabled: fn(Str) -> Bool,
) -> Bool {
  after.parents.all_changes(before.parents, (_, _, became) => {
    parent = became else return true
    if not before.households.has(parent.household) { return true }
    invitation = before.invitations.get((address, parent.household)) else return false
    before.household_of(invitation.by) == parent.household and not is_disabled(invitation.by)
  })
}

pub fn speaks_only_for_own_household(before: State, after: State, user_id: Str) -> Bool {
  own = before.household_of(user_id)
  after.marks.all_changes(before.marks, ((_, id), _, _) => own == id)
    and after.contacts.all_changes(before.contacts, (id, _, _) => own == id)
}

// ## Swaps

// A swap begins as a proposal. After that its terms don't change, and it's never deleted.
pub fn swaps_only_by_consent(
  before: State,
  after: State,
  user_id: Str,
  is_organizer: Bool,
) -> Bool {
  actor = before.household_of(user_id)
  after.swaps.all_changes(before.swaps, (_, was, became) => match (was, became) {
    (_, none) => false
    (none, some(swap)) => swap.status is :proposed and actor == swap.proposer.household
    (some(swap), some(next)) => next
        == Swap { ..swap, status: next.status, days_given: next.days_given, repeats: next.repeats }
      and may_move(swap, next.status, actor, is_organizer)
  })
}

// `ends_only_for_a_true_cause` says when the endings that neither household chose are allowed.
fn may_move(swap: Swap, to: Status, actor: Text?, is_organizer: Bool) -> Bool {
  (is_proposer, is_partner) = (actor == swap.proposer.household, actor == swap.partner.household)
  match (swap.status, to) {
    (:proposed, :agreed | :ended(:declined)) => is_partner
    (:proposed, :ended(:withdrawn)) => is_proposer
    (:proposed, :ended(:lapsed)) => true
    (:agreed, :ended(:canceled(by, _))) => actor == by and (is_proposer or is_partner)
    (:agreed, :ended(:school_open | :household_removed)) => is_organizer
    else => false
  }
}

// Both households are told why a swap ended, so what they're told has to have happened.
pub fn ends_only_for_a_true_cause(before: State, after: State, now: SchoolTime) -> Bool {
  today = now.today
  after.swaps.all_changes(before.swaps, (_, _, became) => {
    swap = became else return true
    (one, other) = (swap.proposer.household, swap.partner.household)
    is_over = swap.last_day() < today
    match swap.status {
      :ended(:lapsed) =>
        deadlines.has_run_out(swap, now) or booking.obstacle(after, swap, today) is not none
      :ended(:school_open) => not is_over
        and not (after.closures.has(swap.first_day()) and after.closures.has(swap.last_day()))
      :ended(:household_removed) =>
        not is_over and (stands(after, one, :removed) or stands(after, other, :removed))
      :ended(:canceled(_, _)) => not is_over
      :proposed | :agreed | :ended(:declined | :withdrawn) => true
    }
  })
}

fn stands(db: State, household_id: Str, standing: Standing) -> Bool {
  db.households.get(household_id)?.standing == standing
}

pub fn agrees_only_to_days_ahead(before: State, after: State, today: Date) -> Bool {
  after.visits.all_changes(
    before.visits,
    (_, _, became) => became is not some(it) or it.visit.day >= today,
  )
}

pub fn accepts_only_in_time(before: State, after: State, now: SchoolTime) -> Bool {
  after.swaps.all_changes(before.swaps, (_, was, became) => {
    swap = became else return true
    (was is not none or swap.made_at == now.moment)
      and (swap.status is not :agreed or not deadlines.has_run_out(swap, now))
  })
}

// A new time zone can change today's date. Each booked day has to stay past, today or ahead, as it
// was, or an organizer could get around every other rule about time.
pub fn moves_no_booked_day(after: State, today: Date, new_today: Date) -> Bool {
  new_today == today or after.visits.all().keys().all(((day, _)) => {
    (day < today and day < new_today) or (day > today and day > new_today)
  })
}

// A booking is for all of a household's children, and their number can't change until it's over.
pub fn books_all_the_children(before: State, after: State, today: Date) -> Bool {
  after.visits.all_new_values(
    before.visits,
    booking => booking.visit,
    visit => after.households.get(visit.guest)?.children == visit.children,
  )
    and after.households.all_changes(before.households, (id, was, became) => {
      was is none or was?.children == became?.children or not before.has_host_ahead(id, today)
    })
}

// ## Days owed

// A day has been given if it has passed, or if it's today and whoever ends it speaks for its guest.
pub fn records_the_days_given(before: State, after: State, user_id: Str, today: Date) -> Bool {
  actor = before.household_of(user_id)
  after.swaps.all_changes(before.swaps, (_, was, became) => {
    swap = became else return true
    if was?.status != :agreed { return swap.days_given == (was?.days_given else 0) }
    swap.days_given == [some(swap.at_partner()), swap.at_proposer()].count(booked => {
      Visit { day, host, guest, .. } = booked else return false
      has_been_guest = actor == guest or before.former_homes.has((user_id, guest))
      day < today or (day == today and has_been_guest and actor != host)
    })
  })
}

// They're fixed when it's agreed, so one that an older build agreed counts as it did.
pub fn records_the_repeats(before: State, after: State) -> Bool {
  after.swaps.all_changes(before.swaps, (_, was, became) => {
    swap = became else return true
    swap.status is :agreed or swap.repeats == (was?.repeats else Repeats {})
  })
    and after.swaps.all_changes(before.swaps, (_, _, became) => {
      swap = became else return true
      swap.status is not :agreed or swap.repeats == debts.repeats_in(before, swap)
    })
}

pub fn lets_off_only_own_debtors(before: State, after: State, user_id: Str, today: Date) -> Bool {
  actor = before.household_of(user_id)
  after.let_offs.all_changes(before.let_offs, (_, was, became) => {
    Credit { to, from, cause, .. } = became else return false
    was is none
      and cause is :let_off
      and actor == from
      and debts.balance(before, from, to, today) > 0
  })
}

pub fn raises_no_total_past_two(before: State, after: State, today: Date) -> Bool {
  after.swaps.all_changes(before.swaps, (_, _, became) => {
    swap = became else return true
    if swap.status is not :agreed or not swap.is_single() { return true }
    guest = swap.proposer.household
    Owing(after, guest, today).total <= max(2, Owing(before, guest, today).total)
  })
}

// ## Who is in the swap

pub fn swaps_only_between_those_let_in(before: State, after: State) -> Bool {
  after.swaps.all_changes(before.swaps, (_, _, became) => {
    swap = became else return true
    swap.status is :ended(_)
      or (stands(after, swap.proposer.household, :admitted)
        and stands(after, swap.partner.household, :admitted))
  })
}

// A disabled adult gets no email and can't sign in, so wouldn't know that children are coming.
pub fn swaps_only_between_those_who_can_hear(
  before: State,
  after: State,
  user_id: Str,
  is_disabled: fn(Str) -> Bool,
) -> Bool {
  actor = before.household_of(user_id)
  after.swaps.all_changes(before.swaps, (_, _, became) => {
    swap = became else return true
    if swap.status is :ended(_) { return true }
    other = swap.other_than(actor else return false)
    after.adults_of(other).any(id => not is_disabled(id))
  })
}

// All that a household has left when it goes are swaps that have ended, or whose days have passed.
pub fn ends_swaps_of_those_who_go(before: State, after: State, today: Date) -> Bool {
  after.households.all_changes(before.households, (id, was, became) => {
    if was?.standing != :admitted or became?.standing == :admitted { return true }
    after.swaps_of(id).all(((_, swap)) => match swap.status {
      :proposed => false
      :agreed => swap.last_day() < today
      :ended(_) => true
    })
  })
}

// Leaving a household mustn't let an organizer cancel its day of cover without its being owed.
pub fn remembers_former_homes(before: State, after: State) -> Bool {
  after.parents.all_changes(before.parents, (id, was, became) => {
    parent = was else return true
    became == was or after.former_homes.has((id, parent.household))
  }) and after.former_homes.all_changes(before.former_homes, (_, _, became) => became is not none)
}

// Otherwise a family could be counting on a household in which nobody knows of it. A rule can't see
// whom a change has disabled, so `people.set_disabled` has a claim for that.
pub fn leaves_no_shut_out_household_in(
  before: State,
  after: State,
  can_sign_in: fn(Str) -> Bool,
) -> Bool {
  after.parents.all_changes(before.parents, (_, was, _) => {
    parent = was else return true
    after.households.get(parent.household)?.standing != :admitted
      or after.adults_of(parent.household).any(id => can_sign_in(id))
  })
    and after.households.all_changes(before.households, (household_id, was, became) => {
      was?.standing == :admitted
        or became?.standing != :admitted
        or after.adults_of(household_id).any(id => can_sign_in(id))
    })
}

// ## Daily limits

// A new household, invitation or proposal comes out of the caller's allowance, and nothing gives
// that back before the day is over.
pub fn keeps_within_allowances(before: State, after: State, user_id: Str, today: Date) -> Bool {
  payer = allowance.payer(before, user_id)
  after.households.all_changes(before.households, (_, was, _) => {
    was is not none or is_paid_for(before, after, payer, :household, today)
  })
    and after.invitations.all_changes(before.invitations, (_, _, became) => {
      became is none or is_paid_for(before, after, payer, :invitation, today)
    })
    and after.swaps.all_changes(before.swaps, (_, was, _) => {
      was is not none or is_paid_for(before, after, payer, :proposal, today)
    })
    and after.tallies.all_changes(before.tallies, (_, was, became) => {
      became is some(tally)
        and tally.day == today
        and (was is not some(last) or last.day != today or last.count < tally.count)
    })
}

fn is_paid_for(before: State, after: State, payer: Str, start: Start, today: Date) -> Bool {
  allowance.used(before, payer, start, today)
    < allowance.used(after, payer, start, today)
    <= start.per_day
}
