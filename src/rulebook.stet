// What every change to the State has to pass, whoever made it. If a rule or an invariant is broken,
// nothing is saved, and each `proved require` has the prover show that no route can break it.
// rules.stet and invariants.stet say what each one tests.
part of state

import server/saved_state { Checks, Tx }
import ./account
import ./harms
import ./invariants
import ./notices
import ./rules
import ./school_clock

pub State is saved_state.Stored {
  keeps_members = true
  keeps_jobs = true
  staff_role = Role.organizer.rank()  // The lowest rank for an export that takes `Staff`.

  fn add_to_change(before: State, edit after: State, edit tx: Tx) {
    notices.queue(before, after, edit tx)
  }

  // This runs after every change, whoever made it. If a rule is broken, nothing is saved.
  fn rules(before: State, after: State, edit tx: Tx) {
    now = school_clock.time_at(before.school, tx.now)

    // This only differs if the change sets a new time zone.
    new_now = if after.school == before.school {
      now
    } else {
      school_clock.time_at(after.school, tx.now)
    }

    rules_for_the_school(before, after, edit tx)
    rules_for_households(before, after, edit tx)
    rules_for_swaps(before, after, edit tx, now, new_now.today)
    rules_for_days_owed(before, after, edit tx, now.today)
    rules_for_who_is_in(before, after, edit tx, now.today)
    rules_for_daily_limits(before, after, edit tx, now.today)

    // Only the tests that break a rule on purpose skip the proof, as package.stet makes sure.
    if not tx.skips_proof {
      proved require if harms.is_safe(before) { harms.is_safe(after) }
      proved require if harms.is_safe(before) and harms.is_safe_from(before, now.today) {
        harms.is_safe_from(after, new_now.today)
      }

      proved require if harms.is_safe(before) { harms.counts_only_new_days(before, after) }
      proved require harms.loses_no_day_of_cover(before, after, tx.user_id, now.today)
      proved require if harms.is_safe(before) { harms.wipes_out_no_debt(before, after, now.today) }
      proved require harms.binds_nobody_to_a_spent_day(before, after, now)
      proved require harms.brings_no_proposal_back(before, after, now, new_now)
    }
  }

  fn invariants(before: State, after: State, edit checks: Checks) {
    kept_counts = checks.keeps_rule(
      "a host's places taken add up to its guests' children",
      invariants.counts_places_taken(before, after),
    )
    proved require kept_counts

    kept_places = checks.keeps_rule(
      "no host gets more children than the places offered",
      invariants.keeps_within_places(before, after),
    )
    proved require kept_places

    kept_pairs = checks.keeps_rule(
      "both days of a swap are booked or neither is, and nobody has two hosts on a day",
      invariants.books_both_days_or_neither(before, after),
    )
    proved require kept_pairs

    kept_credits = checks.keeps_rule(
      "a day with none in return is counted once, and no other day is",
      invariants.counts_each_unreturned_day(before, after),
    )
    proved require kept_credits

    kept_need = checks.keeps_rule(
      "children only go to a host on a closure that they need covered",
      invariants.sends_only_those_in_need(before, after),
    )
    proved require kept_need

    kept_closed = checks.keeps_rule(
      "a closure that's removed takes its swaps with it",
      invariants.leaves_no_swaps_on_open_days(before, after),
    )
    proved require kept_closed
  }
}

// ## The rules, by subject

fn is_organizer(tx: Tx) -> Bool { tx.role >= Role.organizer.rank() }

fn rules_for_the_school(before: State, after: State, edit tx: Tx) {
  State { names, school, closures, .. } = after

  only_own_name = names.all_changes(before.names, (id, _, _) => id == tx.user_id)
  kept_names = tx.keeps_rule(
    "only an organizer can set someone else's name",
    only_own_name or is_organizer(tx),
  )
  proved require kept_names

  same_closures = closures.all_changes(before.closures, (_, _, _) => false)
  kept_closures = tx.keeps_rule(
    "only an organizer changes the closures or the school",
    is_organizer(tx) or (same_closures and school == before.school),
  )
  proved require kept_closures

  kept_zone = tx.keeps_rule(
    "only an admin sets or changes the time zone",
    tx.role >= Role.admin.rank() or school?.zone == before.school?.zone,
  )
  proved require kept_zone

  kept_order = tx.keeps_rule(
    "no closure is listed until the time zone is set",
    closures.all_changes(before.closures, (_, was, _) => was is not none or school is not none),
  )
  proved require kept_order
}

fn rules_for_households(before: State, after: State, edit tx: Tx) {
  kept_gate = tx.keeps_rule(
    "only an organizer lets a household in",
    is_organizer(tx) or rules.lets_nobody_in(before, after),
  )
  proved require kept_gate

  kept_households = tx.keeps_rule(
    "only its own adults edit a household",
    rules.edits_only_own_household(before, after, tx.user_id, is_organizer(tx)),
  )
  proved require kept_households

  address = account.address_of(tx.members, tx.user_id)
  kept_parents = tx.keeps_rule(
    "nobody joins a household uninvited",
    rules.joins_only_by_right(before, after, tx.user_id, address),
  )
  proved require kept_parents

  kept_invitations = tx.keeps_rule(
    "an invitation only works while its sender speaks for the household",
    rules.joins_only_on_an_adults_word(
      before,
      after,
      address,
      id => account.is_disabled(tx.members, id),
    ),
  )
  proved require kept_invitations

  kept_answers = tx.keeps_rule(
    "only its own adults answer for a household, or give its contact details",
    rules.speaks_only_for_own_household(before, after, tx.user_id),
  )
  proved require kept_answers
}

fn rules_for_swaps(before: State, after: State, edit tx: Tx, now: SchoolTime, new_today: Date) {
  kept_consent = tx.keeps_rule(
    "one household proposes a swap, and the other accepts it",
    rules.swaps_only_by_consent(before, after, tx.user_id, is_organizer(tx)),
  )
  proved require kept_consent

  kept_timing = tx.keeps_rule(
    "nobody agrees to a day that has passed",
    rules.agrees_only_to_days_ahead(before, after, now.today),
  )
  proved require kept_timing

  kept_deadline = tx.keeps_rule(
    "a proposal records when it was made, and is only accepted before it runs out",
    rules.accepts_only_in_time(before, after, now),
  )
  proved require kept_deadline

  kept_calendar = tx.keeps_rule(
    "a new time zone doesn't skip a swap's day, or bring one back",
    rules.moves_no_booked_day(after, now.today, new_today),
  )
  proved require kept_calendar

  kept_causes = tx.keeps_rule(
    "a swap only lapses or is called off for a cause that's true",
    rules.ends_only_for_a_true_cause(before, after, now),
  )
  proved require kept_causes

  kept_siblings = tx.keeps_rule(
    "siblings are placed together",
    rules.books_all_the_children(before, after, now.today),
  )
  proved require kept_siblings
}

fn rules_for_days_owed(before: State, after: State, edit tx: Tx, today: Date) {
  kept_days = tx.keeps_rule(
    "a swap that's canceled records just the days that were given",
    rules.records_the_days_given(before, after, tx.user_id, today),
  )
  proved require kept_days

  kept_repeats = tx.keeps_rule(
    "a swap that's agreed records just the days that had already been given",
    rules.records_the_repeats(before, after),
  )
  proved require kept_repeats

  kept_debts = tx.keeps_rule(
    "only a household that's owed a day lets the other off, and that's never undone",
    rules.lets_off_only_own_debtors(before, after, tx.user_id, today),
  )
  proved require kept_debts

  kept_limit = tx.keeps_rule(
    "no single day is agreed that raises its guest's total past two",
    rules.raises_no_total_past_two(before, after, today),
  )
  proved require kept_limit
}

fn rules_for_who_is_in(before: State, after: State, edit tx: Tx, today: Date) {
  kept_admission = tx.keeps_rule(
    "a swap is only proposed or agreed between households that have been let in",
    rules.swaps_only_between_those_let_in(before, after),
  )
  proved require kept_admission

  kept_hearing = tx.keeps_rule(
    "a swap is only proposed or agreed with a household in which someone can sign in",
    rules.swaps_only_between_those_who_can_hear(
      before,
      after,
      tx.user_id,
      id => account.is_disabled(tx.members, id),
    ),
  )
  proved require kept_hearing

  kept_removal = tx.keeps_rule(
    "a household that's removed takes its swaps with it",
    rules.ends_swaps_of_those_who_go(before, after, today),
  )
  proved require kept_removal

  kept_adults = tx.keeps_rule(
    "a household is only let in, or left in by an adult, if someone there can sign in",
    rules.leaves_no_shut_out_household_in(
      before,
      after,
      id => id == tx.user_id or not account.is_disabled(tx.members, id),
    ),
  )
  proved require kept_adults

  kept_history = tx.keeps_rule(
    "a household's former adults are never forgotten",
    rules.remembers_former_homes(before, after),
  )
  proved require kept_history
}

fn rules_for_daily_limits(before: State, after: State, edit tx: Tx, today: Date) {
  kept_allowances = tx.keeps_rule(
    "nobody starts more than a day's allowance of households, invitations or proposals",
    rules.keeps_within_allowances(before, after, tx.user_id, today),
  )
  proved require kept_allowances
}
