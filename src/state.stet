// What the server saves, and the rules that it follows. Rows are held in memory, and each change is
// synced to a log on disk before the reply is sent.
import time { Date }
import server/members
import server/private_rows { Private }
import server/saved_state
import server/store
import ./account
import ./deadlines
import ./debts
import ./harms
import ./invariants
import ./notices
import ./roles { Role }
import ./rows {
  Answer, Booking, Closure, Contact, Credit, Household, Invitation, Mark, Parent, School, Swap,
  Tally, UserName,
}
import ./rules
import ./school_clock
import ./school_clock { SchoolTime }

pub type State {
  // By user id. Show these to others, and not email addresses.
  pub names: store.Table<Text, UserName> = store.Table(),
  pub school: School? = none,
  pub closures: store.Table<Date, Closure> = store.Table(),
  pub households: store.Table<Text, Household> = store.Table(),
  // By household, which is also each row's owner.
  pub contacts: store.Table<Text, Private<Contact>> = store.Table(),
  // By user id.
  pub parents: store.Table<Text, Parent, store.InMemory, ParentIndexes> = store.Table(),
  // The households that each adult has left or been removed from, by user id and household.
  pub former_homes: store.Table<(Text, Text), ()> = store.Table(),
  // By the address that was invited, in lower case, and the household.
  pub invitations: store.Table<(Text, Text), Invitation> = store.Table(),
  // By day and household.
  pub marks: store.Table<(Date, Text), Mark> = store.Table(),
  pub swaps: store.Table<Text, Swap, store.InMemory, SwapIndexes> = store.Table(),
  // The days of the agreed swaps, by day and guest.
  pub visits: store.Table<(Date, Text), Booking> = store.Table(),
  // How many children are coming, by day and host.
  pub places_taken: store.Table<(Date, Text), Size> = store.Table(),
  // What each swap or single day adds to a balance, if anything, by its id.
  pub credits: store.Table<Text, Credit, store.InMemory, CreditIndexes> = store.Table(),
  // Each day that a household has been let off, as a credit to it.
  pub let_offs: store.Table<Text, Credit, store.InMemory, CreditIndexes> = store.Table(),
  // By household, or by user id for someone who has none, and by the name of an `allowance.Start`.
  pub tallies: store.Table<(Text, Text), Tally> = store.Table(),
}

pub State is store.Tables

pub data ParentIndexes { household: store.Index<Text> }

pub ParentIndexes is store.Indexes<Text, Parent> {
  fn add_keys(edit self, _user_id: Text, parent: Parent) { @household.add(parent.household) }
}

// `proposed` has the open proposals, by their first day, and `agreed` the agreed swaps, by each of
// their days. `given` has the canceled ones, by the day, host and guest of each day that they gave.
pub data SwapIndexes {
  household: store.Index<Text>,
  proposed: store.Index<Date>,
  agreed: store.Index<Date>,
  given: store.Index<(Date, Text, Text)>,
}

pub SwapIndexes is store.Indexes<Text, Swap> {
  fn add_keys(edit self, _id: Text, swap: Swap) {
    @household.add(swap.proposer.household)
    @household.add(swap.partner.household)
    if swap.status is :proposed { @proposed.add(swap.first_day()) }
    if swap.status is :agreed {
      if swap.proposer.hosts_on is some(day) { @agreed.add(day) }
      @agreed.add(swap.partner.hosts_on)
    }

    (one, other) = (swap.at_partner(), swap.at_proposer())
    if debts.ended_after_giving(swap, one) { @given.add((one.day, one.host, one.guest)) }
    if other is some(visit) and debts.ended_after_giving(swap, visit) {
      @given.add((visit.day, visit.host, visit.guest))
    }
  }
}

pub data CreditIndexes { household: store.Index<Text> }

pub CreditIndexes is store.Indexes<Text, Credit> {
  fn add_keys(edit self, _id: Text, credit: Credit) {
    @household.add(credit.to)
    @household.add(credit.from)
  }
}

pub fn State.household_of(self, user_id: Str) -> Text? { @parents.get(user_id)?.household }

// This is for an id that's in a saved row, and not one that a caller has sent.
pub fn State.household(self, id: Str) -> Household {
  @households.get(id) else panic("households are never deleted")
}

// Returns their user ids.
pub fn State.adults_of(self, household_id: Str) -> List<Text> {
  // The rules and the code both call this, so only this claim would notice a mistake in it.
  claim every id: Text {
    result.has(id) == (@parents.row(id)?.household == household_id)
  }

  @parents.all_with_key(it => it.household, household_id).keys()
}

pub fn State.adults_names(self, household_id: Str) -> List<Text> {
  @adults_of(household_id).filter_map(id => @names.get(id).map(name => Text(name)))
}

// Returns their email addresses.
pub fn State.invited_to(self, household_id: Str) -> List<Text> {
  @invitations.all().keys().filter(key => key.1 == household_id).map(key => key.0)
}

pub fn State.answer(self, day: Date, household_id: Str) -> Answer? {
  @marks.get((day, household_id))?.answer
}

pub fn State.taken(self, day: Date, host: Str) -> Size { @places_taken.get((day, host)) else 0 }

pub fn State.has_host_ahead(self, household_id: Str, today: Date) -> Bool {
  // The rules and the code both call this, so only this claim would notice a mistake in it.
  claim result == any day: Date { day >= today and @visits.has((day, household_id)) }

  @visits.all().keys().any(((day, guest)) => day >= today and guest == household_id)
}

// Returns them with their ids, oldest first.
pub fn State.swaps_of(self, household_id: Str) -> List<(Text, Swap)> {
  // The rules and the code both call this, so only these claims would notice a mistake in it.
  claim every id: Text {
    if @swaps.row(id) is some(swap)
        and (swap.proposer.household == household_id or swap.partner.household == household_id) {
      result.has((id, swap))
    }
  }

  claim every (id, swap) in result {
    @swaps.row(id) == swap
      and (swap.proposer.household == household_id or swap.partner.household == household_id)
  }

  @swaps.all_with_key(it => it.household, household_id).to_list()
}

// Returns the ids of the agreed swaps that use this day.
pub fn State.agreed_on(self, day: Date) -> List<Text> {
  // The rules and the code both call this, so only these claims would notice a mistake in it.
  claim every id: Text { result.has(id) == @is_agreed_on(id, day) }
  claim result.is_empty() == every id: Text { not @is_agreed_on(id, day) }

  ids = @swaps.all_with_key(it => it.agreed, day).keys()
  prove if not ids.is_empty() { @is_agreed_on(ids[0], day) }
  ids
}

spec fn State.is_agreed_on(self, id: Text, day: Date) -> Bool {
  @swaps.row(id) is some(swap)
    and swap.status is :agreed
    and (swap.proposer.hosts_on == day or swap.partner.hosts_on == day)
}

// A proposal that has run out may not have been closed yet, and is left out.
pub fn State.open_proposals(self, household_id: Str, now: SchoolTime) -> List<Swap> {
  swaps = @swaps.all_with_key(it => it.household, household_id).values()
  swaps.filter(swap => swap.status is :proposed and not deadlines.has_run_out(swap, now))
}

pub const database = saved_state.Database<State>.new()

// Users sign in with an email address that they've shown is theirs. Their session is in a cookie.
pub const store_options: saved_state.Options = saved_state.Options {
  members: members.Options {
    token_transport: :cookie,
    names: :confirmed_emails,
    // So that an admin who leaves can be removed by another. Any admin can then demote or disable
    // the rest.
    top_role: Role.admin.rank(),
  },
}

pub State is saved_state.Stored {
  keeps_members = true
  keeps_jobs = true
  staff_role = Role.organizer.rank()  // The lowest rank for an export that takes `Staff`.

  fn add_to_change(before: State, edit after: State, edit tx: saved_state.Tx) {
    notices.queue(before, after, edit tx)
  }

  // This runs after every change, whoever made it. If a rule is broken, nothing is saved.
  fn rules(before: State, after: State, edit tx: saved_state.Tx) {
    State { names, school, closures, .. } = after
    is_organizer = tx.role >= Role.organizer.rank()

    only_own_name = names.all_changes(before.names, (id, _, _) => id == tx.user_id)
    kept_names =
      tx.keeps_rule("only an organizer can set someone else's name", only_own_name or is_organizer)
    proved require kept_names

    same_closures = closures.all_changes(before.closures, (_, _, _) => false)
    kept_closures = tx.keeps_rule(
      "only an organizer changes the closures or the school",
      is_organizer or (same_closures and school == before.school),
    )
    proved require kept_closures

    kept_zone = tx.keeps_rule(
      "only an admin sets or changes the time zone",
      tx.role >= Role.admin.rank() or school?.zone == before.school?.zone,
    )
    proved require kept_zone

    kept_order = tx.keeps_rule(
      "no closure is listed until the time zone is set",
      closures.all_changes(before.closures, (_, was, _) => was is not none or school is not none),
    )
    proved require kept_order

    kept_gate = tx.keeps_rule(
      "only an organizer lets a household in",
      is_organizer or rules.lets_nobody_in(before, after),
    )
    proved require kept_gate

    kept_households = tx.keeps_rule(
      "only its own adults edit a household",
      rules.edits_only_own_household(before, after, tx.user_id, is_organizer),
    )
    proved require kept_households

    address = account.address_of(tx.members, tx.user_id)
    kept_parents = tx.keeps_rule(
      "nobody joins a household uninvited",
      rules.joins_only_by_right(before, after, tx.user_id, address),
    )
    proved require kept_parents

    kept_invitations = tx.keeps_rule(
      "an invitation only works while its sender speaks for the household",
      rules.joins_only_on_an_adults_word(
        before,
        after,
        address,
        id => account.is_disabled(tx.members, id),
      ),
    )
    proved require kept_invitations

    kept_answers = tx.keeps_rule(
      "only its own adults answer for a household, or give its contact details",
      rules.speaks_only_for_own_household(before, after, tx.user_id),
    )
    proved require kept_answers

    kept_consent = tx.keeps_rule(
      "one household proposes a swap, and the other accepts it",
      rules.swaps_only_by_consent(before, after, tx.user_id, is_organizer),
    )
    proved require kept_consent

    now = school_clock.time_at(before.school, tx.now)
    date = now.today
    kept_timing = tx.keeps_rule(
      "nobody agrees to a day that has passed",
      rules.agrees_only_to_days_ahead(before, after, date),
    )
    proved require kept_timing

    kept_deadline = tx.keeps_rule(
      "a proposal records when it was made, and is only accepted before it runs out",
      rules.accepts_only_in_time(before, after, now),
    )
    proved require kept_deadline

    new_now = if school == before.school { now } else { school_clock.time_at(school, tx.now) }
    new_date = new_now.today
    kept_calendar = tx.keeps_rule(
      "a new time zone doesn't skip a swap's day, or bring one back",
      rules.moves_no_booked_day(after, date, new_date),
    )
    proved require kept_calendar

    kept_days = tx.keeps_rule(
      "a swap that's canceled records just the days that were given",
      rules.records_the_days_given(before, after, tx.user_id, date),
    )
    proved require kept_days

    kept_repeats = tx.keeps_rule(
      "a swap that's agreed records just the days that had already been given",
      rules.records_the_repeats(before, after),
    )
    proved require kept_repeats

    kept_debts = tx.keeps_rule(
      "only a household that's owed a day lets the other off, and that's never undone",
      rules.lets_off_only_own_debtors(before, after, tx.user_id, date),
    )
    proved require kept_debts

    kept_limit = tx.keeps_rule(
      "no single day is agreed that raises its guest's total past two",
      rules.raises_no_total_past_two(before, after, date),
    )
    proved require kept_limit

    kept_causes = tx.keeps_rule(
      "a swap only lapses or is called off for a cause that's true",
      rules.ends_only_for_a_true_cause(before, after, now),
    )
    proved require kept_causes

    kept_siblings = tx.keeps_rule(
      "siblings are placed together",
      rules.books_all_the_children(before, after, date),
    )
    proved require kept_siblings

    kept_admission = tx.keeps_rule(
      "a swap is only proposed or agreed between households that have been let in",
      rules.swaps_only_between_those_let_in(before, after),
    )
    proved require kept_admission

    kept_hearing = tx.keeps_rule(
      "a swap is only proposed or agreed with a household in which someone can sign in",
      rules.swaps_only_between_those_who_can_hear(
        before,
        after,
        tx.user_id,
        id => account.is_disabled(tx.members, id),
      ),
    )
    proved require kept_hearing

    kept_removal = tx.keeps_rule(
      "a household that's removed takes its swaps with it",
      rules.ends_swaps_of_those_who_go(before, after, date),
    )
    proved require kept_removal

    kept_adults = tx.keeps_rule(
      "a household is only let in, or left in by an adult, if someone there can sign in",
      rules.leaves_no_shut_out_household_in(
        before,
        after,
        id => id == tx.user_id or not account.is_disabled(tx.members, id),
      ),
    )
    proved require kept_adults

    kept_history = tx.keeps_rule(
      "a household's former adults are never forgotten",
      rules.remembers_former_homes(before, after),
    )
    proved require kept_history

    kept_allowances = tx.keeps_rule(
      "nobody starts more than a day's allowance of households, invitations or proposals",
      rules.keeps_within_allowances(before, after, tx.user_id, date),
    )
    proved require kept_allowances

    // Only the tests that break a rule on purpose skip the proof, as package.stet makes sure.
    if not tx.skips_proof {
      proved require if harms.is_safe(before) { harms.is_safe(after) }
      proved require if harms.is_safe(before) and harms.is_safe_from(before, date) {
        harms.is_safe_from(after, new_date)
      }

      proved require if harms.is_safe(before) { harms.counts_only_new_days(before, after) }
      proved require harms.loses_no_day_of_cover(before, after, tx.user_id, date)
      proved require if harms.is_safe(before) { harms.wipes_out_no_debt(before, after, date) }
      proved require harms.binds_nobody_to_a_spent_day(before, after, now)
      proved require harms.brings_no_proposal_back(before, after, now, new_now)
    }
  }

  fn invariants(before: State, after: State, edit checks: saved_state.Checks) {
    kept_counts = checks.keeps_rule(
      "a host's places taken add up to its guests' children",
      invariants.counts_places_taken(before, after),
    )
    proved require kept_counts

    kept_places = checks.keeps_rule(
      "no host gets more children than the places offered",
      invariants.keeps_within_places(before, after),
    )
    proved require kept_places

    kept_pairs = checks.keeps_rule(
      "both days of a swap are booked or neither is, and nobody has two hosts on a day",
      invariants.books_both_days_or_neither(before, after),
    )
    proved require kept_pairs

    kept_credits = checks.keeps_rule(
      "a day with none in return is counted once, and no other day is",
      invariants.counts_each_unreturned_day(before, after),
    )
    proved require kept_credits

    kept_need = checks.keeps_rule(
      "children only go to a host on a closure that they need covered",
      invariants.sends_only_those_in_need(before, after),
    )
    proved require kept_need

    kept_closed = checks.keeps_rule(
      "a closure that's removed takes its swaps with it",
      invariants.leaves_no_swaps_on_open_days(before, after),
    )
    proved require kept_closed
  }
}
