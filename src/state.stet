// The tables that the server saves, and the ways to look in them. Rows are held in memory, and each
// change is synced to a log on disk before the reply is sent.
import time { Date }
import server/members
import server/private_rows { Private }
import server/saved_state
import server/store
import ./deadlines
import ./debts
import ./roles { Role }
import ./rows {
  Answer, Booking, Closure, Contact, Credit, Household, Invitation, Mark, Parent, School, Swap,
  Tally, UserName,
}
import ./school_clock { SchoolTime }

part rulebook

pub type State {
  // By user id. Show these to others, and not email addresses.
  pub names: store.Table<Text, UserName> = store.Table(),
  pub school: School? = none,
  pub closures: store.Table<Date, Closure> = store.Table(),
  pub households: store.Table<Text, Household> = store.Table(),
  // By household, which is also each row's owner.
  pub contacts: store.Table<Text, Private<Contact>> = store.Table(),
  // By user id.
  pub parents: store.Table<Text, Parent, store.InMemory, ParentIndexes> = store.Table(),
  // The households that each adult has left or been removed from, by user id and household.
  pub former_homes: store.Table<(Text, Text), ()> = store.Table(),
  // By the address that was invited, in lower case, and the household.
  pub invitations: store.Table<(Text, Text), Invitation> = store.Table(),
  // By day and household.
  pub marks: store.Table<(Date, Text), Mark> = store.Table(),
  pub swaps: store.Table<Text, Swap, store.InMemory, SwapIndexes> = store.Table(),
  // The days of the agreed swaps, by day and guest.
  pub visits: store.Table<(Date, Text), Booking> = store.Table(),
  // How many children are coming, by day and host.
  pub places_taken: store.Table<(Date, Text), Size> = store.Table(),
  // What each swap or single day adds to a balance, if anything, by its id.
  pub credits: store.Table<Text, Credit, store.InMemory, CreditIndexes> = store.Table(),
  // Each day that a household has been let off, as a credit to it.
  pub let_offs: store.Table<Text, Credit, store.InMemory, CreditIndexes> = store.Table(),
  // By household, or by user id for someone who has none, and by the name of an `allowance.Start`.
  pub tallies: store.Table<(Text, Text), Tally> = store.Table(),
}

pub State is store.Tables

pub data ParentIndexes { household: store.Index<Text> }

pub ParentIndexes is store.Indexes<Text, Parent> {
  fn add_keys(edit self, _user_id: Text, parent: Parent) { @household.add(parent.household) }
}

// `proposed` has the open proposals, by their first day, and `agreed` the agreed swaps, by each of
// their days. `given` has the canceled ones, by the day, host and guest of each day that they gave.
pub data SwapIndexes {
  household: store.Index<Text>,
  proposed: store.Index<Date>,
  agreed: store.Index<Date>,
  given: store.Index<(Date, Text, Text)>,
}

pub SwapIndexes is store.Indexes<Text, Swap> {
  fn add_keys(edit self, _id: Text, swap: Swap) {
    @household.add(swap.proposer.household)
    @household.add(swap.partner.household)
    if swap.status is :proposed { @proposed.add(swap.first_day()) }
    if swap.status is :agreed {
      if swap.proposer.hosts_on is some(day) { @agreed.add(day) }
      @agreed.add(swap.partner.hosts_on)
    }

    (one, other) = (swap.at_partner(), swap.at_proposer())
    if debts.ended_after_giving(swap, one) { @given.add((one.day, one.host, one.guest)) }
    if other is some(visit) and debts.ended_after_giving(swap, visit) {
      @given.add((visit.day, visit.host, visit.guest))
    }
  }
}

pub data CreditIndexes { household: store.Index<Text> }

pub CreditIndexes is store.Indexes<Text, Credit> {
  fn add_keys(edit self, _id: Text, credit: Credit) {
    @household.add(credit.to)
    @household.add(credit.from)
  }
}

pub fn State.household_of(self, user_id: Str) -> Text? { @parents.get(user_id)?.household }

// This is for an id that's in a saved row, and not one that a caller has sent.
pub fn State.household(self, id: Str) -> Household {
  @households.get(id) else panic("households are never deleted")
}

// Returns their user ids.
pub fn State.adults_of(self, household_id: Str) -> List<Text> {
  // The rules and the code both call this, so only this claim would notice a mistake in it.
  claim every id: Text {
    result.has(id) == (@parents.row(id)?.household == household_id)
  }

  @parents.all_with_key(it => it.household, household_id).keys()
}

pub fn State.adults_names(self, household_id: Str) -> List<Text> {
  @adults_of(household_id).filter_map(id => @names.get(id).map(name => Text(name)))
}

// Returns their email addresses.
pub fn State.invited_to(self, household_id: Str) -> List<Text> {
  @invitations.all().keys().filter(key => key.1 == household_id).map(key => key.0)
}

pub fn State.answer(self, day: Date, household_id: Str) -> Answer? {
  @marks.get((day, household_id))?.answer
}

pub fn State.taken(self, day: Date, host: Str) -> Size { @places_taken.get((day, host)) else 0 }

pub fn State.has_host_ahead(self, household_id: Str, today: Date) -> Bool {
  // The rules and the code both call this, so only this claim would notice a mistake in it.
  claim result == any day: Date { day >= today and @visits.has((day, household_id)) }

  @visits.all().keys().any(((day, guest)) => day >= today and guest == household_id)
}

// Returns them with their ids, oldest first.
pub fn State.swaps_of(self, household_id: Str) -> List<(Text, Swap)> {
  // The rules and the code both call this, so only these claims would notice a mistake in it.
  claim every id: Text {
    if @swaps.row(id) is some(swap)
        and (swap.proposer.household == household_id or swap.partner.household == household_id) {
      result.has((id, swap))
    }
  }

  claim every (id, swap) in result {
    @swaps.row(id) == swap
      and (swap.proposer.household == household_id or swap.partner.household == household_id)
  }

  @swaps.all_with_key(it => it.household, household_id).to_list()
}

// Returns the ids of the agreed swaps that use this day.
pub fn State.agreed_on(self, day: Date) -> List<Text> {
  // The rules and the code both call this, so only these claims would notice a mistake in it.
  claim every id: Text { result.has(id) == @is_agreed_on(id, day) }
  claim result.is_empty() == every id: Text { not @is_agreed_on(id, day) }

  ids = @swaps.all_with_key(it => it.agreed, day).keys()
  prove if not ids.is_empty() { @is_agreed_on(ids[0], day) }
  ids
}

spec fn State.is_agreed_on(self, id: Text, day: Date) -> Bool {
  @swaps.row(id) is some(swap)
    and swap.status is :agreed
    and (swap.proposer.hosts_on == day or swap.partner.hosts_on == day)
}

// A proposal that has run out may not have been closed yet, and is left out.
pub fn State.open_proposals(self, household_id: Str, now: SchoolTime) -> List<Swap> {
  swaps = @swaps.all_with_key(it => it.household, household_id).values()
  swaps.filter(swap => swap.status is :proposed and not deadlines.has_run_out(swap, now))
}

pub const database = saved_state.Database<State>.new()

// Users sign in with an email address that they've shown is theirs. Their session is in a cookie.
pub const store_options: saved_state.Options = saved_state.Options {
  members: members.Options {
    token_transport: :cookie,
    names: :confirmed_emails,
    // So that an admin who leaves can be removed by another. Any admin can then demote or disable
    // the rest.
    top_role: Role.admin.rank(),
  },
}
