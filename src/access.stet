// Who may see and do what. Queries and mutations ask these functions who the caller speaks for, and
// don't test the user themselves. What's only for organizers takes `Staff` instead.
import calls
import time { Date }
import server/backend { User }
import server/private_rows
import ../share/dates
import ./roles { Role }
import ./rows { Contact, Household, Swap, Visit }
import ./state { State }

pub fn is_organizer(user: User) -> Bool { user.role >= Role.organizer.rank() }

// The caller's household, whether or not it has been let in. Only this module can make one.
pub check Home { pub readonly id: Text, pub readonly household: Household }

pub fn find_home(db: State, user: User) -> Home? {
  claim if result is some(found) { db.parents.row(user.id)?.household == found.id }

  id = try db.household_of(user.id)
  Home { id, household: try db.households.get(id) }
}

pub fn home(db: State, user: User) -> Home {
  find_home(db, user) else fail calls.forbidden("Set up your household first.")
}

// A household that has been let in. It takes one of these to see anything of another household.
pub check Admitted { pub readonly id: Text, pub readonly household: Household }

pub fn admitted_home(db: State, user: User) -> Admitted {
  claim if succeeds {
    db.parents.row(user.id)?.household == result.id
      and db.households.row(result.id)?.standing == :admitted
  }

  own = home(db, user)
  match own.household.standing {
    :admitted => Admitted { id: own.id, household: own.household }
    :waiting => fail calls.forbidden("An organizer hasn't let your household in yet.")
    :removed => fail calls.forbidden("Your household isn't in the swap.")
  }
}

// ## Contact details
// Only these two functions can look inside them, as main.stet claims.

pub fn own_contact(db: State, viewer: Home) -> Contact? {
  claim if result is not none { db.contacts.row(viewer.id)?.owner == viewer.id }

  (try db.contacts.get(viewer.id)).read(private_rows.read_as(viewer.id))
}

// Returns the other household's, if the viewer is in this swap, and it's agreed and isn't over.
pub fn partner_contact(db: State, viewer: Admitted, swap_id: Str, today: Date) -> Contact? {
  claim if result is not none {
    db.swaps.row(swap_id) is some(shared)
      and shared.status is :agreed
      and (shared.proposer.household == viewer.id or shared.partner.household == viewer.id)
      and shared.last_day() >= today
  }

  claim before private_rows.read_as(owner) {
    db.swaps.row(swap_id) is some(shared)
      and (owner == shared.proposer.household or owner == shared.partner.household)
  }

  saved = try db.swaps.get(swap_id)
  is_in_it = saved.proposer.household == viewer.id or saved.partner.household == viewer.id
  if not is_in_it or saved.status is not :agreed or saved.last_day() < today { return none }
  other = saved.other_than(viewer.id)
  (try db.contacts.get(other)).read(private_rows.read_as(other))
}

// ## Swaps

pub type SwapAction = answer | withdraw | cancel

// Returns the swap if this household is the one that may do `action` to it.
pub fn swap(db: State, viewer: Admitted, id: Str, action: SwapAction) -> Swap {
  saved = db.swaps.get(id) else fail calls.not_found()
  is_proposer = saved.proposer.household == viewer.id
  if not is_proposer and saved.partner.household != viewer.id { fail calls.not_found() }
  match (action, is_proposer) {
    (:answer, true) => fail calls.forbidden("Only the other household can answer your proposal.")
    (:withdraw, false) =>
      fail calls.forbidden("Only the household that proposed it can withdraw it.")
    else => saved
  }
}

// Whether it counts as the guest's canceling if this adult ends the visit, as a parent or as an
// organizer. Leaving the household first doesn't get them out of that.
pub fn speaks_for_guest(db: State, user_id: Str, visit: Visit) -> Bool {
  own = db.household_of(user_id)
  own != visit.host and (own == visit.guest or db.former_homes.has((user_id, visit.guest)))
}

// Returns why this household may not cancel an agreed swap today, or none if it may. The list of
// swaps asks this too, so the page offers only what the server would allow.
pub fn cancel_refusal(agreed: Swap, household_id: Str, today: Date) -> Str? {
  // Either household can cancel while both days are ahead.
  claim if today < agreed.first_day() { result is none }

  if today > agreed.last_day() { return "Both days have passed." }
  if owes_a_day(agreed, household_id, today) {
    return "This swap has begun, so only they can cancel it. If you can't host, please call them."
  }

  none
}

// An organizer ends swaps by removing a closure or a household. One who is also a parent mustn't
// get out of hosting that way, even by leaving their household first.
pub fn check_may_call_off(db: State, organizer_id: Str, agreed: Swap, today: Date) {
  // An organizer is never stopped by other people's swaps, or by one that hasn't begun.
  claim if is_outside(db, organizer_id, agreed.proposer.household)
      and is_outside(db, organizer_id, agreed.partner.household) {
    succeeds
  }

  claim if today < agreed.first_day() { succeeds }

  if not shares_the_debt(db, organizer_id, agreed, today) { return }
  is_at_home = db.household_of(organizer_id) == agreed.second_host()
  who = if is_at_home { "you host" } else { "your former household hosts" }
  fail calls.forbidden(
    "That would cancel a swap that has begun, in which {who} on {dates.short(agreed.last_day())}. Ask the other household to cancel it first, or ask another organizer."
  )
}

spec fn is_outside(db: State, user_id: Str, household_id: Str) -> Bool {
  db.parents.row(user_id)?.household != household_id
    and not db.former_homes.has((user_id, household_id))
}

// Whether a household that this adult is in, or has been in, owes a day in the swap.
pub fn shares_the_debt(db: State, user_id: Str, agreed: Swap, today: Date) -> Bool {
  host = agreed.second_host()
  owes_a_day(agreed, host, today)
    and (db.household_of(user_id) == host or db.former_homes.has((user_id, host)))
}

// Whether this household hosts second in the swap, and its own day of cover has come.
fn owes_a_day(agreed: Swap, household_id: Str, today: Date) -> Bool {
  not agreed.is_single() and agreed.second_host() == household_id and agreed.first_day() <= today
}
