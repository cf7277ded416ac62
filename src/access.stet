// Who may see and do what. Queries and mutations ask these functions who the caller speaks for, and
// don't test the user themselves. What's only for organizers takes `Staff` instead.
import calls
import time { Date }
import server/backend { User }
import server/private_rows
import ./roles { Role }
import ./rows { Contact, Household, Swap, Visit }
import ./state { State }

pub fn is_organizer(user: User) -> Bool { user.role >= Role.organizer.rank() }

// The caller's household, whether or not it has been let in. Only this module can make one.
pub check Home { pub readonly id: Text, pub readonly household: Household }

pub fn find_home(db: State, user: User) -> Home? {
  claim if result is some(found) { db.parents.row(user.id)?.household == found.id }

  id = try db.household_of(user.id)
  Home { id, household: try db.households.get(id) }
}

pub fn home(db: State, user: User) -> Home {
  find_home(db, user) else fail calls.forbidden("Set up your household first.")
}

// A household that has been let in. It takes one of these to see anything of another household.
pub check Admitted { pub readonly id: Text, pub readonly household: Household }

pub fn admitted_home(db: State, user: User) -> Admitted {
  claim if succeeds {
    db.parents.row(user.id)?.household == result.id
      and db.households.row(result.id)?.standing == :admitted
  }

  own = home(db, user)
  match own.household.standing {
    :admitted => Admitted { id: own.id, household: own.household }
    :waiting => fail calls.forbidden("An organizer hasn't let your household in yet.")
    :removed => fail calls.forbidden("Your household isn't in the swap.")
  }
}

// ## Contact details
// Only these two functions can look inside them, as main.stet claims.

pub fn own_contact(db: State, viewer: Home) -> Contact? {
  claim if result is not none { db.contacts.row(viewer.id)?.owner == viewer.id }

  (try db.contacts.get(viewer.id)).read(private_rows.read_as(viewer.id))
}

// Returns the other household's, if the viewer is in this swap, and it's agreed and isn't over.
pub fn partner_contact(db: State, viewer: Admitted, swap_id: Str, today: Date) -> Contact? {
  claim if result is not none {
    db.swaps.row(swap_id) is some(shared)
      and shared.status is :agreed
      and (shared.proposer.household == viewer.id or shared.partner.household == viewer.id)
      and shared.last_day() >= today
  }

  claim before private_rows.read_as(owner) {
    db.swaps.row(swap_id) is some(shared)
      and (owner == shared.proposer.household or owner == shared.partner.household)
  }

  saved = try db.swaps.get(swap_id)
  is_in_it = saved.proposer.household == viewer.id or saved.partner.household == viewer.id
  if not is_in_it or not saved.is_in_force(today) { return none }
  other = saved.other_than(viewer.id)
  (try db.contacts.get(other)).read(private_rows.read_as(other))
}

// ## Swaps

pub type SwapAction = answer | withdraw | cancel

// Returns the swap if this household is the one that may do `action` to it.
pub fn swap(db: State, viewer: Admitted, id: Str, action: SwapAction) -> Swap {
  saved = db.swaps.get(id) else fail calls.not_found()
  is_proposer = saved.proposer.household == viewer.id
  if not is_proposer and saved.partner.household != viewer.id { fail calls.not_found() }
  match (action, is_proposer) {
    (:answer, true) => fail calls.forbidden("Only the other household can answer your proposal.")
    (:withdraw, false) =>
      fail calls.forbidden("Only the household that proposed it can withdraw it.")
    else => saved
  }
}

// Whether it counts as the guest's canceling if this adult ends the visit, as a parent or as an
// organizer. Leaving the household first doesn't get them out of that.
pub fn speaks_for_guest(db: State, user_id: Str, visit: Visit) -> Bool {
  own = db.household_of(user_id)
  own != visit.host and (own == visit.guest or db.former_homes.has((user_id, visit.guest)))
}
