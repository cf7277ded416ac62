// Who may see and do what. Queries and mutations ask these functions who the caller speaks for, and
// don't test the user themselves. What's only for organizers takes `Staff` instead.
import calls
import server/backend { User }
import ./rows { Household, Swap }
import ./state { State }

// The caller's household, whether or not it has been let in. Only this module can make one.
pub check Home { pub readonly id: Text, pub readonly household: Household }

pub fn find_home(db: State, user: User) -> Home? {
  id = try db.household_of(user.id)
  Home { id, household: try db.households.get(id) }
}

pub fn home(db: State, user: User) -> Home {
  find_home(db, user) else fail calls.forbidden("Set up your household first.")
}

// A household that has been let in. It takes one of these to see anything of another household.
pub check Admitted { pub readonly id: Text, pub readonly household: Household }

pub fn admitted_home(db: State, user: User) -> Admitted {
  own = home(db, user)
  match own.household.standing {
    :admitted => Admitted { id: own.id, household: own.household }
    :waiting => fail calls.forbidden("An organizer hasn't let your household in yet.")
    :removed => fail calls.forbidden("Your household isn't in the swap.")
  }
}

pub type SwapAction = answer | withdraw | cancel

// Returns the swap if this household is the one that may do `action` to it.
pub fn swap(db: State, viewer: Admitted, id: Str, action: SwapAction) -> Swap {
  saved = db.swaps.get(id) else fail calls.not_found()
  is_proposer = saved.proposer.household == viewer.id
  if not is_proposer and saved.partner.household != viewer.id { fail calls.not_found() }
  match (action, is_proposer) {
    (:answer, true) => fail calls.forbidden("Only the other household can answer your proposal.")
    (:withdraw, false) =>
      fail calls.forbidden("Only the household that proposed it can withdraw it.")
    else => saved
  }
}
