// Who may see and do what. Queries and mutations ask these functions who the caller speaks for, and
// don't test the user themselves. What's only for organizers takes `Staff` instead.
import calls
import server/backend { User }
import ./rows { Household }
import ./state { State }

// The caller's household, whether or not it has been let in. Only this module can make one.
pub check Home { pub readonly id: Text, pub readonly household: Household }

pub fn find_home(db: State, user: User) -> Home? {
  id = try db.household_of(user.id)
  Home { id, household: try db.households.get(id) }
}

pub fn home(db: State, user: User) -> Home {
  find_home(db, user) else fail calls.forbidden("Set up your household first.")
}
