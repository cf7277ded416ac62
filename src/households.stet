// A parent's own household.
import calls { Edit }
import server/backend { Now, Tx, User }
import ../share/words
import ./access
import ./allowance
import ./booking
import ./roles { Role }
import ./rows { Children, Household, HouseholdName, Introduction, Parent, Standing }
import ./school_clock
import ./state { State }

// What a household says about itself, which the other households can see.
pub data Profile { name: HouseholdName, children: Children, introduction: Introduction = "" }

pub data OwnHousehold { profile: Profile, standing: Standing }

pub fn Profile.new(saved: Household) -> Profile {
  Profile { name: saved.name, children: saved.children, introduction: saved.introduction }
}

export query mine(user: User, db: State) -> OwnHousehold? {
  household = (try access.find_home(db, user)).household
  OwnHousehold { profile: Profile(household), standing: household.standing }
}

export mutation create(edit db: State, edit tx: Tx, profile: Profile) {
  if db.parents.has(tx.user_id) { fail calls.invalid("You already have a household.") }
  allowance.spend(edit db, tx.user_id, :household, school_clock.today(db.school, tx.now))

  // An organizer would only have to let themselves in.
  standing: Standing = if tx.role >= Role.organizer.rank() { :admitted } else { :waiting }
  Profile { name, children, introduction } = profile
  id = tx.new_id()
  db.households.insert(id, Household { name, children, introduction, standing })
  db.parents.put(tx.user_id, Parent { household: id })
}

export mutation update(user: User, edit db: State, now: Now, change: Edit<Profile>) -> Profile {
  (home, school_time) = (access.home(db, user), school_clock.time_at(db.school, now))
  Profile { name, children, introduction } = change.over(Profile(home.household))
  if children != home.household.children and db.has_host_ahead(home.id, school_time.today) {
    fail calls.invalid(
      "Your hosts are expecting {words.children(home.household.children)}. To change that, cancel your swaps and single days first.",
      field: "children",
    )
  }

  edited = Household { ..home.household, name, children, introduction }
  db.households.put(home.id, edited)
  booking.close_blocked_proposals(edit db, school_time)
  Profile(edited)
}
