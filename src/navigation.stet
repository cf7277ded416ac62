// What the bar at the top of every screen shows.
import server/backend { Now, User }
import ./access
import ./account
import ./rows { Standing }
import ./school_clock
import ./state { State }

// `proposals` are waiting for the user's household to answer. `applicants` are the households that
// are waiting to be let in, and is none unless the user is an organizer.
pub data Bar { name: Text, standing: Standing?, proposals: Int, applicants: Int? }

export query bar(user: User, db: State, now: Now) -> Bar {
  var shown = Bar {
    name: account.name_of(db, user.id),
    standing: none,
    proposals: 0,
    applicants: none,
  }

  if access.find_home(db, user) is some(home) {
    open = db.open_proposals(home.id, school_clock.time_at(db.school, now))
    shown.standing = home.household.standing
    shown.proposals = open.count(swap => swap.partner.household == home.id)
  }

  if access.is_organizer(user) {
    shown.applicants = db.households.all().values().count(it => it.standing is :waiting)
  }

  shown
}
