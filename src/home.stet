// What the first screen shows, which depends on how far the parent has got.
import server/backend { Now, User }
import ./access
import ./balances
import ./balances { Balance }
import ./days
import ./days { OwnDay }
import ./own_swaps
import ./own_swaps { OwnSwap }
import ./school_clock
import ./state { State }

pub data Summary {
  name: Text,
  days: List<OwnDay>,
  to_answer: List<OwnSwap>,
  balances: List<Balance>,
  has_contact: Bool,
}

pub type Progress = no_household | waiting | removed | admitted(Summary)

export query show(user: User, db: State, now: Now) -> Progress {
  home = access.find_home(db, user) else return :no_household
  if home.household.standing is :waiting { return :waiting }
  if home.household.standing is :removed { return :removed }

  school_time = school_clock.time_at(db.school, now)
  admitted = access.admitted_home(db, user)
  swaps = own_swaps.describe_all(db, admitted, school_time)
  :admitted(Summary {
    name: home.household.name,
    days: days.describe_all(db, home, school_time),
    to_answer: swaps.filter(swap => swap.stage is :ours_to_answer),
    balances: balances.describe_all(db, admitted, school_time.today),
    has_contact: access.own_contact(db, home) is some(contact) and not contact.phone.is_blank(),
  })
}
