// Where every household in the swap stands on each closure that's ahead.
import time { Date }
import ./rows { Answer, Children, Reason }
import ./state { State }

pub type Spot = unanswered | hosting(room: Int) | unsolved | covered | other_plans

// `spots` leaves out the days that it hasn't answered.
pub data Neighbor {
  id: Text,
  name: Text,
  adults: List<Text>,
  introduction: Text,
  children: Children,
  spots: Map<Date, Spot>,
}

// How well the whole school is doing on one day. All but `unanswered` count children or places.
pub data Coverage {
  key day: Date,
  reason: Reason,
  unsolved: Int = 0,
  covered: Int = 0,
  room: Int = 0,
  unanswered: Int = 0,
}

pub data Board { days: List<Coverage>, households: List<Neighbor> }

pub fn Neighbor.spot(self, day: Date) -> Spot { @spots.get(day) else :unanswered }

// How many children would be left over if every place were filled. It's negative if there's room to
// spare.
pub fn Coverage.shortfall(self) -> Int { @unsolved - @room }

pub fn Board.new(db: State, today: Date) -> Board {
  closures = db.closures.all().from(today).to_list()
  dates = closures.map(((day, _)) => day)
  households = db.households.all().to_list().filter_map(((id, household)) => {
    if household.standing is not :admitted { return none }
    rows.Household { name, introduction, children, .. } = household
    Neighbor {
      id,
      name,
      adults: db.adults_names(id),
      introduction,
      children,
      spots: spots_of(db, id, dates),
    }
  })

  days = closures.map(((day, closure)) => coverage(day, closure.reason, households))
  Board { days, households }
}

pub fn Board.household(self, id: Str) -> read Neighbor {
  @households.first_where(it => it.id == id) else panic("every admitted household is listed")
}

pub fn Board.reason(self, day: Date) -> Text {
  @days.first_where(it => it.day == day)?.reason else panic("only closures have spots")
}

pub fn unsolved_days(db: State, id: Str, today: Date) -> List<Date> {
  days = db.closures.all().from(today).keys()
  spots = spots_of(db, id, days)
  days.filter(day => spots.get(day) == :unsolved)
}

fn spots_of(db: State, id: Str, days: [Date]) -> Map<Date, Spot> {
  var spots = Map<Date, Spot>()
  for day in days {
    answer = db.answer(day, id) else continue
    spots[day] = match answer {
      :can_host(places) => :hosting(room: places - db.taken(day, id))
      :needs_cover => if db.visits.has((day, id)) { :covered } else { :unsolved }
      :other_plans => :other_plans
    }
  }

  spots
}

fn coverage(day: Date, reason: Reason, households: [Neighbor]) -> Coverage {
  var totals = Coverage { day, reason }
  for household in households {
    match household.spot(day) {
      :unanswered => totals.unanswered += 1
      :hosting(room) => totals.room += room
      :unsolved => totals.unsolved += household.children
      :covered => totals.covered += household.children
      :other_plans => {}
    }
  }

  totals
}
