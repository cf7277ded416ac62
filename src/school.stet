// The school's name, and its time zone, which decides when a day has passed.
import calls { Edit }
import tzdata
import server/backend { Staff, User }
import ./rows { School, SchoolName }
import ./state { State }

pub data Details { name: SchoolName, zone: Text }

fn saved_details(db: State) -> Details? {
  db.school.map(school => Details { name: school.name, zone: school.zone })
}

// This is none until an organizer has set the school up.
export query details(_user: User, db: State) -> Details? { saved_details(db) }

export query zone_names(_: Staff) -> List<Text> { tzdata.names() }

export mutation update(_: Staff, edit db: State, change: Edit<Details?>) -> Details? {
  Details { name, zone } =
    change.over(saved_details(db)) else fail calls.invalid("Enter the school's name.")
  if tzdata.load(zone) is none {
    fail calls.invalid("Choose a time zone from the list.", field: "zone")
  }

  db.school = School { name, zone }
  saved_details(db)
}
