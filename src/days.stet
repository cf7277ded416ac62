// A household's own days: its answer for each closure, and what has been arranged.
import calls
import time { Date }
import server/backend { Now, User }
import ./access
import ./rows { Answer, Mark }
import ./state { State }

pub data OwnDay { key day: Date, reason: Text, answer: Answer? }

export query mine(user: User, db: State, now: Now) -> List<OwnDay> {
  home = access.home(db, user)
  closures = db.closures.all().from(state.today(db.school, now)).to_list()
  closures.map(((day, closure)) => OwnDay {
    day,
    reason: closure.reason,
    answer: db.answer(day, home.id),
  })
}

export mutation set_answer(user: User, edit db: State, now: Now, day: Date, answer: Answer) {
  home = access.home(db, user)
  if not db.closures.has(day) { fail calls.invalid("School is open that day after all.") }
  if day < state.today(db.school, now) { fail calls.invalid("That day has already passed.") }
  db.marks.put((day, home.id), Mark { answer })
}
