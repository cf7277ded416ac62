// A household's own days: its answer for each closure, and what has been arranged.
import calls
import time { Date }
import server/backend { Now, User }
import ../share/dates
import ../share/words
import ./access
import ./booking
import ./rows { Answer, Mark }
import ./state { State }

pub data OwnDay { key day: Date, reason: Text, answer: Answer? }

export query mine(user: User, db: State, now: Now) -> List<OwnDay> {
  home = access.home(db, user)
  closures = db.closures.all().from(state.today(db.school, now)).to_list()
  closures.map(((day, closure)) => OwnDay {
    day,
    reason: closure.reason,
    answer: db.answer(day, home.id),
  })
}

export mutation set_answer(user: User, edit db: State, now: Now, day: Date, answer: Answer) {
  home = access.home(db, user)
  if not db.closures.has(day) { fail calls.invalid("School is open that day after all.") }
  today = state.today(db.school, now)
  if day < today { fail calls.invalid("That day has already passed.") }
  check_keeps_swaps(db, day, home.id, answer)
  db.marks.put((day, home.id), Mark { answer })
  booking.close_blocked_proposals(edit db, today)
}

fn check_keeps_swaps(db: State, day: Date, home_id: Str, answer: Answer) {
  if db.visits.has((day, home_id)) and answer is not :needs_cover {
    fail calls.invalid("You have a host on {dates.short(day)}. Cancel that swap first.")
  }

  coming = db.taken(day, home_id)
  offered = if answer is :can_host(places) { places } else { 0 }
  if offered < coming {
    guests = words.children(coming)
    fail calls.invalid("You're hosting {guests} on {dates.short(day)}. Cancel a swap first.")
  }
}
