// How well each closure is covered across the school, for an organizer.
import server/backend { Now, Staff }
import ./board { Board, Coverage }
import ./school_clock
import ./state { State }

export query by_day(_: Staff, db: State, now: Now) -> List<Coverage> {
  Board(db, school_clock.today(db.school, now)).days
}
