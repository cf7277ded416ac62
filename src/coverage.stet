// How well each closure is covered across the school, for an organizer.
import server/backend { Now, Staff }
import ./board { Board, Coverage }
import ./state { State }

export query by_day(_: Staff, db: State, now: Now) -> List<Coverage> {
  Board(db, state.today(db.school, now)).days
}
