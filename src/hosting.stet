// What a household that cancels is asked about the day that it hosts, and what it can answer.
import time { Date }
import ./rows { Answer, Swap }
import ./school_clock { SchoolTime }
import ./state { State }

// How many open proposals of swaps, and requests for single days, need a household to host on a
// day.
pub data Waiting { proposals: Int = 0, requests: Int = 0 }

// `other_children` are booked for that day by other swaps or single days.
pub data HostingDay { day: Date, waiting: Waiting, other_children: Int }

// What a household that can't host says of that day instead.
pub table Instead | answer: Answer {
  needs_cover     | :needs_cover
  other_plans     | :other_plans
}

pub fn waiting_by_day(db: State, host_id: Str, now: SchoolTime) -> Map<Date, Waiting> {
  var found = Map<Date, Waiting>()
  for proposal in db.open_proposals(host_id, now) {
    visit = proposal.hosted_by(host_id) else continue
    edit waiting = found.get_or_insert(visit.day, Waiting {})
    if proposal.is_single() { waiting.requests += 1 } else { waiting.proposals += 1 }
  }

  found
}

// Returns none if they wouldn't be asked: it isn't agreed, they're only its guest, or their day has
// passed. `waiting` is from `waiting_by_day`, so that a list of swaps only works that out once.
pub fn day_in(
  db: State,
  swap: Swap,
  host_id: Str,
  waiting: Map<Date, Waiting>,
  today: Date,
) -> HostingDay? {
  if swap.status is not :agreed { return none }
  visit = try swap.hosted_by(host_id)
  if visit.day < today { return none }
  HostingDay {
    day: visit.day,
    waiting: waiting.get(visit.day) else Waiting {},
    other_children: db.taken(visit.day, host_id) - visit.children,
  }
}
