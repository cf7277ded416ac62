// Finds the pairs of days on which two households could cover each other, and who could be asked
// for a single day.
import time { Date }
import unicode
import ./board { Board, Coverage, Neighbor }

// Another household that has room for our children on one day. `return_days` are the days on which
// we could have theirs, and any one of them completes a swap.
pub data Host { household: Neighbor, return_days: List<Date> }

// A day that we need covered. `partners` could swap with us for it. `near_misses` have room for us,
// but we can't host them on any day that they need. A Host has all of its days, so they share it.
pub data Need { coverage: Coverage, partners: List<Frozen<Host>>, near_misses: List<Frozen<Host>> }

// Returns each of our unsolved days, with the hardest to cover first.
pub fn needs(board: Board, us: Neighbor) -> List<Need> {
  claim every i in 1..result.size { not is_harder(result[i], result[i - 1]) }

  hosts = best_hosts_first(board, us).map(host => Frozen.of(host))
  var found = board.days
    .filter(coverage => us.spot(coverage.day) is :unsolved)
    .map(coverage => need_on(coverage, hosts, us))
  found.sort_by(need => (need.partners.size, -need.coverage.shortfall()))
  found
}

spec fn is_harder(one: Need, other: Need) -> Bool {
  (a, b) = (one.coverage, other.coverage)
  one.partners.size < other.partners.size
    or (one.partners.size == other.partners.size and a.unsolved - a.room > b.unsolved - b.room)
}

fn need_on(coverage: Coverage, hosts: [Frozen<Host>], us: Neighbor) -> Need {
  with_room = hosts.filter(host => can_cover(host.household, us, coverage.day))
  Need {
    coverage,
    partners: with_room.filter(host => not host.return_days.is_empty()),
    near_misses: with_room.filter(host => host.return_days.is_empty()),
  }
}

// A swap should solve a hard day for them too. So each household's return days start with the one
// on which the school is shortest of places, and the households go in the order of those.
fn best_hosts_first(board: Board, us: Neighbor) -> List<Host> {
  hardest_first = board.days.sorted_by(coverage => -coverage.shortfall()).map(it => it.day)
  hosts = board.households.filter(them => them.id != us.id).map(them => Host {
    household: them,
    return_days: hardest_first.filter(day => can_cover(us, them, day)),
  })

  hosts.sorted_by(host => hardest_first.find_where(day => host.return_days.has(day)) else 0)
}

// A household that we might ask for a single day.
pub data Candidate { household: Neighbor, owes_us: Bool }

// Returns them in order of name. Each day's list shares these, and doesn't copy them.
pub fn candidates(board: Board, owes_us: fn(Str) -> Bool) -> List<Frozen<Candidate>> {
  board.households
    .map(them => Frozen.of(Candidate { household: them, owes_us: owes_us(them.id) }))
    .sorted_by(it => unicode.lower(it.household.name))
}

// Returns those that have room for our children that day, and that we `may_ask`: first those who
// owe us, and then by most places free. A tie leaves them in the order that they came in.
pub fn single_hosts(
  by_name: [Frozen<Candidate>],
  us: Neighbor,
  day: Date,
  may_ask: fn(Str) -> Bool,
) -> List<Frozen<Candidate>> {
  by_name
    .filter(it => can_cover(it.household, us, day) and may_ask(it.household.id))
    .sorted_by(it => (not it.owes_us, -room_on(it.household, day)))
}

fn room_on(host: Neighbor, day: Date) -> Int {
  if host.spot(day) is :hosting(room) { room } else { 0 }
}

// Siblings stay together, so a host needs room for all of them.
fn can_cover(host: Neighbor, guest: Neighbor, day: Date) -> Bool {
  guest.spot(day) is :unsolved and host.spot(day) is :hosting(room) and room >= guest.children
}
