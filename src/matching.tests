import tasks
import ../share/dates { on }
import ./booking
import ./debts { Owing }
import ./rows { Answer, Children, Closure, Household, Mark, Parent, Proposer, Side, Swap, Visit }
import ./scenes { march, start_of }
import ./state { State }

const today = on("2027-03-01")

// Adds a household with these answers for March 1, March 2 and so on.
fn add(edit db: State, id: Str, children: Children, answers: [Answer]) {
  db.households.put(id, Household { name: "A", children, introduction: "", standing: :admitted })
  for i, answer in answers {
    db.closures.put(march(i + 1), Closure { reason: "Snow" })
    db.marks.put((march(i + 1), id), Mark { answer })
  }
}

fn needs_of(db: State, id: Str) -> List<Need> {
  everyone = Board(db, today)
  needs(everyone, everyone.household(id))
}

// Such as "2: bo 1,4; cy 1", which says that Bo would have us on the 2nd, for the 1st or the 4th.
fn described(need: Need) -> Text {
  offers = need.partners.map(host => {
    "{host.household.id} {host.return_days.map(it => "{it.day}").join(",")}"
  })

  "{need.coverage.day.day}: {offers.join("; ")}"
}

test "the day with the fewest partners is first, whatever its date" {
  var db = State {}
  add(edit db, "ann", 1, [:can_host(4), :needs_cover, :needs_cover, :needs_cover])
  add(edit db, "bo", 1, [:needs_cover, :can_host(1), :can_host(1), :other_plans])
  add(edit db, "cy", 1, [:needs_cover, :can_host(1), :other_plans, :other_plans])
  expect needs_of(db, "ann").map(described) == ["4: ", "3: bo 1", "2: bo 1; cy 1"]
}

test "a tie goes to the day that the school is shorter of places, and then to the earlier" {
  var db = State {}
  add(edit db, "ann", 1, [:can_host(1), :needs_cover, :needs_cover, :needs_cover])
  add(edit db, "bo", 1, [:needs_cover, :can_host(1), :can_host(1), :can_host(1)])
  add(edit db, "cy", 3, [:other_plans, :other_plans, :other_plans, :needs_cover])
  expect needs_of(db, "ann").map(described) == ["4: bo 1", "2: bo 1", "3: bo 1"]
}

test "a partner's hardest return day is offered first" {
  var db = State {}
  add(edit db, "ann", 1, [:needs_cover, :can_host(3), :can_host(1)])
  add(edit db, "bo", 1, [:can_host(1), :needs_cover, :other_plans])
  add(edit db, "cy", 1, [:can_host(1), :needs_cover, :needs_cover])
  expect needs_of(db, "ann").map(described) == ["1: cy 3,2; bo 2"]
}

test "siblings aren't split between two hosts, or squeezed in for the return day" {
  var db = State {}
  add(edit db, "ann", 2, [:can_host(2), :needs_cover])
  add(edit db, "bo", 1, [:needs_cover, :can_host(1)])
  add(edit db, "cy", 1, [:needs_cover, :can_host(1)])
  add(edit db, "di", 3, [:needs_cover, :can_host(2)])
  [need] = needs_of(db, "ann") else panic("Ann has one day to solve")
  expect need.partners.is_empty() and need.near_misses.map(it => it.household.id) == ["di"]
}

type Few = Int where 1 <= it <= 3
type Choice = host(Few) | need | away
data Drawn { children: Few, first: Choice, second: Choice, third: Choice }

fn answer_for(choice: Choice) -> Answer {
  match choice {
    :host(places) => :can_host(places + 1)
    :need => :needs_cover
    :away => :other_plans
  }
}

// Every swap that the server would let this household propose, found by trying them all.
fn allowed_swaps(db: State, id: Str) -> List<Swap> {
  (households, days) = (db.households.all().to_map(), db.closures.all().keys())
  children = households.get(id)?.children else panic("not listed")
  var allowed = List<Swap>()
  for other_id, other in households {
    for we_host in days {
      for they_host in days {
        if other_id == id or we_host == they_host { continue }
        swap = Swap {
          proposer: Proposer { household: id, hosts_on: we_host, children },
          partner: Side { household: other_id, hosts_on: they_host, children: other.children },
          message: "",
          status: :proposed,
        }

        if booking.obstacle(db, swap, today) is none { allowed.push(swap) }
      }
    }
  }

  allowed
}

test "the matches are exactly the swaps that would be allowed, as places fill up" (
  drawn: [Drawn; 7],
) {
  var db = State {}
  for i, it in drawn {
    add(edit db, "{i}", it.children, [it.first, it.second, it.third].map(answer_for))
  }

  for id in db.households.all().keys() {
    allowed = allowed_swaps(db, id)
    found = needs_of(db, id).flat_map(need => need.partners.flat_map(host => {
      host.return_days.map(day => (host.household.id, need.coverage.day, day))
    }))

    expect found.sorted()
      == allowed
        .map(
          it => (
            it.partner.household,
            it.partner.hosts_on,
            it.proposer.hosts_on else panic("it's a swap"),
          )
        )
        .sorted()
    if allowed.first() is some(swap) { booking.agree(edit db, id, swap, start_of(today)) }
  }
}

// Checks whom this household is offered for that day against every request that the server would
// allow, and returns those.
fn checked_requests(db: State, id: Str, day: Date) -> List<Swap> {
  everyone = Board(db, today)
  us = everyone.household(id)
  allowed = everyone.households
    .filter(them => them.id != id)
    .map(them => Swap {
      proposer: Proposer { household: id, hosts_on: none, children: us.children },
      partner: Side { household: them.id, hosts_on: day, children: them.children },
      message: "",
      status: :proposed,
    })
    .filter(request => booking.obstacle(db, request, today) is none)

  (by_name, owing) = (candidates(everyone, _ => false), Owing(db, id, today))
  found = single_hosts(by_name, us, day, host => owing.may_ask(db, host, day))
  expect found.map(it => it.household.id).sorted() == allowed.map(it => it.partner.household)
  allowed
}

test "the hosts are exactly those whose single day could be booked, as places fill up and free up" (
  drawn: [Drawn; 7],
) {
  var db = State {}
  for i, it in drawn {
    add(edit db, "{i}", it.children, [it.first, it.second, it.third].map(answer_for))
  }

  for i in 0..drawn.size {
    for day in db.closures.all().keys() {
      allowed = checked_requests(db, "{i}", day)
      if i % 2 == 0 and allowed.first() is some(request) {
        booking.agree(edit db, "{i} on {day}", request, start_of(today))
      }
    }
  }

  // A guest who cancels on the day can ask that host for it again, even at the limit of two.
  for (id, single) in db.swaps.all().to_list() {
    Visit { day, host, guest, .. } = single.at_partner()
    db.parents.put(guest, Parent { household: guest })
    booking.cancel(edit db, id, single, :canceled(by: guest, message: ""), guest, day)
    expect checked_requests(db, guest, day).any(request => request.partner.household == host)
  }
}

// ## Large schools

// Each household could host on one day in three, and needs cover on the rest.
fn large_school(households: Int, days: Int) -> State {
  var db = State {}
  for i in 0..households {
    db.households.put("{i}", Household {
      name: "A",
      children: 1,
      introduction: "",
      standing: :admitted,
    })

    for offset in 0..days {
      day = today.plus_days(offset) else panic("that's a date")
      db.closures.put(day, Closure { reason: "Break" })
      db.marks.put((day, "{i}"), Mark {
        answer: if (i + offset) % 3 == 0 { :can_host(2) } else { :needs_cover },
      })
    }
  }

  db
}

fn count_needs_within(db: State, memory: Int) -> Int {
  tasks.isolated(limits: tasks.Limits { memory }, () => needs_of(db, "0").size)
}

test "a school that lists every weekday that it can is matched in a request's memory" {
  set_time_limit(2m)
  expect count_needs_within(large_school(households: 200, days: 390), memory: 256 << 20) == 260
}

test "matching takes memory in proportion to the answers, whatever the school's shape" {
  set_time_limit(2m)
  (households, days) = each((20, 540), (200, 180), (1_200, 30))
  expect count_needs_within(large_school(households, days), memory: 500 * households * days)
    == days * 2 / 3
}
