// When a proposal runs out. In each scene, Bo proposes that Ann hosts on March 5, and he on
// March 12.
import test_tabs { css }
import zone
import server/scenarios { wait }
import ../share/dates { on }
import ./days
import ./home
import ./inbox { mail_to, quiet_moment }
import ./main { play }
import ./matches
import ./navigation
import ./own_swaps
import ./rows { Proposer, Side }
import ./scenes {
  ann_and_bo, chicago, Family, mar_5, mar_12, open_school, refusal, set_zone, wait_until,
}
import ./swaps

with scenarios

const ran_out = "That proposal has run out."

fn ask(bo: Family, ann: Family) -> Text { bo.propose(ann, we_host: mar_12, they_host: mar_5) }

test "both households are shown when a proposal runs out, and the email says so" with test_tabs {
  (made, runs_out) = each(
    ("2027-03-01T12:00", "9:00 am on"),
    ("2027-03-04T23:30", "9:00 am on"),
    ("2027-03-05T06:30", "9:00 am on"),
    ("2027-03-05T08:30", "9:30 am on"),
    ("2027-03-05T11:05", "12:05 pm on"),
    ("2027-03-05T23:30", "midnight at the end of"),
  )
  play(() => {
    (ann, bo) = ann_and_bo(open_school(chicago))
    since = quiet_moment()
    wait_until(made)
    _ = ask(bo, ann)
    sentence = "This proposal runs out at {runs_out} Fri, Mar 5, 2027."
    expect mail_to("ann", since).has(sentence)
    for (viewer, screen) in [(ann, "/"), (ann, "/swaps"), (bo, "/swaps")] {
      expect viewer.client.open_tab(screen).texts(css(".swap .deadline")) == [sentence]
    }
  })
}

test "a proposal can be accepted until 9:00 am on its first day" {
  play(() => {
    (ann, bo) = ann_and_bo(open_school(chicago))
    id = ask(bo, ann)
    wait_until("2027-03-05T08:59")
    ann.accept(id)
    wait(2h)
    expect bo.swaps()[0].stage is :agreed(_)
  })
}

test "from then it's closed, and isn't waiting for either household" {
  play(() => {
    (ann, bo) = ann_and_bo(open_school(chicago))
    id = ask(bo, ann)
    wait_until(each("2027-03-05T09:00", "2027-03-05T23:50"))

    // Any household's answer saves the ending, which mustn't change what anyone is told.
    if each(false, true) { bo.answer(mar_12, :can_host(4)) }
    for call in [Server.swaps.accept(id), Server.swaps.decline(id)] {
      expect refusal(() => ann.client.send(call)) == ran_out
    }

    expect refusal(() => bo.withdraw(id)) == ran_out
    for it in [ann.client, bo.client] {
      expect it.send(Server.own_swaps.list())[0].stage == :ended("No longer possible")
      expect it.send(Server.days.mine()).all(day => day.host is none and day.proposals == 0)
      expect it.send(Server.navigation.bar()).proposals == 0
      expect it.send(Server.home.show()) is :admitted(summary) and summary.to_answer.is_empty()
      offers = it.send(Server.matches.list(none)).days.flat_map(day => day.offers)
      expect offers.size == 1 and offers[0].proposal is none
    }
  })
}

test "one that's made on its first day has an hour, or until 9:00 am, but never past midnight" {
  (made, minutes) = each(("06:30", 150), ("08:30", 60), ("10:15", 60), ("23:30", 30))
  play(() => {
    (ann, bo) = ann_and_bo(open_school(chicago))
    wait_until("2027-03-05T{made}")
    id = ask(bo, ann)
    is_late = each(false, true)
    wait(1m * if is_late { minutes } else { minutes - 1 })
    expect refusal(() => ann.accept(id)) == if is_late { ran_out } else { "" }
  })
}

test "a proposal that has run out can be made again, and only the new one can be accepted" {
  play(() => {
    (ann, bo) = ann_and_bo(open_school(chicago))
    wait_until("2027-03-05T10:15")
    first = ask(bo, ann)
    wait(1h)
    second = ask(bo, ann)
    expect refusal(() => ann.accept(first)) == ran_out
    ann.accept(second)
  })
}

test "a proposal that has run out doesn't come back with an earlier hour" {
  play(() => {
    admin = open_school(chicago)
    (ann, bo) = ann_and_bo(admin)
    id = ask(bo, ann)
    wait_until("2027-03-05T09:30")
    set_zone(admin, "America/Los_Angeles")
    expect refusal(() => ann.accept(id)).contains("closed")
  })
}

// The time that's shown and the time that's enforced are worked out apart.
test "it runs out for good just when the households were told, even as the clocks change" {
  (zone_name, day) = each(
    (chicago, on("2027-03-14")),
    (chicago, on("2027-11-07")),
    ("America/Santiago", on("2027-04-03")),  // This day has its last hour twice.
    ("America/Santiago", on("2027-09-04")),  // This one ends at 1:00 am.
    ("Asia/Kathmandu", mar_5),
    ("Pacific/Kiritimati", mar_5),
  )
  school = School { name: "Maple", zone: zone_name }
  times =
    List.filled_by(4 * 72, i => school_clock.time_at(school, day.start_of_day() - 24h + 15m * i))

  // An older build's proposal doesn't say when it was made.
  for made_at in times.filter(it => it.today <= day).map(it => some(it.moment)) + [none] {
    proposal = Swap {
      proposer: Proposer { household: "bo", hosts_on: on("2027-12-01"), children: 1 },
      partner: Side { household: "ann", hosts_on: day, children: 2 },
      message: "",
      status: :proposed,
      made_at,
    }

    end = times.first_where(it => has_run_out(proposal, it)) else panic("it never runs out")
    expect times.all(it => has_run_out(proposal, it) == (it.moment >= end.moment))
    told = if end.today > day {
      "midnight at the end of"
    } else {
      zone.format("%-I:%M %P on", day.at(end.clock))
    }

    expect notice(proposal, school) == "This proposal runs out at {told} {dates.full(day)}."
    expect made_at is not none or told == "9:00 am on"
  }
}
