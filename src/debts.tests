// Who owes whom, as the days pass. "The swap" has Ann host on March 5, and Bo on March 12.
import bytes
import tasks
import test_tabs { css }
import server/scenarios { kill, start }
import ../share/dates { on }
import ../share/words
import ./balances
import ./booking
import ./closures
import ./inbox { mail_to, quiet_moment }
import ./main { play }
import ./rows { Message, Side, Status }
import ./scenes {
  admit_household, agree_the_swap, closed, Family, host_on, hosts_offered, let_off_a_day, mar_5,
  mar_12, mar_19, mar_26, open_street, owed_to, promote, refusal, remove_household, set_zone,
  stage_of, start_of, Street, wait_until,
}

with scenarios

test "a single day is owed once it has passed, and a swap that's kept counts nothing" {
  play(() => {
    Street { ann, bo, cy, di, .. } = open_street()
    bo.accept(cy.ask(bo, mar_12))
    _ = agree_the_swap(ann, bo)
    wait_until("2027-03-12T23:59")
    expect [ann, bo, cy, di].all(it => owed_to(it).is_empty())
    wait_until("2027-03-13T00:00")
    expect owed_to(cy) == [("Bo", -1)] and owed_to(bo) == [("Cy", 1)]
    expect owed_to(ann).is_empty() and owed_to(di).is_empty()
  })
}

test "a single day that's canceled is only owed if its guest canceled on the day" {
  (day, by_guest, is_owed) = each(("11", true, false), ("12", false, false), ("12", true, true))
  play(() => {
    Street { bo, cy, .. } = open_street()
    id = cy.ask(bo, mar_12)
    bo.accept(id)
    wait_until("2027-03-{day}T07:00")
    if by_guest { cy.cancel(id) } else { bo.cancel(id) }
    expect owed_to(bo) == if is_owed { [("Cy", 1)] } else { [] }
    wait_until("2027-03-13T12:00")
    expect owed_to(bo) == if is_owed { [("Cy", 1)] } else { [] }
  })
}

test "hosting pays a day back once it has passed, however many children came" {
  play(() => {
    Street { ann, cy, .. } = open_street()
    ann.accept(cy.ask(ann, mar_5))
    wait_until("2027-03-06T12:00")
    expect owed_to(cy) == [("Ann", -1)]
    cy.answer(mar_12, :can_host(2))
    cy.accept(ann.ask(cy, mar_12))
    wait_until("2027-03-12T23:59")
    expect owed_to(cy) == [("Ann", -1)]
    wait_until("2027-03-13T00:00")
    expect owed_to(cy).is_empty() and owed_to(ann).is_empty()
  })
}

test "a proposal that ends on or after its day counts nothing" {
  play(() => {
    Street { ann, bo, cy, .. } = open_street()
    (request, _) = (cy.ask(ann, mar_5), ann.propose(bo))
    wait_until("2027-03-05T07:00")
    cy.withdraw(request)
    wait_until("2027-03-08T07:00")
    bo.answer(mar_19, :other_plans)
    expect owed_to(ann).is_empty()
  })
}

// ## Canceling a swap

test "a canceled swap leaves a day owed just when only its first day was given" {
  (time, by_bo, is_owed) = each(
    ("04T23:59", true, false),
    ("04T23:59", false, false),
    ("05T00:00", true, true),
    ("05T23:59", true, true),
    ("05T23:59", false, false),
    ("08T12:00", true, true),
    ("08T12:00", false, true),
    ("12T00:00", true, true),
    ("12T23:59", true, true),
    ("12T00:00", false, false),
  )
  play(() => {
    Street { ann, bo, .. } = open_street()
    id = agree_the_swap(ann, bo)
    wait_until("2027-03-{time}")
    if by_bo { bo.cancel(id) } else { ann.cancel(id) }
    expect owed_to(ann) == if is_owed { [("Bo", 1)] } else { [] }
    wait_until("2027-03-13T12:00")
    expect owed_to(bo) == if is_owed { [("Ann", -1)] } else { [] }
  })
}

test "a second host who falls ill is told that he'll owe a day, and so is the first"
    with test_tabs {
  play(() => {
    Street { ann, bo, .. } = open_street()
    _ = agree_the_swap(ann, bo)
    since = quiet_moment()
    wait_until("2027-03-12T07:00")
    tab = bo.client.open_tab("/swaps")
    tab.click("Cancel Ann, Mar 5 for Mar 12")
    expect tab.texts(css(".outcome")) == ["Fri, Mar 5 counts as given. You'll owe Ann 1 day."]
    tab.type("Tell them why (optional)", "Flu")
    tab.click("Cancel both days")
    expect tab.texts(css(".finished small"))[0]
      == "They host Fri, Mar 5 (given) · You host Fri, Mar 12"
    expect mail_to("ann", since)[1..5] == [
      "They won't host your 2 children on Fri, Mar 12, 2027.",
      "You hosted their 1 child on Fri, Mar 5, 2027.",
      "Bo wrote: Flu",
      "Fri, Mar 5 counts as given. Bo owes you 1 day.",
    ]
    expect host_on(ann, mar_12) is none
  })
}

test "what's told is the balance that's left, so a cancellation can make two households square"
    with test_tabs {
  play(() => {
    Street { ann, bo, .. } = open_street()
    bo.accept(ann.ask(bo, mar_12))
    id = bo.ask(ann, mar_5)
    ann.accept(id)
    since = quiet_moment()
    wait_until("2027-03-12T07:00")
    expect refusal(() => bo.cancel(id)) == "That day has passed."
    tab = ann.client.open_tab("/swaps")
    tab.click("Cancel Bo, Mar 12")
    expect tab.texts(css(".outcome"))
      == ["Fri, Mar 12 counts as given. Neither of you will owe the other a day."]
    tab.click("Cancel the day")
    expect mail_to("bo", since)
      .has("Fri, Mar 12 counts as given. Neither of you owes the other a day.")
  })
}

test "someone who was told before midnight that they'd owe nothing is told again" with test_tabs {
  play(() => {
    Street { ann, bo, .. } = open_street()
    _ = agree_the_swap(ann, bo)
    wait_until("2027-03-04T23:59")
    tab = bo.client.open_tab("/swaps")
    tab.click("Cancel Ann, Mar 5 for Mar 12")
    expect tab.texts(css(".outcome"))
      == ["No day counts as given. Neither of you will owe the other a day."]
    test_tabs.wait(2m)
    tab.click("Cancel both days")
    expect host_on(bo, mar_5) == "Ann"
    expect tab.texts(css(".outcome")) == ["Fri, Mar 5 counts as given. You'll owe Ann 1 day."]
    test_tabs.wait(5s)
    tab.click("Cancel both days")
    expect owed_to(bo) == [("Ann", -1)]
  })
}

test "if both households cancel at once, the day is counted once" {
  play(() => {
    simulate(only: [], () => {
      Street { ann, bo, .. } = open_street()
      (id, both) = (agree_the_swap(ann, bo), [ann, bo])
      wait_until("2027-03-08T12:00")
      refusals = tasks.map_index(2, i => refusal(() => both[i].cancel(id)))
      expect refusals.sorted() == ["", "That swap has already been canceled."]
      expect owed_to(ann) == [("Bo", 1)]
    })
  })
}

// ## A day that's booked again

// It's 7:00 am on March 5, and Bo has canceled the swap, which leaves him owing that day.
fn bo_cancels_on_the_morning() -> Street {
  street = open_street()
  id = agree_the_swap(street.ann, street.bo)
  wait_until("2027-03-05T07:00")
  street.bo.cancel(id, instead: :other_plans)
  street
}

test "a day that's canceled on the morning and booked again is owed once, whoever then cancels"
    with test_tabs {
  play(() => {
    Street { admin, ann, bo, .. } = bo_cancels_on_the_morning()
    ann.accept(bo.ask(ann, mar_5))
    wait_until("2027-03-05T08:00")
    canceling = each(
      none,
      some((bo, "Cancel Ann, Mar 5", "You'll owe Ann 1 day.")),
      some((ann, "Cancel Bo, Mar 5", "Bo will owe you 1 day.")),
    )
    if canceling is some((who, button, told)) {
      tab = who.client.open_tab("/swaps")
      tab.click(button)
      expect tab.texts(css(".outcome")) == ["Fri, Mar 5 counts as given. {told}"]
      tab.click("Cancel the day")
      expect host_on(bo, mar_5) is none
      tab.close()
    }

    wait_until("2027-03-06T12:00")
    expect ann.client.open_tab("/").texts(css(".amount, .sources li")) == [
      "Bo owes you 1 day",
      "Fri, Mar 5, 2027 · You gave them the first day of a swap that was canceled",
    ]
    expect admin.send(Server.balances.totals()).map(it => (it.name, it.owing, it.owed)).sorted()
      == [("Ann", 0, 1), ("Bo", 1, 0)]
  })
}

test "if it's booked again in a swap, the other day counts once it's given" {
  (canceled_on, by_bo, is_given) = each(
    ("", false, true),
    ("05", false, false),
    ("05", true, false),
    ("08", false, false),
    ("08", true, false),
    ("19", false, true),
    ("19", true, false),
  )
  play(() => {
    Street { ann, bo, .. } = bo_cancels_on_the_morning()
    id = ann.propose(bo, they_host: mar_19)
    bo.accept(id)
    for day in ["05", "06", "08", "19"] {
      wait_until("2027-03-{day}T12:00")
      expect owed_to(ann) == [("Bo", 1)]
      if day != canceled_on { continue }
      if by_bo { bo.cancel(id) } else { ann.cancel(id) }
    }

    wait_until("2027-03-20T00:00")
    expect owed_to(ann) == if is_given { [] } else { [("Bo", 1)] }
  })
}

test "the page says that the day won't count again, and what its return day was" with test_tabs {
  play(() => {
    Street { ann, bo, .. } = bo_cancels_on_the_morning()
    tab = bo.client.open_tab("/matches")
    expect tab.texts(css(".single-host .terms"))
      == ["They have room. This day already counts, so it won't count again."]
    tab.click("Ask Ann for Fri, Mar 5")
    expect tab.has_text(css("dialog"), "This day already counts as given, so it won't count again.")
    tab.close()

    id = ann.propose(bo, they_host: mar_19)
    bo.accept(id)
    let_off_a_day(ann.client, bo)
    wait_until("2027-03-19T07:00")
    is_canceled = each(false, true)
    if is_canceled { ann.cancel(id) }
    wait_until("2027-03-20T07:00")
    shown = ann.client.open_tab("/").texts(css(".amount, .sources li"))
    why = if is_canceled { ", in a swap that was canceled" } else { "" }
    expect shown[0] == "You owe Bo 1 day"
    expect shown[3]
      == "Fri, Mar 19, 2027 · They gave you a day in return for one that already counted{why}"
  })
}

test "a return day that's booked counts toward the limit, as a single day does" {
  play(() => {
    Street { admin, ann, bo, di, .. } = bo_cancels_on_the_morning()
    apr_2 = on("2027-04-02")
    admin.send(Server.closures.add("Snow", apr_2, none))
    ann.answer(apr_2, :needs_cover)
    bo.answer(apr_2, :can_host(2))
    for day in [mar_12, mar_26] { di.accept(ann.ask(di, day)) }

    // Bo owes her one day, and the swap claims it.
    request = ann.ask(bo, apr_2)
    bo.accept(ann.propose(bo, they_host: mar_19))
    expect stage_of(ann, request) == closed and is_at_limit(ann, bo, apr_2)
  })
}

// The day that's booked again is the swap's second, which takes turning the clock back.
test "a return day that comes first counts once it has passed, and once if it's then canceled" {
  play(() => {
    Street { admin, ann, bo, .. } = open_street()
    id = bo.ask(ann, mar_5)
    ann.accept(id)
    wait_until("2027-03-05T00:10")
    bo.cancel(id)
    set_zone(admin, "America/Denver")
    mar_4 = on("2027-03-04")
    admin.send(Server.closures.add("Snow", mar_4, none))
    ann.answer(mar_4, :needs_cover)
    bo.answer(mar_4, :can_host(2))
    swap = ann.propose(bo, they_host: mar_4)
    bo.accept(swap)
    expect owed_to(ann) == [("Bo", 1)]
    wait_until("2027-03-05T08:00")
    expect owed_to(ann).is_empty()
    expect stage_of(ann, swap) == :agreed(Outcome { given: [mar_4, mar_5], balance: 0 })
    each(ann, bo).cancel(swap)
    expect owed_to(ann).is_empty()
  })
}

test "a swap's second day that's booked again leaves them square" {
  play(() => {
    Street { ann, bo, .. } = open_street()
    id = agree_the_swap(ann, bo)
    wait_until("2027-03-12T07:00")
    ann.cancel(id)
    bo.accept(ann.ask(bo, mar_12))
    wait_until("2027-03-13T12:00")
    expect owed_to(ann).is_empty() and owed_to(bo).is_empty()
  })
}

test "a household at the limit can ask again for a day that already counts, but only of that host" {
  play(() => {
    Street { ann, bo, cy, di, .. } = open_street()
    ann.accept(cy.ask(ann, mar_5))
    id = cy.ask(bo, mar_12)
    bo.accept(id)
    wait_until("2027-03-12T07:00")
    cy.cancel(id)
    expect hosts_offered(cy, mar_12) == ["Bo"] and hosts_offered(cy, mar_19).is_empty()
    expect is_at_limit(cy, di, mar_12) and is_at_limit(cy, bo, mar_19)

    again = cy.ask(bo, mar_12)
    di.answer(mar_26, :other_plans)  // This closes whatever isn't possible.
    bo.accept(again)
    wait_until("2027-03-13T12:00")
    expect owed_to(cy) == [("Ann", -1), ("Bo", -1)]
  })
}

test "a day that's booked three times is owed once, though its host canceled the second"
    with test_tabs {
  play(() => {
    Street { ann, bo, cy, .. } = open_street()
    ann.accept(cy.ask(ann, mar_5))
    first = cy.ask(bo, mar_12)
    bo.accept(first)
    wait_until("2027-03-12T07:00")
    cy.cancel(first)
    second = cy.ask(bo, mar_12)
    bo.accept(second)
    bo.cancel(second)
    expect hosts_offered(cy, mar_12) == ["Bo"]

    bo.accept(cy.ask(bo, mar_12))
    wait_until("2027-03-13T12:00")
    expect cy.client.open_tab("/swaps").texts(css(".amount, .sources li")) == [
      "You owe Ann 1 day",
      "Fri, Mar 5, 2027 · They gave you a single day",
      "You owe Bo 1 day",
      "Fri, Mar 12, 2027 · They gave you a single day, which was canceled on the day",
    ]
  })
}

test "a swap that loses its return day shows its first as given, and that's still owed once"
    with test_tabs {
  play(() => {
    Street { admin, ann, bo, .. } = bo_cancels_on_the_morning()
    bo.accept(ann.propose(bo, they_host: mar_19))
    wait_until("2027-03-08T12:00")
    since = quiet_moment()
    admin.send(Server.closures.remove(mar_19))
    expect mail_to("ann", since)[1..5] == [
      "They won't host your 2 children on Fri, Mar 19, 2027.",
      "You hosted their 1 child on Fri, Mar 5, 2027.",
      "School is open on one of those days after all.",
      "Fri, Mar 5 counts as given. Bo owes you 1 day.",
    ]

    wait_until("2027-03-20T12:00")
    expect ann.client.open_tab("/swaps").texts(css(".amount, .finished small")) == [
      "Bo owes you 1 day",
      "They host Fri, Mar 19 · You host Fri, Mar 5 (given)",
      "They host Fri, Mar 12 · You host Fri, Mar 5 (given)",
    ]
  })
}

test "a day counts again with another host, and for the first time if its host had canceled" {
  play(() => {
    Street { bo, cy, di, .. } = open_street()
    id = cy.ask(bo, mar_12)
    bo.accept(id)
    wait_until("2027-03-12T07:00")
    by_guest = each(true, false)
    (canceler, host) = if by_guest { (cy, di) } else { (bo, bo) }
    canceler.cancel(id)
    host.accept(cy.ask(host, mar_12))
    wait_until("2027-03-13T12:00")
    expect owed_to(cy) == if by_guest { [("Bo", -1), ("Di", -1)] } else { [("Bo", -1)] }
  })
}

// ## What an organizer calls off

test "removing a closure counts as its guest's canceling only if the organizer is that guest" {
  (today, removed, by_bo, is_owed) =
    each(("08", mar_12, true, true), ("05", mar_5, true, true), ("05", mar_5, false, false))
  play(() => {
    Street { admin, ann, bo, .. } = open_street()
    promote(admin, "bo")
    _ = agree_the_swap(ann, bo)
    since = quiet_moment()
    wait_until("2027-03-{today}T12:00")
    organizer = if by_bo { bo.client } else { admin }
    organizer.send(Server.closures.remove(removed))
    expect mail_to("ann", since).any(line => line.ends_with("Bo owes you 1 day.")) == is_owed
    organizer.send(Server.closures.add("Snow", removed, none))
    expect owed_to(bo) == if is_owed { [("Ann", -1)] } else { [] }
  })
}

test "a balance outlasts a household's removal, and a restart" {
  play(() => {
    Street { admin, ann, bo, .. } = open_street()
    _ = agree_the_swap(ann, bo)
    wait_until("2027-03-08T12:00")
    remove_household(admin, "Bo")
    expect owed_to(ann) == [("Bo", 1)]
    expect owed_to(bo) fails e and e.kind is :forbidden
    admit_household(admin, "Bo")
    kill()
    start([])
    expect owed_to(ann) == [("Bo", 1)] and owed_to(bo) == [("Ann", -1)]
  })
}

// ## Data from before days were counted

// A swap as the last build saved it.
data OldSwap {
  proposer: Side,
  partner: Side,
  message: Message,
  status: Status,
  made_at: Moment? = none,
}

// Returns a school whose only row is the swap, as that build left it.
fn old_school(status: Status) -> (State, Swap) {
  saved = OldSwap {
    proposer: Side { household: "ann", hosts_on: mar_5, children: 2 },
    partner: Side { household: "bo", hosts_on: mar_12, children: 1 },
    message: "",
    status,
  }

  var cell = List<u8>()
  bytes.write_row(saved, edit cell)
  swap = bytes.read_row<Swap>(cell) else panic("it can't be read")
  var db = State {}
  db.swaps.put("old", swap)
  (db, swap)
}

test "a swap that an older build canceled counts nothing, and one that it agreed can" {
  (canceled, _) = old_school(:ended(:canceled("ann", "")))
  expect balance(canceled, "ann", "bo", on("2027-03-13")) == 0

  (start, swap) = old_school(:agreed)
  var db = copy start
  booking.cancel(edit db, "old", swap, :canceled("bo", ""), "bo", on("2027-03-09"))
  expect balance(db, "ann", "bo", on("2027-03-13")) == 1
}

test "a day that an older build booked again counts as it did, and one booked now doesn't" {
  (start, swap) = old_school(:agreed)
  var db = copy start
  db.swaps.put("again", swap)
  for id in ["old", "again"] {
    booking.cancel(edit db, id, swap, :canceled("bo", ""), "bo", on("2027-03-09"))
  }

  expect balance(db, "ann", "bo", mar_19) == 2
  booking.agree(edit db, "new", swap, start_of(mar_5))
  expect balance(db, "ann", "bo", mar_12) == 2 and balance(db, "ann", "bo", mar_19) == 1
}

// ## The limit of two

fn is_at_limit(asker: Family, host: Family, day: Date) -> Bool {
  refusal(() => _ = asker.ask(host, day)) == words.limit_of_two
}

test "a third day is refused until one is let off, or a household that's owed is removed" {
  play(() => {
    Street { admin, ann, bo, cy, di } = open_street()
    ids = [cy.ask(ann, mar_5), cy.ask(bo, mar_12), cy.ask(di, mar_19)]
    ann.accept(ids[0])
    expect stage_of(cy, ids[2]) is :theirs_to_answer
    bo.accept(ids[1])
    expect stage_of(cy, ids[2]) == closed and is_at_limit(cy, di, mar_19)

    // Di isn't told what Cy owes.
    expect refusal(() => di.accept(ids[2]))
      == "That request is closed, since plans changed after it was made."
    wait_until("2027-03-13T12:00")
    expect owed_to(cy) == [("Ann", -1), ("Bo", -1)] and is_at_limit(cy, di, mar_19)
    expect hosts_offered(cy, mar_19).is_empty()

    if each(true, false) {
      let_off_a_day(ann.client, cy)
      expect refusal(() => let_off_a_day(ann.client, cy)) == "That household doesn't owe you a day."
    } else {
      remove_household(admin, "Ann")
      expect owed_to(cy) == [("Ann", -1), ("Bo", -1)]
    }

    di.accept(cy.ask(di, mar_19))
  })
}

// It's March 12, Bo has canceled the swap, and Ann has two single days booked at Di's.
fn ann_is_owed_a_day_and_at_the_limit() -> Street {
  street = open_street()
  Street { ann, bo, di, .. } = street
  id = agree_the_swap(ann, bo)
  wait_until("2027-03-12T07:00")
  bo.cancel(id)
  expect hosts_offered(ann, mar_19) == ["Bo", "Di"]
  for request in [ann.ask(di, mar_12), ann.ask(di, mar_26)] { di.accept(request) }
  street
}

test "a household at the limit can claim a day that it's owed" with test_tabs {
  play(() => {
    Street { ann, bo, di, .. } = ann_is_owed_a_day_and_at_the_limit()
    expect is_at_limit(ann, di, mar_19)
    tab = ann.client.open_tab("/matches")
    expect tab.has_text(css(".limit"), "you already owe two days or more")
    expect tab.texts(css(".single-host b")) == ["Bo", "They owe you a day"]
    tab.close()

    bo.accept(ann.ask(bo, mar_19))
    wait_until("2027-03-20T00:00")
    expect owed_to(ann) == [("Di", -1)] and owed_to(bo).is_empty()
    wait_until("2027-03-27T00:00")
    expect owed_to(ann) == [("Di", -2)]
  })
}

test "letting off the day that it has asked for closes its request" {
  play(() => {
    Street { ann, bo, .. } = ann_is_owed_a_day_and_at_the_limit()
    id = ann.ask(bo, mar_19)
    let_off_a_day(ann.client, bo)
    expect stage_of(ann, id) == closed
  })
}

test "letting in a household that's owed closes a request that it takes past the limit" {
  play(() => {
    Street { admin, ann, bo, cy, di } = open_street()
    ann.accept(cy.ask(ann, mar_5))
    bo.accept(cy.ask(bo, mar_12))
    wait_until("2027-03-06T12:00")
    remove_household(admin, "Ann")
    id = cy.ask(di, mar_19)
    admit_household(admin, "Ann")
    expect stage_of(cy, id) == closed
  })
}

test "a swap can be agreed and canceled at the limit, and canceling can close a request" {
  play(() => {
    Street { ann, bo, di, .. } = open_street()
    for day in [mar_19, mar_26] { bo.answer(day, :needs_cover) }
    di.accept(bo.ask(di, mar_19))
    (request, is_at_two) = (bo.ask(di, mar_26), each(false, true))
    if is_at_two { di.accept(request) }
    id = agree_the_swap(ann, bo)
    wait_until("2027-03-08T12:00")
    bo.cancel(id)
    expect owed_to(bo) == [("Ann", -1)]
    expect if is_at_two {
      stage_of(bo, request) is :agreed(_)
    } else {
      stage_of(bo, request) == closed
    }
  })
}

test "a day that a household is booked to pay back doesn't lower its total until it's given" {
  play(() => {
    Street { ann, bo, cy, di, .. } = open_street()
    ann.accept(cy.ask(ann, mar_5))
    bo.accept(cy.ask(bo, mar_19))
    cy.answer(mar_12, :can_host(2))
    cy.accept(ann.ask(cy, mar_12))
    wait_until("2027-03-12T23:59")
    expect is_at_limit(cy, di, mar_26)
    wait_until("2027-03-13T00:00")
    _ = cy.ask(di, mar_26)
  })
}

test "of three hosts who accept at once, only two are booked" {
  play(() => {
    simulate(only: [], () => {
      Street { ann, bo, cy, di, .. } = open_street()
      (hosts, ids) = ([ann, bo, di], [cy.ask(ann, mar_5), cy.ask(bo, mar_12), cy.ask(di, mar_19)])
      expect tasks.map_index(3, i => refusal(() => hosts[i].accept(ids[i]))).count(it => it == "")
        == 2
    })
  })
}
