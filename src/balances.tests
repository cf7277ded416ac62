// Who is shown what of the days owed, and letting a household off.
import tasks
import test_tabs { css }
import server/scenarios
import server/two_worlds
import ./adults
import ./debts { Outcome }
import ./inbox { mail_to, quiet_moment, subjects_to }
import ./main { play }
import ./scenes {
  adult_id, agree_the_swap, let_off_a_day, mar_5, mar_12, mar_19, mar_26, open_street, owed_to,
  partner_of, refusal, remove_household, Street, wait_until,
}
import ./swaps

with scenarios

test "Home and Swaps show each balance, what it came from, and the days of a household that's owed"
    with test_tabs {
  play(() => {
    Street { ann, bo, cy, di, .. } = open_street()
    id = agree_the_swap(ann, bo)
    bo.accept(cy.ask(bo, mar_12))
    wait_until("2027-03-12T07:00")
    bo.cancel(id)
    screen = each("/", "/swaps")
    tab = bo.client.open_tab(screen)
    expect tab.texts(css(".amount")) == ["You owe Ann 1 day"]
    expect tab.texts(css(".their-needs a"))
      == ["Fri, Mar 12, 2027", "Fri, Mar 19, 2027", "Fri, Mar 26, 2027"]
    tab.close()

    di.accept(ann.ask(di, mar_26))
    wait_until("2027-03-13T07:00")
    bos = bo.client.open_tab(screen)
    expect bos.texts(css(".amount, .sources li, .their-needs a")) == [
      "You owe Ann 1 day",
      "Fri, Mar 5, 2027 · They gave you the first day of a swap that was canceled",
      "Fri, Mar 19, 2027",
      "Cy owes you 1 day",
      "Fri, Mar 12, 2027 · You gave them a single day",
    ]
    expect ann.client.open_tab(screen).texts(css(".amount, .their-needs")) == ["Bo owes you 1 day"]
    expect not di.client.open_tab(screen).is_visible("Days owed")
  })
}

test "a balance with a removed household is shown without its days" with test_tabs {
  play(() => {
    Street { admin, ann, cy, .. } = open_street()
    ann.accept(cy.ask(ann, mar_5))
    wait_until("2027-03-06T07:00")
    remove_household(admin, "Ann")
    expect cy.client.send(Server.balances.list())[0].unsolved.is_empty()
    expect cy.client.open_tab("/").texts(css(".details > :is(b, p)"))
      == ["You owe Ann 1 day", "They're no longer in the swap."]
  })
}

test "an organizer sees each household's totals, which don't offset, even once it has left"
    with test_tabs {
  play(() => {
    Street { admin, ann, bo, cy, .. } = open_street()
    ann.accept(bo.ask(ann, mar_5))
    for day in [mar_12, mar_19] { bo.accept(cy.ask(bo, day)) }
    wait_until("2027-03-20T07:00")
    expect cy.client.send(Server.balances.totals()) fails e and e.kind is :forbidden
    if each(false, true) {
      cy.client.send(Server.adults.remove(adult_id(cy.client, "cy")))
    }

    // The rows are Ann, Bo, Cy and Di.
    tab = admin.open_tab("/organize/households")
    expect tab.texts(css("td.days-owing")) == ["0", "1", "2", "0"]
    expect tab.texts(css("td.days-owed")) == ["1", "2", "0", "0"]
  })
}

test "a household that leaves owing a day is still listed, for the organizer and for its host"
    with test_tabs {
  play(() => {
    Street { admin, ann, cy, .. } = open_street()
    ann.accept(cy.ask(ann, mar_5))
    wait_until("2027-03-06T12:00")
    cy.client.send(Server.adults.remove(adult_id(cy.client, "cy")))
    office = admin.open_tab("/organize/households")
    expect office.texts(css("tbody tr:nth-child(3) td"))
      == ["Cy", "", "", "1", "1", "0", "Left", ""]
    expect office.count(css("tbody tr:nth-child(3) button")) == 0
    expect ann.client.open_tab("/").texts(css(".details > :is(b, p)"))
      == ["Cy owes you 1 day", "They're no longer in the swap."]
  })
}

test "no other household can tell whether a day is owed" {
  set_time_limit(5m)
  two_worlds.run(play, worlds => {
    Street { ann, bo, cy, di, .. } = open_street()
    ann.accept(cy.ask(ann, mar_5))
    id = cy.ask(bo, mar_12)
    bo.accept(id)
    wait_until("2027-03-12T07:00")

    // If it's Cy who cancels, she owes Bo a day as well as Ann, and is at the limit of two.
    (by_cy, by_bo) = (Outcome { given: [mar_12], balance: -1 }, Outcome { given: [], balance: 0 })
    _ = worlds.secretly_either(
      owner: bo.client,
      outsiders: [ann.client, di.client],
      () => cy.client.post_call(Server.swaps.cancel(id, Seen.of(by_cy), "")),
      () => bo.client.post_call(Server.swaps.cancel(id, Seen.of(by_bo), "")),
    )
  })
}

// ## Letting off

// It's March 20, and Bo has hosted Cy twice.
fn cy_owes_bo_two_days() -> Street {
  street = open_street()
  for day in [mar_12, mar_19] { street.bo.accept(street.cy.ask(street.bo, day)) }
  wait_until("2027-03-20T07:00")
  street
}

test "a household lets another off a day at a time, which emails them" with test_tabs {
  play(() => {
    (Street { bo, cy, .. }, since) = (cy_owes_bo_two_days(), quiet_moment())
    tab = bo.client.open_tab("/")
    tab.click("Let Cy off a day")
    expect tab.screen().contains("Cy will owe you 1 day. This can't be undone.")
    tab.click("Let them off")
    expect mail_to("cy", since)
      == ["Bo has let you off a day. You owe Bo 1 day.", "https://app.example/swaps"]
    expect tab.texts(css(".sources li"))[2] == "Sat, Mar 20, 2027 · You let them off a day"
    cys = cy.client.open_tab("/swaps")
    expect cys.texts(css(".sources li"))[2] == "Sat, Mar 20, 2027 · They let you off a day"
    expect cys.count(css(".balance button")) == 0

    tab.click("Let Cy off a day")
    tab.click("Let them off")
    expect tab.count(css(".balance")) == 0 and mail_to("bo", since).is_empty()
    expect subjects_to("cy", since) == List.filled(2, Text("You've been let off a day"))
  })
}

test "nobody else can let them off, and a day that's only booked can't be let off" {
  play(() => {
    Street { admin, bo, cy, di, .. } = open_street()
    bo.accept(cy.ask(bo, mar_12))
    of_cy = Server.balances.let_off(Seen.of(Debt { household_id: cy.id, days: 1 }))
    not_owed = "That household doesn't owe you a day."
    expect refusal(() => bo.client.send(of_cy)) == not_owed
    wait_until("2027-03-13T07:00")
    expect admin.send(of_cy) fails e and e.kind is :forbidden
    for it in [cy, di] { expect refusal(() => it.client.send(of_cy)) == not_owed }
    expect refusal(() => let_off_a_day(cy.client, bo)) == not_owed
    bo.client.send(of_cy)
    expect refusal(() => bo.client.send(of_cy)) == not_owed
  })
}

test "two adults who both press at once let off one day" {
  play(() => {
    simulate(only: [], () => {
      Street { bo, cy, .. } = cy_owes_bo_two_days()
      both = [bo.client, partner_of(bo, "kim").client]
      letting_off = Server.balances.let_off(Seen.of(Debt { household_id: cy.id, days: 2 }))
      refusals = tasks.map_index(2, i => refusal(() => both[i].send(letting_off)))
      expect refusals.count(it => it == "") == 1 and owed_to(bo) == [("Cy", 1)]
    })
  })
}

test "a removed household can be let off, and isn't told by whom" {
  play(() => {
    Street { admin, bo, cy, .. } = cy_owes_bo_two_days()
    remove_household(admin, "Cy")
    since = quiet_moment()
    let_off_a_day(bo.client, cy)
    expect mail_to("cy", since)[0] == "A household has let you off a day that you owed it."
    expect owed_to(bo) == [("Cy", 1)]
  })
}
