// Asking for a day with no day in return.
import tasks
import test_tabs { css }
import server/scenarios
import ./closures
import ./contacts
import ./coverage
import ./days
import ./inbox { mail_to, quiet_moment, subjects_to }
import ./main { play }
import ./matches
import ./rows { HouseholdName }
import ./scenes {
  closed, Family, family, host_on, hosts_offered, mar_5, mar_12, mar_19, mar_26, open_street,
  refusal, remove_household, stage_of, Street, wait_until,
}

with scenarios

fn phones_seen_by(viewer: Family) -> List<Text> {
  viewer.swaps().filter_map(it => it.contact.map(shown => Text(shown.phone)))
}

test "a single day is covered, takes a place and shares contact details, as a swap's day does" {
  play(() => {
    Street { admin, ann, bo, cy, di } = open_street()
    for (it, digit) in [(bo, 2), (cy, 3)] {
      it.add_contact(contacts.Details { phone: "555-010{digit}" })
    }

    expect cy.client.send(Server.matches.list(none)).days.all(it => it.offers.is_empty())
    expect hosts_offered(cy, mar_12) == ["Di", "Bo"]
    (to_di, to_bo) = (cy.ask(di, mar_12), cy.ask(bo, mar_12))
    expect phones_seen_by(cy).is_empty() and phones_seen_by(bo).is_empty()
    bo.accept(to_bo)
    expect stage_of(cy, to_di) == closed and host_on(cy, mar_12) == "Bo"
    expect phones_seen_by(cy) == ["555-0102"] and phones_seen_by(bo) == ["555-0103"]

    bo.accept(ann.propose(bo))
    expect refusal(() => bo.answer(mar_12, :can_host(2))).starts_with("You're hosting 3 children")
    expect admin.send(Server.coverage.by_day()).map(it => (it.covered, it.room))[1] == (3, 4)
    expect bo.client.send(Server.days.mine())[1].guests.map(it => it.name) == ["Ann", "Cy"]
    wait_until("2027-03-12T23:59")
    expect phones_seen_by(cy) == ["555-0102"]
    wait_until("2027-03-13T00:00")
    expect phones_seen_by(cy).is_empty() and phones_seen_by(bo).is_empty()
  })
}

test "a request is closed when the children no longer fit, or at 9:00 am on its day" {
  play(() => {
    Street { ann, bo, cy, di, .. } = open_street()
    bo.answer(mar_12, :can_host(2))
    anns = ann.ask(bo, mar_12)
    bo.accept(cy.ask(bo, mar_12))
    expect stage_of(ann, anns) == closed and hosts_offered(ann, mar_12) == ["Di"]

    id = cy.ask(di, mar_19)
    (time, answer) = each(("08:59", ""), ("09:00", "That request has run out."))
    wait_until("2027-03-19T{time}")
    expect refusal(() => di.accept(id)) == answer
  })
}

test "a request that can't work says why" {
  play(() => {
    Street { ann, bo, cy, .. } = open_street()
    expect refusal(() => _ = cy.ask(bo, mar_26)) == "They aren't offering to host on Fri, Mar 26."
    expect refusal(() => _ = ann.ask(bo, mar_5)) == "You don't need cover on Fri, Mar 5."
    expect refusal(() => _ = Family { ..ann, children: 1 }.ask(bo, mar_12))
      == "You have a different number of children now."

    // Neither kind stands in the way of asking for the other.
    _ = (ann.ask(bo, mar_12), ann.propose(bo))
    expect refusal(() => _ = ann.ask(bo, mar_12)) == "You've already asked them for this day."
  })
}

test "requests and proposals share the day's limit" {
  play(() => {
    Street { ann, bo, .. } = open_street()
    for _ in 0..99 { ann.withdraw(ann.ask(bo, mar_12)) }
    _ = ann.propose(bo)
    expect refusal(() => _ = ann.ask(bo, mar_12)).contains("up to 100 proposals a day")
  })
}

test "a host's own number of children makes no difference to a single day" {
  play(() => {
    Street { bo, cy, .. } = open_street()
    id = cy.ask(bo, mar_12)
    _ = bo.with_children(2)
    bo.accept(id)
  })
}

test "of a swap and a single day that are accepted at once, only one gets the children" {
  play(() => {
    simulate(only: [], () => {
      Street { ann, bo, di, .. } = open_street()
      (hosts, ids) = ([bo, di], [ann.propose(bo), ann.ask(di, mar_12)])
      refusals = tasks.map_index(2, i => refusal(() => hosts[i].accept(ids[i])))
      expect refusals.sorted() == ["", "They already have a host on Fri, Mar 12."]
    })
  })
}

test "a single day is mailed as a swap is, and ends with its closure or either household" {
  play(() => {
    (Street { admin, bo, cy, .. }, since) = (open_street(), quiet_moment())
    id = cy.ask(bo, mar_12)
    expect mail_to("bo", since) == [
      "This is about your single day with Cy.",
      "You would host their 1 child on Fri, Mar 12, 2027.",
      "This request runs out at 9:00 am on Fri, Mar 12, 2027.",
      "https://app.example/swaps",
    ]
    bo.accept(id)
    expect mail_to("cy", since)[1] == "They will host your 1 child on Fri, Mar 12, 2027."

    removed = each("the closure", "Bo", "Cy")
    if removed == "the closure" {
      admin.send(Server.closures.remove(mar_12))
    } else {
      remove_household(admin, removed)
    }

    expect mail_to("cy", since)[1] == "They won't host your 1 child on Fri, Mar 12, 2027."
    expect host_on(cy, mar_12) is none
    expect subjects_to("bo", since)
      == ["A single day is waiting for your answer: Mar 12", "Your single day is canceled: Mar 12"]
  })
}

test "a host accepts a single day on the page, and its guest saves it and cancels it"
    with test_tabs {
  play(() => {
    Street { ann, bo, .. } = open_street()
    _ = ann.ask(bo, mar_12)
    bos = bo.client.open_tab("/")
    expect bos.texts(css(".swap .household small")) == ["ann · 2 children"]
    expect bos.texts(css(".leg small")) == ["You host their 2 children", "Single day"]
    bos.click("Accept Ann, Mar 12")
    expect bos.texts(css(".day-rows .pill"))[1] == "Hosting"

    anns = ann.client.open_tab("/swaps")
    expect anns.texts(css(".leg small")) == ["They host your 2 children", "Single day"]
    anns.click("Add to calendar: Bo, Mar 12")
    expect anns.downloads()[0].text().lines().filter_map(it => it.strip_prefix("SUMMARY:"))
      == ["No school: children with Bo"]
    anns.click("Cancel Bo, Mar 12")
    anns.click("Cancel the day")
    expect anns.texts(css(".finished :is(small, .badge)"))
      == ["They host Fri, Mar 12", "You canceled"]
  })
}

test "three hosts are shown, by places free and then by name, and the rest on request"
    with test_tabs {
  play(() => {
    Street { admin, ann, cy, di, .. } = open_street()
    names: List<HouseholdName> = ["Zed", "eve", "Flo"]
    for name in names { _ = family(admin, name, 1, [:other_plans, :can_host(3)]) }
    di.accept(ann.ask(di, mar_12))  // That leaves Di two of her four places.
    tab = cy.client.open_tab("/matches")
    hosts = css("#day-2027-03-12 .single-host b")
    expect tab.texts(hosts) == ["Bo", "eve", "Flo"]
    tab.click("Show all 5 that you could ask")
    expect tab.texts(hosts) == ["Bo", "eve", "Flo", "Zed", "Di"]
  })
}

test "a parent asks for a single day, once on a bad network, and can still propose a swap"
    with test_tabs {
  play(() => {
    Street { ann, bo, .. } = open_street()
    tab = ann.client.open_tab("/matches")
    tab.click("Ask Bo for Fri, Mar 12")
    expect tab.texts(css("dialog .leg > *")) == ["They host your 2 children", "Fri, Mar 12, 2027"]
    tab.type("Message (optional)", "Please!")
    tab.set_network(each(:ok, :lost_reply(1)))
    tab.click("Send request")
    test_tabs.wait(45s)
    expect tab.texts(css("#day-2027-03-12 li :is(a, button)"))
      == ["Propose…", "Ask…", "You've asked"]
    expect bo.client.open_tab("/").texts(css(".remark")) == ["“Please!”"]
  })
}

test "a request that's declined or withdrawn is emailed, and can't then be accepted" {
  play(() => {
    Street { bo, cy, di, .. } = open_street()
    (to_bo, to_di) = (cy.ask(bo, mar_12), cy.ask(di, mar_12))
    since = quiet_moment()
    bo.decline(to_bo)
    cy.withdraw(to_di)
    expect subjects_to("cy", since) == ["Your request was declined: Mar 12"]
    expect subjects_to("di", since) == ["A request was withdrawn: Mar 12"]
    expect refusal(() => bo.accept(to_bo)) == "That request has been declined."
    expect refusal(() => di.accept(to_di)) == "That request has been withdrawn."
  })
}

test "a single day whose closure is removed says why, counts nothing, and can't then be canceled" {
  play(() => {
    Street { admin, bo, cy, .. } = open_street()
    id = cy.ask(bo, mar_12)
    bo.accept(id)
    since = quiet_moment()
    admin.send(Server.closures.remove(mar_12))
    expect mail_to("cy", since) == [
      "This is about your single day with Bo.",
      "They won't host your 1 child on Fri, Mar 12, 2027.",
      "School is open that day after all.",
      "No day counts as given. Neither of you owes the other a day.",
      "https://app.example/swaps",
    ]
    expect refusal(() => cy.cancel(id)) == "That single day has already been canceled."
  })
}
