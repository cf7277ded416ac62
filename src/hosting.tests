// Saying that you can't host as you cancel. "The swap" has Ann host on March 5, and Bo on March 12.
import tasks
import test_tabs { BrowserTab, css }
import server/scenarios
import ./coverage
import ./days
import ./inbox { mail_to, quiet_moment, subjects_to }
import ./main { play }
import ./matches
import ./scenes {
  agree_the_swap, closed, Family, hosts_offered, mar_5, mar_12, mar_19, open_street, owed_to,
  partner_of, refusal, stage_of, Street, wait_until,
}

with scenarios

fn answers_of(viewer: Family) -> List<Answer?> {
  viewer.client.send(Server.days.mine()).map(it => it.answer)
}

// Returns each unsolved day of March in order, with the households that are a match for a swap.
fn matches_of(viewer: Family) -> List<(Int, Text)> {
  viewer.client.send(Server.matches.list(none)).days
    .map(it => (Int(it.day.day), it.offers.map(offer => offer.household.value.name).join(", ")))
    .sorted()
}

fn asked_about(viewer: Family, id: Str) -> HostingDay? { viewer.shown(id)?.hosting_day }

fn free_day(day: Date, waiting: Waiting = Waiting {}) -> HostingDay {
  HostingDay { day, waiting, other_children: 0 }
}

// It's 7:00 am on March 12, and Cy has asked Bo for that day. Returns the swap and her request.
fn flu_morning(street: Street) -> (Text, Text) {
  ids = (agree_the_swap(street.ann, street.bo), street.cy.ask(street.bo, mar_12))
  wait_until("2027-03-12T07:00")
  ids
}

test "a host who cancels with other plans is offered to nobody for that day" {
  play(() => {
    street = open_street()
    (Street { admin, ann, bo, cy, .. }, (id, request)) = (street, flu_morning(street))
    since = quiet_moment()
    expect asked_about(bo, id) == free_day(mar_12, Waiting { requests: 1 })
    bo.cancel(id, instead: :other_plans)
    expect stage_of(cy, request) == closed
    expect subjects_to("cy", since) == ["Your request is no longer possible: Mar 12"]
    expect answers_of(bo) == [:other_plans, :can_host(3), :other_plans]
    expect hosts_offered(ann, mar_12) == ["Di"] and hosts_offered(cy, mar_12) == ["Di"]
    expect admin.send(Server.coverage.by_day()).map(it => (it.day, it.room))[0] == (mar_12, 4)
    expect hosts_offered(ann, mar_19) == ["Bo", "Di"] and owed_to(ann) == [("Bo", 1)]
  })
}

test "a host who could still host keeps his answer, and the request that's waiting" {
  play(() => {
    street = open_street()
    (Street { ann, bo, cy, .. }, (id, request)) = (street, flu_morning(street))
    bo.cancel(id)
    expect stage_of(cy, request) is :theirs_to_answer
    expect hosts_offered(ann, mar_12) == ["Bo", "Di"] and owed_to(ann) == [("Bo", 1)]
  })
}

test "a host who needs cover has that day unsolved, and can offer it again" {
  play(() => {
    Street { ann, bo, .. } = open_street()
    id = agree_the_swap(ann, bo)
    wait_until("2027-03-04T12:00")
    expect asked_about(ann, id) == free_day(mar_5)
    ann.cancel(id, instead: :needs_cover)
    expect matches_of(ann) == [(5, ""), (12, ""), (19, ""), (26, "")]
    expect matches_of(bo) == [(5, "")]
    expect answers_of(bo) == [:needs_cover, :can_host(3), :can_host(3), :other_plans]
    expect owed_to(ann).is_empty()

    ann.answer(mar_5, :can_host(2))
    expect matches_of(ann) == [(12, "Bo"), (19, "Bo"), (26, "")]
    expect stage_of(ann, id) == :ended("You canceled")
  })
}

test "canceling a single day closes only the proposals that need its host that day" {
  play(() => {
    Street { ann, bo, cy, .. } = open_street()
    id = cy.ask(bo, mar_12)
    bo.accept(id)
    (for_12, for_19) = (ann.propose(bo), ann.propose(bo, they_host: mar_19))
    expect asked_about(bo, id) == free_day(mar_12, Waiting { proposals: 1 })
    expect asked_about(cy, id) is none
    if each(true, false) {
      bo.cancel(id, instead: :needs_cover)
      expect stage_of(ann, for_12) == closed and matches_of(bo).map(it => it.0) == [5, 12]
      expect hosts_offered(bo, mar_12) == ["Di"] and hosts_offered(cy, mar_12) == ["Di"]
    } else {
      cy.cancel(id)
      expect stage_of(ann, for_12) is :theirs_to_answer
    }

    expect stage_of(ann, for_19) is :theirs_to_answer
    wait_until("2027-03-13T12:00")
    expect owed_to(bo).is_empty()
  })
}

test "a host's own proposals are counted, and a request that has run out isn't" {
  play(() => {
    Street { ann, bo, cy, di, .. } = open_street()
    di.answer(mar_5, :needs_cover)
    ann.answer(mar_5, :can_host(3))
    (id, _) = (agree_the_swap(ann, bo), cy.ask(ann, mar_5))
    wait_until("2027-03-05T08:30")
    own = ann.propose(di, they_host: mar_19)
    expect asked_about(ann, id) == free_day(mar_5, Waiting { proposals: 1, requests: 1 })
    wait_until("2027-03-05T09:00")
    expect asked_about(ann, id) == free_day(mar_5, Waiting { proposals: 1 })
    ann.cancel(id, instead: :other_plans)
    expect stage_of(di, own) == closed
  })
}

test "a guest, or a host whose day has passed, isn't asked and can't answer" {
  play(() => {
    Street { ann, bo, cy, di, .. } = open_street()
    (id, single) = (agree_the_swap(ann, bo), cy.ask(di, mar_12))
    di.accept(single)
    wait_until("2027-03-08T12:00")
    expect asked_about(ann, id) is none
    expect refusal(() => ann.cancel(id, instead: :other_plans))
      == "You have no day left to host in that swap."
    expect refusal(() => cy.cancel(single, instead: :other_plans))
      == "You have no day left to host in that single day."
    ann.cancel(id)
    expect owed_to(ann) == [("Bo", 1)]
  })
}

test "a host can't give up a day on which other children are coming, and nothing is canceled" {
  play(() => {
    Street { ann, bo, cy, .. } = open_street()
    (id, single, instead) = (agree_the_swap(ann, bo), cy.ask(bo, mar_12), each(Instead.all))
    bo.accept(single)
    since = quiet_moment()
    expect [id, single].map(it => asked_about(bo, it)?.other_children) == [1, 2]
    expect refusal(() => bo.cancel(id, instead: instead))
      == "You're hosting 1 child on Fri, Mar 12. Cancel a swap or a single day first."
    expect stage_of(ann, id) is :agreed(_) and subjects_to("ann", since).is_empty()
    expect answers_of(bo)[1] == :can_host(3)

    bo.cancel(id)
    bo.cancel(single, instead: instead)
    expect answers_of(bo)[1] == instead.answer
  })
}

test "a request that he wasn't told of stops a host from giving up the day, but not from canceling" {
  play(() => {
    Street { ann, bo, cy, .. } = open_street()
    id = agree_the_swap(ann, bo)
    shown = bo.shown(id)
    request = cy.ask(bo, mar_12)
    expect refusal(() => bo.cancel_as_shown(id, shown, instead: :other_plans))
      .starts_with("Who needs you on Fri, Mar 12 has just changed.")
    bo.cancel_as_shown(id, shown)
    expect stage_of(cy, request) is :theirs_to_answer
  })
}

test "if both households cancel at once, only the one that's first has a new answer" {
  play(() => {
    simulate(only: [], () => {
      Street { ann, bo, .. } = open_street()
      (id, both) = (agree_the_swap(ann, bo), [ann, bo])
      refusals = tasks.map_index(2, i => refusal(() => both[i].cancel(id, instead: :other_plans)))
      expect refusals.sorted() == ["", "That swap has already been canceled."]
      expect (answers_of(ann)[0], answers_of(bo)[1])
        == if refusals[0] == "" {
          (:other_plans, :can_host(3))
        } else {
          (:can_host(2), :other_plans)
        }
    })
  })
}

test "whatever fails, the canceling and the new answer are saved together or not at all" {
  set_time_limit(5m)
  play(() => {
    street = open_street()
    (Street { bo, cy, .. }, (id, request)) = (street, flu_morning(street))
    shown = bo.shown(id)
    refused = simulate(() => refusal(() => bo.cancel_as_shown(id, shown, instead: :other_plans)))
    found = (stage_of(bo, id) is :agreed(_), answers_of(bo)[0], stage_of(cy, request))
    expect found == (false, :other_plans, closed)
      or (refused != "" and found == (true, :can_host(3), :theirs_to_answer))
  })
}

// ## The email

test "the email says that he can no longer host, and is the same for either answer" {
  instead = each<Instead?>(none, :needs_cover, :other_plans)
  play(() => {
    street = open_street()
    _ = partner_of(street.bo, "kim")
    ((id, _), since) = (flu_morning(street), quiet_moment())
    street.bo.cancel(id, "Flu", instead)
    added: List<Text> = if instead is none {
      []
    } else {
      ["They can no longer host on Fri, Mar 12, 2027."]
    }

    expect mail_to("ann", since)
      == [
        "This is about your swap with Bo.",
        "They won't host your 2 children on Fri, Mar 12, 2027.",
        "You hosted their 1 child on Fri, Mar 5, 2027.",
      ]
        + added
        + [
          "Bo wrote: Flu",
          "Fri, Mar 5 counts as given. Bo owes you 1 day.",
          "https://app.example/swaps",
        ]
    expect mail_to("kim", since).has("You can no longer host on Fri, Mar 12, 2027.")
      == (instead is not none)
  })
}

test "the email doesn't say so of a guest who cancels, or of a host whose day has passed" {
  play(() => {
    Street { ann, bo, cy, .. } = open_street()
    (id, single) = (agree_the_swap(ann, bo), cy.ask(bo, mar_12))
    bo.accept(single)
    wait_until("2027-03-08T12:00")
    since = quiet_moment()
    if each(true, false) { ann.cancel(id) } else { cy.cancel(single) }
    mail = mail_to("bo", since).join("\n")
    expect mail.contains("You won't host") and not mail.contains("no longer")
  })
}

// ## The dialog

const could_host = "We could still host"
const need_cover = "We can't host, and we need cover"
const other_plans = "We can't host, and we have other plans"

fn open_dialog(viewer: Family, swap: Str) -> BrowserTab {
  tab = viewer.client.open_tab("/swaps")
  tab.click("Cancel {swap}")
  tab
}

fn effect(tab: BrowserTab) -> Text { tab.texts(css(".effect")).join("") }

test "a host is told what he'll owe and what will close, and his choice is saved" with test_tabs {
  (choice, answer) = each<(Text, Answer)>(
    (could_host, :can_host(3)),
    (need_cover, :needs_cover),
    (other_plans, :other_plans),
  )
  play(() => {
    street = open_street()
    (Street { ann, bo, cy, .. }, (_, request)) = (street, flu_morning(street))
    tab = open_dialog(bo, "Ann, Mar 5 for Mar 12")
    expect tab.texts(css("dialog legend")) == ["Could you still host on Fri, Mar 12, 2027?"]
    expect tab.texts(css("dialog fieldset label")) == [could_host, need_cover, other_plans]
    expect tab.is_checked(could_host) and effect(tab) == ""
    tab.click(other_plans)
    expect effect(tab)
      == "1 request for that day will close. You can change your answer later, on Your days."
    tab.click(choice)
    expect tab.texts(css(".outcome")) == ["Fri, Mar 5 counts as given. You'll owe Ann 1 day."]
    tab.set_network(each(:ok, :lost_reply(1)))
    tab.click("Cancel both days")
    test_tabs.wait(45s)
    expect answers_of(bo)[0] == answer and owed_to(ann) == [("Bo", 1)]
    expect (stage_of(cy, request) == closed) == (choice != could_host)
  })
}

test "the host of a single day is asked, and its guest isn't" with test_tabs {
  play(() => {
    Street { ann, bo, cy, .. } = open_street()
    bo.accept(cy.ask(bo, mar_12))
    _ = (ann.propose(bo), ann.propose(bo, they_host: mar_19))
    expect open_dialog(cy, "Bo, Mar 12").count(css("dialog fieldset")) == 0
    tab = open_dialog(bo, "Cy, Mar 12")
    tab.click(need_cover)
    expect effect(tab).starts_with("1 proposal for that day will close.")
    tab.click("Cancel the day")
    expect tab.is_visible("The day is canceled. We'll email them.")
    expect tab.texts(css(".still-unsolved a")) == ["Fri, Mar 5", "Fri, Mar 12"]
  })
}

test "a choice that wasn't sent is forgotten" with test_tabs {
  play(() => {
    Street { ann, bo, .. } = open_street()
    _ = agree_the_swap(ann, bo)
    tab = open_dialog(ann, "Bo, Mar 12 for Mar 5")
    tab.click(other_plans)
    test_tabs.wait(5s)
    if each(true, false) { tab.click("Keep the swap") } else { tab.reload() }
    tab.click("Cancel Bo, Mar 12 for Mar 5")
    expect tab.is_checked(could_host)
    tab.click("Cancel both days")
    expect answers_of(ann)[0] == :can_host(2) and answers_of(ann).size == 4
  })
}

test "a choice that's confirmed after its day has ended is refused, and isn't asked again"
    with test_tabs {
  play(() => {
    Street { ann, bo, di, .. } = open_street()
    id = agree_the_swap(ann, bo)
    wait_until("2027-03-05T23:59")
    tab = open_dialog(ann, "Bo, Mar 12 for Mar 5")
    expect tab.texts(css("dialog legend")) == ["Could you still host on Fri, Mar 5, 2027?"]
    tab.click(other_plans)
    expect effect(tab).starts_with("No proposal or request will close.")
    test_tabs.wait(2m)

    // Anyone's change brings her screen up to date.
    if each(false, true) {
      di.answer(mar_19, :can_host(3))
      test_tabs.wait(5s)
    }

    tab.click("Cancel both days")
    expect stage_of(ann, id) is :agreed(_)
      and answers_of(ann) == [:needs_cover, :needs_cover, :needs_cover]
    expect tab.count(css("dialog fieldset")) == 0
    since = quiet_moment()
    tab.click("Cancel both days")
    expect owed_to(ann) == [("Bo", 1)]

    // No screen shows an answer for a day that has passed, but this email would.
    mail = mail_to("bo", since).join("\n")
    expect mail.contains("They hosted") and not mail.contains("no longer")
  })
}

test "a host whose canceling comes second keeps his answer" with test_tabs {
  play(() => {
    Street { ann, bo, .. } = open_street()
    id = agree_the_swap(ann, bo)
    tab = open_dialog(bo, "Ann, Mar 5 for Mar 12")
    tab.click(other_plans)
    tab.set_network(:late_request(5s))
    tab.click("Cancel both days")
    ann.cancel(id)
    test_tabs.wait(45s)
    expect tab.screen().contains("That swap has already been canceled.")
    expect stage_of(bo, id) == :ended("They canceled") and answers_of(bo)[1] == :can_host(3)
  })
}

test "a request that comes while the dialog is open is counted before it's closed" with test_tabs {
  choice = each(could_host, other_plans)
  play(() => {
    Street { ann, bo, cy, .. } = open_street()
    id = agree_the_swap(ann, bo)
    tab = open_dialog(bo, "Ann, Mar 5 for Mar 12")
    tab.click(choice)
    request = cy.ask(bo, mar_12)
    test_tabs.wait(5s)
    tab.click("Cancel both days")
    if choice == other_plans {
      expect stage_of(bo, id) is :agreed(_) and effect(tab).starts_with("1 request")
      test_tabs.wait(5s)
      tab.click("Cancel both days")
    }

    expect stage_of(bo, id) == :ended("You canceled")
    expect (stage_of(cy, request) == closed) == (choice == other_plans)
  })
}

test "a host with other children coming is told to cancel those too, and can then say he can't"
    with test_tabs {
  play(() => {
    Street { ann, bo, cy, .. } = open_street()
    _ = agree_the_swap(ann, bo)
    bo.accept(cy.ask(bo, mar_12))
    tab = open_dialog(bo, "Cy, Mar 12")
    expect tab.is_disabled(need_cover) and tab.is_disabled(other_plans)
    expect effect(tab).starts_with("You're also hosting 2 children that day.")
    tab.type("Tell them why (optional)", "Sorry, Cy")
    tab.click("Cancel the day")
    tab.click("Cancel Ann, Mar 5 for Mar 12")
    expect tab.value("Tell them why (optional)") == ""
    tab.click(other_plans)
    tab.click("Cancel both days")
    expect answers_of(bo)[1] == :other_plans
  })
}
