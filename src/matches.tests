import test_tabs { css }
import server/scenarios
import ./days
import ./inbox { mail_to, mails_to, quiet_moment }
import ./main { play }
import ./rows { HouseholdName }
import ./scenes {
  ann_and_bo, applicant, family, mar_5, mar_12, mar_19, open_school, open_street, refusal, Street,
}

with scenarios

test "the hardest day is first, and each day shows its matches and the school's totals"
    with test_tabs {
  play(() => {
    admin = open_school()
    (ann, _) = ann_and_bo(admin)
    _ = family(admin, "Cy", 2, [:needs_cover, :can_host(2), :can_host(4)])

    // Too few for Ann's two.
    _ = family(admin, "Di", 1, [:needs_cover, :can_host(1), :can_host(1)])
    waiting = applicant("Ed", 1)
    waiting.send(Server.days.set_answer(mar_5, :needs_cover))
    waiting.send(Server.days.set_answer(mar_19, :can_host(9)))

    tab = ann.client.open_tab("/matches")
    expect tab.texts(css(".day-card h2")) == ["Holiday", "Conferences"]
    expect tab.texts(css(".day-card .badge")) == ["Only 1 match", "2 matches"]
    expect tab.texts(css(".day-card hgroup p")) == [
      "Across the school: 3 children to place, 5 places left",
      "Across the school: 2 children to place, 6 places left",
    ]
    expect tab.texts(css(".offer .household b")) == ["Cy", "Bo", "Cy"]
    expect tab.texts(css(".offer .household small"))
      == ["cy · 2 children", "bo · 1 child", "cy · 2 children"]
    expect tab.texts(css(".offer .return-day"))
      == List.filled(3, Text("You'd host on Fri, Mar 5, 2027"))
    expect waiting.send(Server.matches.list(none)) fails e and e.kind is :forbidden
  })
}

test "a day with no match says which offer would make one" with test_tabs {
  play(() => {
    admin = open_school()
    ann = family(admin, "Ann", 1, [:can_host(1), :needs_cover, :needs_cover])
    _ = family(admin, "Bo", 2, [:needs_cover, :can_host(1), :other_plans])
    tab = ann.client.open_tab("/matches")
    expect tab.texts(css(".day-card .badge")) == ["No match yet", "No match yet"]
    expect tab.has_text(
      css("#day-2027-03-19"),
      "Nobody who needs a day in return has room for 1 child",
    )
    expect tab.texts(css("#day-2027-03-12 .return-day"))
      == ["They have room. You'd match if you had 2 places free on Mar 5."]
  })
}

test "a parent picks the return day, and the proposal is made once on a bad network"
    with test_tabs {
  play(() => {
    admin = open_school()
    ann = family(admin, "Ann", 2, [:can_host(2), :needs_cover, :can_host(1)])
    bo = family(admin, "Bo", 1, [:needs_cover, :can_host(2), :needs_cover])
    tab = ann.client.open_tab("/matches")
    expect tab.is_visible("You'd host on Fri, Mar 19, 2027, or 1 other day")
    tab.click("Propose to Bo for Fri, Mar 12")
    expect tab.texts(css(".leg small")) == ["They host your 2 children", "You host their 1 child"]
    expect tab.is_checked("Fri, Mar 19, 2027 · Holiday")
    tab.click("Fri, Mar 5, 2027 · Training")
    tab.set_network(each(:ok, :lost_reply(1), :repeat(5s)))
    tab.click("Send proposal")
    test_tabs.wait(45s)
    expect tab.is_visible("You've asked") and tab.count(css("dialog[open]")) == 0
    expect refusal(() => _ = ann.propose(bo)) == "You've already proposed this swap."
    expect tab.texts(css(".offer .return-day")) == ["You'd host on Fri, Mar 5, 2027"]
    bos = bo.client.open_tab("/matches")
    expect bos.texts(css(".offer :is(a, button)")) == ["Propose…", "They've asked you"]
  })
}

test "a match that goes while its dialog is open is refused, with the reason" with test_tabs {
  play(() => {
    (ann, bo) = ann_and_bo(open_school())
    tab = ann.client.open_tab("/matches")
    tab.click("Propose to Bo for Fri, Mar 12")
    bo.answer(mar_12, :can_host(1))
    test_tabs.wait(15s)
    tab.click("Send proposal")
    expect tab.is_visible("They don't have room for 2 children on Fri, Mar 12.")
  })
}

test "a day shows three matches until the parent asks for them all" with test_tabs {
  play(() => {
    admin = open_school()
    ann = family(admin, "Ann", 1, [:can_host(1), :needs_cover, :other_plans])
    names: List<HouseholdName> = ["Bo", "Cy", "Di", "Ed"]
    for name in names { _ = family(admin, name, 1, [:needs_cover, :can_host(1)]) }
    tab = ann.client.open_tab("/matches")
    expect tab.count(css(".offer")) == 3
    tab.click("Show all 4 households")
    expect tab.count(css(".offer")) == 4
  })
}

test "a household isn't told to host on a day when its own children are at a host's" {
  play(() => {
    admin = open_school()
    (ann, bo) = ann_and_bo(admin)
    _ = family(admin, "Cy", 3, [:needs_cover, :needs_cover, :can_host(2)])
    bo.accept(ann.propose(bo))
    expect ann.client.send(Server.matches.list(none)).days[0].near_misses[0].needs == [mar_5]
  })
}

test "either dialog sends nothing if it's canceled, and a message only goes with its own proposal"
    with test_tabs {
  play(() => {
    (Street { ann, bo, .. }, since) = (open_street(), quiet_moment())
    tab = ann.client.open_tab("/matches")
    (proposing, asking) = ("Propose to Bo for Fri, Mar 12", "Ask Di for Fri, Mar 12")
    for (button, title) in [(proposing, "Swap with Bo"), (asking, "Ask Di for a single day")] {
      tab.click(button)
      expect tab.texts(css("dialog[open] h2")) == [title]
      tab.click("Cancel")
      expect tab.count(css("dialog[open]")) == 0
    }

    expect ann.swaps().is_empty()
    expect mails_to("bo", since).is_empty() and mails_to("di", since).is_empty()

    tab.click(proposing)
    tab.type("Message (optional)", "From 8:30?")
    tab.click("Send proposal")
    expect bo.client.open_tab("/swaps").texts(css(".remark")) == ["“From 8:30?”"]
    expect mail_to("bo", since).has("Ann wrote: From 8:30?")

    tab.click(asking)
    expect tab.value("Message (optional)") == ""
    tab.click("Send request")
    expect mail_to("di", since) == [
      "This is about your single day with Ann.",
      "You would host their 2 children on Fri, Mar 12, 2027.",
      "This request runs out at 9:00 am on Fri, Mar 12, 2027.",
      "https://app.example/swaps",
    ]
  })
}
