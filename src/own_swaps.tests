import test_tabs { css }
import server/scenarios { becomes_true, checkpoint, wait }
import ../share/dates { on }
import ./closures
import ./inbox { mail_to }
import ./main { play }
import ./navigation
import ./rows { Answer }
import ./scenes { ann_and_bo, family, mar_5, mar_12, march, open_school, skip_to }

with scenarios

test "both households see the same two days, from a proposal until it's canceled" with test_tabs {
  play(() => {
    (ann, bo) = ann_and_bo(open_school())
    _ = ann.propose(bo)
    (anns, bos) = (ann.client.open_tab("/swaps"), bo.client.open_tab("/swaps"))
    expect anns.texts(css("main h2")) == ["Waiting for their answer"]
    expect anns.texts(css(".leg > *")) == [
      "They host your 2 children", "Fri, Mar 12, 2027", "Conferences",
      "You host their 1 child", "Fri, Mar 5, 2027", "Training",
    ]
    expect bos.texts(css(".leg > *")) == [
      "They host your 1 child", "Fri, Mar 5, 2027", "Training",
      "You host their 2 children", "Fri, Mar 12, 2027", "Conferences",
    ]
    expect bos.texts(css(".household small")) == ["ann · 2 children"]
    expect bos.texts(css("nav .count")) == ["1"] and anns.count(css("nav .count")) == 0

    bos.click("Accept Ann, Mar 5 for Mar 12")
    expect bos.texts(css("main h2")) == ["Agreed"] and bos.count(css("nav .count")) == 0
    expect becomes_true(15s, () => anns.texts(css("main h2")) == ["Agreed"])

    anns.click("Cancel Bo, Mar 12 for Mar 5")
    anns.type("Tell them why (optional)", "Chickenpox")
    anns.click("Cancel both days")
    expect anns.texts(css(".finished .badge")) == ["You canceled"]
    expect becomes_true(15s, () => bos.is_visible("They canceled"))
    expect bos.texts(css(".finished small"))
      == ["They host Fri, Mar 5 · You host Fri, Mar 12", "Them: “Chickenpox”"]
  })
}

test "a proposal is declined, withdrawn, or closed when another is accepted" with test_tabs {
  play(() => {
    admin = open_school()
    (ann, bo) = ann_and_bo(admin)
    cy = family(admin, "Cy", 1, [:needs_cover, :can_host(2)])
    _ = ann.propose(bo)
    bo.client.open_tab("/swaps").click("Decline Ann, Mar 5 for Mar 12")
    _ = ann.propose(bo)
    tab = ann.client.open_tab("/swaps")
    tab.click("Withdraw from Bo, Mar 12 for Mar 5")
    _ = ann.propose(bo)
    cy.accept(ann.propose(cy))
    tab.reload()
    expect tab.texts(css(".finished .badge"))
      == ["No longer possible", "You withdrew", "They declined"]
    expect bo.client.open_tab("/swaps").texts(css(".finished .badge"))
      == ["No longer possible", "They withdrew", "You declined"]
  })
}

test "accepting from a screen that's out of date is refused, with the reason" with test_tabs {
  play(() => {
    (ann, bo) = ann_and_bo(open_school())
    id = ann.propose(bo)
    tab = bo.client.open_tab("/swaps")
    tab.set_network(:late_request(2s))
    tab.click("Accept Ann, Mar 5 for Mar 12")
    ann.withdraw(id)
    expect becomes_true(5s, () => tab.is_visible("That proposal has been withdrawn."))
  })
}

test "as the days pass, each household is told what canceling would cost, and a swap is then done"
    with test_tabs {
  play(() => {
    (ann, bo) = ann_and_bo(open_school())
    bo.accept(ann.propose(bo))
    skip_to(mar_12)
    tab = bo.client.open_tab("/swaps")
    expect tab.texts(css(".swap button")) == ["Add to calendar", "Cancel swap…"]
    expect tab.texts(css(".leg small")) == ["They hosted your 1 child", "You host their 2 children"]
    tab.click("Cancel Ann, Mar 5 for Mar 12")
    expect tab.texts(css("dialog p")) == [
      "They've already hosted on Fri, Mar 5, and you won't host them on Fri, Mar 12.",
      "Fri, Mar 5 counts as given. You'll owe Ann 1 day.",
    ]
    tab.close()

    anns = ann.client.open_tab("/swaps")
    anns.click("Cancel Bo, Mar 12 for Mar 5")
    expect anns.has_text(css("dialog"), "you'd be giving up your cover on Fri, Mar 12.")
    expect anns.texts(css(".outcome"))
      == ["Both days count as given. Neither of you will owe the other a day."]
    anns.close()
    skip_to(march(13))
    expect bo.client.open_tab("/swaps").texts(css(".finished .badge")) == ["Done"]
  })
}

test "a proposal that nobody answers runs out on the morning of its first day" {
  play(() => {
    (ann, bo) = ann_and_bo(open_school())
    _ = ann.propose(bo)
    skip_to(march(4))
    wait(23h)  // It's just after 8:00 am on March 5.
    expect bo.client.send(Server.navigation.bar()).proposals == 1
    wait(1h)
    expect bo.client.send(Server.navigation.bar()).proposals == 0
    expect bo.swaps()[0].stage == :ended("No longer possible")
  })
}

test "an agreed swap's two days can be added to a calendar" with test_tabs {
  play(() => {
    (ann, bo) = ann_and_bo(open_school())
    bo.accept(ann.propose(bo))
    tab = ann.client.open_tab("/swaps")
    tab.click("Add to calendar: Bo, Mar 12 for Mar 5")
    file = tab.downloads()[0].text()
    expect file.starts_with("BEGIN:VCALENDAR\r\n") and file.ends_with("END:VCALENDAR\r\n")
    expect file.contains("DTSTART;VALUE=DATE:20270312\r\nSUMMARY:No school: children with Bo\r\n")
    expect file.contains("DTSTART;VALUE=DATE:20270305\r\nSUMMARY:No school: day off to host Bo\r\n")
    stamps = file.lines().filter_map(line => line.strip_prefix("DTSTAMP:20270301T09"))
    expect stamps.size == 2 and stamps.all(rest => rest.size == 5 and rest.ends_with("Z"))
  })
}

test "a day that's a year away isn't shown as if it were next week" with test_tabs {
  play(() => {
    (admin, next_year) = (open_school(), on("2028-03-10"))
    admin.send(Server.closures.add("Training", next_year, none))
    ann = family(admin, "Ann", 1, [:needs_cover, :other_plans, :other_plans, :can_host(2)])
    bo = family(admin, "Bo", 1, [:can_host(2), :other_plans, :other_plans, :needs_cover])
    _ = ann.propose(bo, we_host: next_year, they_host: mar_5)
    expect bo.client.open_tab("/swaps").texts(css(".leg b"))
      == ["Fri, Mar 10, 2028", "Fri, Mar 5, 2027"]
  })
}

test "a day's year is given wherever a parent hears of it, answers for it or agrees to it"
    with test_tabs {
  is_our_cover = each(true, false)
  (ours, theirs) = if is_our_cover {
    (Answer.needs_cover, Answer.can_host(1))
  } else {
    (Answer.can_host(1), Answer.needs_cover)
  }

  play(() => {
    (admin, next_year, since) = (open_school(), on("2028-03-10"), checkpoint())
    ann = family(admin, "Ann", 1, [theirs, :other_plans, :other_plans])
    bo = family(admin, "Bo", 1, [ours, :other_plans, :other_plans])
    admin.send(Server.closures.add("Training", next_year, none))
    ann.answer(next_year, ours)
    bo.answer(next_year, theirs)
    expect mail_to("bo", since).any(line => line.contains("Mar 10, 2028"))

    tab = ann.client.open_tab("/days")
    expect tab.texts(css("time")).last()?.contains("2028") == true
    tab.visit("/matches")
    expect tab.has_text(css(".day-card"), "2028")
    tab.click(css(".offer button"))
    expect tab.has_text(css("dialog"), "Mar 10, 2028")
    tab.click("Send proposal")
    expect mail_to("bo", since).any(line => line.contains("Mar 10, 2028"))
    expect bo.client.open_tab("/").has_text(css(".swap"), "Mar 10, 2028")
  })
}
