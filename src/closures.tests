// Every scene starts on Monday, March 1, 2027.
import test_tabs { css }
import server/scenarios { anonymous }
import ../share/dates { on }
import ./coverage
import ./main { play }
import ./scenes { joined, march, set_up_school, skip_to }

with scenarios

test "an organizer lists a day and a break, which skips the weekend" with test_tabs {
  play(() => {
    tab = set_up_school().open_tab("/organize")
    expect tab.is_visible("No closures are listed yet.")
    tab.type("Reason", "Spring break")
    tab.type("First day", "2027-04-02")
    tab.type("Last day", "2027-04-05")
    tab.click("Add to the list")
    tab.type("Reason", "Training")
    tab.type("First day", "2027-03-05")
    tab.click("Add to the list")
    expect tab.texts(css("td.closure-day"))
      == ["Fri, Mar 5, 2027", "Fri, Apr 2, 2027", "Mon, Apr 5, 2027"]
    expect tab.texts(css("td.closure-reason")) == ["Training", "Spring break", "Spring break"]
  })
}

test "an organizer renames a closure, and removes it" with test_tabs {
  play(() => {
    admin = set_up_school()
    admin.send(Server.closures.add("Traning", on("2027-03-05"), none))
    tab = admin.open_tab("/organize")
    tab.click("Change Fri, Mar 5")
    tab.click("Rename")
    tab.type("New reason", "Training")
    tab.click("Save")
    expect tab.texts(css("td.closure-reason")) == ["Training"]
    tab.click("Change Fri, Mar 5")
    tab.click("Remove")
    tab.click("Remove the day")
    expect tab.is_visible("No closures are listed yet.")
  })
}

test "a slip in the dates is explained, and adds nothing" {
  play(() => {
    admin = set_up_school()
    admin.send(Server.closures.add("Snow", on("2027-03-01"), none))
    mistakes: List<(Literal, Literal, Str)> = [
      ("2027-02-28", "2027-03-02", "That day has already passed."),
      ("2072-03-05", "2072-03-05", "That's over 18 months away. Check the year."),
      ("2028-08-31", "2028-09-29", "That's over 18 months away. Check the year."),
      ("2027-03-09", "2027-03-08", "The last day is before the first."),
      ("2027-03-09", "2027-04-09", "Add up to a month at a time."),
      ("2027-03-06", "2027-03-07", "That's a weekend."),
      ("2027-03-01", "2027-03-01", "That's already on the list."),
    ]
    for (first, last, message) in mistakes {
      expect admin.send(Server.closures.add("Break", on(first), on(last))) fails e
        and e.message == message
    }

    expect admin.send(Server.coverage.by_day()).map(it => it.reason) == ["Snow"]
  })
}

test "a break is allowed just when all of its days are from today to 550 days ahead" {
  today = on("2027-03-01")
  for start in -2..=552 {
    for length in [0, 2, 30] {
      first = today.plus_days(start) else panic("that's a date")
      last = first.plus_days(length) else panic("that's a date")
      days = days_in(first, last, today) catch _ { List<Date>() }
      expect days.is_empty() == (start < 0 or start + length > 550)
      expect days.all(day => first <= day <= last)
    }
  }
}

test "a closure drops off the list once it has passed, and can't be removed then" {
  play(() => {
    admin = set_up_school()
    admin.send(Server.closures.add("Snow", on("2027-03-01"), on("2027-03-02")))
    skip_to(march(2))
    expect admin.send(Server.coverage.by_day()).map(it => it.day) == [on("2027-03-02")]
    expect admin.send(Server.closures.remove(on("2027-03-01"))) fails e
      and e.message == "That day has already passed."
  })
}

test "a parent can't change the closures, and a visitor can't see them" {
  play(() => {
    (ann, day) = (joined("ann"), on("2027-03-05"))
    set_up_school().send(Server.closures.add("Training", day, none))
    expect ann.send(Server.closures.add("Snow", on("2027-03-08"), none)) fails e
      and e.kind is :forbidden
    expect ann.send(Server.closures.rename(day, Edit.of("Training", "Party"))) fails e
      and e.kind is :forbidden
    expect ann.send(Server.closures.remove(day)) fails e and e.kind is :forbidden
    expect anonymous().send(Server.coverage.by_day()) fails e and e.kind is :signed_out
  })
}
