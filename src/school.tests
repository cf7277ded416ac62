import test_tabs { open_blank_tab }
import server/scenarios { wait }
import ../share/dates { on }
import ./account { joined, sign_in_by_form, signed_in }
import ./main { play }
import ./closures
import ./coverage

with scenarios

test "an organizer is asked to set up the school, and is offered their own time zone"
    with test_tabs {
  play(() => {
    admin = signed_in("admin")
    tab = open_blank_tab()
    tab.set_time_zone("America/Chicago")
    tab.visit("/organize")
    sign_in_by_form(tab, "admin", "a-password")
    tab.click("Set up the school")
    tab.type("School's name", "Maple Street")
    tab.click("Save")
    expect admin.send(Server.school.details())
      == Details { name: "Maple Street", zone: "America/Chicago" }
    tab.visit("/organize")
    expect not tab.is_visible("Set up the school")
  })
}

test "a day passes at the school's midnight" {
  play(() => {
    admin = signed_in("admin")
    school = Details { name: "Maple Street", zone: "America/Los_Angeles" }
    _ = admin.send(Server.school.update(Edit.of(none, some(school))))
    admin.send(Server.closures.add("Snow", on("2027-03-01"), none))
    wait(22h)  // It's 7 am on March 2 in UTC, and 11 pm on March 1 at the school.
    expect admin.send(Server.coverage.by_day()).size == 1
    wait(1h)
    expect admin.send(Server.coverage.by_day()).is_empty()
  })
}

test "a time zone has to exist, and a parent can't set one" {
  play(() => {
    on_mars = Server.school.update(Edit.of(none, some(Details { name: "Maple", zone: "Mars" })))
    expect signed_in("admin").send(on_mars) fails e and e.message.contains("Choose a time zone")
    expect joined("ann").send(on_mars) fails e and e.kind is :forbidden
  })
}
