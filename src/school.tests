import test_tabs { open_blank_tab }
import server/scenarios { wait }
import ../share/dates { on }
import ./closures
import ./coverage
import ./main { play }
import ./scenes {
  ann_and_bo, chicago, invited, joined, mar_5, mar_12, march, open_school, refusal, set_zone,
  sign_in_by_form, signed_in, skip_to,
}

with scenarios

test "an admin is asked to set up the school, and is offered their own time zone" with test_tabs {
  play(() => {
    admin = signed_in("admin")
    tab = open_blank_tab()
    tab.set_time_zone("America/Chicago")
    tab.visit("/organize")
    sign_in_by_form(tab, "admin", "a-password")
    tab.click("Set up the school")
    tab.type("School's name", "Maple Street")
    tab.click("Save")
    expect admin.send(Server.school.details())
      == Details { name: "Maple Street", zone: "America/Chicago" }
    tab.visit("/organize")
    expect not tab.is_visible("Set up the school")
  })
}

test "a day passes at the school's midnight" {
  play(() => {
    admin = signed_in("admin")
    school = Details { name: "Maple Street", zone: "America/Los_Angeles" }
    _ = admin.send(Server.school.update(Edit.of(none, some(school))))
    admin.send(Server.closures.add("Snow", on("2027-03-01"), none))
    wait(22h)  // It's 7 am on March 2 in UTC, and 11 pm on March 1 at the school.
    expect admin.send(Server.coverage.by_day()).size == 1
    wait(1h)
    expect admin.send(Server.coverage.by_day()).is_empty()
  })
}

test "a time zone has to exist, and a parent can't set one" {
  play(() => {
    on_mars = Server.school.update(Edit.of(none, some(Details { name: "Maple", zone: "Mars" })))
    expect signed_in("admin").send(on_mars) fails e and e.message.contains("Choose a time zone")
    expect joined("ann").send(on_mars) fails e and e.kind is :forbidden
  })
}

test "no closure is listed until an admin has set the time zone" {
  play(() => {
    (admin, (clerk, _)) = (signed_in("admin"), invited("clerk", :organizer))
    listing = Server.closures.add("Training", mar_5, none)
    for it in [admin, clerk] {
      expect refusal(() => it.send(listing)) == "An admin has to set the school's time zone first."
    }

    expect refusal(() => set_zone(clerk, chicago)) == only_admins
    set_zone(admin, chicago)
    clerk.send(listing)
  })
}

const only_admins = "Only an admin can set the school's time zone."

test "an organizer can rename the school, but can't change its time zone" {
  play(() => {
    (_, (clerk, _)) = (open_school(chicago), invited("clerk", :organizer))
    renamed = Details { name: "Oak Street", zone: chicago }
    _ = clerk.send(
      Server.school.update(Edit.of(clerk.send(Server.school.details()), some(renamed)))
    )
    expect refusal(() => set_zone(clerk, "Pacific/Kiritimati")) == only_admins
    expect clerk.send(Server.school.details()) == renamed
  })
}

test "an organizer's screens say who can set the time zone, and offer only the name"
    with test_tabs {
  play(() => {
    (clerk, _) = invited("clerk", :organizer)
    tab = clerk.open_tab(each("/organize", "/organize/school"))
    expect tab.is_visible("No closure can be listed until an admin has set the school's time zone.")
    expect not tab.is_visible("Set up the school") and not tab.is_visible("Save")

    set_zone(signed_in("admin"), chicago)
    tab.visit("/organize/school")
    expect tab.is_visible("The time zone is America/Chicago. Only an admin can change it.")
    tab.type("School's name", "Oak Street")
    tab.click("Save")
    expect clerk.send(Server.school.details()) == Details { name: "Oak Street", zone: chicago }
  })
}

// ## Changing the time zone
// Scenes start at 09:00 UTC, when it's still the day before in Pago Pago.

test "a time zone can't turn a swap's day back, to cancel it or to see contact details again" {
  play(() => {
    admin = open_school()
    (ann, bo) = ann_and_bo(admin)
    bo.accept(ann.propose(bo))
    skip_to(each(mar_5, march(6), mar_12, march(13)))
    shown = bo.swaps()
    expect refusal(() => set_zone(admin, "Pacific/Pago_Pago")).contains("would change today's date")
    expect bo.swaps() == shown
  })
}

test "nor skip a swap's last day, which would let its host leave" {
  play(() => {
    admin = open_school()
    (ann, bo) = ann_and_bo(admin)
    bo.accept(ann.propose(bo))
    skip_to(mar_12)
    wait(2h)  // It's now March 13 in Kiritimati.
    expect refusal(() => set_zone(admin, "Pacific/Kiritimati"))
      .contains("would change today's date")
  })
}

test "a time zone can be changed if the date stays, or if no swap has either date" {
  play(() => {
    admin = open_school()
    (ann, bo) = ann_and_bo(admin)
    bo.accept(ann.propose(bo))
    (day, zone) = each(
      (mar_5, "Europe/Berlin"),
      (march(4), "Pacific/Pago_Pago"),
      (march(7), "Pacific/Pago_Pago"),
    )
    skip_to(day)
    set_zone(admin, zone)
    expect admin.send(Server.school.details())?.zone == zone
  })
}

test "a proposal that has run out doesn't come back with an earlier date" {
  play(() => {
    admin = open_school()
    (ann, bo) = ann_and_bo(admin)
    id = ann.propose(bo)
    skip_to(march(6))
    set_zone(admin, "Pacific/Pago_Pago")
    expect bo.swaps()[0].stage == :ended("No longer possible")
    expect refusal(() => bo.accept(id)) == "That proposal has run out."
  })
}
