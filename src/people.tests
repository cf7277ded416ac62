import tasks
import test_tabs { css }
import server/scenarios { anonymous, becomes_true, checkpoint, wait }
import ./adults
import ./coverage
import ./households
import ./inbox { mail_to, mailed_code, quiet_moment, subjects_to }
import ./main { play }
import ./matches
import ./own_swaps
import ./people
import ./reset
import ./scenes {
  admit_household, agree_the_swap, ann_and_bo, applicant, chicago, entry_of, id_of, invited, mar_12,
  open_school, open_street, owed_to, partner_of, promote, refusal, set_account_disabled, signed_in,
  Street, wait_until,
}

test "an admin invites someone as staff, demotes them, and disables them"
    with scenarios, test_tabs {
  play(() => {
    (office, since) = (signed_in("admin").open_tab("/organize/people"), checkpoint())
    office.type("Their name", "ann")
    office.type("Their email", "ann@example.com")
    office.type("Their role", "organizer")
    office.click("Invite")
    anonymous().send(Server.reset.set_password(mailed_code("ann", since), "a-password"))

    ann = signed_in("ann")
    expect ann.send(Server.people.list()).size == 2
    office.click("Change ann@example.com")
    office.click("Make parent")
    expect ann.send(Server.people.list()) fails e and e.kind is :forbidden
    office.click("Change ann@example.com")
    office.click("Disable")
    expect ann.send(Server.people.list()) fails e and e.kind is :signed_out
  })
}

test "staff can't give a role, or change their equals or an admin" with scenarios {
  play(() => {
    ((ann, _), _) = (invited("ann", :organizer), invited("bo", :organizer))
    inviting = Server.people.invite("cy", "cy@example.com", :organizer)
    expect ann.send(inviting) fails e and e.kind is :forbidden
    for person in ann.send(Server.people.list()) {
      expect ann.send(Server.people.set_disabled(person.id, true, true)) fails e
        and e.kind is :forbidden
    }
  })
}

test "an admin can disable another, even the first, but not themselves" with scenarios {
  play(() => {
    ((ann, ann_id), first) = (invited("ann", :admin), signed_in("admin"))
    ann.send(Server.people.set_disabled(id_of(ann, "admin"), true, true))
    expect first.send(Server.people.list()) fails e and e.kind is :signed_out
    expect ann.send(Server.people.set_disabled(ann_id, true, true)) fails e and e.kind is :forbidden
  })
}

// ## Disabling a household's last adult

test "disabling a household's only adult removes it, after a warning, and enabling doesn't undo that"
    with scenarios, test_tabs {
  play(() => {
    admin = open_school(chicago)
    (ann, bo) = ann_and_bo(admin)
    bo.accept(ann.propose(bo))
    (office, since) = (admin.open_tab("/organize/people"), quiet_moment())
    office.click("Change bo@example.com")
    office.click("Disable")
    expect entry_of(admin, "Bo").standing is :admitted
    expect office.has_text(css("dialog"), "so that household is removed too")
    office.click("Disable and remove")

    expect entry_of(admin, "Bo").standing is :removed
    expect mail_to("ann", since)[1..4] == [
      "They won't host your 2 children on Fri, Mar 12, 2027.",
      "You won't host their 1 child on Fri, Mar 5, 2027.",
      "One of the two households is no longer in the swap.",
    ]
    unsolved = ann.client.send(Server.matches.list(none)).days
    expect unsolved.any(it => it.day == mar_12 and it.offers.is_empty())
    expect admin.send(Server.coverage.by_day()).map(it => (it.covered, it.room))
      == [(0, 2), (0, 0), (0, 0)]

    expect refusal(() => admit_household(admin, "Bo"))
      == "Nobody in that household can sign in. Enable one of its adults first."
    office.click("Change bo@example.com")
    office.click("Enable")
    expect entry_of(admin, "Bo").standing is :removed
    admit_household(admin, "Bo")
    for client in [ann.client, signed_in("bo")] {
      expect client.send(Server.own_swaps.list())[0].stage
        == :ended("Canceled, as a household left")
    }
  })
}

test "a household whose only adult is disabled stops being a match, or waiting to be let in"
    with scenarios {
  play(() => {
    admin = open_school(chicago)
    ((ann, bo), _) = (ann_and_bo(admin), applicant("Cy", 1))
    _ = ann.propose(bo)
    for name in ["bo", "cy"] { set_account_disabled(admin, name) }
    expect ann.client.send(Server.matches.list(none)).days.all(it => it.offers.is_empty())
    expect ann.swaps()[0].stage == :ended("No longer possible")
    expect entry_of(admin, "Cy").standing is :removed
  })
}

test "an organizer who disables their host's adult on the day owes that day, and another doesn't"
    with scenarios {
  play(() => {
    admin = open_school(chicago)
    (ann, bo) = ann_and_bo(admin)
    promote(admin, "bo")
    bo.accept(ann.propose(bo))
    wait_until("2027-03-05T12:00")
    is_bo = each(true, false)
    set_account_disabled(if is_bo { bo.client } else { admin }, "ann")
    expect bo.swaps()[0].stage == :ended("Canceled, as a household left")
    expect owed_to(bo) == if is_bo { [("Ann", -1)] } else { [] }
  })
}

test "so does one who leaves their household to another adult, and disables that one"
    with scenarios {
  play(() => {
    admin = open_school(chicago)
    (ann, bo) = ann_and_bo(admin)
    promote(admin, "bo")
    _ = partner_of(bo, "kim")
    bo.accept(ann.propose(bo))
    wait_until("2027-03-05T12:00")
    bo.client.send(Server.adults.remove(id_of(admin, "bo")))
    set_account_disabled(bo.client, "kim")
    expect owed_to(ann) == [("Bo", 1)]
  })
}

test "no household is removed from a screen that gave no warning, or whose warning was declined"
    with scenarios, test_tabs {
  play(() => {
    admin = open_school()
    (_, bo) = ann_and_bo(admin)
    _ = partner_of(bo, "kim")
    office = admin.open_tab("/organize/people")
    office.click("Change bo@example.com")
    office.set_network(:late_request(2s))
    office.click("Disable")
    set_account_disabled(admin, "kim")
    expect becomes_true(5s, () => office.screen().contains("so that would remove it"))

    office.set_network(:ok)
    wait(10s)
    office.click("Change bo@example.com")
    office.click("Disable")
    expect office.has_text(css("dialog"), "Disable bo, and remove Bo?")
    office.click("Cancel")
    expect bo.client.send(Server.households.mine())?.standing == :admitted
  })
}

test "a household isn't left in if one adult is disabled as the other leaves, or is disabled"
    with scenarios {
  is_leaving = each(true, false)
  play(() => {
    simulate(only: [], () => {
      admin = open_school()
      (_, bo) = ann_and_bo(admin)
      _ = partner_of(bo, "kim")
      bos_id = id_of(admin, "bo")
      _ = tasks.map_index(2, i => match (i, is_leaving) {
        (0, _) => set_account_disabled(admin, "kim")
        (_, true) => bo.client.send(Server.adults.remove(bos_id))
        (_, false) => set_account_disabled(admin, "bo")
      })

      expect entry_of(admin, "Bo").standing is :removed
    })
  })
}

test "an adult who joins before the warning is confirmed isn't disabled, and is told of the removal"
    with scenarios, test_tabs {
  play(() => {
    Street { admin, ann, bo, .. } = open_street()
    _ = agree_the_swap(ann, bo)
    office = admin.open_tab("/organize/people")
    office.click("Change bo@example.com")
    office.click("Disable")
    _ = partner_of(bo, "kim")
    since = quiet_moment()
    office.click("Disable and remove")

    expect admin.send(Server.people.list()).filter(it => it.is_disabled).map(it => it.name)
      == ["bo"]
    expect entry_of(admin, "Bo").standing is :removed
    for name in ["ann", "kim"] {
      expect subjects_to(name, since) == ["Your swap is canceled: Mar 5 and Mar 12"]
    }
  })
}
