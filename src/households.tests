import test_tabs { css }
import server/scenarios { becomes_true }
import ./account
import ./adults
import ./main { play }
import ./roster
import ./scenes {
  admit_household, adult_id, applicant, edit_profile, entry_of, joined, remove_household, signed_in,
}

with scenarios

test "a parent sets up a household, and waits for an organizer to let it in" with test_tabs {
  play(() => {
    ann = joined("ann").open_tab("/")
    ann.type("Household name", "The Abbotts")
    ann.type("Number of children", "2")
    ann.click("Ask to join")
    expect ann.is_visible("An organizer will let you in soon")

    office = signed_in("admin").open_tab("/organize/households")
    expect office.texts(css(".applicant small")) == ["2 children", "ann (ann@example.com)"]
    office.click("Let in The Abbotts")
    expect office.count(css(".applicant")) == 0
    expect office.texts(css("tbody td"))
      == ["The Abbotts", "ann", "ann@example.com", "2", "0", "0", "In the swap", "Remove"]
    expect becomes_true(15s, () => not ann.is_visible("An organizer will let you in soon"))

    office.click("Remove The Abbotts")
    office.click("Remove the household")
    expect becomes_true(15s, () => ann.is_visible("Your household isn't in the swap"))
  })
}

test "a parent edits their household, which has to have a child" with test_tabs {
  play(() => {
    ann = applicant("Ann", 2)
    tab = ann.open_tab("/household")
    tab.type("Number of children", "0")
    tab.click("Save household")
    expect tab.is_visible("Enter a number from 1 to 10.")
    tab.type("Number of children", "3")
    tab.click("Save household")
    expect ann.send(Server.households.mine())?.profile.children == 3
  })
}

test "nobody has two households, and an organizer's own needs no letting in" {
  play(() => {
    (admin, creating) =
      (signed_in("admin"), Server.households.create(Profile { name: "Mine", children: 1 }))
    admin.send(creating)
    expect admin.send(Server.households.mine())?.standing == :admitted
    expect admin.send(creating) fails e and e.message == "You already have a household."
  })
}

test "a parent can't let themselves in, and an organizer's old screen doesn't undo a removal" {
  play(() => {
    (admin, ann) = (signed_in("admin"), applicant("Ann", 1))
    waiting = calls.Seen.of(entry_of(admin, "Ann"))
    expect ann.send(Server.roster.list()) fails e and e.kind is :forbidden
    expect ann.send(Server.roster.admit(waiting)) fails e and e.kind is :forbidden
    admin.send(Server.roster.remove(waiting))
    expect admin.send(Server.roster.admit(waiting)) fails e and e.message.contains("just decided")
    expect ann.send(Server.households.mine())?.standing == :removed
  })
}

test "an organizer's old screen doesn't let in an adult whom they haven't seen" {
  play(() => {
    (admin, ann, mal) = (signed_in("admin"), applicant("Ann", 1), joined("mal"))
    admit_household(admin, "Ann")
    ann.send(Server.adults.invite("mal@example.com"))
    remove_household(admin, "Ann")
    shown = entry_of(admin, "Ann")
    mal.send(Server.adults.join(shown.id))
    expect admin.send(Server.roster.admit(calls.Seen.of(shown))) fails e
      and e.code == "changed_elsewhere"
    expect mal.send(Server.households.mine())?.standing == :removed
  })
}

type Amendment = nothing | name | children | introduction | adults_name | adult_left

test "a household is let in just as it was shown, and can be removed however it has changed" {
  amendment = each(Amendment.all)
  play(() => {
    (admin, ann, kim) = (signed_in("admin"), applicant("Ann", 1), joined("kim"))
    admit_household(admin, "Ann")
    ann.send(Server.adults.invite("kim@example.com"))
    kim.send(Server.adults.join(entry_of(admin, "Ann").id))
    is_admitting = each(true, false)
    if is_admitting { remove_household(admin, "Ann") }

    shown = entry_of(admin, "Ann")
    match amendment {
      :nothing => edit_profile(ann, _ => {})
      :name => edit_profile(ann, it => { it.name = "The Abbotts" })
      :children => edit_profile(ann, it => { it.children = 2 })
      :introduction => edit_profile(ann, it => { it.introduction = "Hello" })
      :adults_name => _ = kim.send(Server.account.rename(Edit.of("kim", "Kim")))
      :adult_left => kim.send(Server.adults.remove(adult_id(kim, "kim")))
    }

    seen = calls.Seen.of(shown)
    _ = admin.post_call(
      if is_admitting { Server.roster.admit(seen) } else { Server.roster.remove(seen) }
    )
    expect ann.send(Server.households.mine())?.standing
      == if is_admitting and amendment is :nothing { :admitted } else { :removed }
  })
}
