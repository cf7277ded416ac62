import test_tabs { css }
import server/private_rows { Private }
import server/scenarios
import ./main { play }
import ./roster
import ./rows { Contact, Standing }
import ./scenes {
  admit_household, adult_id, ann_and_bo, applicant, chicago, entry_of, joined, mar_5, open_school,
  partner_of, refusal, remove_household, set_account_disabled, start_of, wait_until,
}

with scenarios

test "a second adult is invited, joins, and accepts a swap for the household" with test_tabs {
  play(() => {
    (ann, bo) = ann_and_bo(open_school())
    _ = ann.propose(bo)
    bos = bo.client.open_tab("/household")
    bos.type("Another adult's email", "Kim@Example.com")
    bos.click("Invite them")
    expect bos.is_visible("Withdraw kim@example.com")

    kims = joined("kim").open_tab("/")
    expect kims.is_visible("bo has invited you to share a household: Bo.")
    kims.click("Join Bo")
    kims.click("Accept Ann, Mar 5 for Mar 12")
    agreed = ann.swaps()[0]
    expect agreed.stage is :agreed(_) and agreed.partner_adults.sorted() == ["bo", "kim"]
    bos.reload()
    expect bos.texts(css(".adult div")).sorted() == ["bo", "kim"]
    bos.click("Remove kim")
    bos.click("Remove them")
    expect bos.texts(css(".adult div")) == ["bo"]
  })
}

test "someone who has set up a household of their own is still shown an invitation" with test_tabs {
  play(() => {
    ((_, bo), kim) = (ann_and_bo(open_school()), applicant("Kim", 1))
    for name in ["kim", "bo"] { bo.client.send(Server.adults.invite("{name}@example.com")) }
    expect bo.client.send(Server.adults.invitations()).is_empty()
    tab = kim.open_tab("/household")
    expect tab.is_visible("bo has invited you to share a household: Bo.")
    expect tab.is_visible("To join it, leave your own household first.")
  })
}

test "an invitation's link leads to joining, however the invitee's own household stands"
    with test_tabs {
  standing: Standing? =
    each(none, some(Standing.waiting), some(Standing.admitted), some(Standing.removed))
  play(() => {
    admin = open_school()
    (_, bo) = ann_and_bo(admin)
    kim = if standing is none { joined("kim") } else { applicant("Kim", 1) }
    if standing == :admitted { admit_household(admin, "Kim") }
    if standing == :removed { remove_household(admin, "Kim") }
    bo.client.send(Server.adults.invite("kim@example.com"))

    tab = kim.open_tab("/household")
    expect tab.is_visible("bo has invited you to share a household: Bo.")
    if standing is not none {
      tab.click("Leave")
      tab.click("Leave it")
    }

    tab.click("Join Bo")
    expect tab.texts(css(".adult div")).sorted() == ["bo", "kim"]
  })
}

test "only the address that was invited can join, once, and not after it's withdrawn" {
  play(() => {
    (ann, bo) = ann_and_bo(open_school())
    (kim, joining) = (joined("kim"), Server.adults.join(bo.id))
    for name in ["kim", "ann"] { bo.client.send(Server.adults.invite("{name}@example.com")) }
    mal = joined("mal")
    expect mal.send(Server.adults.invitations()).is_empty()
    expect mal.send(joining) fails e and e.kind is :not_found
    expect refusal(() => ann.client.send(joining))
      == "You already have a household. Leave it first."
    if each(true, false) {
      bo.client.send(Server.adults.withdraw("kim@example.com"))
    } else {
      kim.send(joining)
      kim.send(Server.adults.remove(adult_id(kim, "kim")))
    }

    expect refusal(() => kim.send(joining)) == "That invitation has been withdrawn."
  })
}

test "an invitation takes a real address, room in the household, and having been let in" {
  play(() => {
    (ann, _) = ann_and_bo(open_school())
    refusals = [
      "kim", "a@example.com", "a@example.com", "b@example.com", "c@example.com", "d@example.com",
    ].map(email => refusal(() => ann.client.send(Server.adults.invite(email))))
    expect refusals == [
      "Enter an email address.",
      "",
      "You've already invited them.",
      "",
      "",
      "A household can have up to 4 adults.",
    ]
    expect applicant("Cy", 1).send(Server.adults.invite("a@example.com")) fails e
      and e.kind is :forbidden
  })
}

test "an address that isn't ASCII can be invited, as it can have an account" {
  play(() => {
    (ann, _) = ann_and_bo(open_school())
    expect refusal(() => ann.client.send(Server.adults.invite("kim@bücher.example"))) == ""
    expect ann.client.send(Server.adults.list()).invited == ["kim@bücher.example"]
  })
}

test "an adult who is removed loses the household, and the invitations that they made" {
  play(() => {
    (ann, bo) = ann_and_bo(open_school())
    kim = partner_of(bo, "kim")
    kim.client.send(Server.adults.invite("spare@example.com"))
    removing = Server.adults.remove(adult_id(bo.client, "kim"))
    expect ann.client.send(removing) fails e and e.kind is :not_found
    bo.client.send(removing)
    expect kim.swaps() fails e and e.kind is :forbidden
    expect joined("spare").send(Server.adults.join(bo.id)) fails e and e.kind is :not_found
  })
}

test "an adult who is disabled can't get back in by an invitation that they made" {
  play(() => {
    admin = open_school()
    (_, bo) = ann_and_bo(admin)
    (kim, spare) = (partner_of(bo, "kim"), joined("spare"))
    kim.client.send(Server.adults.invite("spare@example.com"))
    bo.client.send(Server.adults.invite("lou@example.com"))
    set_account_disabled(admin, "kim")
    expect refusal(() => spare.send(Server.adults.join(bo.id)))
      == "That invitation has been withdrawn."
    expect bo.client.send(Server.adults.list()).invited == ["lou@example.com"]
    joined("lou").send(Server.adults.join(bo.id))
  })
}

test "the last adult can't walk away from an agreed swap, and takes the household with them"
    with test_tabs {
  play(() => {
    admin = open_school()
    (ann, bo) = ann_and_bo(admin)
    id = ann.propose(bo)
    bo.accept(id)
    tab = bo.client.open_tab("/household")
    tab.click("Leave")
    tab.click("Leave it")
    expect tab.screen().contains("Another household is counting on you.")

    bo.cancel(id)
    _ = ann.propose(bo)
    tab.click("Leave")
    tab.click("Leave it")
    expect tab.is_visible("Set up your household")
    expect ann.swaps()[0].stage == :ended("No longer possible")
    expect admin.send(Server.roster.list()).map(it => it.profile.name) == ["Ann"]
  })
}

test "an adult who would leave only a disabled one behind counts as the last" with test_tabs {
  play(() => {
    admin = open_school(chicago)
    (ann, bo) = ann_and_bo(admin)
    _ = partner_of(bo, "kim")
    bo.accept(ann.propose(bo))
    set_account_disabled(admin, "kim")
    expect entry_of(admin, "Bo").standing is :admitted
    expect ann.swaps()[0].stage is :agreed(_)

    wait_until("2027-03-07T12:00")
    expect refusal(() => bo.client.send(Server.adults.remove(adult_id(bo.client, "bo"))))
      .starts_with("Another household is counting on you.")

    wait_until("2027-03-13T12:00")
    tab = bo.client.open_tab("/household")
    tab.click("Leave")
    expect tab.has_text(css("dialog"), "it leaves the swap, and its contact details are deleted")
    tab.click("Leave it")
    expect entry_of(admin, "Bo").standing is :removed
  })
}

test "a household that closes leaves no contact details behind" {
  var db = State {}
  db.households.put("ann", Household {
    name: "Ann",
    children: 1,
    introduction: "Hi",
    standing: :admitted,
  })

  db.contacts.put("ann", Private("ann", Contact { phone: "555", address: "", care_notes: "" }))
  close(edit db, "ann", start_of(mar_5))
  expect not db.contacts.has("ann") and db.household("ann").introduction == ""
}
