import test_tabs { css }
import server/scenarios { TestClient, anonymous }
import server/two_worlds { Worlds }
import ./adults
import ./closures
import ./households { Profile }
import ./main { play }
import ./scenes {
  adding_contact, admit_household, adult_id, ann_and_bo, Family, family, mar_5, mar_12, mar_19,
  march, open_school, partner_of, remove_household, skip_to, some_contact,
}

with scenarios

fn contacts_seen_by(viewer: Family) -> List<Details> {
  viewer.swaps().filter_map(swap => swap.contact)
}

test "a household's details reach its partner once their swap is agreed" with test_tabs {
  play(() => {
    (ann, bo) = ann_and_bo(open_school())
    anns = ann.client.open_tab("/household")
    anns.type("Phone", "555-0101")
    anns.type("Address", "12 Elm St")
    anns.type("Care notes", "No peanuts")
    anns.click("Save details")
    _ = ann.propose(bo)

    bos = bo.client.open_tab("/swaps")
    expect not bos.screen().contains("555-0101")
    bos.click("Accept Ann, Mar 5 for Mar 12")
    expect bos.texts(css(".contact dd")) == ["555-0101", "12 Elm St", "No peanuts"]
    anns.visit("/swaps")
    expect anns.is_visible("They haven't added their contact details yet.")
  })
}

test "the details are hidden again when the swap is canceled or over" {
  play(() => {
    (ann, bo) = ann_and_bo(open_school())
    ann.add_contact(some_contact)
    id = ann.propose(bo)
    expect contacts_seen_by(bo).is_empty()
    bo.accept(id)
    skip_to(mar_12)
    expect contacts_seen_by(bo) == [some_contact]
    if each(true, false) { ann.cancel(id) } else { skip_to(march(13)) }
    expect contacts_seen_by(bo).is_empty()
  })
}

// ## Two worlds
// Each of these scenes is played twice, with different details for Ann, and fails if any route then
// sends an outsider something different.

fn save_secret_details(edit worlds: Worlds, ann: Family, outsiders: [TestClient]) {
  other_details = Details { phone: "555-0199", address: "3 Oak Ave", care_notes: "Asthma" }
  _ = worlds.secretly_either(
    owner: ann.client,
    outsiders: outsiders,
    () => ann.client.post_call(adding_contact(some_contact)),
    () => ann.client.post_call(adding_contact(other_details)),
  )
}

test "no organizer, neighbor or visitor can tell what a household's details are" {
  set_time_limit(5m)
  two_worlds.run(play, worlds => {
    admin = open_school()
    (ann, bo) = ann_and_bo(admin)
    _ = bo.propose(ann, we_host: mar_12, they_host: mar_5)
    save_secret_details(edit worlds, ann, [bo.client, admin, anonymous()])
  })
}

type Parting = canceled | over | school_open | removed | removed_and_let_in

test "nor can a former partner, however the swap ended" {
  set_time_limit(5m)
  parting = each(Parting.all)
  two_worlds.run(play, worlds => {
    admin = open_school()
    (ann, bo) = ann_and_bo(admin)
    save_secret_details(edit worlds, ann, [bo.client])
    id = ann.propose(bo)
    bo.accept(id)
    match parting {
      :canceled => ann.cancel(id)
      :over => skip_to(march(13))
      :school_open => admin.send(Server.closures.remove(mar_5))
      :removed | :removed_and_let_in => remove_household(admin, "Bo")
    }

    if parting is :removed_and_let_in { admit_household(admin, "Bo") }
  })
}

test "nor can an adult who was removed from that household, or from its partner" {
  set_time_limit(5m)
  two_worlds.run(play, worlds => {
    (ann, bo) = ann_and_bo(open_school())
    (kim, lou) = (partner_of(ann, "kim"), partner_of(bo, "lou"))
    save_secret_details(edit worlds, ann, [kim.client, lou.client])
    lou.accept(kim.propose(bo))
    ann.client.send(Server.adults.remove(adult_id(ann.client, "kim")))
    bo.client.send(Server.adults.remove(adult_id(bo.client, "lou")))
    lou.client.send(Server.households.create(Profile { name: "Lou", children: 1 }))
    expect contacts_seen_by(bo).size == 1
  })
}

test "nor can a third household or an organizer, while it has an agreed swap" {
  set_time_limit(5m)
  two_worlds.run(play, worlds => {
    admin = open_school()
    (ann, bo) = ann_and_bo(admin)
    cy = family(admin, "Cy", 1, [:needs_cover, :needs_cover, :can_host(4)])
    save_secret_details(edit worlds, ann, [cy.client, admin])
    bo.accept(ann.propose(bo))

    // Cy's child goes to Bo on the same day as Ann's, and Cy has asked Ann for a swap.
    cy.accept(bo.propose(cy, we_host: mar_12, they_host: mar_19))
    _ = cy.propose(ann, we_host: mar_19, they_host: mar_5)
    expect contacts_seen_by(bo).size == 1
  })
}
