import test_tabs { css }
import server/scenarios { anonymous, wait }
import server/two_worlds
import ./main { play }
import ./own_swaps
import ./swaps
import ./swaps { ann_and_bo, Family, family, open_school }

with scenarios

const anns_details = Details { phone: "555-0101", address: "12 Elm St", care_notes: "No peanuts" }

fn contacts_seen_by(viewer: Family) -> List<Details> {
  viewer.client.send(Server.own_swaps.list()).filter_map(swap => swap.contact)
}

test "a household's details reach its partner once their swap is agreed" with test_tabs {
  play(() => {
    (ann, bo) = ann_and_bo(open_school())
    anns = ann.client.open_tab("/household")
    anns.type("Phone", "555-0101")
    anns.type("Address", "12 Elm St")
    anns.type("Care notes", "No peanuts")
    anns.click("Save details")
    _ = ann.propose(bo)

    bos = bo.client.open_tab("/swaps")
    expect not bos.screen().contains("555-0101")
    bos.click("Accept Ann, Mar 5 for Mar 12")
    expect bos.texts(css(".contact dd")) == ["555-0101", "12 Elm St", "No peanuts"]
    anns.visit("/swaps")
    expect anns.is_visible("They haven't added their contact details yet.")
  })
}

test "the details are hidden again when the swap is canceled or over" {
  play(() => {
    (ann, bo) = ann_and_bo(open_school())
    _ = ann.client.send(Server.contacts.update(Edit.of(Details {}, anns_details)))
    id = ann.propose(bo)
    expect contacts_seen_by(bo).is_empty()
    bo.accept(id)
    wait(24h * 11)
    expect contacts_seen_by(bo) == [anns_details]
    if each(true, false) { ann.cancel(id) } else { wait(24h) }
    expect contacts_seen_by(bo).is_empty()
  })
}

test "no organizer, neighbor or visitor can tell what a household's details are" {
  set_time_limit(5m)
  two_worlds.run(play, worlds => {
    admin = open_school()
    (ann, bo) = ann_and_bo(admin)
    _ = bo.propose(ann, we_host: swaps.mar_12, they_host: swaps.mar_5)
    other_details = Details { phone: "555-0199", address: "3 Oak Ave", care_notes: "Asthma" }
    _ = worlds.secretly_either(
      owner: ann.client,
      outsiders: [bo.client, admin, anonymous()],
      () => ann.client.post_call(Server.contacts.update(Edit.of(Details {}, anns_details))),
      () => ann.client.post_call(Server.contacts.update(Edit.of(Details {}, other_details))),
    )
  })
}
