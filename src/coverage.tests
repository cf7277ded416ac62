import test_tabs { css }
import server/scenarios
import ./days
import ./main { play }
import ./scenes { ann_and_bo, applicant, family, mar_5, open_school }

with scenarios

test "an organizer sees each day's totals, which leave out a household that's waiting"
    with test_tabs {
  play(() => {
    admin = open_school()
    (ann, bo) = ann_and_bo(admin)
    _ = family(admin, "Cy", 3, [:needs_cover, :other_plans])
    applicant("Di", 4).send(Server.days.set_answer(mar_5, :needs_cover))
    bo.accept(ann.propose(bo))

    tab = admin.open_tab("/organize")
    expect tab.texts(css("td.closure-day"))
      == ["Fri, Mar 5, 2027", "Fri, Mar 12, 2027", "Fri, Mar 19, 2027"]
    expect tab.texts(css(".meter-label")) == ["1 of 4", "2 of 2", "0 of 3"]
    expect ["Fri, Mar 5", "Fri, Mar 12"].map(
      day => tab.attribute(css("progress[aria-label$='{day}']"), "max") else ""
    ) == ["4", "2"]
    expect tab.texts(css("td.unsolved-count")) == ["3", "0", "3"]
    expect tab.texts(css("td .danger")) == ["3", "3"]
    expect tab.attribute(css("progress[aria-label$='Mar 5']"), "value") == "1"
    expect tab.texts(css("td.room-count")) == ["1", "1", "0"]
    expect tab.texts(css("td.unanswered-count")) == ["0", "0", "1"]
    expect tab.texts(css("nav[aria-label=Main] .count")) == ["1"]
    expect ann.client.send(Server.coverage.by_day()) fails e and e.kind is :forbidden
  })
}
