import test_tabs { BrowserTab, css }
import server/scenarios { becomes_true }
import ../share/dates { on }
import ./closures
import ./main { play }
import ./scenes { ann_and_bo, family, mar_12, mar_19, open_school, signed_in }

with scenarios

fn calendar_days(tab: BrowserTab, tone: Str) -> List<Text> { tab.texts(css(".month .{tone}")) }

test "the figures, the list and the calendar agree on each kind of day" with test_tabs {
  play(() => {
    admin = open_school()
    admin.send(Server.closures.add("Break", on("2027-04-05"), on("2027-04-09")))
    ann = family(admin, "Ann", 1, [
      :can_host(6), :needs_cover, :needs_cover, :needs_cover, :needs_cover, :can_host(1),
      :other_plans,
    ])
    bo = family(admin, "Bo", 2, [:needs_cover, :can_host(1)])
    cy = family(admin, "Cy", 3, [:needs_cover, :other_plans, :can_host(1)])
    di = family(admin, "Di", 1, [:needs_cover, :other_plans, :other_plans, :can_host(1)])
    bo.accept(ann.propose(bo))
    cy.accept(ann.propose(cy, they_host: mar_19))
    _ = ann.propose(di, they_host: on("2027-04-05"))
    ann.answer(on("2027-04-08"), :needs_cover)

    tab = ann.client.open_tab("/")
    expect tab.texts(css("h1")) == ["3 days still to solve"]
    expect tab.texts(css(".stats dd")) == ["8", "3", "2", "1"]
    expect tab.texts(css(".day-rows small")) == [
      "Bo (2 children) · Cy (3 children) · 1 place free",
      "With Bo",
      "With Cy",
      "1 proposal waiting",
      "You need cover",
      "1 place free",
      "You need cover",
      "Could you host?",
    ]
    expect tab.texts(css(".day-rows .pill")) == [
      "Hosting", "Covered", "Covered", "Unsolved", "Unsolved", "Could host", "Unsolved",
      "Not answered",
    ]
    expect tab.texts(css(".day-rows time > *"))[..6]
      == ["Mar", "5", "Fri 2027", "Mar", "12", "Fri 2027"]
    expect tab.texts(css(".month h3")) == ["March 2027", "April 2027"]
    expect calendar_days(tab, "unsolved") == ["5", "6", "8"]
      and calendar_days(tab, "hosting") == ["5"]
    expect calendar_days(tab, "covered") == ["12", "19"]
      and calendar_days(tab, "unanswered") == ["9"]

    // March starts on a Monday, and April on a Thursday.
    cells = tab.texts(css(".month .day"))
    expect cells[0] == "1" and cells[30..35] == ["31", "", "", "", "1"]
  })
}

test "after a swap, both households see the days that are still unsolved" with test_tabs {
  play(() => {
    (ann, bo) = ann_and_bo(open_school())
    _ = ann.propose(bo)
    (anns, bos) = (ann.client.open_tab("/swaps"), bo.client.open_tab("/"))
    expect anns.texts(css(".still-unsolved a")) == ["Fri, Mar 12", "Fri, Mar 19"]
    expect bos.texts(css("h1")) == ["2 days still to solve"]
    bos.click("Accept Ann, Mar 5 for Mar 12")
    expect bos.texts(css("h1")) == ["1 day still to solve"]
    expect becomes_true(15s, () => anns.texts(css(".still-unsolved a")) == ["Fri, Mar 19"])
  })
}

test "a household with nothing to solve is told so" with test_tabs {
  play(() => {
    ann = family(signed_in("admin"), "Ann", 1, [])
    expect ann.client.open_tab("/").texts(css("h1")) == ["No closures ahead"]
    cy = family(open_school(), "Cy", 1, [:other_plans, :can_host(1), :other_plans])
    expect cy.client.open_tab("/").texts(css("h1")) == ["Every closure is solved"]
    expect ann.client.open_tab("/").texts(css("h1")) == ["School's closed again"]
  })
}

test "a household is asked for its answers, then for its phone number, and then for nothing"
    with test_tabs {
  play(() => {
    ann = family(open_school(), "Ann", 1, [:needs_cover])
    tab = ann.client.open_tab("/matches")
    expect tab.has_text(css(".callout"), "You have 2 days to answer.")
    tab.visit("/")
    expect tab.has_text(css(".callout"), "You have 2 days to answer.")
    for day in [mar_12, mar_19] { ann.answer(day, :other_plans) }
    tab.reload()
    tab.click("Add your details")
    tab.type("Phone", "555-0101")
    tab.click("Save details")
    tab.visit("/")
    expect tab.count(css(".callout")) == 0
  })
}

test "each link in the bar leads to its screen, and is marked as the current one" with test_tabs {
  play(() => {
    tab = ann_and_bo(open_school()).0.client.open_tab("/account")
    links = [
      ("Your days", "/days"), ("Find a swap", "/matches"), ("Swaps", "/swaps"), ("Home", "/"),
    ]
    for (label, address) in links {
      tab.click(label)
      expect tab.address() == address and tab.texts(css("nav [aria-current]")) == [label]
    }
  })
}
