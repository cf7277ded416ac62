import test_tabs { css }
import server/scenarios
import ../share/dates { on }
import ./closures
import ./main { play }
import ./scenes { ann_and_bo, applicant, joined, march, open_school, set_up_school, skip_to }

with scenarios

test "a parent marks each closure, and sets the number of places" with test_tabs {
  play(() => {
    set_up_school().send(Server.closures.add("Break", on("2027-03-08"), on("2027-03-11")))
    ann = applicant("Ann", 2)
    tab = ann.open_tab("/days")
    expect tab.is_visible("4 days to answer")
    tab.click("We could host on Mon, Mar 8")
    tab.type("Places offered on Mon, Mar 8", "4")
    tab.click("We need cover on Tue, Mar 9")
    tab.click("Other plans on Wed, Mar 10")
    expect tab.is_visible("1 day to answer")

    // The next day to host starts with as many places as the last.
    tab.click("We could host on Thu, Mar 11")
    expect tab.is_visible("All answered")
    expect ann.send(Server.days.mine()).filter_map(day => day.answer)
      == [:can_host(4), :needs_cover, :other_plans, :can_host(4)]
    tab.reload()
    expect tab.texts(css("[aria-pressed=true]"))
      == ["We could host", "We need cover", "Other plans", "We could host"]
  })
}

test "an answer needs a household, and a closure that hasn't passed" {
  play(() => {
    set_up_school().send(Server.closures.add("Snow", on("2027-03-01"), none))
    (ann, answering) = (applicant("Ann", 1), Server.days.set_answer(on("2027-03-01"), :needs_cover))
    expect joined("bo").send(answering) fails e and e.message == "Set up your household first."
    expect ann.send(Server.days.set_answer(on("2027-03-02"), :needs_cover)) fails e
      and e.message == "School is open that day after all."
    skip_to(march(2))
    expect ann.send(answering) fails e and e.message == "That day has already passed."
  })
}

test "a closure that's removed by mistake gets its answers back when it's listed again" {
  play(() => {
    (admin, ann, day) = (set_up_school(), applicant("Ann", 1), on("2027-03-05"))
    admin.send(Server.closures.add("Training", day, none))
    ann.send(Server.days.set_answer(day, :can_host(2)))
    admin.send(Server.closures.remove(day))
    expect ann.send(Server.days.mine()).is_empty()
    admin.send(Server.closures.add("Training", day, none))
    expect ann.send(Server.days.mine())[0].answer == :can_host(2)
  })
}

test "a parent is asked before a new answer closes a proposal, and a swap fixes its days"
    with test_tabs {
  play(() => {
    (ann, bo) = ann_and_bo(open_school())
    id = ann.propose(bo)
    tab = ann.client.open_tab("/days")
    tab.click("Other plans on Fri, Mar 5")
    expect tab.is_visible("That closes 1 proposal for this day.")
    tab.click("Cancel")
    bo.accept(id)
    tab.reload()
    expect tab.texts(css(".answer .pill")) == ["Hosting 1 child", "Covered by Bo"]
    expect tab.count(css(".choices")) == 1
  })
}

test "a host is shown how many places it offers, and how many of them are free" with test_tabs {
  play(() => {
    (ann, bo) = ann_and_bo(open_school())
    bo.accept(ann.propose(bo))
    tab = bo.client.open_tab("/days")
    expect tab.value("Places offered on Fri, Mar 12") == "3"
    expect tab.texts(css(".answer option"))[2] == "3 places offered"
    expect tab.texts(css(".answer :is(.free, .hosting.pill)"))
      == ["1 place free", "Hosting 2 children"]
    tab.type("Places offered on Fri, Mar 12", "2")
    expect tab.texts(css(".free")) == ["0 places free"]
  })
}
