// What a removal does to a swap in which Bo's child goes to Ann on March 5, and he hosts on
// March 12.
import calls { Edit }
import tasks
import test_tabs { css }
import server/scenarios { TestClient }
import ./account
import ./adults
import ./closures
import ./main { play }
import ./own_swaps { Stage }
import ./scenes {
  admit_household, adult_id, ann_and_bo, applicant, edit_profile, entry_of, Family, family, mar_5,
  mar_12, mar_19, march, open_school, owed_to, partner_of, promote, refusal, remove_household,
  skip_to, some_contact,
}

with scenarios

// Each of these ends Ann and Bo's swap.
type Removal = anns_household | bos_household | bos_hosting_day

fn make_removal(organizer: TestClient, removal: Removal) {
  match removal {
    :anns_household => remove_household(organizer, "Ann")
    :bos_household => remove_household(organizer, "Bo")
    :bos_hosting_day => organizer.send(Server.closures.remove(mar_12))
  }
}

// Asks whichever household is still in.
fn stage_after(removal: Removal, ann: Family, bo: Family) -> Stage {
  viewer = if removal is :anns_household { bo } else { ann }
  viewer.swaps()[0].stage
}

// Lets back in whoever was removed, since only then are they shown their balances.
fn days_owed_by_bo(admin: TestClient, ann: Family) -> Int {
  admit_household(admin, "Ann")
  owed_to(ann).sum(it => it.1)
}

test "an organizer who has had their day of cover can call off the swap, and then owes that day" {
  play(() => {
    admin = open_school()
    (ann, bo) = ann_and_bo(admin)
    promote(admin, "bo")
    bo.accept(ann.propose(bo))
    skip_to(each(mar_5, march(6), mar_12))
    make_removal(bo.client, each(Removal.all))
    expect days_owed_by_bo(admin, ann) == 1
  })
}

test "on that day it's owed even if they leave their household first, or are removed from it" {
  play(() => {
    admin = open_school()
    (ann, bo) = ann_and_bo(admin)
    promote(admin, "bo")
    bo.accept(ann.propose(bo))
    kim = partner_of(bo, "kim")
    each(bo, kim).client.send(Server.adults.remove(adult_id(kim.client, "bo")))
    skip_to(mar_5)
    make_removal(bo.client, each(Removal.all))
    expect days_owed_by_bo(admin, ann) == 1
  })
}

test "an organizer can end a swap that hasn't begun, that they hosted first, or that isn't theirs" {
  play(() => {
    admin = open_school()
    (ann, bo) = ann_and_bo(admin)
    for name in ["ann", "bo"] { promote(admin, name) }
    bo.accept(ann.propose(bo))
    (organizer, day) = each((bo.client, march(4)), (ann.client, march(6)), (admin, march(6)))
    skip_to(day)
    removal = each(Removal.all)
    make_removal(organizer, removal)
    expect stage_after(removal, ann, bo) is :ended(why) and why.starts_with("Canceled, as")
  })
}

test "removing anything else leaves a swap alone, and a second removal doesn't count its day again" {
  play(() => {
    admin = open_school()
    ((ann, bo), _) = (ann_and_bo(admin), family(admin, "Cy", 1, []))
    promote(admin, "bo")
    id = ann.propose(bo)
    bo.accept(id)
    skip_to(march(6))
    bo.client.send(Server.closures.remove(mar_19))
    remove_household(bo.client, "Cy")
    expect owed_to(ann).is_empty()
    ann.cancel(id)
    make_removal(bo.client, each(Removal.all))
    expect days_owed_by_bo(admin, ann) == 1
  })
}

test "the page warns an organizer that a removal can leave a day owed" with test_tabs {
  play(() => {
    admin = open_school()
    (ann, bo) = ann_and_bo(admin)
    promote(admin, "bo")
    bo.accept(ann.propose(bo))
    skip_to(march(6))
    tab = bo.client.open_tab("/organize/households")
    tab.click("Remove Bo")
    expect tab.screen().contains("A day that has been given with none in return will be owed.")
    tab.click("Remove the household")
    expect owed_to(ann) == [("Bo", 1)]
  })
}

test "a household that saves an introduction while the question is open is removed" with test_tabs {
  play(() => {
    admin = open_school()
    (ann, bo) = ann_and_bo(admin)
    bo.accept(ann.propose(bo))
    tab = admin.open_tab("/organize/households")
    tab.click("Remove Bo")
    edit_profile(bo.client, it => { it.introduction = "Hi" })
    test_tabs.wait(30s)
    tab.click("Remove the household")
    expect entry_of(admin, "Bo").standing is :removed
    expect stage_after(:bos_household, ann, bo) == :ended("Canceled, as a household left")
  })
}

// All that a household can change about itself.
type Change =
  | introduction
  | name
  | children
  | adults_name
  | contact
  | answer
  | adult_joins
  | handed_over
  | left

fn change_itself(home: Family, change: Change) {
  match change {
    :introduction => edit_profile(home.client, it => { it.introduction = "Hi" })
    :name => edit_profile(home.client, it => { it.name = "Zed" })
    :children => _ = home.with_children(2)
    :adults_name => _ = home.client.send(Server.account.rename(Edit.of("bo", "Zed")))
    :contact => home.add_contact(some_contact)
    :answer => home.answer(mar_19, :other_plans)
    :adult_joins => _ = partner_of(home, "kim")
    :handed_over => {
      kim = partner_of(home, "kim")
      change_itself(home, :left)
      change_itself(kim, :name)
    }
    :left => home.client.send(Server.adults.remove(adult_id(home.client, "bo")))
  }
}

// Each way that the page has to remove a household. A search can lose its row when it changes.
type Way = from_the_list | from_a_search | as_an_applicant | with_its_last_adult

test "a removal that's confirmed goes through, whatever the household has changed about itself"
    with test_tabs {
  set_time_limit(5m)
  (way, change) = (each(Way.all), each(Change.all))

  // A household that's waiting can't invite anyone.
  if way is :as_an_applicant and change is :adult_joins | :handed_over { return }
  play(() => {
    admin = open_school()
    ann = family(admin, "Ann", 2, [:can_host(2), :needs_cover])
    client = applicant("Bo", 1)
    bo = Family { client, id: entry_of(admin, "Bo").id, children: 1 }
    if way is not :as_an_applicant { admit_household(admin, "Bo") }

    is_disabling = way is :with_its_last_adult
    tab = admin.open_tab(if is_disabling { "/organize/people" } else { "/organize/households" })
    if way is :from_a_search { tab.type(css("input[type=search]"), "Bo") }
    if is_disabling { tab.click("Change bo@example.com") }
    tab.click(if is_disabling { "Disable" } else { "Remove Bo" })
    change_itself(bo, change)
    test_tabs.wait(30s)
    tab.click(if is_disabling { "Disable and remove" } else { "Remove the household" })

    // One that all of its adults have left isn't listed.
    still_in = admin.send(Server.roster.list()).filter(it => it.standing is not :removed)
    expect still_in.map(it => it.id) == [ann.id]
  })
}

test "a change from before Remove is pressed doesn't stop it either, though it stops Let in"
    with test_tabs {
  play(() => {
    (admin, client) = (open_school(), applicant("Bo", 1))
    tab = admin.open_tab("/organize/households")
    change_itself(Family { client, id: entry_of(admin, "Bo").id, children: 1 }, :introduction)
    test_tabs.wait(30s)
    is_removing = each(true, false)
    tab.click(if is_removing { "Remove Bo" } else { "Let in Bo" })
    if is_removing { tab.click("Remove the household") }
    expect entry_of(admin, "Bo").standing == if is_removing { :removed } else { :waiting }
  })
}

test "an organizer is still stopped if another has just let that household in" with test_tabs {
  play(() => {
    (admin, _) = (open_school(), applicant("Bo", 1))
    tab = admin.open_tab("/organize/households")
    tab.click("Remove Bo")
    admit_household(admin, "Bo")
    test_tabs.wait(30s)
    tab.click("Remove the household")
    expect tab.is_visible("Another organizer has just decided about that household.")
    expect entry_of(admin, "Bo").standing is :admitted
  })
}

test "a swap that's accepted during a removal doesn't outlive it" {
  removal = each(Removal.all)
  play(() => {
    simulate(only: [], () => {
      admin = open_school()
      (ann, bo) = ann_and_bo(admin)
      id = ann.propose(bo)
      refusals = tasks.map_index(2, i => refusal(() => {
        if i == 0 { make_removal(admin, removal) } else { bo.accept(id) }
      }))

      expect refusals[0] == ""
      expect stage_after(removal, ann, bo) is :ended(why)
        and why.starts_with(if refusals[1] == "" { "Canceled, as" } else { "No longer possible" })
    })
  })
}
