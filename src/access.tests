import calls { Edit, Seen }
import server/access_test { Customer }
import server/scenarios { Reply, TestClient, anonymous, wait }
import server/two_worlds
import ./adults
import ./balances { Debt }
import ./closures
import ./contacts
import ./days
import ./households { Profile }
import ./main { play }
import ./people
import ./rows { HouseholdName }
import ./scenes {
  admit_household, ann_and_bo, applicant, edit_profile, editing_profile, Family, family, invited,
  joined, let_off_a_day, mar_5, mar_12, mar_19, open_school, partner_of, remove_household,
  signed_in, today_in_utc,
}
import ./school

// This fails if a user can see or change what's another's, or use what's only for organizers. It
// finds each export by itself. What's meant to be shared is listed here.
test "each route keeps users apart" with scenarios {
  set_time_limit(5m)
  access_test.run(play_at_school, set_up_users, [
    :shared("/_calls/account/join"),
    :shared("/_calls/reset/*"),
    :shared("/_calls/school/details"),
    :shared_reply("/_calls/matches/list"),
  ])
}

fn play_at_school(scene: fn()) {
  play(() => {
    _ = open_school()
    scene()
  })
}

// The test above lets a `:shared` route send anything. This one plays a scene twice, changing only
// a secret, and fails if any route then sends an outsider something different. contacts.tests has
// more.
test "only staff can tell what a member's email address is" with scenarios {
  set_time_limit(5m)
  two_worlds.run(play, worlds => {
    (admin, (bo, _)) = (signed_in("admin"), invited("bo"))
    _ = worlds.secretly_either(
      owner: admin,
      outsiders: [bo, anonymous()],
      () => admin.post_call(Server.people.invite("Ann", "ann@example.com", :parent)),
      () => admin.post_call(Server.people.invite("Ann", "amy@example.com", :parent)),
    )
  })
}

test "a household that's waiting or has been removed learns nothing of the others" with scenarios {
  set_time_limit(5m)
  two_worlds.run(play, worlds => {
    admin = open_school()
    (ann, bo) = ann_and_bo(admin)
    (cy, waiting) =
      (family(admin, "Cy", 1, [:needs_cover, :needs_cover, :can_host(4)]), applicant("Di", 1))
    waiting.send(Server.days.set_answer(mar_12, :can_host(2)))

    // Cy is removed with a swap agreed and a proposal open.
    cy.accept(ann.propose(cy, they_host: mar_19))
    _ = bo.propose(cy, we_host: mar_12, they_host: mar_19)
    remove_household(admin, "Cy")

    // These accounts are made in both worlds, since outsiders would be given the codes to join
    // with.
    newcomers = [joined("flo"), joined("gus"), joined("kim")]
    _ = worlds.secretly(
      owner: ann.client,
      outsiders: [cy.client, waiting, joined("eve")],
      () => change_the_school(admin, ann, bo, newcomers),
    )

    // A refusal could tell them what another household has answered, or how many children it has.
    for outsider in [cy, Family { ..cy, client: waiting }] {
      for children in [2, 3] {
        expect outsider.propose(
          Family { ..bo, children },
          we_host: mar_12,
          they_host: mar_19,
        ) fails e and e.kind is :forbidden
      }

      letting_off = Server.balances.let_off(Seen.of(Debt { household_id: bo.id, days: 1 }))
      expect outsider.client.send(letting_off) fails e and e.kind is :forbidden
    }
  })
}

// Changes something of every kind about the households that are in the swap.
fn change_the_school(
  admin: TestClient,
  ann: Family,
  bo: Family,
  newcomers: [TestClient; 3],
) -> Reply {
  [flo, gus, kim] = newcomers
  flo.send(Server.households.create(Profile { name: "Flo", children: 3 }))
  admit_household(admin, "Flo")
  flo.send(Server.days.set_answer(mar_5, :can_host(4)))
  gus.send(Server.households.create(Profile { name: "Gus", children: 1 }))
  ann.client.send(Server.adults.invite("kim@example.com"))
  kim.send(Server.adults.join(ann.id))
  bo_with_two = bo.with_children(2)
  bo.answer(mar_19, :can_host(2))
  bo.accept(ann.propose(bo_with_two))
  ann.client.post_call(editing_profile(ann.client, it => {
    it.name = "The Abbotts"
    it.introduction = "We have a dog"
  }))
}

// List what a lower role may use after `except`, so that a route that's added later is refused too.
const only_for_admins = """
  /_calls/people/* except /_calls/people/list /_calls/people/invite /_calls/people/withdraw
  /_calls/people/set_disabled
  """

// This is called twice on one server. Each customer is two households that swap with each other.
fn set_up_users(name: Str) -> Customer {
  (signed_out, admin) = (joined("old-{name}"), signed_in("admin"))
  expect signed_out.post("/_calls/sign_out", "").status() == 204

  // Organizers are emailed about every household's new adults. If their addresses had this
  // customer's whole name, the test would take that for mail to a parent about the other customer.
  initial = name.first_bytes(1)
  ((clerk, _), (leaver, leaver_id)) =
    (invited("clerk-{initial}", :organizer), invited("left-{initial}", :organizer))

  // The test repeats the first letting in, which only works while that household is unchanged.
  _ = family(admin, named("first-{name}"), 1, [])
  people = swapping_parents(admin, name)
  organize(admin, name)
  Customer {
    people,
    staff: [copy admin, copy clerk],  // They may see every user's data.
    staff_only: [
      "/_calls/people/*", "/_calls/roster/*", "/_calls/coverage/*", "/_calls/school/update",
      "/_calls/school/zone_names", "/_calls/closures/add", "/_calls/closures/rename",
      "/_calls/closures/remove", "/_calls/balances/totals",
    ],
    refused: [(signed_out, "/_calls/account/my_name"), (clerk, only_for_admins)],
    leavers: [(leaver, admin.new_call(Server.people.set_disabled(leaver_id, true, true)))],
  }
}

fn named(text: Text) -> HouseholdName { HouseholdName.of(text) else panic("that's too long") }

// Sends the organizer's calls whose arguments the test can't make up.
fn organize(admin: TestClient, name: Str) {
  _ = admin.send(Server.closures.rename(mar_5, Edit.of("Training", "Training")))
  details = school.Details { name: "Maple Street", zone: "UTC" }
  _ = admin.send(Server.school.update(Edit.of(admin.send(Server.school.details()), some(details))))
  _ = applicant(named("new-{name}"), 1)
  remove_household(admin, "new-{name}")
}

// Takes a swap through each of its stages, and leaves one agreed.
fn swapping_parents(admin: TestClient, name: Str) -> List<TestClient> {
  one = family(admin, named(name), 1, [:can_host(2), :needs_cover, :needs_cover])
  two = family(admin, named("two-{name}"), 1, [:needs_cover, :can_host(1), :can_host(1)])
  edit_profile(one.client, _ => {})
  one.add_contact(contacts.Details { phone: "555-0101", address: named("1 {name} St") })

  one.withdraw(one.propose(two))
  two.decline(one.propose(two))
  id = one.propose(two)
  two.accept(id)
  one.cancel(id)
  two.accept(one.propose(two, they_host: mar_19))
  one.answer(mar_12, :other_plans)
  one.answer(mar_12, :needs_cover)

  partner = partner_of(one, "kim-{name}")
  invitee = joined("lou-{name}")
  one.client.send(Server.adults.invite("lou-{name}@example.com"))
  two.client.send(Server.adults.invite("{name}@example.com"))
  run_up_a_debt(admin, one, two)
  [one.client, two.client, partner.client, invitee]
}

// Leaves the guest owing one day, having been let off another. That takes two dates, so a day
// passes.
fn run_up_a_debt(admin: TestClient, host: Family, guest: Family) {
  owe_today(admin, host, guest)
  wait(24h)
  owe_today(admin, host, guest)
  let_off_a_day(host.client, guest)
}

fn owe_today(admin: TestClient, host: Family, guest: Family) {
  today = today_in_utc()
  admin.send(Server.closures.add("Snow", today, none))
  host.answer(today, :can_host(1))
  guest.answer(today, :needs_cover)
  id = guest.ask(host, today)
  host.accept(id)
  guest.cancel(id)
  admin.send(Server.closures.remove(today))
}
