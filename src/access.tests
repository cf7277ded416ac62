import calls { Edit, Seen }
import server/access_test { Customer }
import server/scenarios { TestClient, anonymous }
import server/two_worlds
import ./account { joined, signed_in }
import ./adults { partner_of }
import ./closures
import ./contacts
import ./households { applicant, entry_of, Profile }
import ./main { play }
import ./people { invited }
import ./roster
import ./rows { HouseholdName }
import ./school
import ./swaps { family, Family, mar_5, mar_12, mar_19, open_school }

// This fails if a user can see or change what's another's, or use what's only for organizers. It
// finds each export by itself. What's meant to be shared is listed here.
test "each route keeps users apart" with scenarios {
  set_time_limit(5m)
  access_test.run(play_at_school, set_up_users, [
    :shared("/_calls/account/join"),
    :shared("/_calls/reset/*"),
    :shared("/_calls/school/details"),
    :shared_reply("/_calls/matches/list"),
  ])
}

fn play_at_school(scene: fn()) {
  play(() => {
    _ = open_school()
    scene()
  })
}

// The test above lets a `:shared` route send anything. This one plays a scene twice, changing only
// a secret, and fails if any route then sends an outsider something different. contacts.tests has
// another.
test "only staff can tell what a member's email address is" with scenarios {
  set_time_limit(5m)
  two_worlds.run(play, worlds => {
    (admin, (bo, _)) = (signed_in("admin"), invited("bo"))
    _ = worlds.secretly_either(
      owner: admin,
      outsiders: [bo, anonymous()],
      () => admin.post_call(Server.people.invite("Ann", "ann@example.com", :parent)),
      () => admin.post_call(Server.people.invite("Ann", "amy@example.com", :parent)),
    )
  })
}

// List what a lower role may use after `except`, so that a route that's added later is refused too.
const only_for_admins = """
  /_calls/people/* except /_calls/people/list /_calls/people/invite /_calls/people/withdraw
  /_calls/people/set_disabled
  """

// This is called twice on one server. Each customer is two households that swap with each other.
fn set_up_users(name: Str) -> Customer {
  (signed_out, admin) = (joined("old-{name}"), signed_in("admin"))
  expect signed_out.post("/_calls/sign_out", "").status() == 204
  ((clerk, _), (leaver, leaver_id)) =
    (invited("clerk-{name}", :organizer), invited("left-{name}", :organizer))
  people = swapping_parents(admin, name)
  organize(admin, name)
  Customer {
    people,
    staff: [copy admin, copy clerk],  // They may see every user's data.
    staff_only: [
      "/_calls/people/*", "/_calls/roster/*", "/_calls/coverage/*", "/_calls/school/update",
      "/_calls/school/zone_names", "/_calls/closures/add", "/_calls/closures/rename",
      "/_calls/closures/remove",
    ],
    refused: [(signed_out, "/_calls/account/my_name"), (clerk, only_for_admins)],
    leavers: [(leaver, admin.new_call(Server.people.set_disabled(leaver_id, true)))],
  }
}

fn named(text: Text) -> HouseholdName { HouseholdName.of(text) else panic("that's too long") }

// Sends the organizer's calls whose arguments the test can't make up.
fn organize(admin: TestClient, name: Str) {
  _ = admin.send(Server.closures.rename(mar_5, Edit.of("Training", "Training")))
  details = school.Details { name: "Maple Street", zone: "UTC" }
  _ = admin.send(Server.school.update(Edit.of(admin.send(Server.school.details()), some(details))))
  _ = applicant(named("new-{name}"), 1)
  admin.send(Server.roster.remove(Seen.of(entry_of(admin, "new-{name}"))))
}

// Takes a swap through each of its stages, and leaves one agreed.
fn swapping_parents(admin: TestClient, name: Str) -> List<TestClient> {
  one = family(admin, named(name), 1, [:can_host(2), :needs_cover, :needs_cover])
  two = family(admin, named("two-{name}"), 1, [:needs_cover, :can_host(1), :can_host(1)])
  profile = Profile { name: named(name), children: 1 }
  _ = one.client.send(Server.households.update(Edit.of(profile, profile)))
  details = contacts.Details { phone: "555-0101", address: named("1 {name} St") }
  _ = one.client.send(Server.contacts.update(Edit.of(contacts.Details {}, details)))

  one.client.send(Server.swaps.withdraw(one.propose(two)))
  two.client.send(Server.swaps.decline(one.propose(two)))
  id = one.propose(two)
  two.accept(id)
  one.cancel(id)
  two.accept(one.propose(two, they_host: mar_19))
  one.answer(mar_12, :other_plans)
  one.answer(mar_12, :needs_cover)

  partner = partner_of(one, "kim-{name}")
  invitee = joined("lou-{name}")
  one.client.send(Server.adults.invite("lou-{name}@example.com"))
  [one.client, two.client, partner.client, invitee]
}
