// The helpers that scenes share. Those that read email are in inbox.tests, and `play`, which starts
// the server, is in main.tests.
import calls { Edit, ExportCall, Seen }
import test_tabs { BrowserTab }
import time { Date }
import server/scenarios { Reply, TestClient, anonymous, as_user, checkpoint, wait }
import ../share/dates { on }
import ./account
import ./adults
import ./balances
import ./balances { Debt }
import ./closures
import ./contacts
import ./days
import ./debts { Outcome }
import ./hosting { Instead }
import ./households
import ./households { Profile }
import ./inbox { mailed_code }
import ./matches
import ./own_swaps
import ./own_swaps { OwnSwap, Stage }
import ./people
import ./reset
import ./roles { Role }
import ./roster
import ./roster { Entry }
import ./rows { Answer, Children, HouseholdName, Message }
import ./school
import ./school_clock { SchoolTime, time_at }
import ./swaps
import ./swaps { Terms }

// ## Dates and time
// A scene starts on Monday, March 1, 2027, just after 09:00 UTC.

// The closures that most scenes use.
pub const mar_5 = on("2027-03-05")
pub const mar_12 = on("2027-03-12")
pub const mar_19 = on("2027-03-19")
pub const mar_26 = on("2027-03-26")

pub fn march(day: Int) -> Date { Date.of(2027, 3, day) else panic("that isn't in March") }

pub fn today_in_utc() -> Date { time.date(Moment.from_ms(checkpoint().at)) }

// Waits for whole days, until it's this date in UTC. So the time of day stays as it is.
pub fn skip_to(day: Date) { wait(24h * time.days_between(today_in_utc(), day)) }

pub const chicago = "America/Chicago"

// Waits until the clocks in Chicago show this time in the spring of 2027, such as
// "2027-03-05T09:00".
pub fn wait_until(local_time: Str) {
  offset = if local_time < "2027-03-14T02:00" { "-06:00" } else { "-05:00" }
  moment = time.parse("{local_time}:00{offset}") else panic("that isn't a time")
  wait(Duration.from_ms(moment.ms() - checkpoint().at))
}

// Returns midnight in UTC, for a test that has no server.
pub fn start_of(day: Date) -> SchoolTime { time_at(none, day.start_of_day()) }

// ## Accounts

// `Server.FILE.NAME(…)` makes the call that the page would. A client's `send` sends it and returns
// the result, or fails as it would on the page. `post_call` returns the whole reply.
pub fn joined(name: Str) -> TestClient {
  since = checkpoint()
  _ = post_join(name, none)
  as_user(name).with_login(post_join(name, mailed_code(name, since)))
}

pub fn post_join(name: Str, code: Text?) -> Reply {
  anonymous().post_call(Server.account.join(name, "{name}@example.com", "a-password", code))
}

// The settings in `play` add an admin, who is `signed_in("admin")`.
pub fn signed_in(name: Str) -> TestClient {
  signing_in = Server.account.sign_in("{name}@example.com", "a-password")
  as_user(name).with_login(anonymous().post_call(signing_in))
}

pub fn sign_in_by_form(tab: BrowserTab, name: Str, password: Str) {
  tab.type("Email", "{name}@example.com")
  tab.type("Password", password)
  tab.click("Sign in")
}

// Returns someone whom the admin has invited, and their account's id.
pub fn invited(name: Str, role: Role = :parent) -> (TestClient, Text) {
  (admin, since) = (signed_in("admin"), checkpoint())
  admin.send(Server.people.invite(name, "{name}@example.com", role))
  anonymous().send(Server.reset.set_password(mailed_code(name, since), "a-password"))
  (signed_in(name), id_of(admin, name))
}

// Makes a parent an organizer too.
pub fn promote(admin: TestClient, name: Str) {
  admin.send(Server.people.set_role(id_of(admin, name), :organizer))
}

// This accepts any warning that their household will be removed.
pub fn set_account_disabled(staff: TestClient, name: Str, is_disabled: Bool = true) {
  staff.send(Server.people.set_disabled(id_of(staff, name), is_disabled, true))
}

pub fn id_of(staff: TestClient, name: Str) -> Text {
  everyone = staff.send(Server.people.list())
  copy (everyone.first_where(it => it.email == "{name}@example.com") else panic("not listed")).id
}

// ## The school

pub fn set_zone(organizer: TestClient, zone: Str) {
  saved = organizer.send(Server.school.details())
  _ = organizer.send(Server.school.update(Edit.of(saved, some(school.Details {
    name: "Maple",
    zone,
  }))))
}

// Sets the school's time zone, and returns the admin.
pub fn set_up_school(zone: Str = "UTC") -> TestClient {
  admin = signed_in("admin")
  set_zone(admin, zone)
  admin
}

// Lists the three closures too.
pub fn open_school(zone: Str = "UTC") -> TestClient {
  admin = set_up_school(zone)
  admin.send(Server.closures.add("Training", mar_5, none))
  admin.send(Server.closures.add("Conferences", mar_12, none))
  admin.send(Server.closures.add("Holiday", mar_19, none))
  admin
}

// ## Households

// Returns a new parent, whose household has their name and is waiting to be let in.
pub fn applicant(name: HouseholdName, children: Children) -> TestClient {
  parent = joined(name.lower_ascii())
  parent.send(Server.households.create(Profile { name, children }))
  parent
}

pub fn entry_of(organizer: TestClient, name: Str) -> Entry {
  entries = organizer.send(Server.roster.list())
  copy (entries.first_where(entry => entry.profile.name == name) else panic("not listed"))
}

pub fn admit_household(organizer: TestClient, name: Str) {
  organizer.send(Server.roster.admit(Seen.of(entry_of(organizer, name))))
}

pub fn remove_household(organizer: TestClient, name: Str) {
  organizer.send(Server.roster.remove(Seen.of(entry_of(organizer, name))))
}

pub data Family { client: TestClient, id: Text, children: Children }

// Returns a household that has been let in, and has given these answers for the closures in turn.
pub fn family(
  admin: TestClient,
  name: HouseholdName,
  children: Children,
  answers: [Answer],
) -> Family {
  client = applicant(name, children)
  entry = entry_of(admin, name)
  admin.send(Server.roster.admit(Seen.of(entry)))
  closures = client.send(Server.days.mine())
  for i, answer in answers { client.send(Server.days.set_answer(closures[i].day, answer)) }
  Family { client, id: entry.id, children }
}

// Returns a second adult in that household.
pub fn partner_of(first: Family, name: Str) -> Family {
  client = joined(name)
  first.client.send(Server.adults.invite("{name}@example.com"))
  client.send(Server.adults.join(first.id))
  Family { ..first, client }
}

pub fn adult_id(client: TestClient, name: Str) -> Text {
  client.send(Server.adults.list()).joined.first_where(it => it.name == name)?.id
    else panic("not listed")
}

// Ann has two children and can host on March 5. Bo has one, and can host on March 12.
pub fn ann_and_bo(admin: TestClient) -> (Family, Family) {
  ann = family(admin, "Ann", 2, [:can_host(2), :needs_cover, :needs_cover])
  (ann, family(admin, "Bo", 1, [:needs_cover, :can_host(3), :needs_cover]))
}

pub data Street { admin: TestClient, ann: Family, bo: Family, cy: Family, di: Family }

// Four households in Chicago, on March 1. Cy needs every day covered, so she has no swap to offer.
pub fn open_street() -> Street {
  admin = open_school(chicago)
  admin.send(Server.closures.add("Snow", mar_26, none))
  Street {
    admin,
    ann: family(admin, "Ann", 2, [:can_host(2), :needs_cover, :needs_cover, :needs_cover]),
    bo: family(admin, "Bo", 1, [:needs_cover, :can_host(3), :can_host(3), :other_plans]),
    cy: family(admin, "Cy", 1, [:needs_cover, :needs_cover, :needs_cover, :needs_cover]),
    di: family(admin, "Di", 1, [:other_plans, :can_host(4), :can_host(4), :can_host(4)]),
  }
}

// ## What a household does

pub fn profile_of(adult: TestClient) -> Profile? { adult.send(Server.households.mine())?.profile }

// Returns the call that the form would send, if they made this change to their profile now.
pub fn editing_profile(adult: TestClient, change: fn(edit Profile)) -> ExportCall<Profile> {
  was = profile_of(adult) else panic("they have no household")
  var edited = copy was
  change(edit edited)
  Server.households.update(Edit.of(was, edited))
}

pub fn edit_profile(adult: TestClient, change: fn(edit Profile)) {
  _ = adult.send(editing_profile(adult, change))
}

// Returns the household with its new number of children.
pub fn Family.with_children(self, children: Children) -> Family {
  edit_profile(@client, it => { it.children = children })
  Family { ..self, children }
}

pub const some_contact = contacts.Details {
  phone: "555-0101",
  address: "12 Elm St",
  care_notes: "No peanuts",
}

// Returns the call that gives a household its first contact details.
pub fn adding_contact(details: contacts.Details) -> ExportCall<contacts.Details> {
  Server.contacts.update(Edit.of(contacts.Details {}, details))
}

pub fn Family.add_contact(self, details: contacts.Details) {
  _ = @client.send(adding_contact(details))
}

pub fn Family.answer(self, day: Date, answer: Answer) {
  @client.send(Server.days.set_answer(day, answer))
}

pub fn Family.propose(self, to: Family, we_host: Date? = mar_5, they_host: Date = mar_12) -> Text {
  terms = Terms {
    partner_id: to.id,
    they_host,
    we_host,
    our_children: @children,
    their_children: to.children,
  }

  @client.send(Server.swaps.propose(terms, ""))
}

pub fn Family.ask(self, host: Family, day: Date) -> Text {
  @propose(host, we_host: none, they_host: day)
}

pub fn Family.accept(self, id: Str) { @client.send(Server.swaps.accept(id)) }
pub fn Family.decline(self, id: Str) { @client.send(Server.swaps.decline(id)) }
pub fn Family.withdraw(self, id: Str) { @client.send(Server.swaps.withdraw(id)) }

// "The swap" has Ann host on March 5, and Bo on March 12. Returns its id.
pub fn agree_the_swap(ann: Family, bo: Family) -> Text {
  id = ann.propose(bo)
  bo.accept(id)
  id
}

// Cancels, having been told what that comes to, as the page would.
pub fn Family.cancel(self, id: Str, message: Message = "", instead: Instead? = none) {
  @cancel_as_shown(id, @shown(id), message, instead)
}

pub fn Family.cancel_as_shown(
  self,
  id: Str,
  shown: OwnSwap?,
  message: Message = "",
  instead: Instead? = none,
) {
  told = if shown?.stage is some(:agreed(outcome)) {
    outcome
  } else {
    Outcome { given: [], balance: 0 }
  }

  @client.send(
    Server.swaps.cancel(id, Seen.of(told), message, instead, Seen.of(shown?.hosting_day))
  )
}

// Lets them off, having seen what they owe, as the page would.
pub fn let_off_a_day(client: TestClient, debtor: Family) {
  days = client.send(Server.balances.list()).first_where(it => it.id == debtor.id)?.days else 0
  client.send(Server.balances.let_off(Seen.of(Debt { household_id: debtor.id, days })))
}

// Returns the message that the call is refused with, or "" if it works.
pub fn refusal(call: fn() fails calls.CallError) -> Text {
  call() catch error { return error.message }
  ""
}

// ## What a household is shown

// Returns the newest first.
pub fn Family.swaps(self) -> List<OwnSwap> { @client.send(Server.own_swaps.list()) }

pub fn Family.shown(self, id: Str) -> OwnSwap? { @swaps().first_where(it => it.id == id) }

pub fn stage_of(viewer: Family, id: Str) -> Stage {
  viewer.shown(id)?.stage else panic("not listed")
}

// How a proposal is shown once it has run out or become impossible.
pub const closed = Stage.ended("No longer possible")

pub fn host_on(viewer: Family, day: Date) -> Text? {
  (try viewer.client.send(Server.days.mine()).first_where(it => it.day == day)).host
}

// Returns the names of all that they could ask for this day.
pub fn hosts_offered(viewer: Family, day: Date) -> List<Text> {
  found = viewer.client.send(Server.matches.list(none, day)).days.filter(it => it.day == day)
  found.flat_map(it => it.hosts.map(host => host.household.value.name))
}

// Returns each balance that they're shown, with the days that the other household owes them.
pub fn owed_to(viewer: Family) -> List<(Text, Int)> {
  viewer.client.send(Server.balances.list()).map(it => (it.name, it.days))
}
