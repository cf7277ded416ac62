// These tests break each rule on purpose. The mutations never do, so nothing else would notice if a
// rule were weakened or removed.
import ../share/dates { on }
import ./allowance { Start }
import ./booking
import ./rows { Ending, Places, Proposer, Repeats, Side, Status }
import ./scenes { mar_5, mar_12, mar_19, start_of }

const organizer = Role.organizer.rank()
const admin = Role.admin.rank()

// Returns the name of the rule that stops `user_id` from making this edit, or "" if none does.
fn broken_rule(
  before: State,
  user_id: Str,
  role: Int = 0,
  today: Date = on("2027-03-01"),
  past_midnight: Duration = 0s,
  make_edit: fn(edit State),
) -> Text {
  var after = copy before
  var tx = saved_state.fake_tx(user_id, today.start_of_day() + past_midnight, role)
  make_edit(edit after)
  saved_state.run_rules(before, after, edit tx)
  if tx.broken_rule is some(rule) { "{rule.text()}" } else { "" }
}

test "only an organizer can set someone else's name" {
  expect broken_rule(State {}, "ann", db => db.names.put("ann", "Ann")) == ""
  expect broken_rule(State {}, "bo", organizer, db => db.names.put("ann", "Ann")) == ""
  expect broken_rule(State {}, "bo", db => db.names.put("ann", "Ann")).contains("else's name")
}

test "only an organizer changes the closures" {
  (day, snow) = (on("2027-03-05"), Closure { reason: "Snow" })
  start = State { school: maple }
  expect broken_rule(start, "ann", organizer, db => db.closures.put(day, snow)) == ""
  expect broken_rule(start, "ann", db => db.closures.put(day, snow)).contains("the closures")
  expect broken_rule(State {}, "ann", db => { db.school = maple }).contains("the school")
}

const maple = School { name: "Maple", zone: "UTC" }

test "only an admin sets, changes or clears the time zone" {
  schools: List<School?> = [
    none,
    maple,
    School { ..maple, name: "Oak" },
    School { ..maple, zone: "Pacific/Kiritimati" },
  ]
  for was in schools {
    for became in schools {
      expect broken_rule(State { school: was }, "ann", admin, db => { db.school = became }) == ""
      broken = broken_rule(State { school: was }, "ann", organizer, db => { db.school = became })
      expect if was?.zone == became?.zone { broken == "" } else { broken.contains("only an admin") }
    }
  }
}

test "without a time zone no closure is listed, but an earlier one can be renamed or removed" {
  var start = State {}
  start.closures.put(mar_5, Closure { reason: "Snow" })
  flood = Closure { reason: "Flood" }
  expect broken_rule(start, "ann", admin, db => db.closures.put(mar_12, flood))
    .contains("until the time zone is set")
  expect broken_rule(start, "ann", organizer, db => db.closures.put(mar_5, flood)) == ""
  expect broken_rule(start, "ann", organizer, db => db.closures.remove(mar_5)) == ""
}

// Ann, Bo and Cy each have a household of their own name, with two children.
fn three_households() -> State {
  var db = State {}
  for id in ["ann", "bo", "cy"] {
    db.households.put(id, Household {
      name: "A",
      children: 2,
      introduction: "",
      standing: :admitted,
    })

    db.parents.put(id, Parent { household: id })
  }

  db
}

fn edit_anns(edit db: State, change: fn(edit Household)) { _ = db.households.update("ann", change) }

fn admit_ann(edit db: State) {
  edit_anns(edit db, it => { it.standing = :admitted })
}

fn add_anns_child(edit db: State) {
  edit_anns(edit db, it => { it.children = 3 })
}

test "only an organizer lets a household in" {
  var start = three_households()
  edit_anns(edit start, it => { it.standing = each(:waiting, :removed) })
  expect broken_rule(start, "ann", admit_ann).contains("lets a household in")
  expect broken_rule(start, "bo", organizer, admit_ann) == ""
}

test "only its own adults edit a household" {
  (start, role) = (three_households(), each(0, organizer))
  expect broken_rule(start, "ann", role, add_anns_child) == ""
  expect broken_rule(start, "bo", role, add_anns_child).contains("edit a household")
}

test "nobody joins a household uninvited" {
  inviting = Invitation { by: "bo" }
  expect broken_rule(
    three_households(),
    "bo",
    db => db.invitations.put(("bo@example.com", "ann"), inviting),
  ).contains("uninvited")
  expect broken_rule(three_households(), "bo", db => db.parents.remove("ann")).contains("uninvited")
  expect broken_rule(three_households(), "di", db => db.parents.put("di", Parent {
    household: "ann",
  })).contains("uninvited")
}

// A fake Tx has no accounts, so its caller's address is blank.
test "an invitation only works while its sender is in the household, and isn't disabled" {
  (sender, is_disabled) = (each("ann", "bo"), each(false, true))
  var start = three_households()
  start.invitations.put(("", "ann"), Invitation { by: sender })
  var joined = copy start
  joined.parents.put("di", Parent { household: "ann" })
  expect rules.joins_only_on_an_adults_word(start, joined, "", id => is_disabled and id == sender)
    == (sender == "ann" and not is_disabled)
  broken = broken_rule(start, "di", db => db.parents.put("di", Parent { household: "ann" }))
  expect if sender == "ann" { broken == "" } else { broken.contains("its sender") }
}

test "only its own adults answer for a household" {
  (start, day, role) = (three_households(), on("2027-03-05"), each(0, organizer))
  mark = Mark { answer: :needs_cover }
  expect broken_rule(start, "ann", role, db => db.marks.put((day, "ann"), mark)) == ""
  expect broken_rule(start, "bo", role, db => db.marks.put((day, "ann"), mark))
    .contains("answer for")
  contact = Private("ann", Contact { phone: "555", address: "", care_notes: "" })
  expect broken_rule(start, "bo", role, db => db.contacts.put("ann", contact)).contains("contact")
}

// ## Swaps

// Ann hosts on March 5, and `partner` on March 12.
fn anns_proposal(partner: Str) -> Swap {
  Swap {
    proposer: Proposer { household: "ann", hosts_on: mar_5, children: 2 },
    partner: Side { household: partner, hosts_on: mar_12, children: 2 },
    message: "",
    status: :proposed,
    made_at: on("2027-03-01").start_of_day(),
  }
}

// Ann has proposed a swap to Bo and to Cy, and each has their name as its id.
fn two_proposals(anns_places: Places = 4) -> State {
  var db = three_households()
  for day in [mar_5, mar_12] { db.closures.put(day, Closure { reason: "Snow" }) }
  db.marks.put((mar_5, "ann"), Mark { answer: :can_host(anns_places) })
  db.marks.put((mar_12, "ann"), Mark { answer: :needs_cover })
  for id in ["bo", "cy"] {
    db.marks.put((mar_5, id), Mark { answer: :needs_cover })
    db.marks.put((mar_12, id), Mark { answer: :can_host(4) })
    db.swaps.put(id, anns_proposal(id))
  }

  db
}

fn agree_with_bo(edit db: State) {
  booking.agree(edit db, "bo", anns_proposal("bo"), start_of(mar_5))
}

fn agreed_with_bo() -> State {
  var db = two_proposals()
  agree_with_bo(edit db)
  db
}

test "only the household that was asked can accept, and only in time" {
  expect broken_rule(two_proposals(), "bo", agree_with_bo) == ""
  expect broken_rule(two_proposals(), each("ann", "cy"), organizer, agree_with_bo)
    .contains("accepts it")
  expect broken_rule(two_proposals(), "bo", today: mar_12, agree_with_bo).contains("has passed")
}

test "a proposal is only accepted before it runs out, and only lapses for that reason afterward" {
  midnight = mar_5.start_of_day()
  (made_at, runs_out) = each<(Moment?, Duration)>(
    (none, 9h),  // An older build didn't record when it was made.
    (some(midnight + 7h), 9h),
    (some(midnight + 10h), 11h),
  )
  var start = two_proposals()
  swap = Swap { ..anns_proposal("bo"), made_at }
  start.swaps.put("bo", swap)
  is_late = each(false, true)
  time = if is_late { runs_out } else { runs_out - 1ms }
  accepting = broken_rule(start, "bo", today: mar_5, past_midnight: time, db => {
    booking.agree(edit db, "bo", swap, start_of(mar_5))
  })

  lapsing = broken_rule(start, "cy", today: mar_5, past_midnight: time, db => {
    booking.end(edit db, "bo", swap, :lapsed)
  })

  expect if is_late {
    accepting.contains("runs out") and lapsing == ""
  } else {
    accepting == "" and lapsing.contains("cause that's true")
  }
}

test "a proposal can't say that it was made at another time" {
  swap = Swap { ..anns_proposal("bo"), made_at: each(none, some(mar_5.start_of_day() + 22h)) }
  expect broken_rule(two_proposals(), "ann", db => db.swaps.put("new", swap))
    .contains("when it was made")
}

test "a booking that takes another's place has to be in time too" {
  var start = agreed_with_bo()
  start.swaps.put("again", anns_proposal("bo"))
  broken = broken_rule(start, "bo", today: mar_12, db => {
    cancel_bos_swap(edit db, :canceled("bo", ""), "bo", mar_12)
    booking.agree(edit db, "again", anns_proposal("bo"), start_of(mar_5))
  })

  expect broken.contains("has passed")
}

test "no host gets more children than the places offered" {
  expect broken_rule(two_proposals(anns_places: 1), "bo", agree_with_bo).contains("places offered")
  fewer = Mark { answer: each(:can_host(1), :other_plans) }
  expect broken_rule(agreed_with_bo(), "ann", db => db.marks.put((mar_5, "ann"), fewer))
    .contains("places offered")
  expect broken_rule(agreed_with_bo(), "ann", db => db.places_taken.put((mar_5, "ann"), 0))
    .contains("add up")
}

test "siblings are placed together" {
  var start = two_proposals()
  add_anns_child(edit start)
  expect broken_rule(start, "bo", agree_with_bo).contains("siblings")
  expect broken_rule(agreed_with_bo(), "ann", add_anns_child).contains("siblings")
}

test "one day of a swap can't be dropped" {
  broken = broken_rule(agreed_with_bo(), "ann", db => {
    db.visits.remove((mar_5, "bo"))
    db.places_taken.put((mar_5, "ann"), 0)
  })

  expect broken.contains("both days")
}

test "a household can't be sent to a second host" {
  var start = agreed_with_bo()
  start.swaps.put("cy", anns_proposal("cy"))
  broken = broken_rule(start, "cy", db => {
    db.visits.remove((mar_12, "ann"))
    db.places_taken.put((mar_12, "bo"), 0)
    booking.agree(edit db, "cy", anns_proposal("cy"), start_of(mar_5))
  })

  expect broken.contains("two hosts")
}

test "children are only booked on a closure that they need covered" {
  away = Mark { answer: :other_plans }
  expect broken_rule(agreed_with_bo(), "bo", db => db.marks.put((mar_5, "bo"), away))
    .contains("need covered")
  expect broken_rule(
    agreed_with_bo(),
    "cy",
    organizer,
    db => db.closures.remove(each(mar_5, mar_12)),
  ).contains("takes its swaps")

  var school_is_open = two_proposals()
  school_is_open.closures.remove(mar_12)
  expect broken_rule(school_is_open, "bo", agree_with_bo).contains("need covered")
}

// Returns who owes the day, after a cancellation that the rules have to allow.
fn debtor_after(start: State, user_id: Str, today: Date, make_edit: fn(edit State)) -> Text? {
  expect broken_rule(start, user_id, organizer, today, make_edit) == ""
  var after = copy start
  make_edit(edit after)
  after.credits.get("bo")?.from
}

test "whoever cancels their own day of cover on the day owes it" {
  by = each("ann", "bo")
  debtor = debtor_after(
    agreed_with_bo(),
    by,
    mar_5,
    db => cancel_bos_swap(edit db, :canceled(by, ""), by, mar_5),
  )
  expect debtor == if by == "bo" { some("bo") } else { none }
}

fn remove_household(edit db: State, id: Str) {
  _ = db.households.update(id, it => { it.standing = :removed })
}

test "so does an organizer, who removes a household or a closure" {
  (by, removed, today) =
    (each("ann", "bo", "cy"), each("ann", "bo", "closure"), each(mar_5, mar_12))
  debtor = debtor_after(agreed_with_bo(), by, today, db => {
    if removed == "closure" {
      db.closures.remove(mar_12)
    } else {
      remove_household(edit db, removed)
    }

    ending: Ending = if removed == "closure" { :school_open } else { :household_removed }
    cancel_bos_swap(edit db, ending, by, today)
  })

  is_owed = if today == mar_5 { by == "bo" } else { by != "ann" }
  expect debtor == if is_owed { some("bo") } else { none }
}

test "so does an organizer who has left the household, unless they're now in the host's" {
  (former, own) = (each("ann", "bo", "cy"), each(none, some("ann"), some("cy")))
  today = each(on("2027-03-04"), mar_5)
  var start = agreed_with_bo()
  start.former_homes.put(("di", former), ())
  if own is some(household) { start.parents.put("di", Parent { household }) }
  debtor = debtor_after(start, "di", today, db => {
    db.closures.remove(mar_12)
    cancel_bos_swap(edit db, :school_open, "di", today)
  })

  expect debtor
    == if former == "bo" and own != "ann" and today == mar_5 { some("bo") } else { none }
}

test "a new time zone doesn't move today's date to or from a swap's day" {
  // These are midnights in UTC, when it's still the day before in Chicago.
  for (today, is_broken) in [
    (on("2027-03-04"), false),
    (mar_5, true),
    (on("2027-03-06"), true),
    (on("2027-03-07"), false),
  ] {
    broken = broken_rule(agreed_with_bo(), "di", admin, today, db => {
      db.school = School { name: "Maple", zone: "America/Chicago" }
    })

    expect if is_broken { broken.contains("new time zone") } else { broken == "" }
  }
}

// ## How a swap ends

fn end_bos_swap(edit db: State, ending: Ending) {
  booking.end(edit db, "bo", anns_proposal("bo"), ending)
}

fn cancel_bos_swap(edit db: State, ending: Ending, user_id: Str, today: Date) {
  booking.cancel(edit db, "bo", anns_proposal("bo"), ending, user_id, today)
}

test "a proposal only lapses once it's impossible" {
  lapsing =
    broken_rule(two_proposals(), each("ann", "cy"), organizer, db => end_bos_swap(edit db, :lapsed))
  expect lapsing.contains("cause that's true")
  expect broken_rule(two_proposals(), "cy", today: mar_12, db => end_bos_swap(edit db, :lapsed))
    == ""
  expect broken_rule(two_proposals(anns_places: 1), "cy", db => end_bos_swap(edit db, :lapsed))
    == ""
}

test "an organizer can't call a swap off for a cause that hasn't happened to it" {
  (ending, removed) = each(
    (Ending.school_open, "nobody"),
    (Ending.school_open, "bo"),
    (Ending.household_removed, "nobody"),
    (Ending.household_removed, "cy"),
  )
  broken = broken_rule(agreed_with_bo(), "di", organizer, db => {
    remove_household(edit db, removed)
    cancel_bos_swap(edit db, ending, "di", on("2027-03-01"))
  })

  expect broken.contains("cause that's true")
}

test "nor call off a swap that's over" {
  broken = broken_rule(agreed_with_bo(), "di", organizer, mar_19, db => {
    remove_household(edit db, "bo")
    cancel_bos_swap(edit db, :household_removed, "di", mar_19)
  })

  expect broken.contains("cause that's true")
}

test "nor can one of its households cancel it then" {
  broken = broken_rule(agreed_with_bo(), "bo", today: mar_19, db => {
    cancel_bos_swap(edit db, :canceled("bo", ""), "bo", mar_19)
  })

  expect broken.contains("cause that's true")
}

const statuses: List<Status> = [
  :proposed, :agreed, :ended(:declined), :ended(:withdrawn), :ended(:lapsed),
  :ended(:canceled("ann", "")), :ended(:canceled("bo", "")), :ended(:school_open),
  :ended(:household_removed),
]

// Ann proposed the swap to Bo, Cy is another parent, and Di is an organizer.
table who_may_move(from: Status?, to: Status?) -> Str {
  none            | some(:proposed)                          => "ann"
  some(:proposed) | some(:agreed) or some(:ended(:declined)) => "bo"
  some(:proposed) | some(:ended(:withdrawn))                 => "ann"
  some(:proposed) | some(:ended(:lapsed))                    => "ann bo cy di"
  some(:agreed)   | some(:ended(:canceled("ann", _)))        => "ann"
  some(:agreed)   | some(:ended(:canceled("bo", _)))         => "bo"
  some(:agreed)   | some(:ended(:school_open | :household_removed)) => "di"
  _               | _                                        => ""
}

fn with_status(status: Status?) -> State {
  var db = three_households()
  if status is some(it) {
    db.swaps.put("bo", Swap { ..anns_proposal("bo"), status: it })
  }

  db
}

test "each move from one status to another is only open to the right people" {
  choices = statuses.map(it => some(it)) + [none]
  for from in choices {
    for to in choices {
      if from == to { continue }
      before = with_status(from)
      var after = copy before
      if to is some(status) {
        after.swaps.put("bo", Swap { ..anns_proposal("bo"), status })
      } else {
        after.swaps.remove("bo")
      }

      allowed = ["ann", "bo", "cy", "di"].filter(
        id => rules.swaps_only_by_consent(before, after, id, is_organizer: id == "di")
      )
      expect allowed.join(" ") == who_may_move(from, to)
    }
  }
}

test "a swap's days can't be changed by whoever accepts it" {
  var moved = Swap { ..anns_proposal("bo"), status: :agreed }
  moved.partner.hosts_on = mar_19
  expect broken_rule(two_proposals(), "bo", db => db.swaps.put("bo", moved)).contains("accepts it")
}

// ## Days owed

test "a swap that's canceled can't say that more or fewer days were given" {
  (today, given) = each((mar_5, 0), (on("2027-03-08"), 1), (mar_12, 2))
  for said in [on("2027-03-01"), on("2027-03-08"), mar_19] {
    var after = agreed_with_bo()
    cancel_bos_swap(edit after, :canceled("ann", ""), "ann", said)
    broken = broken_rule(agreed_with_bo(), "ann", today: today, db => {
      cancel_bos_swap(edit db, :canceled("ann", ""), "ann", said)
    })

    is_true = after.swaps.get("bo")?.days_given == given
    expect if is_true { broken == "" } else { broken.contains("days that were given") }
  }
}

test "a swap that's agreed has to say just which of its days had already been given" {
  var start = two_proposals()
  ending = Swap { ..anns_proposal("bo"), status: :ended(:canceled("bo", "")) }
  start.swaps.put("earlier", Swap { ..ending, days_given: each(0, 1, 2) })
  var other = copy start
  other.swaps.put("earlier", Swap { ..ending, days_given: each(0, 1, 2) })

  // This agrees it as if the earlier swap were the other school's.
  broken = broken_rule(start, "bo", db => {
    db.swaps.put("earlier", other.swaps.get("earlier") else panic("it was added"))
    agree_with_bo(edit db)
    db.swaps.put("earlier", start.swaps.get("earlier") else panic("it was added"))
  })

  is_true = other.swaps.get("earlier") == start.swaps.get("earlier")
  expect if is_true { broken == "" } else { broken.contains("already been given") }
}

test "nor can that be changed when it's canceled" {
  broken = broken_rule(agreed_with_bo(), "bo", db => {
    swap = Swap { ..anns_proposal("bo"), repeats: Repeats { at_proposer: true } }
    booking.cancel(edit db, "bo", swap, :canceled("bo", ""), "bo", on("2027-03-01"))
  })

  expect broken.contains("already been given")
}

test "a day that's owed can't be dropped, counted twice or made up" {
  (start, today) = (agreed_with_bo(), on("2027-03-08"))
  var owing = copy start
  cancel_bos_swap(edit owing, :canceled("ann", ""), "ann", today)
  credit = owing.credits.get("bo") else panic("Bo owes a day")
  for broken in [
    broken_rule(owing, "bo", today: today, db => db.credits.remove("bo")),
    broken_rule(owing, "ann", today: today, db => db.credits.put("again", credit)),
    broken_rule(start, "ann", today: today, db => db.credits.put("bo", credit)),
    broken_rule(start, "ann", today: today, db => {
      cancel_bos_swap(edit db, :canceled("ann", ""), "ann", today)
      db.credits.remove("bo")
    }),
  ] {
    expect broken.contains("counted once")
  }
}

test "only a household that's owed lets the other off, and that can't be undone" {
  (start, today) = (agreed_with_bo(), on("2027-03-08"))
  var owing = copy start
  cancel_bos_swap(edit owing, :canceled("ann", ""), "ann", today)
  credit = Credit { to: "bo", from: "ann", day: today, cause: :let_off }
  expect broken_rule(owing, "ann", today: today, db => db.let_offs.put("1", credit)) == ""
  var square = copy owing
  square.let_offs.put("1", credit)
  for broken in [
    broken_rule(owing, each("bo", "cy", "di"), admin, today, db => db.let_offs.put("1", credit)),
    broken_rule(start, "ann", today: today, db => db.let_offs.put("1", credit)),
    broken_rule(square, "ann", today: today, db => db.let_offs.put("2", credit)),
    broken_rule(square, "ann", today: today, db => db.let_offs.remove("1")),
  ] {
    expect broken.contains("lets the other off")
  }
}

test "no single day is agreed that raises its guest's total past two" {
  request = Swap {
    ..anns_proposal("bo"),
    proposer: Proposer { household: "ann", hosts_on: none, children: 2 },
  }

  (to_bo, to_cy) = (each(-1, 0, 1, 2), each(-1, 0, 1, 2, 3))
  var start = two_proposals()
  start.swaps.put("bo", request)
  for (them, days) in [("bo", to_bo), ("cy", to_cy)] {
    (to, from) = if days > 0 { (them, "ann") } else { ("ann", them) }
    for i in 0..days.abs() {
      start.let_offs.put("{them} {i}", Credit { to, from, day: on("2027-02-01"), cause: :let_off })
    }
  }

  broken = broken_rule(start, "bo", db => booking.agree(edit db, "bo", request, start_of(mar_5)))
  is_fine = to_bo < 0 or to_bo + max(0, to_cy) < 2
  expect if is_fine { broken == "" } else { broken.contains("past two") }
}

// ## Who is in the swap

test "a swap is only proposed or agreed between households that have been let in" {
  var start = two_proposals()
  _ = start.households.update(each("ann", "bo"), it => { it.standing = each(:waiting, :removed) })
  expect broken_rule(start, "bo", agree_with_bo).contains("have been let in")
  expect broken_rule(start, "ann", db => db.swaps.put("new", anns_proposal("bo")))
    .contains("have been let in")
}

test "a swap is only proposed or agreed with a household in which someone can sign in" {
  var start = two_proposals()
  start.parents.put("kim", Parent { household: "ann" })
  var agreed = copy start
  agree_with_bo(edit agreed)
  expect rules.swaps_only_between_those_who_can_hear(start, agreed, "bo", id => id == "ann")
  expect not rules.swaps_only_between_those_who_can_hear(
    start,
    agreed,
    "bo",
    id => id is "ann" | "kim",
  )

  start.parents.remove("bo")
  expect broken_rule(start, "ann", db => db.swaps.put("new", anns_proposal("bo")))
    .contains("in which someone can sign in")
}

test "a household that's removed takes its proposals with it, and its swaps that aren't over" {
  (id, last_day) = (each("ann", "bo"), mar_12)
  for start in [two_proposals(), agreed_with_bo()] {
    expect broken_rule(start, "di", organizer, last_day, db => remove_household(edit db, id))
      .contains("household that's removed")
  }

  expect broken_rule(agreed_with_bo(), "di", organizer, mar_19, db => remove_household(edit db, id))
    == ""
}

test "the last adult can't leave a household in the swap behind them" {
  var start = agreed_with_bo()
  expect broken_rule(start, "bo", take_bo_out).contains("someone there can sign in")
  start.parents.put("kim", Parent { household: "bo" })
  expect broken_rule(start, "bo", take_bo_out) == ""

  var left = copy start
  take_bo_out(edit left)
  expect not rules.leaves_no_shut_out_household_in(start, left, id => id != "kim")
}

test "a household is only let in if someone there can sign in" {
  var start = three_households()
  edit_anns(edit start, it => { it.standing = each(:waiting, :removed) })
  var admitted = copy start
  admit_ann(edit admitted)
  expect rules.leaves_no_shut_out_household_in(start, admitted, id => id == "ann")
  expect not rules.leaves_no_shut_out_household_in(start, admitted, id => id != "ann")

  start.parents.remove("ann")
  expect broken_rule(start, "bo", organizer, admit_ann).contains("someone there can sign in")
}

fn take_bo_out(edit db: State) {
  db.parents.remove("bo")
  db.former_homes.put(("bo", "bo"), ())
}

test "a household's former adults are never forgotten" {
  var start = three_households()
  start.parents.put("kim", Parent { household: "bo" })
  expect broken_rule(start, "bo", db => db.parents.remove("bo")).contains("former adults")
  take_bo_out(edit start)
  expect broken_rule(start, "bo", db => db.former_homes.remove(("bo", "bo")))
    .contains("former adults")
}

// ## Daily limits

test "each household, invitation and proposal is counted, and only up to the day's limit" {
  (start, limit) = each((Start.household, 5), (Start.invitation, 10), (Start.proposal, 100))
  (user_id, today) = (if start is :household { "di" } else { "ann" }, on("2027-03-01"))
  for (was, now, is_fine) in [
    (0, 0, false),
    (0, 1, true),
    (limit - 1, limit, true),
    (limit, limit + 1, false),
  ] {
    var before = three_households()
    before.tallies.put((user_id, start.name), Tally { day: today, count: was })
    broken = broken_rule(before, user_id, db => {
      db.tallies.put((user_id, start.name), Tally { day: today, count: now })
      match start {
        :household => {
          db.households.put("new", Household { ..db.household("ann"), standing: :waiting })
          db.parents.put("di", Parent { household: "new" })
        }
        :invitation => db.invitations.put(("kim@example.com", "ann"), Invitation { by: "ann" })
        :proposal => db.swaps.put("new", anns_proposal("bo"))
      }
    })

    expect if is_fine { broken == "" } else { broken.contains("allowance") }
  }
}

test "what has been counted today can't be taken back" {
  var start = three_households()
  key: (Text, Text) = ("ann", "proposal")
  tally = Tally { day: on("2027-03-01"), count: 2 }
  start.tallies.put(key, tally)
  expect broken_rule(start, "ann", db => db.tallies.remove(key)).contains("allowance")
  for lower in [Tally { ..tally, count: 1 }, Tally { ..tally, day: mar_5 }] {
    expect broken_rule(start, "ann", db => db.tallies.put(key, lower)).contains("allowance")
  }
}
