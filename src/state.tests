// These tests break each rule on purpose. The mutations never do, so nothing else would notice if a
// rule were weakened or removed.
import ../share/dates { on }

const organizer = Role.organizer.rank()

// Returns the name of the rule that stops `user_id` from making this edit, or "" if none does.
fn broken_rule(before: State, user_id: Str, role: Int = 0, make_edit: fn(edit State)) -> Text {
  var after = copy before, tx = saved_state.fake_tx(user_id, on("2027-03-01").start_of_day(), role)
  make_edit(edit after)
  saved_state.run_rules(before, after, edit tx)
  if tx.broken_rule is some(rule) { "{rule.text()}" } else { "" }
}

test "only an organizer can set someone else's name" {
  expect broken_rule(State {}, "ann", db => db.names.put("ann", "Ann")) == ""
  expect broken_rule(State {}, "bo", organizer, db => db.names.put("ann", "Ann")) == ""
  expect broken_rule(State {}, "bo", db => db.names.put("ann", "Ann")).contains("else's name")
}

test "only an organizer changes the closures" {
  (day, snow) = (on("2027-03-05"), Closure { reason: "Snow" })
  expect broken_rule(State {}, "ann", organizer, db => db.closures.put(day, snow)) == ""
  expect broken_rule(State {}, "ann", db => db.closures.put(day, snow)).contains("the closures")
  school = School { name: "Maple", zone: "UTC" }
  expect broken_rule(State {}, "ann", db => { db.school = school }).contains("the school")
}

// Ann, Bo and Cy each have a household of their own name, with two children.
fn three_households() -> State {
  var db = State {}
  for id in ["ann", "bo", "cy"] {
    db.households.put(id, Household {
      name: "A",
      children: 2,
      introduction: "",
      standing: :admitted,
    })

    db.parents.put(id, Parent { household: id })
  }

  db
}

fn edit_anns(edit db: State, change: fn(edit Household)) { _ = db.households.update("ann", change) }

fn admit_ann(edit db: State) {
  edit_anns(edit db, it => { it.standing = :admitted })
}

fn add_anns_child(edit db: State) {
  edit_anns(edit db, it => { it.children = 3 })
}

test "only an organizer lets a household in" {
  var start = three_households()
  edit_anns(edit start, it => { it.standing = each(:waiting, :removed) })
  expect broken_rule(start, "ann", admit_ann).contains("lets a household in")
  expect broken_rule(start, "bo", organizer, admit_ann) == ""
}

test "only its own adults edit a household" {
  (start, role) = (three_households(), each(0, organizer))
  expect broken_rule(start, "ann", role, add_anns_child) == ""
  expect broken_rule(start, "bo", role, add_anns_child).contains("edit a household")
}

test "nobody joins a household uninvited" {
  expect broken_rule(three_households(), "di", db => db.parents.put("di", Parent {
    household: "ann",
  })).contains("uninvited")
}

test "only its own adults answer for a household" {
  (start, day, role) = (three_households(), on("2027-03-05"), each(0, organizer))
  mark = Mark { answer: :needs_cover }
  expect broken_rule(start, "ann", role, db => db.marks.put((day, "ann"), mark)) == ""
  expect broken_rule(start, "bo", role, db => db.marks.put((day, "ann"), mark))
    .contains("answer for")
}
