// These tests break each rule on purpose. The mutations never do, so nothing else would notice if a
// rule were weakened or removed.
import ../share/dates { on }

const organizer = Role.organizer.rank()

// Returns the name of the rule that stops `user_id` from making this edit, or "" if none does.
fn broken_rule(before: State, user_id: Str, role: Int = 0, make_edit: fn(edit State)) -> Text {
  var after = copy before, tx = saved_state.fake_tx(user_id, on("2027-03-01").start_of_day(), role)
  make_edit(edit after)
  saved_state.run_rules(before, after, edit tx)
  if tx.broken_rule is some(rule) { "{rule.text()}" } else { "" }
}

test "only an organizer can set someone else's name" {
  expect broken_rule(State {}, "ann", db => db.names.put("ann", "Ann")) == ""
  expect broken_rule(State {}, "bo", organizer, db => db.names.put("ann", "Ann")) == ""
  expect broken_rule(State {}, "bo", db => db.names.put("ann", "Ann")).contains("else's name")
}

test "only an organizer changes the closures" {
  (day, snow) = (on("2027-03-05"), Closure { reason: "Snow" })
  expect broken_rule(State {}, "ann", organizer, db => db.closures.put(day, snow)) == ""
  expect broken_rule(State {}, "ann", db => db.closures.put(day, snow)).contains("the closures")
  school = School { name: "Maple", zone: "UTC" }
  expect broken_rule(State {}, "ann", db => { db.school = school }).contains("the school")
}
