// What each change to the saved data has to obey. Each function is given the State from before the
// change and after it, and state.stet applies them to every change.
import ./rows { Household }
import ./state { State }

// ## Who may change what

pub fn lets_nobody_in(before: State, after: State) -> Bool {
  after.households.all_new_values(before.households, it => it.standing, it => it != :admitted)
}

// All that an organizer may change about someone else's household is its standing.
pub fn edits_only_own_household(
  before: State,
  after: State,
  user_id: Str,
  is_organizer: Bool,
) -> Bool {
  after.households.all_changes(before.households, (id, was, now) => match (was, now) {
    (none, _) => after.household_of(user_id) == id
    (some(_), none) => false
    (some(old_row), some(new_row)) => before.household_of(user_id) == id
      or (is_organizer and new_row == Household { ..old_row, standing: new_row.standing })
  })
}

// An adult can only put themselves in a household, and only in one that they're starting.
pub fn joins_only_by_right(before: State, after: State, user_id: Str) -> Bool {
  after.parents.all_changes(before.parents, (id, _, now) => {
    id == user_id and now is some(parent) and not before.households.has(parent.household)
  })
}

pub fn edits_only_own_answers(before: State, after: State, user_id: Str) -> Bool {
  after.marks.all_changes(before.marks, ((_, household_id), _, _) => {
    before.household_of(user_id) == household_id
  })
}
