// Works out who should be told of a change. This runs on every change, so a swap can't be canceled
// without the other household's being emailed, whichever route does it. wording.stet has what
// they're told.
import time { Date }
import server/saved_state { Tx }
import server/store
import ./letters
import ./letters { Letter }
import ./roles { Role }
import ./rows { Status, Swap }
import ./school_clock
import ./state { State }
import ./wording

pub fn queue(before: State, after: State, edit tx: Tx) {
  for id in changed_keys(before.swaps, after.swaps) {
    if after.swaps.get(id) is some(swap) { announce_swap(after, edit tx, id, swap) }
  }

  for id in changed_keys(before.let_offs, after.let_offs) {
    credit = after.let_offs.get(id) else continue
    tell_household(after, edit tx, credit.to, wording.let_off(after, credit))
  }

  for id in changed_keys(before.households, after.households) {
    standing = after.households.get(id)?.standing
    if standing != before.households.get(id)?.standing { announce_standing(after, edit tx, id) }
  }

  for adult_id in changed_keys(before.parents, after.parents) {
    id = after.household_of(adult_id) else continue
    if before.households.get(id)?.standing == :admitted {
      announce_new_adult(after, edit tx, adult_id, id)
    }
  }

  for (address, id) in changed_keys(before.invitations, after.invitations) {
    if after.invitations.has((address, id)) {
      letters.send(edit tx, :address(address), wording.invitation(after, id))
    }
  }

  added = changed_keys(before.closures, after.closures).filter(day => not before.closures.has(day))
  if not added.is_empty() { announce_closures(before, edit tx, added.sorted()) }
}

fn changed_keys<K: store.SavedKey, V: Copy + Owned + Equal + store.Row, By: store.Indexes<K, V>>(
  before: store.Table<K, V, store.InMemory, By>,
  after: store.Table<K, V, store.InMemory, By>,
) -> List<K> {
  var keys = List<K>()
  _ = after.all_changes(before, (key, _, _) => {
    keys.push(key)
    true
  })

  keys
}

// The adult who made the change doesn't need to be told of it.
fn tell_household(db: State, edit tx: Tx, household_id: Str, letter: Letter) {
  for adult_id in db.adults_of(household_id) {
    if adult_id != tx.user_id { letters.send(edit tx, :account(adult_id), letter) }
  }
}

fn announce_swap(db: State, edit tx: Tx, id: Str, swap: Swap) {
  for us in [swap.proposer.household, swap.partner.household] {
    if not is_told(swap.status, is_proposer: us == swap.proposer.household) { continue }
    letter = wording.swap_news(db, id, swap, us, school_clock.today(db.school, tx.now))
    tell_household(db, edit tx, us, letter)
  }
}

// One household hears of each step of a proposal. Both hear when it's agreed, or then canceled.
fn is_told(status: Status, is_proposer: Bool) -> Bool {
  match status {
    :proposed | :ended(:withdrawn) => not is_proposer
    :ended(:declined | :lapsed) => is_proposer
    :agreed | :ended(_) => true
  }
}

fn announce_standing(db: State, edit tx: Tx, id: Str) {
  match db.household(id).standing {
    :waiting => for organizer_id in organizers(tx) {
      letters.send(edit tx, :account(organizer_id), wording.applicant_waiting())
    }
    :admitted => tell_household(db, edit tx, id, wording.let_in())
    :removed => {}
  }
}

// Returns their user ids.
fn organizers(tx: Tx) -> List<Text> {
  tx.members.list().items.filter(it => it.role >= Role.organizer.rank()).map(it => it.id)
}

// No organizer approves a new adult, who can now see where the household's partners live. Each
// person gets one email, however many reasons they have to be told.
fn announce_new_adult(db: State, edit tx: Tx, adult_id: Str, household_id: Str) {
  today = school_clock.today(db.school, tx.now)
  var screens = Map<Text, Text>()
  for id in organizers(tx) { screens[id] = "organize" }
  for (_, swap) in db.swaps_of(household_id) {
    if not swap.is_in_force(today) { continue }
    for id in db.adults_of(swap.other_than(household_id)) { screens[id] = "swaps" }
  }

  for id, screen in screens {
    if id == tx.user_id { continue }
    letters.send(edit tx, :account(id), wording.new_adult(db, adult_id, household_id, screen))
  }
}

const short_notice_days = 7

// Everyone is told of a closure at short notice. For a later one, a household that already had a
// day to answer isn't told again, or listing a year's closures would send it an email for each.
fn announce_closures(before: State, edit tx: Tx, added: [Date]) {
  letter = wording.new_closures(added)
  today = school_clock.today(before.school, tx.now)
  is_soon = added.any(day => time.days_between(today, day) <= short_notice_days)
  earlier = before.closures.all().from(today).keys()
  for (id, household) in before.households.all().to_list() {
    is_up_to_date = earlier.all(day => before.marks.has((day, id)))
    if household.standing is :admitted and (is_soon or is_up_to_date) {
      tell_household(before, edit tx, id, letter)
    }
  }
}
