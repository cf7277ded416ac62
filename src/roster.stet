// The organizer's list of households, where they let each one in or remove it.
import calls { Seen }
import server/backend { Staff, Tx }
import server/http
import server/members { Members }
import ./account
import ./adults
import ./booking
import ./households { Profile }
import ./rows { Household, Standing, Swap }
import ./rules
import ./school_clock
import ./state { database, State }

pub data Adult { name: Text, email: Text }

// What an organizer goes by when they decide about a household.
pub data Entry { key id: Text, profile: Profile, standing: Standing, adults: List<Adult> }

export query list(_: Staff, request: http.Request) -> List<Entry> {
  accounts = database.members()
  database.read(request, db => entries(db, accounts))
}

// A household that all of its adults have left isn't listed.
fn entries(db: State, accounts: Members) -> List<Entry> {
  db.households.all()
    .keys()
    .map(id => entry(db, accounts, id))
    .filter(it => not it.adults.is_empty())
}

pub fn entry(db: State, accounts: Members, id: Str) -> Entry {
  household = db.household(id)
  adults = db.adults_of(id).map(user_id => Adult {
    name: account.name_of(db, user_id),
    email: accounts.get(user_id)?.name else "",
  })

  Entry { id, profile: Profile(household), standing: household.standing, adults }
}

export mutation admit(_: Staff, edit db: State, edit tx: Tx, seen: Seen<Entry>) {
  check_undecided(db, seen.value, :admitted)
  if adults.is_shut_out(db, tx.members, seen.value.id) {
    fail calls.invalid("Nobody in that household can sign in. Enable one of its adults first.")
  }

  set_standing(edit db, seen.value.id, :admitted)
  seen.check_unchanged(Entry {
    ..entry(db, tx.members, seen.value.id),
    standing: seen.value.standing,
  })

  // What's owed to it counts toward the limit again.
  booking.close_blocked_proposals(edit db, school_clock.time_at(db.school, tx.now))
}

// This ignores the household's own edits, or it could stay in by making one after another.
export mutation remove(_: Staff, edit db: State, edit tx: Tx, seen: Seen<Entry>) {
  check_undecided(db, seen.value, :removed)
  take_out(edit db, seen.value.id, tx.user_id, tx.now)
}

// This cancels its swaps that aren't over.
pub fn take_out(edit db: State, id: Str, organizer_id: Str, now: Moment) {
  set_standing(edit db, id, :removed)
  swap_ids = db.swaps_of(id).map(((swap_id, _)) => swap_id)
  prove every swap_id: Text {
    if db.swaps.row(swap_id) is some(swap) and is_in(swap, id) { swap_ids.has(swap_id) }
  }

  spec start = db
  school_time = school_clock.time_at(db.school, now)
  booking.call_off(edit db, swap_ids, organizer_id, school_time)

  // The rules' proofs need these steps in a caller that does more, as disabling an adult does.
  prove rules.records_the_days_given(start, db, organizer_id, school_time.today)
  prove if rules.ends_only_for_a_true_cause(start, db, school_time) returns holds { holds }
  prove every swap_id: Text {
    if db.swaps.row(swap_id) is some(swap) and is_in(swap, id) {
      swap.status is :ended(_) or (swap.status is :agreed and swap.last_day() < school_time.today)
    }
  }
}

spec fn is_in(swap: Swap, household_id: Str) -> Bool {
  swap.proposer.household == household_id or swap.partner.household == household_id
}

fn check_undecided(db: State, seen: Entry, standing: Standing) {
  household = db.households.get(seen.id) else fail calls.not_found()
  if db.adults_of(seen.id).is_empty() { fail calls.invalid("That household has left the swap.") }
  if household.standing != seen.standing and household.standing != standing {
    fail calls.invalid("Another organizer has just decided about that household.")
  }
}

fn set_standing(edit db: State, id: Str, standing: Standing) {
  db.households.put(id, Household { ..db.household(id), standing })
}
