// Decides whether a swap can go ahead, and books or releases its days. Nothing else edits the
// visits, the counts of places taken or the credits.
import time { Date }
import ./access
import ./deadlines
import ./debts
import ./debts { Owing }
import ./harms
import ./invariants
import ./rows { Credit, Ending, Swap, Visit }
import ./school_clock { SchoolTime }
import ./state { State }

// Why a visit can't be booked.
pub type Problem =
  | day_passed
  | school_open
  | household_out
  | children_changed
  | already_covered
  | no_need
  | not_hosting
  | no_room
  | owes_too_much

pub data Obstacle { visit: Visit, problem: Problem }

// The rules would all hold if every swap were refused, so this says when one has to be allowed.
spec fn is_bookable(db: State, visit: Visit, today: Date) -> Bool {
  visit.day >= today
    and db.closures.has(visit.day)
    and db.households.row(visit.host)?.standing == :admitted
    and db.households.row(visit.guest) is some(guest)
    and guest.standing is :admitted
    and guest.children == visit.children
    and db.marks.row((visit.day, visit.guest))?.answer == :needs_cover
    and not db.visits.has((visit.day, visit.guest))
    and db.marks.row((visit.day, visit.host))?.answer is some(:can_host(places))
    and (db.places_taken.row((visit.day, visit.host)) else 0) + guest.children <= places
}

spec fn may_be_agreed(db: State, swap: Swap, today: Date) -> Bool {
  is_bookable(db, swap.at_partner(), today) and match swap.at_proposer() {
    some(visit) => is_bookable(db, visit, today)
    none => is_within_limit(db, swap.at_partner(), today)
  }
}

spec fn is_within_limit(db: State, visit: Visit, today: Date) -> Bool {
  Visit { day, host, guest, .. } = visit
  harms.days_owing(db, guest, host, today) < 0
    or harms.total_owing(db, guest, today) < 2
    or harms.was_given(db, day, host, guest)
}

// Returns what stands in the way of agreeing to this swap now, if anything does.
pub fn obstacle(db: State, swap: Swap, today: Date) -> Obstacle? {
  claim (result is none) == may_be_agreed(db, swap, today)

  var known = KnownOwing()
  find_obstacle(db, swap, today, edit known)
}

// By guest. A household can have many requests waiting, so what it owes is only worked out once.
type KnownOwing = Map<Text, Owing>

spec fn is_up_to_date(known: KnownOwing, db: State, today: Date) -> Bool {
  every guest, owing in known {
    owing.guest == guest
      and owing.total == harms.total_owing(db, guest, today)
      and every host: Text {
        (owing.days.get(host) else 0) == harms.days_owing(db, guest, host, today)
      }
  }
}

fn find_obstacle(db: State, swap: Swap, today: Date, edit known: KnownOwing) -> Obstacle? {
  proved require is_up_to_date(known, db, today)
  claim is_up_to_date(known, db, today)
  claim (result is none) == may_be_agreed(db, swap, today)

  cover = swap.at_partner()
  if problem_with(db, cover, today) is some(problem) { return Obstacle { visit: cover, problem } }
  if swap.at_proposer() is some(in_return) {
    return Obstacle { visit: in_return, problem: try problem_with(db, in_return, today) }
  }

  // Only a single day is held to the limit of two.
  Visit { day, host, guest, .. } = cover
  if not known.has(guest) { known[guest] = Owing(db, guest, today) }
  owing = known.get(guest) else panic("it has been added")
  if owing.may_ask(db, host, day) { return none }
  Obstacle { visit: cover, problem: :owes_too_much }
}

fn problem_with(db: State, visit: Visit, today: Date) -> Problem? {
  Visit { day, host, guest, children } = visit
  if day < today { return :day_passed }
  if not db.closures.has(day) { return :school_open }
  if db.households.get(host)?.standing != :admitted { return :household_out }
  household = db.households.get(guest) else return :household_out
  if household.standing is not :admitted { return :household_out }
  if household.children != children { return :children_changed }
  if db.visits.has((day, guest)) { return :already_covered }
  if db.answer(day, guest) != :needs_cover { return :no_need }
  some(:can_host(places)) = db.answer(day, host) else return :not_hosting
  if db.taken(day, host) > places - children { return :no_room }
  none
}

// Books its days, and closes the other proposals that needed the same days or places.
pub fn agree(edit db: State, id: Str, swap: Swap, now: SchoolTime) {
  agreed = Swap { ..swap, status: :agreed, repeats: debts.repeats_in(db, swap) }
  if debts.credit_for(agreed) is some(credit) { book_credit(edit db, id, credit, now.today) }
  book(edit db, id, swap.at_partner())
  if swap.at_proposer() is some(visit) { book(edit db, id, visit) }
  db.swaps.put(id, agreed)
  close_blocked_proposals(edit db, now)
}

// Ends a proposal.
pub fn end(edit db: State, id: Str, swap: Swap, ending: Ending) {
  db.swaps.put(id, Swap { ..swap, status: :ended(ending) })
}

// Cancels all of an agreed swap, for this parent or organizer.
pub fn cancel(edit db: State, id: Str, swap: Swap, ending: Ending, user_id: Str, today: Date) {
  ended = canceled(db, swap, ending, user_id, today)
  release(edit db, id, swap.at_partner())
  if swap.at_proposer() is some(visit) { release(edit db, id, visit) }
  match debts.credit_for(ended) {
    some(credit) => db.credits.put(id, credit)
    none => db.credits.remove(id)
  }

  db.swaps.put(id, ended)
}

fn canceled(db: State, swap: Swap, ending: Ending, user_id: Str, today: Date) -> Swap {
  days_given =
    debts.count_given_by(swap, today, visit => access.speaks_for_guest(db, user_id, visit))
  Swap { ..swap, status: :ended(ending), days_given }
}

// Cancels those of these swaps that have lost a closure or a household, for an organizer.
pub fn call_off(edit db: State, ids: [Text], organizer_id: Str, now: SchoolTime) {
  end_lost_swaps(edit db, ids, organizer_id, now.today)
  close_blocked_proposals(edit db, now)
}

fn end_lost_swaps(edit db: State, ids: [Text], organizer_id: Str, today: Date) {
  // The proof of each rule goes by these, and so needn't follow the loop for each caller.
  claim identical(db, State {
    ..old db,
    swaps: db.swaps,
    visits: db.visits,
    places_taken: db.places_taken,
    credits: db.credits,
  })

  claim has_kept_count(old db, db)
  claim invariants.counts_places_taken(old db, db)
  claim has_only_ended_lost_swaps(old db, db, organizer_id, today)
  claim has_only_released_their_days(old db, db)
  claim every id in ids {
    if db.swaps.row(id) is some(left) { loss_to(old db, left, today) is none }
  }

  spec start = db
  for done, id in ids {
    invariant has_kept_count(start, db)
    invariant has_only_ended_lost_swaps(start, db, organizer_id, today)
    invariant has_only_released_their_days(start, db)
    invariant every i in 0..done {
      if db.swaps.row(ids[i]) is some(left) { loss_to(start, left, today) is none }
    }

    swap = db.swaps.get(id) else continue
    ending = loss_to(db, swap, today) else continue
    cancel(edit db, id, swap, ending, organizer_id, today)
  }

  proof counts_add_up(start, db)
}

// Returns why this swap has to be called off, if it does.
fn loss_to(db: State, swap: Swap, today: Date) -> Ending? {
  if not swap.is_in_force(today) { return none }
  Swap { proposer, partner, .. } = swap
  if db.households.get(proposer.household)?.standing == :removed
      or db.households.get(partner.household)?.standing == :removed {
    return :household_removed
  }

  if db.closures.has(swap.first_day()) and db.closures.has(swap.last_day()) { return none }
  :school_open
}

// This tells the prover that no swap is edited twice in one change, and why each was ended.
spec fn has_only_ended_lost_swaps(start: State, db: State, organizer_id: Str, today: Date) -> Bool {
  db.credits.has_same_origin(start.credits) and every id: Text {
    (db.swaps.row(id) == start.swaps.row(id) and db.credits.row(id) == start.credits.row(id))
      or (start.swaps.row(id) is some(swap)
        and loss_to(start, swap, today) is some(ending)
        and db.swaps.row(id) is some(ended)
        and ended == canceled(start, swap, ending, organizer_id, today)
        and db.credits.row(id) == debts.credit_for(ended))
  }
}

// Each host's places taken have gone down by just the children who are no longer coming.
spec fn has_kept_count(start: State, db: State) -> Bool {
  db.swaps.has_same_origin(start.swaps)
    and db.visits.has_same_origin(start.visits)
    and db.places_taken.has_same_origin(start.places_taken)
    and every key: (Date, Text) {
      db.visits.sum_change(start.visits, it => children_at(it.visit, key))
        == some((db.places_taken.row(key) else 0) - (start.places_taken.row(key) else 0))
    }
}

spec fn children_at(visit: Visit, day_and_host: (Date, Text)) -> Int {
  if (visit.day, visit.host) == day_and_host { visit.children } else { 0 }
}

proof fn counts_add_up(start: State, db: State) {
  require has_kept_count(start, db)
  claim invariants.counts_places_taken(start, db)
}

spec fn has_only_released_their_days(start: State, db: State) -> Bool {
  every key: (Date, Text) {
    (db.places_taken.row(key) else 0) <= (start.places_taken.row(key) else 0)
      and db.visits.row(key)
        == if is_released(start, db, key) { none } else { start.visits.row(key) }
  }
}

spec fn is_released(start: State, db: State, key: (Date, Text)) -> Bool {
  start.visits.row(key) is some(booking)
    and start.swaps.row(booking.swap_id) is some(swap)
    and db.swaps.row(booking.swap_id) != swap
    and (key == (swap.partner.hosts_on, swap.proposer.household)
      or (key.0 == swap.proposer.hosts_on and key.1 == swap.partner.household))
}

// A proposal doesn't hold any places, so another change can make it impossible. It then ends for
// good, as does one that has run out, and can't come back to surprise anyone.
pub fn close_blocked_proposals(edit db: State, now: SchoolTime) {
  claim identical(db, State { ..old db, swaps: db.swaps })
  claim db.swaps.has_same_origin(old db.swaps)
  claim every id: Text { db.swaps.row(id) == after_closing(old db, id, now) }

  // The limit of two depends on the swaps, but closing some doesn't make another possible again.
  claim every id: Text {
    if db.swaps.row(id) is some(swap) and (old db).swaps.row(id) != swap {
      deadlines.has_run_out(swap, now) or not may_be_agreed(db, swap, now.today)
    }
  }

  spec start = db
  ids = db.swaps.all_by(it => it.proposed).keys()
  prove every id: Text {
    if start.swaps.row(id)?.status == :proposed { ids.has(id) }
  }

  var known = KnownOwing()
  for done, id in ids {
    invariant db.swaps.has_same_origin(start.swaps)
    invariant is_up_to_date(known, start, now.today)
    invariant every other: Text {
      db.swaps.row(other)
        == if ids[..done].has(other) {
          after_closing(start, other, now)
        } else {
          start.swaps.row(other)
        }
    }

    swap = db.swaps.get(id) else continue
    if swap.status is not :proposed { continue }
    if deadlines.has_run_out(swap, now)
        or find_obstacle(db, swap, now.today, edit known) is not none {
      end(edit db, id, swap, :lapsed)
    }
  }

  prove every day: Date, host: Text, guest: Text {
    harms.was_given(db, day, host, guest) == harms.was_given(start, day, host, guest)
  }
}

spec fn after_closing(db: State, id: Text, now: SchoolTime) -> Swap? {
  swap = try db.swaps.row(id)
  is_possible = not deadlines.has_run_out(swap, now) and may_be_agreed(db, swap, now.today)
  if swap.status is :proposed and not is_possible {
    Swap { ..swap, status: :ended(:lapsed) }
  } else {
    swap
  }
}

fn book_credit(edit db: State, swap_id: Str, credit: Credit, today: Date) {
  claim identical(db, State { ..old db, credits: db.credits })
  claim if credit.to != credit.from and db.households.row(credit.to)?.standing == :admitted {
    harms.total_owing(db, credit.from, today)
      == harms.total_owing(old db, credit.from, today)
        + if harms.days_owing(old db, credit.from, credit.to, today) < 0 { 0 } else { 1 }
  }

  spec start = db
  db.credits.insert(swap_id, credit)
  proof {
    if credit.to != credit.from and db.households.row(credit.to)?.standing == :admitted {
      debts.adds_one_day(start, db, credit.from, credit.to, today)
    }
  }
}

fn book(edit db: State, swap_id: Str, visit: Visit) {
  db.visits.insert((visit.day, visit.guest), rows.Booking { swap_id, visit })
  db.places_taken.put((visit.day, visit.host), db.taken(visit.day, visit.host) + visit.children)
}

// The proofs start from any rows at all, in which another swap may have that day.
fn release(edit db: State, swap_id: Str, visit: Visit) {
  booking = db.visits.get((visit.day, visit.guest)) else return
  if booking.swap_id != swap_id { return }
  Visit { day, host, children, .. } = booking.visit
  db.visits.remove((visit.day, visit.guest))
  db.places_taken.put((day, host), db.taken(day, host) - children)
}
