// What has to be true of all the saved rows. Each function tests the rows that a change has
// touched. rulebook.stet applies them to every change, and to all the rows when a release starts.
import time { Date }
import ./debts
import ./rows { Booking, Credit, Swap, Visit }
import ./state { State }

// ## No host gets more children than the places offered

pub fn counts_places_taken(before: State, after: State) -> Bool {
  after.visits.totals_match(
    before.visits,
    key: booking => (booking.visit.day, booking.visit.host),
    amount: booking => booking.visit.children,
    totals: after.places_taken,
    totals_before: before.places_taken,
    total: taken => taken,
  )
}

// This can be broken by sending a host more children, or by the host's offering fewer places.
pub fn keeps_within_places(before: State, after: State) -> Bool {
  after.places_taken.all_changes(before.places_taken, ((day, host), was, became) => {
    (became else 0) <= (was else 0) or has_room_for_guests(after, day, host)
  })
    and after.marks.all_changes(before.marks, ((day, host), _, _) => {
      has_room_for_guests(after, day, host)
    })
}

fn has_room_for_guests(db: State, day: Date, host: Str) -> Bool {
  offered = if db.answer(day, host) is some(:can_host(places)) { places } else { 0 }
  db.taken(day, host) <= offered
}

// ## Both days are booked together, and a household has one host a day
// A household's day has room for one booking, so two agreed swaps can't both have it.

pub fn books_both_days_or_neither(before: State, after: State) -> Bool {
  after.swaps.all_changes(before.swaps, (id, was, became) => {
    (was?.status != :agreed and became?.status != :agreed) or is_booked_if_agreed(after, id)
  })
    and after.visits.all_changes(before.visits, ((day, guest), was, became) => {
      (was is not some(gone) or is_booked_if_agreed(after, gone.swap_id))
        and (became is not some(added) or belongs_to_agreed_swap(after, day, guest, added))
    })
}

fn is_booked_if_agreed(db: State, swap_id: Str) -> Bool {
  swap = db.swaps.get(swap_id) else return false
  is_agreed = swap.status is :agreed
  is_booked(db, swap_id, swap.at_partner()) == is_agreed
    and (swap.at_proposer() is not some(visit) or is_booked(db, swap_id, visit) == is_agreed)
}

fn is_booked(db: State, swap_id: Str, visit: Visit) -> Bool {
  db.visits.get((visit.day, visit.guest)) == Booking { swap_id, visit }
}

fn belongs_to_agreed_swap(db: State, day: Date, guest: Str, booking: Booking) -> Bool {
  swap = db.swaps.get(booking.swap_id) else return false
  swap.status is :agreed
    and (booking.visit == swap.at_partner() or booking.visit == swap.at_proposer())
    and (booking.visit.day == day and booking.visit.guest == guest)
}

// ## Children only go to a host when they need to

pub fn sends_only_those_in_need(before: State, after: State) -> Bool {
  after.visits.all_changes(before.visits, ((day, guest), _, became) => {
    became is none or (after.closures.has(day) and after.answer(day, guest) == :needs_cover)
  })
    and after.marks.all_changes(before.marks, (key, _, became) => {
      became?.answer == :needs_cover or not after.visits.has(key)
    })
}

pub fn leaves_no_swaps_on_open_days(before: State, after: State) -> Bool {
  after.closures.all_changes(before.closures, (day, _, became) => {
    became is not none or after.agreed_on(day).is_empty()
  })
}

// ## A day with none in return is counted once

pub fn counts_each_unreturned_day(before: State, after: State) -> Bool {
  after.swaps.all_changes(before.swaps, (id, was, became) => {
    credit_for(was) == credit_for(became) or after.credits.get(id) == credit_for(became)
  })
    and after.credits.all_changes(before.credits, (id, _, became) => {
      became == credit_for(after.swaps.get(id))
    })
}

fn credit_for(swap: Swap?) -> Credit? { debts.credit_for(try swap) }
