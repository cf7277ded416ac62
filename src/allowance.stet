// Limits how often someone can start something. Each start emails other people, and can be undone
// and made again. The rest of a swap's emails follow from its proposal, so they're limited too.
import calls
import time { Date }
import ./rows { Tally }
import ./state { State }

// A start's name is saved, as part of its tally's key.
pub table Start | per_day: Size | verb: Str {
  household     | 5             | "start"
  invitation    | 10            | "send"
  proposal      | 100           | "make"
}

// A household's adults share its allowance, or it could get more by inviting them.
pub fn payer(db: State, user_id: Str) -> Text { db.household_of(user_id) else user_id }

pub fn used(db: State, payer_id: Str, start: Start, today: Date) -> Size {
  if db.tallies.get((payer_id, start.name)) is some(tally) and tally.day == today {
    tally.count
  } else {
    0
  }
}

pub fn spend(edit db: State, user_id: Str, start: Start, today: Date) {
  payer_id = payer(db, user_id)
  count = used(db, payer_id, start, today)
  if count >= start.per_day {
    fail calls.invalid(
      "You can {start.verb} up to {start.per_day} {start.name}s a day. Try again tomorrow."
    )
  }

  db.tallies.put((payer_id, start.name), Tally { day: today, count: count + 1 })
}
