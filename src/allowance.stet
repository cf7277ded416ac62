// Limits how often someone can start something. Each start emails other people, and can be undone
// and made again. All of a parent's other emails follow from one, so they're limited too.
import time { Date }
import ./state { State }

// A start's name is saved, as part of its tally's key.
pub table Start | per_day: Size {
  household | 5
  invitation | 10
  proposal | 100
}

// A household's adults share its allowance, or it could get more by inviting them.
pub fn payer(db: State, user_id: Str) -> Text { db.household_of(user_id) else user_id }

pub fn used(db: State, payer_id: Str, start: Start, today: Date) -> Size {
  if db.tallies.get((payer_id, start.name)) is some(tally) and tally.day == today { tally.count } else { 0 }
}
