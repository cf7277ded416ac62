// When a proposal runs out. That's at 9:00 am on its first day, or an hour after it was made if
// that's later, so that a snow day can still be swapped. It never outlasts its first day.
import ./rows { Swap }
import ./state { SchoolTime }

const closing_hour = 9
const time_to_answer = 1h

// A proposal that has run out is closed, though that's only saved by some later change.
pub fn has_run_out(proposal: Swap, now: SchoolTime) -> Bool {
  first_day = proposal.first_day()
  if now.today != first_day { return now.today > first_day }
  is_fresh = proposal.made_at is some(made_at) and now.moment < made_at + time_to_answer
  now.clock.hour >= closing_hour and not is_fresh
}
