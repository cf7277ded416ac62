// When a proposal runs out. That's at 9:00 am on its first day, or an hour after it was made if
// that's later, so that a snow day can still be swapped. It never outlasts its first day.
import ../share/dates
import ../share/words
import ./rows { School, Swap }
import ./school_clock
import ./school_clock { SchoolTime }

const closing_hour = 9
const time_to_answer = 1h

// A proposal that has run out is closed, though that's only saved by some later change.
pub fn has_run_out(proposal: Swap, now: SchoolTime) -> Bool {
  first_day = proposal.first_day()
  if now.today != first_day { return now.today > first_day }
  is_fresh = proposal.made_at is some(made_at) and now.moment < made_at + time_to_answer
  now.clock.hour >= closing_hour and not is_fresh
}

// Tells both households when that will be, by the school's clock.
pub fn notice(proposal: Swap, school: School?) -> Text {
  (time, day) = (time_in_words(proposal, school), dates.full(proposal.first_day()))
  "This {words.proposal(proposal.is_single())} runs out at {time} {day}."
}

fn time_in_words(proposal: Swap, school: School?) -> Text {
  if proposal.made_at is some(made_at) {
    SchoolTime { today, clock, .. } = school_clock.time_at(school, made_at + time_to_answer)
    if today > proposal.first_day() { return "midnight at the end of" }
    if today == proposal.first_day() and clock.hour >= closing_hour {
      return "{dates.clock(clock.hour, clock.minute)} on"
    }
  }

  "{dates.clock(closing_hour, 0)} on"
}
