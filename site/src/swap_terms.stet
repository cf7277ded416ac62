// What a swap's card, its buttons and its dialog all need to say about it.
import time { Date }
import ../../share/dates
import ../../src/own_swaps { OwnSwap }

pub fn is_single(swap: OwnSwap) -> Bool { swap.they_host is none or swap.we_host is none }

pub fn first_day(swap: OwnSwap) -> Date {
  [swap.they_host, swap.we_host].filter_map(leg => leg?.day).min() else panic("it has a day")
}

// Tells this swap's buttons from those of another with the same household.
pub fn label(swap: OwnSwap) -> Text {
  days = [swap.they_host, swap.we_host].filter_map(leg => leg?.day)
  "{swap.partner}, {days.map(dates.month_and_day).join(" for ")}"
}

// What's agreed or canceled all at once.
pub fn its_days(swap: OwnSwap) -> Text {
  if is_single(swap) { "the day" } else { "both days" }
}

pub fn its_days_are(swap: OwnSwap) -> Text {
  if is_single(swap) { "The day is" } else { "Both days are" }
}
