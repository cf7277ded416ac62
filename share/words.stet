// Counts and balances in words, for the page and the server alike.
import time { Date }
import ./dates

pub fn children(count: Int) -> Text { count.with_noun("child", "children") }

pub fn places(count: Int) -> Text { count.with_noun("place", "places") }

pub fn proposal(is_single: Bool) -> Text {
  if is_single { "request" } else { "proposal" }
}

pub fn swap(is_single: Bool) -> Text {
  if is_single { "single day" } else { "swap" }
}

pub fn days(count: Int) -> Text { count.with_noun("day", "days") }

pub fn given(days_given: [Date]) -> Text {
  match days_given {
    [] => "No day counts as given."
    [day] => "{dates.short(day)} counts as given."
    else => "Both days count as given."
  }
}

// `owed` is how many days that household owes us, and is negative if we owe it.
pub fn balance(name: Str, owed: Int) -> Text {
  if owed == 0 { return "Neither of you owes the other a day" }
  if owed > 0 { "{name} owes you {days(owed)}" } else { "You owe {name} {days(-owed)}" }
}

pub fn future_balance(name: Str, owed: Int) -> Text {
  if owed == 0 { return "Neither of you will owe the other a day" }
  if owed > 0 { "{name} will owe you {days(owed)}" } else { "You'll owe {name} {days(-owed)}" }
}

// An organizer isn't shown any two households' balance, so is only told the rule.
pub const calling_off_counts = "A day that has been given with none in return will be owed. Today counts as given if you're in the guest household, or have been and aren't now in the host's."

pub const limit_of_two = "Counting the single days that are booked for your children, you already owe two days or more. Until that comes down, you can only ask a household for a day that it owes you, or for one that already counts as given."
