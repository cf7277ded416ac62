// Dates in words, which read the same on the page, in a refusal and in an email.
import time { Date, Hour }

const weekdays: [Str; 7] = ["Mon", "Tue", "Wed", "Thu", "Fri", "Sat", "Sun"]

// Such as "Fri".
pub fn weekday(day: Date) -> Str { weekdays[day.weekday() - 1] }

// Such as "Mar".
pub fn month(day: Date) -> Str { time.month_names[day.month - 1].first_bytes(3) }

// Such as "Mar 5".
pub fn month_and_day(day: Date) -> Text { "{month(day)} {day.day}" }

// Such as "Fri, Mar 5".
pub fn short(day: Date) -> Text { "{weekday(day)}, {month_and_day(day)}" }

// Such as "Fri, Mar 5, 2027". A closure can be over a year away, so use this wherever someone
// hears of a day or commits to it.
pub fn full(day: Date) -> Text { "{short(day)}, {day.year}" }

// Such as "9:05 am".
pub fn clock(hour: Hour, minute: Int) -> Text {
  "{(hour + 11) % 12 + 1}:{minute.zero_pad(2)} {if hour < 12 { "am" } else { "pm" }}"
}

pub fn is_weekend(day: Date) -> Bool { day.weekday() >= 6 }

// Returns a date that's written in the source, as a test's are.
pub fn on(text: Literal) -> Date { Date.parse(text) else panic("that isn't a date") }

expect short(on("2027-03-01")) == "Mon, Mar 1" and short(on("2027-12-26")) == "Sun, Dec 26"
expect is_weekend(on("2027-03-06")) and not is_weekend(on("2027-03-05"))
expect clock(0, 5) == "12:05 am" and clock(12, 0) == "12:00 pm" and clock(23, 59) == "11:59 pm"
