// Counts in words, for the page and the server alike.

pub fn children(count: Int) -> Text { count.with_noun("child", "children") }

pub fn places(count: Int) -> Text { count.with_noun("place", "places") }

pub fn proposal(is_single: Bool) -> Text {
  if is_single { "request" } else { "proposal" }
}

pub fn swap(is_single: Bool) -> Text {
  if is_single { "single day" } else { "swap" }
}

pub fn days(count: Int) -> Text { count.with_noun("day", "days") }
