// Counts in words, for the page and the server alike.

pub fn children(count: Int) -> Text { count.with_noun("child", "children") }

pub fn places(count: Int) -> Text { count.with_noun("place", "places") }
