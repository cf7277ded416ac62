// Counts in words, for the page and the server alike.

pub fn children(count: Int) -> Text { count.with_noun("child", "children") }
