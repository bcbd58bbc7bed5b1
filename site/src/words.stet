// How the page words its numbers and its news.

pub fn number(n: Int) -> Text {
  if n < 0 { "−{-n}" } else { "{n}" }
}
