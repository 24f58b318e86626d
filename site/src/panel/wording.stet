// How figures are put into words.

pub fn counted(count: Int, noun: Str) -> Text {
  if count == 1 { "1 {noun}" } else { "{count.with_commas()} {noun}s" }
}

expect counted(1, "star") == "1 star" and counted(1_200, "star") == "1,200 stars"
