// How figures are put into words.
import ../rules/rounding { rounded }
import ../rules/route { Route }

pub fn counted(count: Int, noun: Str) -> Text {
  if count == 1 { "1 {noun}" } else { "{count.with_commas()} {noun}s" }
}

pub fn temperature(celsius: Int) -> Text { "{celsius.with_commas()} °C".replace("-", "−") }

pub fn length_of_time(days: F64) -> Text {
  if days < 2.0 { return "{rounded(days * 24.0)} hours" }
  if days < 730.0 { "{rounded(days)} days" } else { "{rounded(days / 365.25)} years" }
}

pub fn trip(route: Route) -> Text {
  "{counted(route.jumps(), "jump")}, {rounded(route.light_years())} light years"
}

expect counted(1, "star") == "1 star" and counted(1_200, "star") == "1,200 stars"
expect temperature(15) == "15 °C" and temperature(-243) == "−243 °C"
expect [0.5, 88.0, 4_383.0].map(length_of_time) == ["12 hours", "88 days", "12 years"]
