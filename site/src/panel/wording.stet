// How figures are put into words.
import ../rules/route { Route }

pub fn counted(count: Int, noun: Str) -> Text {
  if count == 1 { "1 {noun}" } else { "{count.with_commas()} {noun}s" }
}

// A number that isn't negative, with enough decimals to show at least two of its digits.
pub fn rounded(number: F64) -> Text {
  if number >= 9.95 or number == 0.0 { return number.round().to_int_clamped().with_commas() }
  number.to_fixed(1 - number.log10().floor().to_int_clamped(-6, 0))
}

pub fn celsius(kelvin: Int) -> Text { "{(kelvin - 273).with_commas()} °C".replace("-", "−") }

pub fn length_of_time(days: F64) -> Text {
  if days < 2.0 { return "{rounded(days * 24.0)} hours" }
  if days < 730.0 { "{rounded(days)} days" } else { "{rounded(days / 365.25)} years" }
}

pub fn trip(route: Route) -> Text {
  "{counted(route.jumps(), "jump")}, {rounded(route.light_years())} light years"
}

expect counted(1, "star") == "1 star" and counted(1_200, "star") == "1,200 stars"
expect [0.0, 0.00512, 0.647, 3.0, 1_234.5].map(rounded) == ["0", "0.0051", "0.65", "3.0", "1,235"]
expect celsius(288) == "15 °C" and celsius(30) == "−243 °C"
expect [0.5, 88.0, 4_383.0].map(length_of_time) == ["12 hours", "88 days", "12 years"]
