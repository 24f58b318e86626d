// A number that isn't negative, with enough decimals to show at least two of its digits.
pub fn rounded(number: F64) -> Text {
  if number >= 9.95 or number == 0.0 { return number.round().to_int_clamped().with_commas() }
  number.to_fixed(1 - number.log10().floor().to_int_clamped(-6, 0))
}

expect [0.0, 0.00512, 0.647, 3.0, 1_234.5].map(rounded) == ["0", "0.0051", "0.65", "3.0", "1,235"]
