import unicode

const first_seed = "quiet"

pub fn read_seed(typed: Str) -> Text {
  if unicode.trim(typed) == "" { first_seed } else { unicode.trim(typed) }
}

// A link's seed has to go on meaning the same galaxy.
test read_seed {
  ""             => "quiet"
  " \u{a0}"      => "quiet"
  "Quiet"        => "Quiet"
  " two  words " => "two  words"
  "café"         => "café"
}
