// In octal, the column is 6234 and the row is 1724.
const example = Address { column: 3228, row: 980, number: 37 }

expect example.text() == "Velo Mira 37"
expect Place { star: example, orbit: 1 }.slug() == "velo-mira-37-c"
expect Place.read("  VELOMIRA37c ") == Place { star: example, orbit: 1 }

test "an address reads back, as it's shown and as it's linked" (place: Place) {
  expect Place.read(place.text()) == place
  expect Place.read(place.slug()) == place
}

// Unicode's White_Space characters, and then the hyphens and dashes.
const separators = "\t\n\u{b}\u{c}\r \u{85}\u{a0}\u{1680}\u{2000}\u{2001}\u{2002}\u{2003}\u{2004}"
  + "\u{2005}\u{2006}\u{2007}\u{2008}\u{2009}\u{200a}\u{2028}\u{2029}\u{202f}\u{205f}\u{3000}"
  + "-\u{2010}\u{2011}\u{2012}\u{2013}\u{2014}\u{2015}"

test "an address reads the same with any space or hyphen in it or around it" (place: Place) {
  for gap in separators.chars {
    expect Place.read(" {place.text()} ".replace(" ", "{gap}")) == place
  }
}

test "no other character can stand between an address's words" {
  for code in 0..=0x10ffff {
    gap = Char.of(u32(code)) else continue
    expect (Place.read("Velo{gap}Mira 37") is not none) == separators.contains("{gap}")
  }
}

test "what isn't an address is refused" {
  text = each(
    "",
    "Velo Mira",
    "Velo Mira c",
    "Velo Mira 0",
    "Velo Mira 3 a",
    "Velo Mira 3 cc",
    "Zelo Mira 3",
    "Vélo Mira 3",
    "Velo Mira +3",
    "Velo Mira 99999999999999999999",
  )
  expect Place.read(text) is none
}

test "reading never panics" (text: Text) {
  _ = Place.read(text)
  _ = Place.read("Velo Mira {text}")
}
