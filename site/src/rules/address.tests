// In octal, the column is 6234 and the row is 1724.
const example = Address { column: 3228, row: 980, number: 37 }

expect example.text() == "Velo Mira 37"
expect Place { star: example, orbit: 1 }.slug() == "velo-mira-37-c"
expect Place.read("  VELOMIRA37c ") == Place { star: example, orbit: 1 }

test "an address reads back, as it's shown and as it's linked" (place: Place) {
  expect Place.read(place.text()) == place
  expect Place.read(place.slug()) == place
}

test "what isn't an address is refused" {
  text = each(
    "",
    "Velo Mira",
    "Velo Mira c",
    "Velo Mira 0",
    "Velo Mira 3 a",
    "Velo Mira 3 cc",
    "Zelo Mira 3",
    "Vélo Mira 3",
    "Velo Mira +3",
    "Velo Mira 99999999999999999999",
  )
  expect Place.read(text) is none
}

test "reading never panics" (text: Text) {
  _ = Place.read(text)
  _ = Place.read("Velo Mira {text}")
}
