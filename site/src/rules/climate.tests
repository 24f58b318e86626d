const sun = 10_000

fn kind_at(distance: Distance, radius: Radius) -> WorldKind {
  climate_of(sun, distance, radius).kind(radius)
}

test "the Earth is mild, with wide seas and small ice caps" {
  surface = Surface { pressure: 101, ice: 8, sea: 62, land: 30 }
  expect climate_of(sun, 1_000, 100)
    == Climate { starlight: 1_000, kelvin: 288, cloud: 51, surface }
}

test "the Sun's other worlds come out as they should" {
  expect kind_at(387, 38) == :rock            // Mercury
  expect kind_at(723, 95) == :greenhouse      // Venus
  expect kind_at(5_200, 1_100) == :gas_giant  // Jupiter
  expect kind_at(5_200, 25) == :frozen        // Europa
  expect kind_at(30_000, 390) == :ice_giant   // Neptune
}

test "the Earth would freeze where Mars is, and melt beside the Sun" {
  expect kind_at(1_524, 100) == :frozen and kind_at(40, 100) == :lava
}

test "four times the light at twice the distance makes the same climate" (radius: Radius) {
  distance = each(100, 900, 1_200, 7_000)
  expect climate_of(4 * sun, 2 * distance, radius) == climate_of(sun, distance, radius)
}

test "a planet that's moved farther out never loses ice" (radius: Radius) {
  var ice = 0, distance = 100
  while distance < 50_000 {
    farther = climate_of(sun, distance, radius).surface?.ice else 0
    expect farther >= ice
    ice = farther
    distance += distance / 10
  }
}

test "the Celsius scale begins at 273 K" {
  earth = climate_of(10_000, 1_000, 100)
  expect [288, 30].map(kelvin => Climate { ..earth, kelvin }.celsius()) == [15, -243]
}
