// Fingerprints of the galaxies as they were first published. If one changes, addresses that people
// have saved or shared now lead somewhere else. So undo the change, and don't update the number.
import crc { crc32 }
import ./address { Address, Place }
import ./climate { Climate, Radius, climate_of }
import ./galaxy { Galaxy, Light, Region }
import ./planet { planets_of }
import ./square { Point, Square, sector_depth }
import ./star { Nature, nature_of, star_at }

type Fingerprint { sum: u32 = 0 }

fn Fingerprint.text(self) -> Text { @sum.hex(8) }

fn Fingerprint.add(edit self, words: Str) { @sum = crc32(@sum, "{words};") }

fn Fingerprint.add_nature(edit self, nature: Nature) {
  @add("{nature.kind.name} {nature.mass.bits()} {nature.luminosity.bits()} {nature.kelvin.bits()}")
}

fn Fingerprint.add_climate(edit self, weather: Climate, radius: Radius) {
  @add("{weather.kind(radius).name} {weather.starlight} {weather.kelvin} {weather.cloud}")
  if weather.surface is some(ground) {
    @add("{ground.pressure} {ground.ice} {ground.sea} {ground.land}")
  }
}

// All that an address leads to, down to the last bit of each figure.
fn Fingerprint.add_system(edit self, galaxy: Galaxy, address: Address) {
  star = star_at(galaxy, address) else return @add("nothing")
  @add("{star.name()} {star.position().x} {star.position().y} {star.key()}")
  @add_nature(star.nature())
  for planet in planets_of(star) {
    @add("{planet.place.slug()} {planet.key} {planet.distance} {planet.radius}")
    @add("{planet.year_days.bits()} {planet.is_locked} {planet.has_rings} {planet.moons}")
    @add_climate(planet.climate, planet.radius)
  }
}

// A sector's first two stars, its middle one, its last, and the empty address after that.
fn Fingerprint.add_sample(edit self, galaxy: Galaxy, sector: Square) {
  count = galaxy.region(sector).star_count
  for number in [1, 2, count / 2 + 1, max(count, 1), count + 1] {
    @add_system(galaxy, Address { column: sector.column, row: sector.row, number })
  }
}

fn sector_around(point: Point) -> Square {
  Square.around(point, sector_depth) else panic("it's in the galaxy")
}

// Samples two sectors in each of 256 regions: the middle one, and the one with the brightest star,
// since sectors that were picked blindly would never have the rarest stars.
fn fingerprint_of_galaxy(seed: Str) -> Text {
  galaxy = Galaxy(seed)
  var print = Fingerprint {}
  for column in 0..16 {
    for row in 0..16 {
      region = galaxy.region(Square { depth: 4, column, row })
      print.add("{region.star_count}")
      print.add_sample(galaxy, sector_around(region.square.center()))
      print.add_sample(galaxy, sector_around(region.beacon.position))
    }
  }

  print.text()
}

test fingerprint_of_galaxy {
  // Two arms
  "quiet"     => "38a8d676"
  "Quiet"     => "cac4dbae"
  "7"         => "db4aa441"
  "café"      => "037780a6"
  "two words" => "900d00af"
  "willow"    => "8c604c53"

  // Three arms
  "amber"     => "b1c8f328"
  "salt"      => "d42eaf40"
  "🌌"        => "fc322ee6"

  // Four arms
  "ember"     => "3a39573c"
  "fable"     => "d9f6f492"
  "a seed that runs on for a good deal longer than most" => "fb578df6"
}

test "every system of a crowded sector is as it was" {
  galaxy = Galaxy("quiet")
  first = Address { column: 2048, row: 2048, number: 1 }
  var print = Fingerprint {}
  for number in 1..=galaxy.region(first.sector()).star_count {
    print.add_system(galaxy, Address { ..first, number })
  }

  expect print.text() == "328c98a9"
}

test "a star of any brightness is as it was" {
  var print = Fingerprint {}, rarity = 1.0
  for step in 0..23_000 {
    print.add_nature(nature_of(Light { position: Point { x: step, y: -step }, rarity }))
    rarity *= 1.001
  }

  expect rarity > 4e9 and print.text() == "a9c87d3f"
}

test "the climate of a planet of any size, in any light, is as it was" {
  var print = Fingerprint {}
  for radius in 20..=620 {
    var distance = 5
    while distance < 100_000 {
      print.add_climate(climate_of(10_000, distance, radius), radius)
      distance += 1 + distance / 100
    }
  }

  expect print.text() == "27c17ad0"
}

test "every syllable of a sector's name is as it was" {
  var print = Fingerprint {}
  for column in 0..4096 {
    // In octal, these rows are 0000, 1111 and so on.
    for row in 0..4096 by 585 { print.add(Address { column, row, number: 1 }.text()) }
  }

  expect print.text() == "552cf497"
}
