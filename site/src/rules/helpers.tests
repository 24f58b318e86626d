import ./address { Address, Place }
import ./entry { Entry, Name }
import ./galaxy { Galaxy }
import ./planet { Planet, site_at }
import ./square { Square, sector_depth }
import ./star { Star, star_at, stars_in }

pub fn place_of(address: Str) -> Place { Place.read(address) else panic("it's an address") }

// These two are in the galaxy "quiet".
pub fn star_named(address: Str) -> Star {
  star_at(Galaxy("quiet"), place_of(address).star) else panic("there's a star there")
}

pub fn planet_named(address: Str) -> Planet {
  site_at(Galaxy("quiet"), place_of(address))?.planet else panic("there's a planet there")
}

pub fn entry_at(seed: Str, address: Str, name: Name, ms: Int) -> Entry {
  place = place_of(address)
  orbit = place.orbit else panic("it's a planet's")
  named_at = Moment.checked_from_ms(ms) else panic("it's a moment")
  Entry { seed, star: place.star, orbit, name, note: "", named_at }
}

pub fn three_entries() -> List<Entry> {
  [
    Entry { ..entry_at("quiet", "Nede Lexe 333 c", "Haven", 1_000), note: `"wet", warm \ é🌌` },
    entry_at("amber", "Remo Dibi 51 b", "Kiln", 2_000),
    entry_at("quiet", "Nede Lexe 232 c", "Deep", 3_000),
  ]
}

// Sixteen worlds, which were named a second apart in this order.
pub fn havens_and_rocks() -> List<Entry> {
  var entries: List<Entry> = [
    Entry { ..entry_at("quiet", "Nede Lexe 333 c", "Haven", 1_000), note: "Bring a hat." },
    entry_at("quiet", "Nede Lexe 232 c", "New Haven", 2_000),
    entry_at("quiet", "Nede Lexe 123 e", "Éden", 3_000),
    entry_at("quiet", "Nede Lexe 73 b", "Twin", 4_000),
    entry_at("quiet", "Nede Lexe 73 c", "Twin", 5_000),
    entry_at("amber", "Remo Dibi 51 b", "Haven", 6_000),
  ]
  rocks = ["73 d", "73 e", "73 f", "73 g", "73 h", "17 b", "17 c", "17 d", "17 e", "17 f"]
  for index, rock in rocks {
    entries.push(entry_at("quiet", "Nede Lexe {rock}", "Rock {index + 1}", 7_000 + 1_000 * index))
  }

  entries
}

pub fn brightest(galaxy: Galaxy, column: Int) -> Star {
  star_at(galaxy, Address { column, row: 2048, number: 1 }) else panic("the sector has stars")
}

// All the stars of a star's sector and the eight around it.
pub fn surroundings(galaxy: Galaxy, star: Star) -> List<Star> {
  var stars = List<Star>()
  for column in star.address.column - 1..=star.address.column + 1 {
    for row in star.address.row - 1..=star.address.row + 1 {
      stars += stars_in(galaxy.region(Square { depth: sector_depth, column, row }))
    }
  }

  stars
}

// A slow model, which measures between every pair of stars.
pub fn fewest_jumps(stars: [Star], start: Star, most: Int) -> Map<Address, Int> {
  var found = Map<Address, Int>(), ring: List<Star> = [start]
  for jumps in 0..=most {
    for star in ring { found[star.address] = jumps }
    ring = stars.filter(star => {
      not found.has(star.address)
        and ring.any(near => near.position().light_years_to(star.position()) <= 5.0)
    })
  }

  found
}
