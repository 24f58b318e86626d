// A star's planets. Dice choose each one's distance and size, and its climate follows from those.
import ./address { Orbit, Place }
import ./climate {
  Climate, Distance, Luminosity, Radius, Surface, WorldKind, climate_of, smallest_giant,
}
import ./dice { Dice, mix }
import ./galaxy { Galaxy }
import ./rounding { rounded }
import ./star { Nature, Star, star_at }

pub data Planet {
  place: Place,
  orbit: Orbit,
  // The key decides the things that are only painted, such as coastlines.
  key: u32,
  distance: Distance,
  radius: Radius,
  year_days: F64,
  // A locked planet always turns the same face to its star.
  is_locked: Bool,
  has_rings: Bool,
  moons: Int,
  climate: Climate,
}

// From the innermost outward. A star may have none.
pub fn planets_of(star: Star) -> List<Planet> {
  claim every orbit, planet in result {
    planet.orbit == orbit and planet.place == Place { star: star.address, orbit: planet.orbit }
  }

  // A planet's climate follows from its star's light, its distance and its size, and nothing else.
  claim every planet in result {
    planet.climate == climate_of(luminosity_of(star.nature()), planet.distance, planet.radius)
  }

  var dice = Dice(mix(star.key(), 8)), planets = List<Planet>()
  nature = star.nature()
  count = if dice.one_in(14) { 0 } else { dice.whole(1, 4) + dice.whole(0, 4) }

  // A brighter star's planets form farther out. This is in the Earth's distances from the Sun.
  closeness = dice.between(0.16, 0.8)
  var distance = 0.004 + nature.luminosity.sqrt() * closeness * closeness
  for orbit in 0..count {
    planets.push(form_planet(star, nature, orbit, distance))
    distance *= dice.between(1.5, 2.5)
  }

  planets
}

// What an address leads to. `planet` is none if the address names no planet that the star has.
pub data Site { star: Star, planets: List<Planet>, planet: Planet? }

// It's none if the galaxy has no such star.
pub fn site_at(galaxy: Galaxy, place: Place) -> Site? {
  star = try star_at(galaxy, place.star)
  planets = planets_of(star)
  planet = if place.orbit is some(orbit) { planets.get(orbit) } else { none }
  Site { star, planets, planet }
}

pub fn Planet.kind(self) -> WorldKind { @climate.kind(@radius) }

// How many times as wide as the Earth it is, as its card shows that and a wish judges it.
pub fn Planet.shown_size(self) -> Text { rounded(F64(@radius) / 100.0) }

// A giant counts as having no ice, sea or land.
pub fn Planet.ground(self) -> Surface {
  @climate.surface else Surface { pressure: 0, ice: 0, sea: 0, land: 0 }
}

fn form_planet(star: Star, nature: Nature, orbit: Orbit, earth_distances: F64) -> Planet {
  var dice = Dice(mix(star.key(), u32(orbit)))
  distance = (earth_distances * 1_000.0).to_int_clamped(1, 50_000_000)
  radius = roll_radius(edit dice, is_cold: earth_distances > 2.5 * nature.luminosity.sqrt())
  is_giant = radius >= smallest_giant
  year_days = 365.25 * (earth_distances * earth_distances * earth_distances / nature.mass).sqrt()

  // The same tides that lock a planet strip it of its moons.
  is_locked = year_days < 20.0
  most_moons = if is_locked { 0 } else if is_giant { radius / 20 } else { radius / 50 }
  Planet {
    place: Place { star: star.address, orbit },
    orbit,
    key: dice.roll(),
    distance,
    radius,
    year_days,
    is_locked,
    has_rings: dice.one_in(if is_giant and not is_locked { 3 } else { 30 }),
    moons: min(dice.whole(0, most_moons), dice.whole(0, most_moons)),
    climate: climate_of(luminosity_of(nature), distance, radius),
  }
}

fn luminosity_of(nature: Nature) -> Luminosity {
  (nature.luminosity * 10_000.0).to_int_clamped(1, 2_000_000_000)
}

// Most giants grow where it's cold enough to gather ice.
fn roll_radius(edit dice: Dice, is_cold: Bool) -> Radius {
  if dice.one_in(if is_cold { 2 } else { 10 }) {
    return if dice.one_in(2) { dice.whole(smallest_giant, 599) } else { dice.whole(600, 1_400) }
  }

  min(dice.whole(20, 200), dice.whole(20, 200))
}
