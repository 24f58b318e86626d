import ./address { Address }
import ./galaxy { Galaxy }
import ./star { star_at, stars_in }

const example = Address { column: 2300, row: 2100, number: 90 }

test "planets are lettered outward, and the outer ones are dimmer and slower" {
  for star in stars_in(Galaxy("quiet").region(example.sector())) {
    planets = planets_of(star)
    for orbit, planet in planets {
      expect planet.place == Place { star: star.address, orbit }
      inner = planets.get(orbit - 1) else continue
      expect inner.distance < planet.distance and inner.year_days < planet.year_days
      expect inner.climate.starlight >= planet.climate.starlight
    }
  }
}

test "a planet's starlight is its own star's, spread over its distance" {
  for star in stars_in(Galaxy("quiet").region(example.sector())) {
    for planet in planets_of(star) {
      expected = star.nature().luminosity * 1e9 / F64(planet.distance * planet.distance)

      // A luminosity is rounded down to a ten-thousandth, which is a sixth of the faintest star's.
      expect expected * 0.83 - 1.0 <= F64(planet.climate.starlight) <= expected
    }
  }
}

// If this fails, every address that anyone has saved or shared now leads somewhere else.
test "a known address still leads to the system that it always has" {
  star = star_at(Galaxy("quiet"), example) else panic("the sector has hundreds of stars")
  expect (star.position().x, star.position().y, star.nature().kind)
    == (8_083_875, 1_689_901, :yellow_sun)
  expect planets_of(star).map(planet => (planet.distance, planet.radius, planet.kind())) == [
    (316, 79, :greenhouse), (660, 1232, :gas_giant), (1409, 36, :rock), (2504, 74, :frozen),
    (3864, 54, :frozen),
  ]
}
