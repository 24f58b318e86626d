import ../rules/galaxy { Galaxy }
import ../rules/address { Address }
import ../rules/climate { Climate, Percent }
import ../rules/helpers { planet_named }
import ../rules/planet { planets_of }
import ../rules/star { stars_in }
import ../rules/wonder { Wonder }

fn red_at(map: Bitmap, column: Int, row: Int) -> u8 { map.bytes[4 * (row * map.width + column)] }

test "an eyeball world has dark water under its sun, and white ice behind" {
  core = Galaxy("quiet").region(Address { column: 2048, row: 2048, number: 1 }.sector())
  eyeball = stars_in(core)
      .flat_map(star => planets_of(star))
      .first_where(planet => Wonder.eyeball.fits(:red_dwarf, planet))
    else panic("the core has one")
  map = paint_surface(eyeball, 20)

  // A cloud may be over any one pixel.
  expect [28, 29, 30, 31, 32].any(column => red_at(map, column, 10) < 60)
  expect [58, 59, 0, 1, 2].all(column => red_at(map, column, 10) > 140)
}

// The percentage of a planet's picture that would look different if it had this much cloud.
fn changed_by(planet: Planet, cloud: Percent) -> Int {
  other = Planet { ..planet, climate: Climate { ..planet.climate, cloud } }
  (before, after) = (paint_surface(planet, 30), paint_surface(other, 30))
  var changed = 0
  for start in 0..before.bytes.size by 4 {
    gaps =
      [0, 1, 2].map(part => (Int(before.bytes[start + part]) - after.bytes[start + part]).abs())
    if gaps.any(gap => gap > 4) { changed += 1 }
  }

  100 * changed / (before.bytes.size / 4)
}

test "a greenhouse world that's half under cloud isn't painted as overcast" {
  planet = planet_named("Nede Lexe 101 b")
  expect planet.climate.cloud == 52 and 43 <= changed_by(planet, 100) <= 53
}

test "every kind of world with a ground is painted with its stated cloud, to within five points" {
  set_time_limit(2m)
  core = Galaxy("quiet").region(Address { column: 2048, row: 2048, number: 1 }.sector())

  // Cloud can't be told from snow, so worlds with ice are left to the terrain's test.
  worlds = stars_in(core)
    .flat_map(star => planets_of(star))
    .filter(planet => planet.climate.surface?.ice == 0)
  samples = Map.of(worlds, planet => ((planet.kind(), planet.climate.cloud / 5), planet))
  expect Set.of(samples.values().map(planet => planet.kind())).size == 6
  for _, planet in samples {
    // With no cloud, a greenhouse world would be of another kind.
    painted = if planet.kind() == :greenhouse {
      100 - changed_by(planet, 100)
    } else {
      changed_by(planet, 0)
    }

    expect (painted - planet.climate.cloud).abs() <= 5
  }
}
