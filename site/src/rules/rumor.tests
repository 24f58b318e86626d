import ./helpers { brightest, fewest_jumps, surroundings }
import ./star { star_at }

test "each rumor can be followed, by its addresses alone, to a world that fits it" {
  galaxy = Galaxy(each("quiet", "amber"))
  ship = brightest(galaxy, each(2048, 2400, 2600))
  rumors = gather_rumors(galaxy, ship.address, [])
  expect rumors.size >= 4 and Set.of(rumors.map(rumor => rumor.wonder)).size == rumors.size
  expect rumors == rumors.sorted_by(rumor => rumor.route.jumps())
  for rumor in rumors {
    var here = ship
    for stop in rumor.route.stars[1..] {
      next = star_at(galaxy, stop.address) else panic("a route has only real stars")
      expect here.position().light_years_to(next.position()) <= 5.0
      here = next
    }

    expect rumor.wonder.fits(here.nature().kind, planets_of(here)[rumor.planet.orbit])
  }
}

// Each wonder's fewest jumps from the ship, by looking at every planet that's `within` reach.
fn nearest_wonders(galaxy: Galaxy, within: Map<Address, Int>, named: [Place]) -> Map<Wonder, Int> {
  var nearest = Map<Wonder, Int>()
  for address, jumps in within {
    sun = star_at(galaxy, address) else panic("the model lists only stars")
    for planet in planets_of(sun) {
      if jumps == 0 or named.has(planet.place) { continue }
      for wonder in Wonder.all.filter(kind => kind.fits(sun.nature().kind, planet)) {
        nearest[wonder] = min(jumps, nearest.get(wonder) else jumps)
      }
    }
  }

  nearest
}

test "the desk offers the nearest world of each kind, as one after another is named" {
  galaxy = Galaxy(each("quiet", "ember"))
  ship = brightest(galaxy, each(2600, 2750, 2900, 3100))
  var within = fewest_jumps(surroundings(galaxy, ship), ship, 6), named = List<Place>()

  // The desk asks only some of the systems that tie with its last, so those are left out.
  horizon = within.values().sorted().get(400) else 7
  within.retain((_, jumps) => jumps < horizon)
  for _ in 0..4 {
    rumors =
      gather_rumors(galaxy, ship.address, named).filter(rumor => rumor.route.jumps() < horizon)
    expect Map.of(rumors, rumor => (rumor.wonder, rumor.route.jumps()))
      == nearest_wonders(galaxy, within, named)
    named += rumors.map(rumor => rumor.planet.place)
  }

  expect named.size > 0
}

test "a world that has been named is no longer a rumor" {
  galaxy = Galaxy("quiet")
  ship = brightest(galaxy, 2600)
  named = gather_rumors(galaxy, ship.address, []).map(rumor => rumor.planet.place)
  later = gather_rumors(galaxy, ship.address, named)
  expect later.size > 0 and later.all(rumor => not named.has(rumor.planet.place))
}

test "every wonder is heard of somewhere" {
  galaxy = Galaxy("quiet")
  var heard = Set<Wonder>()
  for column in 2300..2600 by 15 {
    for rumor in gather_rumors(galaxy, brightest(galaxy, column).address, []) {
      heard.add(rumor.wonder)
    }
  }

  expect Wonder.all.filter(wonder => not heard.has(wonder)) == []
}

test "a ship with no star in reach hears nothing" {
  galaxy = Galaxy("quiet")
  expect gather_rumors(galaxy, brightest(galaxy, 3758).address, []) == []
}
