import ./star { Star }

fn brightest(galaxy: Galaxy, column: Int) -> Star {
  star_at(galaxy, Address { column, row: 2048, number: 1 }) else panic("the sector has stars")
}

test "each rumor can be followed, by its addresses alone, to a world that fits it" {
  galaxy = Galaxy(each("quiet", "amber"))
  ship = brightest(galaxy, each(2048, 2400, 2600))
  rumors = gather_rumors(galaxy, ship.address, [])
  expect rumors.size >= 4 and Set.of(rumors.map(rumor => rumor.wonder)).size == rumors.size
  expect rumors == rumors.sorted_by(rumor => rumor.route.jumps())
  for rumor in rumors {
    var here = ship
    for stop in rumor.route.stars[1..] {
      next = star_at(galaxy, stop.address) else panic("a route has only real stars")
      expect here.position().light_years_to(next.position()) <= 5.0
      here = next
    }

    expect rumor.wonder.fits(here.nature().kind, planets_of(here)[rumor.planet.orbit])
  }
}

test "a world that has been named is no longer a rumor" {
  galaxy = Galaxy("quiet")
  ship = brightest(galaxy, 2600)
  named = gather_rumors(galaxy, ship.address, []).map(rumor => rumor.planet.place)
  later = gather_rumors(galaxy, ship.address, named)
  expect later.size > 0 and later.all(rumor => not named.has(rumor.planet.place))
}

test "every wonder is heard of somewhere" {
  galaxy = Galaxy("quiet")
  var heard = Set<Wonder>()
  for column in 2300..2600 by 15 {
    for rumor in gather_rumors(galaxy, brightest(galaxy, column).address, []) {
      heard.add(rumor.wonder)
    }
  }

  expect Wonder.all.filter(wonder => not heard.has(wonder)) == []
}

test "a ship with no star in reach hears nothing" {
  galaxy = Galaxy("quiet")
  expect gather_rumors(galaxy, brightest(galaxy, 3758).address, []) == []
}
