import ./square { sector_depth }

fn stars_near(galaxy: Galaxy, x: Int, y: Int) -> Int {
  square = Square.around(Point { x: x * 1_000, y: y * 1_000 }, 8) else panic("it's in the galaxy")
  galaxy.region(square).star_count
}

test "the 4,096 regions six levels down hold exactly a billion stars" {
  galaxy = Galaxy(each("quiet", "", "🌌"))
  var total = 0
  for column in 0..64 {
    for row in 0..64 {
      total += galaxy.region(Square { depth: 6, column, row }).star_count
    }
  }

  expect total == 1_000_000_000
}

test "the galaxy's brightest star is passed all the way down to a sector" {
  galaxy = Galaxy("seed {each(0..20)}")
  beacon = galaxy.whole().beacon
  sector = Square.around(beacon.position, sector_depth) else panic("it's in the galaxy")
  expect galaxy.region(sector).beacon == beacon and galaxy.region(sector).star_count >= 1
}

test "the counts follow the galaxy's shape" {
  galaxy = Galaxy(each("quiet", "amber"))
  expect stars_near(galaxy, 0, 0) > 4 * stars_near(galaxy, 25_000, 0)
  expect stars_near(galaxy, 25_000, 0) > 4 * stars_near(galaxy, 0, -57_000) > 0
  expect stars_near(galaxy, 60_000, 60_000) == 0
}
