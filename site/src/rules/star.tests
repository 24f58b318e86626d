const inner = Address { column: 2300, row: 2100, number: 1 }

test "a sector's stars lie inside it, brightest first" {
  sector = Galaxy(each("quiet", "amber")).region(inner.sector())
  stars = stars_in(sector)
  expect stars.size > 100 and stars.all(star => sector.square.has(star.position()))
  for index in 1..stars.size {
    expect stars[index - 1].nature().luminosity >= stars[index].nature().luminosity
  }
}

test "an address leads to the same star, whatever was visited first" (visits: [Address; 3]) {
  galaxy = Galaxy("quiet")
  first = star_at(galaxy, inner)
  for address in visits { _ = star_at(galaxy, address) }
  expect first is not none and star_at(galaxy, inner) == first
}

test "a sector's last star has an address, and the next number has none" {
  galaxy = Galaxy("quiet")
  count = galaxy.region(inner.sector()).star_count
  expect star_at(galaxy, Address { ..inner, number: count }) is not none
  expect star_at(galaxy, Address { ..inner, number: count + 1 }) is none
}

test "the core has every kind of star, and red dwarfs are the commonest" {
  stars = stars_in(Galaxy("quiet").region(Address { column: 2048, row: 2048, number: 1 }.sector()))
  counts = StarKind.all.map(kind => stars.count(star => star.nature().kind == kind))
  expect counts.all(count => count > 0) and counts.max() == counts[Int(StarKind.red_dwarf)]
}

expect star_at(Galaxy("quiet"), inner) != star_at(Galaxy("amber"), inner)
