import ./rumor { gather_rumors }

test "in any galaxy, the ship starts with rumors to chase" {
  galaxy = Galaxy("galaxy {each(0..60)}")
  expect gather_rumors(galaxy, home_star(galaxy), []).size >= 3
}

test "the ship flies a route a jump at a time, and can't skip ahead or jump from elsewhere" {
  galaxy = Galaxy("quiet")
  rumor = gather_rumors(galaxy, home_star(galaxy), []).last() else panic("home has rumors")
  stars = rumor.route.stars
  var voyage = Voyage(stars[0].address)
  expect not voyage.jump(stars[0], stars[2]) and not voyage.jump(stars[1], stars[2])
  for stop in 1..stars.size { expect voyage.jump(stars[stop - 1], stars[stop]) }
  expect voyage.ship == rumor.planet.place.star and voyage.jumps == stars.size - 1
  expect voyage.light_years == rumor.route.light_years()
}
