import ./rumor { gather_rumors }

test "in any galaxy, the ship starts with rumors to chase" {
  galaxy = Galaxy("galaxy {each(0..60)}")
  expect gather_rumors(galaxy, home_star(galaxy).address, []).size >= 3
}

test "the ship flies a route a jump at a time, and can't skip ahead or jump from elsewhere" {
  galaxy = Galaxy("quiet")
  rumor = gather_rumors(galaxy, home_star(galaxy).address, []).last() else panic("home has rumors")
  stars = rumor.route.stars
  var voyage = Voyage(stars[0].address)
  expect not voyage.jump(stars[0], stars[2]) and not voyage.jump(stars[1], stars[2])
  for stop in 1..stars.size { expect voyage.jump(stars[stop - 1], stars[stop]) }
  expect voyage.ship == rumor.planet.place.star and voyage.jumps == stars.size - 1
  expect voyage.light_years == rumor.route.light_years()
}

fn neighbors_of(galaxy: Galaxy, address: Address) -> List<Address> {
  from = star_at(galaxy, address) else panic("there's a star there")
  stars_in(galaxy.region(address.sector()))
    .filter(star => can_jump(from, star))
    .map(star => star.address)
}

test "a jump that's short only in another galaxy is refused" {
  (quiet, amber) = (Galaxy("quiet"), Galaxy("amber"))
  home = home_star(quiet).address
  far = Address { ..home, number: 24 }
  var fleet = Fleet()
  expect neighbors_of(amber, home).has(far) and not fleet.jump(quiet, home, far)
  expect not fleet.jump(quiet, home, Address { ..home, number: 99_999 })
  expect fleet.jump(quiet, home, neighbors_of(quiet, home)[0])
}

test "each galaxy's ship moves and retires by itself, and its voyage survives being saved" {
  (quiet, amber) = (Galaxy("quiet"), Galaxy("amber"))
  var fleet = Fleet()
  for galaxy in [quiet, amber, quiet] {
    here = fleet.voyage_in(galaxy).ship
    expect fleet.jump(galaxy, here, neighbors_of(galaxy, here)[0])
  }

  expect fleet.voyage_in(quiet).jumps == 2 and fleet.voyage_in(amber).jumps == 1
  for voyage in [fleet.voyage_in(quiet), fleet.voyage_in(amber)] {
    expect json.decode<Voyage>(json.encode(voyage)) == voyage
  }

  fleet.begin_voyage(quiet, home_star(quiet))
  expect fleet.voyage_in(quiet).jumps == 0 and fleet.voyage_in(amber).jumps == 1
}

test "a jump that wasn't saved stands until something else is saved for that ship" {
  galaxy = Galaxy("quiet")
  home = home_star(galaxy).address
  near = neighbors_of(galaxy, home)
  var fleet = Fleet()
  fleet.take_in("quiet", Voyage(home))
  expect fleet.jump(galaxy, home, near[0])
  fleet.take_in("quiet", Voyage(home))
  expect fleet.voyage_in(galaxy).ship == near[0]
  fleet.take_in("quiet", Voyage(near[1]))
  expect fleet.voyage_in(galaxy) == Voyage(near[1])
}
