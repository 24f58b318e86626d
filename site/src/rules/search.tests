import ./helpers { address_of, brightest, fewest_jumps, surroundings }

test "the search reaches each star once, by its fewest jumps" {
  galaxy = Galaxy("quiet")
  start = brightest(galaxy, each(2600, 2750, 2900, 3100, 3400, 3700))
  var search = Search(galaxy, start), found = Map<Address, Int>()
  while search.next() is some(stop) and stop.jumps <= 6 {
    expect not found.has(stop.star.address)
    expect (search.route_to(stop)?.jumps() else 0) == stop.jumps
    found[stop.star.address] = stop.jumps
  }

  expect found == fewest_jumps(surroundings(galaxy, start), start, 6)
}

test "a long route joins its two stars by short jumps, and doesn't wander" {
  galaxy = Galaxy("quiet")
  column = each(2045, 2600, 2750)
  (from, to) = (brightest(galaxy, column), brightest(galaxy, column + 6))
  route = plot_route(galaxy, from.address, to.address) else panic("the stars are thick here")
  expect route.start() == from and route.end() == to
  straight = from.position().light_years_to(to.position())
  expect straight <= route.light_years() <= min(1.3 * straight, 5.0 * F64(route.jumps()))
}

test "a course is plotted to every star that's a few jumps away" {
  galaxy = Galaxy(each("quiet", "ember"))
  start = brightest(galaxy, each(2750, 3100, 3300))
  reachable = fewest_jumps(surroundings(galaxy, start), start, 5)
  expect reachable.size > 1
  for address, jumps in reachable {
    if jumps == 0 { continue }
    expect plot_route(galaxy, start.address, address) is some(route) and route.jumps() >= jumps
  }
}

test "a course is plotted up to 250 light years ahead, and no farther" {
  galaxy = Galaxy("quiet")
  from = brightest(galaxy, 2600)
  ahead = surroundings(galaxy, brightest(galaxy, 2608))
    .sorted_by(star => star.position().squared_distance(from.position()))
  beyond = ahead.partition_point(
    star => star.position().squared_distance(from.position()) <= 250_000 * 250_000
  )
  expect plot_route(galaxy, from.address, ahead[beyond - 1].address) is not none
  expect plot_route(galaxy, from.address, ahead[beyond].address) is none
}

test "no route is plotted to the start, across the empty rim, or beyond the navigator's range" {
  galaxy = Galaxy("quiet")
  (from, to) = each((2600, 2600), (3750, 3752), (2600, 2610))
  expect plot_route(galaxy, brightest(galaxy, from).address, brightest(galaxy, to).address) is none
}

test "a chain with a gap in it isn't a route" {
  galaxy = Galaxy("quiet")
  expect Route.through([brightest(galaxy, 2600), brightest(galaxy, 2602)]) is none
}

test "a course is plotted to a near star that can only be reached the long way round" {
  route = plot_route(Galaxy("quiet"), address_of("Wada Saqa 1"), address_of("Vofo Toni 33"))
  expect route is not none
}
