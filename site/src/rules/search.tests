import ./address { Address }
import ./helpers { brightest, fewest_jumps, surroundings }

test "the search reaches each star once, by its fewest jumps" {
  galaxy = Galaxy("quiet")
  start = brightest(galaxy, each(2600, 2750, 2900, 3100, 3400, 3700))
  var search = Search(galaxy, start), found = Map<Address, Int>()
  while search.next() is some(stop) and stop.jumps <= 6 {
    expect not found.has(stop.star.address)
    expect (search.route_to(stop)?.jumps() else 0) == stop.jumps
    found[stop.star.address] = stop.jumps
  }

  expect found == fewest_jumps(surroundings(galaxy, start), start, 6)
}

test "a chain with a gap in it isn't a route" {
  galaxy = Galaxy("quiet")
  expect Route.through([brightest(galaxy, 2600), brightest(galaxy, 2602)]) is none
}
