import ./helpers { brightest, fewest_jumps, place_of, surroundings }
import ./rumor { nearest_routes }

test "a long route joins its two stars by short jumps, and doesn't wander" {
  galaxy = Galaxy("quiet")
  column = each(2045, 2600, 2750)
  (from, to) = (brightest(galaxy, column), brightest(galaxy, column + 6))
  route =
    plot_course(galaxy, from.address, to.address).route() else panic("the stars are thick here")
  expect route.start() == from and route.end() == to
  straight = from.position().light_years_to(to.position())
  expect straight <= route.light_years() <= min(1.3 * straight, 5.0 * F64(route.jumps()))
}

test "a course is plotted to every star that's a few jumps away" {
  galaxy = Galaxy(each("quiet", "ember"))
  start = brightest(galaxy, each(2750, 3100, 3300))
  reachable = fewest_jumps(surroundings(galaxy, start), start, 5)
  expect reachable.size > 1
  for address, jumps in reachable {
    if jumps == 0 { continue }
    expect plot_course(galaxy, start.address, address) is :plotted(route) and route.jumps() >= jumps
  }
}

test "a course is plotted up to 250 light years ahead, and no farther" {
  galaxy = Galaxy("quiet")
  from = brightest(galaxy, 2600)
  ahead = surroundings(galaxy, brightest(galaxy, 2608))
    .sorted_by(star => star.position().squared_distance(from.position()))
  beyond = ahead.partition_point(
    star => star.position().squared_distance(from.position()) <= 250_000 * 250_000
  )
  expect plot_course(galaxy, from.address, ahead[beyond - 1].address) is :plotted(_)
  expect plot_course(galaxy, from.address, ahead[beyond].address) is :too_far
}

test "no route is plotted to the start, across the empty rim, or beyond the navigator's range" {
  galaxy = Galaxy("quiet")
  (from, to, why) = each(
    (2600, 2600, Course.already_there),
    (3750, 3752, Course.no_way),
    (2600, 2610, Course.too_far),
  )
  expect plot_course(galaxy, brightest(galaxy, from).address, brightest(galaxy, to).address) == why
}

test "a course is plotted to a near star that can only be reached the long way round" {
  (from, to) = (place_of("Wada Saqa 1"), place_of("Vofo Toni 33"))
  expect plot_course(Galaxy("quiet"), from.star, to.star) is :plotted(_)
}

test "where the stars are barely joined, a course is plotted to each that a slow search reaches" {
  set_time_limit(2m)
  galaxy = Galaxy(each("quiet", "ember"))
  start = brightest(galaxy, each(2980, 3060, 3100, 3140, 3180, 3220, 3260))
  var search = Search(galaxy, start)
  for reached in 1..=15_000 {
    star = search.next()?.star else break
    if reached % 150 != 0 or star.position().light_years_to(start.position()) > 250.0 { continue }
    expect plot_course(galaxy, start.address, star.address) is :plotted(_)
  }
}

test "a star in a pocket is known to be cut off, though the ship could fly on for ever" {
  galaxy = Galaxy("quiet")
  start = brightest(galaxy, 3180)
  alone =
    surroundings(galaxy, start).filter(star => nearest_routes(galaxy, star.address, 50).size < 50)
  expect alone.size > 0 and nearest_routes(galaxy, start.address, 50).size == 50
  for star in alone {
    expect plot_course(galaxy, start.address, star.address) is :no_way
    expect plot_course(galaxy, star.address, start.address) is :no_way
  }
}
