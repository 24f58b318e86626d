// A search that spreads from star to star by jumps, and works out each sector as it gets there.
import ./chart { Chart, copies }
import ./galaxy { Galaxy }
import ./route { Route, can_jump, jump_light_years }
import ./square { Point }
import ./star { Star }

pub data Stop { star: Star, jumps: Int, came_from: Int? }

pub type Search {
  pub readonly start: Star,
  goal: Point?,
  stops: List<Stop>,
  // The stops that haven't been looked out from, each with a guess at the jumps in all.
  frontier: Heap<(F64, Int)>,
  pub readonly unreached: Chart,
  // The stars that `next` has given.
  pub readonly given: ProofOnly<List<Star>> = proof_only([]),
}
  // Each of the galaxy's stars is either unreached or just one stop, and no other star is either.
  claim every star: Star {
    stops_at(@stops, star) + @unreached.left(star) == Int(star.is_in(@unreached.galaxy))
  }
  // Each stop but the first is a jump from an earlier one.
  claim @stops.size > 0 and identical(@stops[0].star, @start) and lead_back(@stops)
  // Each stop is either on the frontier or has been given.
  claim every index: Int {
    0 <= index < @stops.size or entries_for(@frontier, index) == 0
  }
  claim every index, stop in @stops {
    entries_for(@frontier, index) + copies(@given, stop.star) == 1
  }
  claim every star: Star { copies(@given, star) <= stops_at(@stops, star) }
  // All the neighbors of a star that's been given have been reached.
  claim every from in @given {
    every star: Star {
      if can_jump(from, star) { @unreached.left(star) == 0 }
    }
  }

spec fn stops_at(stops: [Stop], star: Star) -> Int {
  stops.count(stop => identical(stop.star, star))
}

spec fn entries_for(frontier: Heap<(F64, Int)>, index: Int) -> Int {
  frontier.items().count(entry => entry.1 == index)
}

spec fn lead_back(stops: [Stop]) -> Bool {
  every index, stop in stops {
    match stop.came_from {
      some(earlier) => 0 <= earlier < index
        and can_jump(stops[earlier].star, stop.star)
        and stop.jumps == stops[earlier].jumps + 1
      none => index == 0 and stop.jumps == 0
    }
  }
}

pub spec fn Search.has(self, stop: Stop) -> Bool {
  any own in @stops { identical(own, stop) }
}

// No jump leads out of these stars to any other in the galaxy.
pub spec fn is_cut_off(galaxy: Galaxy, stars: [Star]) -> Bool {
  every from in stars {
    every to: Star {
      if to.is_in(galaxy) and can_jump(from, to) { copies(stars, to) > 0 }
    }
  }
}

// With no goal, the search reaches stars in order of how few jumps they take.
pub fn Search.new(galaxy: Galaxy, start: Star, goal: Point? = none) -> Search {
  proved require start.is_in(galaxy)
  claim identical(result.start, start) and identical(result.unreached.galaxy, galaxy)
  claim result.given.size == 0

  first = Stop { star: start, jumps: 0, came_from: none }
  var frontier = Heap<(F64, Int)>()
  frontier.push((first.guess(goal), 0), (a, b) => a < b)
  Search { start, goal, stops: [first], frontier, unreached: Chart(galaxy, start.address) }
}

// The first stop is the start. It's none once every star within reach has been given.
pub fn Search.next(edit self) -> Stop? {
  claim identical(@start, old @start) and identical(@unreached.galaxy, old @unreached.galaxy)
  claim if result is some(stop) {
    @has(stop)
      and copies(old @given, stop.star) == 0
      and identical(@given, old @given + [stop.star])
  }

  claim if result is none {
    identical(@given, old @given)
      and copies(@given, @start) > 0
      and is_cut_off(@unreached.galaxy, @given)
  }

  (_, index) = try @frontier.pop((a, b) => a < b)
  stop = @stops[index]
  proof is_the_only_stop_at_its_star(@stops, index)
  prove every other: Int {
    entries_for(@frontier, other) + Int(other == index) == entries_for(old @frontier, other)
  }

  prove copies(@given, stop.star) == 0
  @given = proof_only(@given + [stop.star])
  neighbors = @unreached.take_neighbors(stop.star)
  add_stops(edit @stops, edit @frontier, neighbors, index, @goal)
  prove every new in old @stops.size..@stops.size {
    stops_at(old @stops, @stops[new].star) == 0
  } by {
    prove copies(neighbors, @stops[new].star) > 0
  }

  prove every earlier in 0..old @stops.size { identical(@stops[earlier], (old @stops)[earlier]) }
  stop
}

// It's none for the start itself, which takes no jumps.
pub fn Search.route_to(self, stop: Stop) -> Route? {
  proved require @has(stop)
  claim (result is none) == identical(stop.star, @start)
  claim if result is some(route) {
    route.sets_out_from(@unreached.galaxy, @start.address) and identical(route.end(), stop.star)
  }

  claim if result is some(route) { route.jumps() == stop.jumps }

  var backward: List<Star> = [stop.star], current = stop
  while current.came_from is some(index) {
    invariant @has(current) and backward.size - 1 + current.jumps == stop.jumps
    invariant backward.size >= 1
      and identical(backward[0], stop.star)
      and identical(backward[backward.size - 1], current.star)
    invariant every later in 1..backward.size { can_jump(backward[later], backward[later - 1]) }
    invariant every star in backward { star.is_in(@unreached.galaxy) }

    current = @stops[index]
    backward.push(current.star)
  }

  Route.through(backward.reversed())
}

// It isn't a method, since a Search's claims don't hold until all of these stars have been added.
fn add_stops(
  edit stops: List<Stop>,
  edit frontier: Heap<(F64, Int)>,
  stars: [Star],
  came_from: Int,
  goal: Point?,
) {
  require 0 <= came_from < stops.size
  spec before = old stops.size
  claim stops.size == before + stars.size and identical(stops[..before], old stops)
  claim every index in before..stops.size {
    identical(stops[index].star, stars[index - before]) and stops[index].came_from == came_from
  }

  claim every index in before..stops.size { stops[index].jumps == stops[came_from].jumps + 1 }
  claim every star: Star {
    stops_at(stops, star) == stops_at(old stops, star) + copies(stars, star)
  }

  claim every index: Int {
    entries_for(frontier, index)
      == entries_for(old frontier, index) + Int(before <= index < stops.size)
  }

  for star in stars {
    stop = Stop { star, jumps: stops[came_from].jumps + 1, came_from }
    frontier.push((stop.guess(goal), stops.size), (a, b) => a < b)
    stops.push(stop)
  }
}

// Guessing a little high makes the search head for the goal, and try far fewer stars.
fn Stop.guess(self, goal: Point?) -> F64 {
  left = goal?.light_years_to(@star.position()) else 0.0
  F64(@jumps) + 1.4 * left / F64(jump_light_years)
}

proof fn is_the_only_stop_at_its_star(stops: [Stop], index: Int) {
  require 0 <= index < stops.size and stops_at(stops, stops[index].star) <= 1
  claim every other, stop in stops {
    other == index or not identical(stop.star, stops[index].star)
  }
}

// A search that has run out has given every star that a route from its start can lead to.
pub proof fn has_been_everywhere(galaxy: Galaxy, start: Star, given: [Star]) {
  require start.is_in(galaxy) and copies(given, start) > 0 and is_cut_off(galaxy, given)
  claim every route: Route {
    if route.sets_out_from(galaxy, start.address) {
      any star in given { identical(star, route.end()) }
    }
  }

  prove every route: Route {
    if route.sets_out_from(galaxy, start.address) { copies(given, route.end()) > 0 }
  } by {
    if route.sets_out_from(galaxy, start.address) {
      stays_among(galaxy, given, route, route.jumps())
    }
  }
}

// A route never leaves stars that are cut off, or enters them.
pub proof fn stays_among(galaxy: Galaxy, stars: [Star], route: Route, stop: Int) {
  require is_cut_off(galaxy, stars)
  require 0 <= stop < route.stars.size and every star in route.stars { star.is_in(galaxy) }
  claim (copies(stars, route.stars[stop]) > 0) == (copies(stars, route.stars[0]) > 0)

  if stop > 0 { stays_among(galaxy, stars, route, stop - 1) }
}
