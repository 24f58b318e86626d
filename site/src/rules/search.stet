// A search that spreads from star to star by jumps, and works out each sector as it gets there.
// It only proposes routes. `Route.through` decides whether they can be flown.
import ./chart { Chart }
import ./galaxy { Galaxy }
import ./route { Route, can_jump, jump_light_years }
import ./square { Point }
import ./star { Star }

// The navigator doesn't try to plot a course that's longer than this, as the crow flies.
pub const plotting_light_years = 250

// Nor does it look out from more stars than this, since the goal may be cut off.
const plotting_effort = 3_000

pub data Stop { star: Star, jumps: Int, came_from: Int? }

pub type Search {
  pub readonly start: Star,
  goal: Point?,
  stops: List<Stop>,
  // The stops that haven't been looked out from, each with a guess at the jumps in all.
  frontier: Heap<(F64, Int)> = Heap(),
  unreached: Chart,
}

// With no goal, the search reaches stars in order of how few jumps they take.
pub fn Search.new(galaxy: Galaxy, start: Star, goal: Point? = none) -> Search {
  var search = Search { start, goal, stops: [], unreached: Chart(galaxy, start.address) }
  search.reach(Stop { star: start, jumps: 0, came_from: none })
  search
}

// The first stop is the start. It's none once every star within reach has been given.
pub fn Search.next(edit self) -> Stop? {
  claim identical(@start, old @start)

  (_, index) = try @frontier.pop((a, b) => a < b)
  stop = @stops[index]
  for star in @unreached.take_neighbors(stop.star) {
    @reach(Stop { star, jumps: stop.jumps + 1, came_from: index })
  }

  stop
}

// It's none for the start itself, which takes no jumps.
pub fn Search.route_to(self, stop: Stop) -> Route? {
  claim if result is some(route) { identical(route.start(), @start) }

  var backward = List<Star>(), current = stop
  while current.came_from is some(index) {
    backward.push(current.star)
    current = @stops[index]
  }

  Route.through([@start] + backward.reversed())
}

// Finds a short route, though not always the shortest.
pub fn plot_route(galaxy: Galaxy, from: Star, to: Star) -> Route? {
  if from.position().light_years_to(to.position()) > F64(plotting_light_years) { return none }
  var search = Search(galaxy, from, goal: to.position())
  for _ in 0..plotting_effort {
    stop = try search.next()
    if stop.star.address == to.address { return search.route_to(stop) }
  }

  none
}

fn Search.reach(edit self, stop: Stop) {
  // Guessing a little high makes the search head for the goal, and try far fewer stars.
  left = @goal?.light_years_to(stop.star.position()) else 0.0
  guess = F64(stop.jumps) + 1.4 * left / F64(jump_light_years)
  @frontier.push((guess, @stops.size), (a, b) => a < b)
  @stops.push(stop)
}
