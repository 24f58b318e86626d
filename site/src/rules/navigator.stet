// The navigator plots a course from one star to another, or says why there's none.
import ./address { Address }
import ./chart { copies }
import ./galaxy { Galaxy }
import ./route { Route }
import ./search { Search, is_cut_off, stays_among }
import ./square { units_per_light_year }
import ./star { Star, star_at }

// The navigator doesn't try to plot a course that's longer than this, as the crow flies.
pub const plotting_light_years = 250
const plotting_range = plotting_light_years * units_per_light_year

// Nor does it try more stars than this from each end. Where the stars are barely joined, an answer
// can take a million of them, and the page would freeze.
const plotting_effort = 20_000

pub type Course = plotted(Route) | already_there | too_far | no_way | gave_up

pub fn Course.route(self) -> Route? {
  if self is :plotted(route) { route } else { none }
}

// Finds a short route, though not always the shortest.
pub fn plot_course(galaxy: Galaxy, from: Address, to: Address) -> Course {
  claim match result {
    :plotted(route) => route.joins(galaxy, from, to)
    :already_there => from == to
    :too_far => star_at(galaxy, from) is some(here)
      and star_at(galaxy, to) is some(there)
      and here.position().squared_distance(there.position()) > 250_000 * 250_000
    :no_way => every route: Route { not route.joins(galaxy, from, to) }
    :gave_up => true
  }

  (some(start), some(goal)) = (star_at(galaxy, from), star_at(galaxy, to)) else return :no_way
  if from == to { return :already_there }
  if start.position().squared_distance(goal.position()) > plotting_range * plotting_range {
    return :too_far
  }

  outward = search_one_way(galaxy, start, goal)
  if outward is not :gave_up { return outward }

  // The goal may be in a pocket, which is much sooner searched from the inside.
  homeward = search_one_way(galaxy, goal, start)
  if homeward is :plotted(route) { :plotted(route.reversed()) } else { homeward }
}

// Searches from the start alone, until it finds the goal, runs out of stars or gives up.
fn search_one_way(galaxy: Galaxy, start: Star, goal: Star) -> Course {
  proved require start.is_in(galaxy) and goal.is_in(galaxy) and start.address != goal.address
  claim match result {
    :plotted(route) => route.joins(galaxy, start.address, goal.address)
    :no_way => every route: Route {
      not route.joins(galaxy, start.address, goal.address)
        and not route.joins(galaxy, goal.address, start.address)
    }
    else => result is :gave_up
  }

  var search = Search(galaxy, start, goal: goal.position())
  for _ in 0..plotting_effort {
    invariant copies(search.given, goal) == 0

    stop = search.next() else {
      proof no_route_crosses(galaxy, search.given, start, goal)
      proof no_route_crosses(galaxy, search.given, goal, start)
      return :no_way
    }

    if stop.star.address == goal.address {
      return :plotted(search.route_to(stop) else panic("the goal isn't the start"))
    }
  }

  :gave_up
}

proof fn no_route_crosses(galaxy: Galaxy, stars: [Star], from: Star, to: Star) {
  require is_cut_off(galaxy, stars) and from.is_in(galaxy) and to.is_in(galaxy)
  require (copies(stars, from) > 0) != (copies(stars, to) > 0)
  claim every route: Route { not route.joins(galaxy, from.address, to.address) }

  prove every route: Route { not route.joins(galaxy, from.address, to.address) } by {
    if route.joins(galaxy, from.address, to.address) {
      stays_among(galaxy, stars, route, route.jumps())
    }
  }
}
