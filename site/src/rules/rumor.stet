// The rumor desk makes nothing up. It searches outward from the ship, and tells of what it finds.
import ./address { Address, Place }
import ./chart { copies }
import ./galaxy { Galaxy }
import ./planet { Planet, planets_of }
import ./route { Route }
import ./search { Search, has_been_everywhere }
import ./star { Star, StarKind, star_at }
import ./wonder { Wonder }

// The desk asks after this many systems besides the ship's, so the rarest worlds take some travel.
const systems_asked = 399

pub type Rumor {
  pub readonly wonder: Wonder,
  pub readonly planet: Planet,
  pub readonly route: Route,
}
  // The planet is really there at the end of the route, and is what the rumor says that it is.
  claim any planet in planets_of(@route.end()) { identical(planet, @planet) }
  claim @planet.place == Place { star: @route.end().address, orbit: @planet.orbit }
  claim @wonder.fits(@route.end().nature().kind, @planet)

// Gives the nearest world of each kind, fewest jumps first. It leaves out the ship's own system,
// and the worlds that have been named.
pub fn gather_rumors(galaxy: Galaxy, ship: Address, named: [Place]) -> List<Rumor> {
  claim every rumor in result {
    rumor.route.sets_out_from(galaxy, ship)
      and rumor.planet.place.star != ship
      and not named.has(rumor.planet.place)
  }

  claim every wonder: Wonder { rumors_of(result, wonder) <= 1 }

  // The desk keeps nothing back. It tells of every kind that's unnamed in the systems that it asks.
  claim every route in nearest_routes(galaxy, ship, 399) { tells_of(result, route.end(), named) }

  var rumors = List<Rumor>()
  routes = nearest_routes(galaxy, ship, systems_asked)
  for done, route in routes {
    // Rumors are only ever added, so a system that has been told of stays so.
    invariant every asked in routes[..done] { tells_of(rumors, asked.end(), named) }

    add_news(edit rumors, route, named)
  }

  rumors
}

// Each wonder of a star's unnamed planets has a rumor, though it may be of a nearer world.
spec fn tells_of(rumors: [Rumor], sun: Star, named: [Place]) -> Bool {
  every planet in planets_of(sun) {
    named.has(planet.place) or covers(rumors, sun.nature().kind, planet)
  }
}

spec fn covers(rumors: [Rumor], sun: StarKind, planet: Planet) -> Bool {
  every wonder: Wonder {
    if wonder.fits(sun, planet) { rumors_of(rumors, wonder) > 0 }
  }
}

spec fn rumors_of(rumors: [Rumor], wonder: Wonder) -> Int {
  rumors.count(rumor => rumor.wonder == wonder)
}

// Adds the wonders at a route's end that have no rumor yet.
fn add_news(edit rumors: List<Rumor>, route: Route, named: [Place]) {
  claim rumors.size >= old rumors.size and identical(rumors[..old rumors.size], old rumors)
  claim every rumor in rumors[old rumors.size..] {
    identical(rumor.route, route) and not named.has(rumor.planet.place)
  }

  claim every wonder: Wonder {
    rumors_of(rumors, wonder) <= max(1, rumors_of(old rumors, wonder))
  }

  claim tells_of(rumors, route.end(), named)

  sun = route.end().nature().kind
  planets = planets_of(route.end())
  for orbit, planet in planets {
    invariant every inner in planets[..orbit] {
      named.has(inner.place) or covers(rumors, sun, inner)
    }

    if named.has(planet.place) { continue }
    spec before = rumors
    for done, wonder in Wonder.all {
      // No rumor is lost, so the inner planets stay covered.
      invariant every kind: Wonder { rumors_of(rumors, kind) >= rumors_of(before, kind) }
      invariant every kind in Wonder.all[..done] {
        if kind.fits(sun, planet) { rumors_of(rumors, kind) > 0 }
      }

      if not wonder.fits(sun, planet) { continue }
      is_news = rumors.all(rumor => rumor.wonder != wonder)
      if is_news { rumors.push(Rumor { wonder, planet, route }) }
    }
  }
}

// Routes to the other stars that are fewest jumps from an address, nearest first.
pub fn nearest_routes(galaxy: Galaxy, from: Address, most: Size) -> List<Route> {
  claim every route in result {
    route.sets_out_from(galaxy, from) and route.end().address != from
  }

  claim every later in 0..result.size {
    every earlier in 0..later { result[earlier].end().address != result[later].end().address }
  }

  // It stops short only if there's nowhere else that any chain of jumps leads.
  claim result.size <= most
  claim if result.size < most {
    every route: Route {
      if route.sets_out_from(galaxy, from) and route.end().address != from {
        any found in result { identical(found.end(), route.end()) }
      }
    }
  }

  start = star_at(galaxy, from) else return []
  var search = Search(galaxy, start), routes = List<Route>()
  while routes.size < most {
    invariant every route in routes { copies(search.given, route.end()) > 0 }
    invariant every star in search.given {
      identical(star, start) or any route in routes { identical(route.end(), star) }
    }

    stop = search.next() else {
      proof has_been_everywhere(galaxy, start, search.given)
      return routes
    }

    if search.route_to(stop) is some(route) { routes.push(route) }
  }

  routes
}
