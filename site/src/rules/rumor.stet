// The rumor desk makes nothing up. It searches outward from the ship, and tells of what it finds.
import ./address { Place }
import ./galaxy { Galaxy }
import ./planet { Planet, planets_of }
import ./route { Route }
import ./search { Search }
import ./star { Star }
import ./wonder { Wonder }

// The desk asks after this many of the nearest systems, so the rarest worlds take some travel.
const systems_asked = 400

pub type Rumor {
  pub readonly wonder: Wonder,
  pub readonly planet: Planet,
  pub readonly route: Route,
}
  // The planet is really there at the end of the route, and is what the rumor says that it is.
  claim any planet in planets_of(@route.end()) { identical(planet, @planet) }
  claim @wonder.fits(@route.end().nature().kind, @planet)

// Gives the nearest world of each kind, fewest jumps first. It leaves out the ship's own system,
// and the worlds that have been named.
pub fn gather_rumors(galaxy: Galaxy, ship: Star, named: [Place]) -> List<Rumor> {
  claim every rumor in result {
    identical(rumor.route.start(), ship) and not named.has(rumor.planet.place)
  }

  var search = Search(galaxy, ship), rumors = List<Rumor>()
  for _ in 0..systems_asked {
    stop = search.next() else break
    route = search.route_to(stop) else continue
    sun = route.end().nature().kind
    for planet in planets_of(route.end()) {
      for wonder in Wonder.all {
        if not wonder.fits(sun, planet) or named.has(planet.place) { continue }
        is_news = rumors.all(rumor => rumor.wonder != wonder)
        if is_news { rumors.push(Rumor { wonder, planet, route }) }
      }
    }
  }

  rumors
}
