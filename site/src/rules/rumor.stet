// The rumor desk makes nothing up. It searches outward from the ship, and tells of what it finds.
import ./address { Address, Place }
import ./galaxy { Galaxy }
import ./planet { Planet, planets_of }
import ./route { Route }
import ./search { Search }
import ./star { star_at }
import ./wonder { Wonder }

// The desk asks after this many of the nearest systems, so the rarest worlds take some travel.
const systems_asked = 400

pub type Rumor {
  pub readonly wonder: Wonder,
  pub readonly planet: Planet,
  pub readonly route: Route,
}
  // The planet is really there at the end of the route, and is what the rumor says that it is.
  claim any planet in planets_of(@route.end()) { identical(planet, @planet) }
  claim @wonder.fits(@route.end().nature().kind, @planet)

// Gives the nearest world of each kind, fewest jumps first. It leaves out the ship's own system,
// and the worlds that have been named.
pub fn gather_rumors(galaxy: Galaxy, ship: Address, named: [Place]) -> List<Rumor> {
  claim every rumor in result {
    rumor.route.sets_out_from(galaxy, ship) and not named.has(rumor.planet.place)
  }

  start = star_at(galaxy, ship) else return []
  var search = Search(galaxy, start), rumors = List<Rumor>()
  for _ in 0..systems_asked {
    stop = search.next() else break
    route = search.route_to(stop) else continue
    sun = route.end().nature().kind
    for planet in planets_of(route.end()) {
      for wonder in Wonder.all {
        if not wonder.fits(sun, planet) or named.has(planet.place) { continue }
        is_news = rumors.all(rumor => rumor.wonder != wonder)
        if is_news { rumors.push(Rumor { wonder, planet, route }) }
      }
    }
  }

  rumors
}
