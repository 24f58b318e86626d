// The search for a wish, which asks the systems around the ship one round of jumps at a time.
import ./address { Place }
import ./galaxy { Galaxy }
import ./planet { Planet, planets_of }
import ./route { Route }
import ./search { Search }
import ./star { Star, star_at }
import ./wish { Wish }

pub const most_offers = 5
pub const most_systems = 50_000

pub data Offer { planet: Planet, route: Route }

pub data Findings {
  offers: List<Offer>,
  // How many systems were asked, and how many jumps away the last of them was.
  systems: Int,
  jumps: Int,
}

// It stops after the round that brings it to five matches or to `limit` systems, or when jumps lead
// nowhere new. It leaves out the ship's own system, and the worlds that have been named.
pub fn find_offers(
  galaxy: Galaxy,
  ship: Star,
  wish: Wish,
  named: Set<Place>,
  limit: Int = most_systems,
) -> Findings {
  require star_at(galaxy, ship.address) == ship

  var search = Search(galaxy, ship), offers = List<Offer>(), systems = 0, jumps = 0
  while search.next() is some(stop) {
    if stop.star.address == ship.address { continue }
    if stop.jumps > jumps and (offers.size >= most_offers or systems >= limit) { break }
    systems += 1
    jumps = stop.jumps
    sun = stop.star.nature().kind
    for planet in planets_of(stop.star) {
      if not wish.is_met_by(sun, planet) or named.has(planet.place) { continue }
      route = search.route_to(stop) else panic("the ship's own star was left out")
      offers.push(Offer { planet, route })
    }
  }

  offers.sort_by(offer => offer.rank())
  offers.truncate(most_offers)
  Findings { offers, systems, jumps }
}

fn Offer.rank(self) -> (Int, Int, Text) {
  distance = @route.start().position().squared_distance(@route.end().position())
  (@route.jumps(), distance, @planet.place.text())
}
