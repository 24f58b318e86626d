// The search for a wish, which asks the systems around the ship one round of jumps at a time.
import ./address { Place }
import ./chart { copies }
import ./galaxy { Galaxy }
import ./planet { Planet, planets_of }
import ./route { Route }
import ./search { Search, Stop, has_been_everywhere }
import ./star { Star }
import ./wish { Wish }

pub const most_offers = 5
pub const most_systems = 50_000

pub data Offer { planet: Planet, route: Route }

pub data Findings {
  offers: List<Offer>,
  // How many systems were asked, and how many jumps away the last of them was.
  systems: Int,
  jumps: Int,
  asked: ProofOnly<List<Stop>>,
}

// It stops after the round that brings it to five matches or to `limit` systems, or when jumps lead
// nowhere new. It leaves out the ship's own system, and the worlds that have been named.
pub fn find_offers(
  galaxy: Galaxy,
  ship: Star,
  wish: Wish,
  named: Set<Place>,
  limit: Int = most_systems,
) -> Findings {
  proved require ship.is_in(galaxy)
  claim every offer in result.offers { offer.is_true(galaxy, ship, wish, named) }
  claim result.offers.size <= 5 and are_different(result.offers)
  claim every later in 1..result.offers.size {
    not result.offers[later].standing(ship).is_before(result.offers[later - 1].standing(ship))
  }

  // No match is passed over.
  claim every stop in result.asked {
    every planet in planets_of(stop.star) {
      if is_wanted(stop.star, planet, wish, named) {
        lists(result.offers, stop, planet)
          or are_five_ahead(result.offers, ship, standing(ship, stop.jumps, stop.star, planet))
      }
    }
  }

  claim result.systems == result.asked.size and are_other_systems(result.asked, galaxy, ship)
  claim result.offers.size == 5 or result.systems >= limit or are_all(result.asked, galaxy, ship)

  var found = find_matches(galaxy, ship, wish, named, limit)
  found.offers.sort_by(offer => offer.rank())
  found.offers.truncate(most_offers)
  found
}

// Gives every match in the systems that it asks, in no order.
fn find_matches(galaxy: Galaxy, ship: Star, wish: Wish, named: Set<Place>, limit: Int) -> Findings {
  proved require ship.is_in(galaxy)
  claim every offer in result.offers { offer.is_true(galaxy, ship, wish, named) }
  claim every stop in result.asked { covers(result.offers, stop, wish, named) }
  claim are_different(result.offers)
  claim result.systems == result.asked.size and are_other_systems(result.asked, galaxy, ship)
  claim result.offers.size >= 5 or result.systems >= limit or are_all(result.asked, galaxy, ship)

  var search = Search(galaxy, ship)
  var found = Findings { offers: [], systems: 0, jumps: 0, asked: proof_only([]) }
  loop {
    invariant are_different(found.offers) and are_other_systems(found.asked, galaxy, ship)
    invariant every offer in found.offers { offer.planet.place.star == offer.route.end().address }
    invariant every offer in found.offers { offer.route.end().is_in(galaxy) }
    invariant every asked in found.asked { copies(search.given, asked.star) > 0 }
    invariant every offer in found.offers { copies(search.given, offer.route.end()) > 0 }
    invariant every star in search.given {
      identical(star, ship) or any asked in found.asked { identical(asked.star, star) }
    }

    stop = search.next() else {
      proof has_been_everywhere(galaxy, ship, search.given)
      return found
    }

    prove stop.star.is_in(galaxy)
    prove every asked in found.asked { asked.star.address != stop.star.address }
    prove every offer in found.offers { offer.planet.place.star != stop.star.address }
    if stop.star.address == ship.address { continue }
    has_enough = found.offers.size >= most_offers or found.systems >= limit
    if stop.jumps > found.jumps and has_enough { return found }
    found.systems += 1
    found.jumps = stop.jumps
    found.asked = proof_only(found.asked + [stop])
    found.offers.append(matches_at(search, stop, wish, named))
  }
}

fn matches_at(search: Search, stop: Stop, wish: Wish, named: Set<Place>) -> List<Offer> {
  proved require search.has(stop) and stop.star.address != search.start.address
  claim every offer in result {
    offer.is_true(search.unreached.galaxy, search.start, wish, named)
  }

  claim every offer in result {
    identical(offer.route.end(), stop.star) and offer.planet.place.star == stop.star.address
  }

  claim covers(result, stop, wish, named) and are_different(result)

  sun = stop.star.nature().kind
  planets = planets_of(stop.star)
    .filter(planet => wish.is_met_by(sun, planet) and not named.has(planet.place))
  if planets.is_empty() { return [] }
  route = search.route_to(stop) else panic("only the ship's own star has no route")
  planets.map(planet => Offer { planet, route })
}

fn Offer.rank(self) -> (Int, Int, Text) {
  distance = @route.start().position().squared_distance(@route.end().position())
  (@route.jumps(), distance, @planet.place.text())
}

// The planet is really there at the end of a route from the ship, and is what was wished for.
spec fn Offer.is_true(self, galaxy: Galaxy, ship: Star, wish: Wish, named: Set<Place>) -> Bool {
  @route.sets_out_from(galaxy, ship.address)
    and @route.end().address != ship.address
    and is_wanted(@route.end(), @planet, wish, named)
    and any planet in planets_of(@route.end()) { identical(planet, @planet) }
}

spec fn is_wanted(sun: Star, planet: Planet, wish: Wish, named: Set<Place>) -> Bool {
  not named.has(planet.place)
    and every condition in wish.conditions { condition.is_met_by(sun.nature().kind, planet) }
}

spec fn lists(offers: [Offer], stop: Stop, planet: Planet) -> Bool {
  any offer in offers {
    identical(offer.planet, planet)
      and identical(offer.route.end(), stop.star)
      and offer.route.jumps() == stop.jumps
  }
}

spec fn covers(offers: [Offer], stop: Stop, wish: Wish, named: Set<Place>) -> Bool {
  every planet in planets_of(stop.star) {
    if is_wanted(stop.star, planet, wish, named) { lists(offers, stop, planet) }
  }
}

spec fn are_different(offers: [Offer]) -> Bool {
  every later in 0..offers.size {
    every earlier in 0..later { offers[earlier].planet.place != offers[later].planet.place }
  }
}

// Each is one of the galaxy's systems, other than the ship's, and none is there twice.
spec fn are_other_systems(asked: [Stop], galaxy: Galaxy, ship: Star) -> Bool {
  every later, stop in asked {
    stop.star.is_in(galaxy)
      and stop.star.address != ship.address
      and every earlier in 0..later { asked[earlier].star.address != stop.star.address }
  }
}

// No chain of jumps leads from the ship to any other system.
spec fn are_all(asked: [Stop], galaxy: Galaxy, ship: Star) -> Bool {
  every route: Route {
    if route.sets_out_from(galaxy, ship.address) and route.end().address != ship.address {
      any stop in asked { identical(stop.star, route.end()) }
    }
  }
}

// Worlds go by fewest jumps, then by nearest in a straight line, and then by their addresses' text.
spec data Standing { jumps: Int, squared_distance: Int, address: Text }

spec fn standing(ship: Star, jumps: Int, sun: Star, planet: Planet) -> Standing {
  squared_distance = ship.position().squared_distance(sun.position())
  Standing { jumps, squared_distance, address: planet.place.text() }
}

spec fn Offer.standing(self, ship: Star) -> Standing {
  standing(ship, @route.jumps(), @route.end(), @planet)
}

spec fn Standing.is_before(self, other: Standing) -> Bool {
  if @jumps != other.jumps { return @jumps < other.jumps }
  if @squared_distance != other.squared_distance {
    return @squared_distance < other.squared_distance
  }

  @address < other.address
}

spec fn are_five_ahead(offers: [Offer], ship: Star, world: Standing) -> Bool {
  offers.size == 5 and every offer in offers { not world.is_before(offer.standing(ship)) }
}
