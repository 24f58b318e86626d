// What the ship can do in one jump, and chains of such jumps.
import ./address { Address }
import ./galaxy { Galaxy }
import ./square { units_per_light_year }
import ./star { Star }

pub const jump_light_years = 5
pub const jump_range = jump_light_years * units_per_light_year

pub fn can_jump(from: Star, to: Star) -> Bool {
  spec across = from.position().x - to.position().x
  spec down = from.position().y - to.position().y
  claim result == (from.address != to.address and across * across + down * down <= 5_000 * 5_000)
  claim never panics

  from.address != to.address
    and from.position().squared_distance(to.position()) <= jump_range * jump_range
}

// The first star is where the route starts.
pub type Route { pub readonly stars: List<Star> }
  claim @stars.size >= 2
  claim every stop in 1..@stars.size { can_jump(@stars[stop - 1], @stars[stop]) }

// It's none unless the ship could fly it.
pub fn Route.through(take stars: List<Star>) -> Route? {
  spec chain = old stars
  claim (result is not none)
    == (chain.size >= 2 and every stop in 1..chain.size { can_jump(chain[stop - 1], chain[stop]) })
  claim if result is some(route) { identical(route.stars, chain) }

  if stars.size < 2 { return none }
  for stop in 1..stars.size {
    if not can_jump(stars[stop - 1], stars[stop]) { return none }
  }

  Route { stars }
}

pub fn Route.start(self) -> Star { @stars[0] }
pub fn Route.end(self) -> Star { @stars[@stars.size - 1] }
pub fn Route.jumps(self) -> Int { @stars.size - 1 }

pub fn Route.reversed(self) -> Route { Route { stars: @stars.reversed() } }

// The route begins at that address, and all of its stars are that galaxy's own.
pub spec fn Route.sets_out_from(self, galaxy: Galaxy, address: Address) -> Bool {
  @stars[0].address == address and every star in @stars { star.is_in(galaxy) }
}

pub spec fn Route.joins(self, galaxy: Galaxy, from: Address, to: Address) -> Bool {
  @sets_out_from(galaxy, from) and @end().address == to
}

pub fn Route.light_years(self) -> F64 {
  var total = 0.0
  for stop in 1..@stars.size {
    total += @stars[stop - 1].position().light_years_to(@stars[stop].position())
  }

  total
}
