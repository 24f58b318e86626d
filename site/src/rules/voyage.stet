// Where the ship is, and how far it has come.
import json { Json }
import ./address { Address }
import ./galaxy { Galaxy, Region }
import ./planet { planets_of }
import ./route { can_jump }
import ./square { Square, sector_depth }
import ./star { Star, star_at, stars_in }

// A first voyage begins this many sectors from the center, which is 24,000 light years.
const home_ring = 750

pub type Voyage {
  pub readonly ship: Address,
  pub readonly jumps: Int = 0,
  pub readonly light_years: F64 = 0.0,
}

pub Voyage is Json

pub fn Voyage.new(start: Address) -> Voyage { Voyage { ship: start } }

// Returns false if that's too far, or if the ship isn't at `from`, as when another tab has moved
// it.
pub fn Voyage.jump(edit self, from: Star, to: Star) -> Bool {
  claim result == (old @ship == from.address and can_jump(from, to))
  claim if result { @ship == to.address and @jumps == old @jumps + 1 }
  claim if not result { identical(self, old self) }

  if @ship != from.address or not can_jump(from, to) { return false }
  @ship = to.address
  @jumps += 1
  @light_years += from.position().light_years_to(to.position())
  true
}

// There's a voyage for each galaxy, by its seed.
pub type Fleet { voyages: Map<Text, Voyage> = Map() }
pub Fleet is Json

pub fn Fleet.new() -> Fleet { Fleet {} }

// A saved voyage is ignored if its ship is at no star, which takes an edit by hand.
pub fn Fleet.voyage_in(self, galaxy: Galaxy) -> Voyage {
  if @voyages.get(galaxy.seed) is some(saved) and star_at(galaxy, saved.ship) is not none {
    return saved
  }

  Voyage(home_star(galaxy).address)
}

pub fn Fleet.jump(edit self, galaxy: Galaxy, from: Star, to: Star) -> Bool {
  var voyage = @voyage_in(galaxy)
  if not voyage.jump(from, to) { return false }
  @voyages[galaxy.seed] = voyage
  true
}

pub fn Fleet.begin_voyage(edit self, seed: Str, start: Star) {
  @voyages[seed] = Voyage(start.address)
}

// A sun in the thick of an arm, with as many planets as can be had, and a sea on one of them.
pub fn home_star(galaxy: Galaxy) -> Star {
  stars_in(home_sector(galaxy)).max_by(star => {
    planets = planets_of(star)
    has_sea = planets.any(planet => planet.kind() == :temperate)
    (has_sea, star.nature().kind == :yellow_sun, planets.size)
  }) else panic("an arm's sectors have hundreds of stars")
}

fn home_sector(galaxy: Galaxy) -> Region {
  var sectors = List<Region>()
  for east in -home_ring..=home_ring by 25 {
    south = (home_ring * home_ring - east * east).isqrt()
    square = Square { depth: sector_depth, column: 2048 + east, row: 2048 + south }
    sectors.push(galaxy.region(square))
  }

  sectors.max_by(sector => sector.star_count) else panic("the ring has sectors")
}
