// Where the ship is, and how far it has come.
import json { Json }
import ./address { Address }
import ./galaxy { Galaxy, Region }
import ./planet { planets_of }
import ./route { can_jump }
import ./square { Square, sector_depth }
import ./star { Star, star_at, stars_in }

// A first voyage begins this many sectors from the center, which is 24,000 light years.
const home_ring = 750

pub type Voyage {
  pub readonly ship: Address,
  pub readonly jumps: Int = 0,
  pub readonly light_years: F64 = 0.0,
}

pub Voyage is Json { is_saved = true }

pub const ship_key_prefix = "ship/"

// The key that a galaxy's voyage is saved under.
pub fn ship_key(seed: Str) -> Text { "{ship_key_prefix}{seed}" }

pub proof fn ships_are_saved_apart(seed: Str, other: Str) {
  claim (ship_key(seed) == ship_key(other)) == (seed == other)
  claim ("unread {ship_key(seed)}" == "unread {ship_key(other)}") == (seed == other)
  claim ship_key(seed) != "unread {ship_key(other)}" and ship_key(seed) != "fleet"
}

pub fn Voyage.new(start: Address) -> Voyage { Voyage { ship: start } }

// Returns false if that's too far, or if the ship isn't at `from`, as when another tab has moved
// it.
pub fn Voyage.jump(edit self, from: Star, to: Star) -> Bool {
  claim result == (old @ship == from.address and can_jump(from, to))
  claim if result { @ship == to.address and @jumps == old @jumps + 1 }
  claim if not result { identical(self, old self) }

  if @ship != from.address or not can_jump(from, to) { return false }
  @ship = to.address
  @jumps += 1
  @light_years += from.position().light_years_to(to.position())
  true
}

// The ships that one tab knows of, by their galaxies' seeds.
pub type Fleet { ships: Map<Text, Ship> = Map() }

// `last_saved` is what was saved when the tab last looked. It lags behind `voyage` if a save fails.
data Ship { voyage: Voyage, last_saved: Voyage? }

pub fn Fleet.new() -> Fleet { Fleet {} }

pub fn Fleet.kept_for(self, seed: Str) -> Voyage? { @ships.get(seed)?.voyage }

fn Fleet.last_saved(self, seed: Str) -> Voyage? { @ships.get(seed)?.last_saved }

// A saved voyage wins if it's news to this tab. Otherwise the tab's own does, so that a ship which
// couldn't be saved isn't pulled back.
pub fn Fleet.take_in(edit self, seed: Str, saved: Voyage) {
  spec is_news = (old self).last_saved(seed) != saved
  claim if is_news {
    identical(@kept_for(seed), some(saved)) and identical(@last_saved(seed), some(saved))
  } else {
    identical(self, old self)
  }

  claim @differs_only_in(seed, old self)

  if @last_saved(seed) != saved { @ships[seed] = Ship { voyage: saved, last_saved: saved } }
}

fn Fleet.move(edit self, seed: Str, voyage: Voyage) {
  claim identical(@last_saved(seed), (old self).last_saved(seed))

  @ships[seed] = Ship { voyage, last_saved: @last_saved(seed) }
}

// A saved voyage is ignored if its ship is at no star, which takes an edit by hand.
pub fn Fleet.voyage_in(self, galaxy: Galaxy) -> Voyage {
  claim star_at(galaxy, result.ship) is not none
  claim if @kept_for(galaxy.seed) is some(kept) and star_at(galaxy, kept.ship) is not none {
    identical(result, kept)
  }

  if @kept_for(galaxy.seed) is some(saved) and star_at(galaxy, saved.ship) is not none {
    return saved
  }

  Voyage(home_star(galaxy).address)
}

// It takes addresses, so that the jump is measured between this galaxy's stars and not another's.
pub fn Fleet.jump(edit self, galaxy: Galaxy, from: Address, to: Address) -> Bool {
  spec before = (old self).voyage_in(galaxy)
  claim result == (before.ship == from and is_one_jump(galaxy, from, to))
  claim if result {
    @voyage_in(galaxy).ship == to and @voyage_in(galaxy).jumps == before.jumps + 1
  }

  claim if not result { identical(self, old self) }
  claim @differs_only_in(galaxy.seed, old self)

  (some(here), some(there)) = (star_at(galaxy, from), star_at(galaxy, to)) else return false
  var voyage = @voyage_in(galaxy)
  if not voyage.jump(here, there) { return false }
  @move(galaxy.seed, voyage)
  true
}

pub fn Fleet.begin_voyage(edit self, galaxy: Galaxy, start: Star) {
  // A star of another galaxy would mean that the wrong ship was being retired.
  require star_at(galaxy, start.address) == start
  claim @voyage_in(galaxy) == Voyage { ship: start.address, jumps: 0, light_years: 0.0 }
  claim @differs_only_in(galaxy.seed, old self)

  @move(galaxy.seed, Voyage(start.address))
}

spec fn is_one_jump(galaxy: Galaxy, from: Address, to: Address) -> Bool {
  star_at(galaxy, from) is some(here)
    and star_at(galaxy, to) is some(there)
    and can_jump(here, there)
}

spec fn Fleet.differs_only_in(self, seed: Str, earlier: Fleet) -> Bool {
  every other: Text {
    other == seed or identical(@ships.get(other), earlier.ships.get(other))
  }
}

// A sun in the thick of an arm, with as many planets as can be had, and a sea on one of them.
pub fn home_star(galaxy: Galaxy) -> Star {
  claim result.is_in(galaxy)

  stars_in(home_sector(galaxy)).max_by(star => {
    planets = planets_of(star)
    has_sea = planets.any(planet => planet.kind() == :temperate)
    (has_sea, star.nature().kind == :yellow_sun, planets.size)
  }) else panic("an arm's sectors have hundreds of stars")
}

fn home_sector(galaxy: Galaxy) -> Region {
  claim result.square.is_sector() and identical(result, galaxy.region(result.square))

  var sectors = List<Region>()
  for east in -home_ring..=home_ring by 25 {
    south = (home_ring * home_ring - east * east).isqrt()
    square = Square { depth: sector_depth, column: 2048 + east, row: 2048 + south }
    sectors.push(galaxy.region(square))
  }

  sectors.max_by(sector => sector.star_count) else panic("the ring has sectors")
}
