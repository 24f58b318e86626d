// A galaxy never lists its stars. It begins with a count, and each region deals its own count out
// among its four quarters, whenever it's asked.
import ./dice { Dice, key_of, mix }
import ./spiral { Spiral }
import ./square { Corner, Point, Square, light_years, whole_galaxy }

pub const total_stars = 1_000_000_000

// A square this deep is small beside an arm, so the density at its center stands for all of it.
const surveyed_depth = 7

pub type StarCount = Int where 0 <= it <= total_stars
type Weight = Int where 1 <= it <= 1_000_000

// Nothing changes a Galaxy once it's made, so it can't remember what has been visited.
pub type Galaxy {
  pub readonly seed: Text,
  pub readonly spiral: Spiral,
  key: u32,
  // The mass of each square, down to the surveyed depth.
  survey: Frozen<Map<Int, F64>>,
}

// A star, as it looks from far away. About one star in `rarity` is as bright.
pub data Light { position: Point, rarity: F64 }

pub type Region {
  pub readonly square: Square,
  pub readonly star_count: StarCount,
  pub readonly key: u32,
  // The region's brightest star, if it has any. It's passed down to the quarter that it lies in,
  // which lets a map show real stars from any height.
  pub readonly beacon: Light,
}
  claim @square.has(@beacon.position)

pub fn Galaxy.new(seed: Str) -> Galaxy {
  key = key_of(seed)
  spiral = Spiral(mix(key, 0))
  var survey = Map<Int, F64>()
  _ = weigh(spiral, whole_galaxy, edit survey)
  Galaxy { seed, spiral, key: mix(key, 1), survey: Frozen.of(survey) }
}

pub fn Galaxy.whole(self) -> Region {
  claim result.square == whole_galaxy and result.star_count == 1_000_000_000

  beacon = new_beacon(@key, whole_galaxy, total_stars, F64(total_stars))
  Region { square: whole_galaxy, star_count: total_stars, key: @key, beacon }
}

pub fn Galaxy.quarters(self, region: Region) -> [Region; 4] {
  require not region.square.is_sector()
  claim never panics
  claim region.star_count
    == result[0].star_count + result[1].star_count + result[2].star_count + result[3].star_count
  claim every corner in 0..4 { result[corner].square == region.square.quarter(corner) }

  heir = region.square.corner_of(region.beacon.position)
  counts = deal(region.star_count, @weights(region), heir, region.key)
  [
    region.quarter(0, counts[0], heir),
    region.quarter(1, counts[1], heir),
    region.quarter(2, counts[2], heir),
    region.quarter(3, counts[3], heir),
  ]
}

// The region that fills a square.
pub fn Galaxy.region(self, square: Square) -> Region {
  claim result.square == square
  claim identical(result, dealt_to(self, square))
  decreases square.depth

  if square.depth == 0 { return @whole() }
  @quarters(@region(square.parent()))[square.corner()]
}

spec fn dealt_to(galaxy: Galaxy, square: Square) -> Region {
  claim result.square == square
  decreases square.depth

  if square.depth == 0 { return galaxy.whole() }
  galaxy.quarters(dealt_to(galaxy, square.parent()))[square.corner()]
}

// The stars in all of a square's subregions, `levels` down, where each is looked up by itself.
spec fn census(galaxy: Galaxy, square: Square, levels: Int) -> Int {
  if levels <= 0 or square.is_sector() { return galaxy.region(square).star_count }
  census(galaxy, square.quarter(0), levels - 1)
    + census(galaxy, square.quarter(1), levels - 1)
    + census(galaxy, square.quarter(2), levels - 1)
    + census(galaxy, square.quarter(3), levels - 1)
}

// A region's star count exactly equals the sum of its subregions, however finely it's divided.
pub proof fn counts_add_up(galaxy: Galaxy, square: Square, levels: Int) {
  claim galaxy.region(square).star_count == census(galaxy, square, levels)

  if levels > 0 and not square.is_sector() {
    counts_add_up(galaxy, square.quarter(0), levels - 1)
    counts_add_up(galaxy, square.quarter(1), levels - 1)
    counts_add_up(galaxy, square.quarter(2), levels - 1)
    counts_add_up(galaxy, square.quarter(3), levels - 1)
  }
}

// Gives the beacon to `heir`, and shares the other stars by weight. They're cut apart like a loaf,
// so rounding can move a star to the next quarter but can't lose it. `key` decides the rounding.
fn deal(count: StarCount, weights: [Weight; 4], heir: Corner, key: u32) -> [StarCount; 4] {
  claim result[0] + result[1] + result[2] + result[3] == count
  claim count == 0 or result[heir] >= 1

  if count == 0 { return [0, 0, 0, 0] }
  rest = count - 1
  total = weights[0] + weights[1] + weights[2] + weights[3]
  nudge = Int(key) % total
  first = (rest * weights[0] + nudge) / total
  second = (rest * (weights[0] + weights[1]) + nudge) / total
  third = (rest * (total - weights[3]) + nudge) / total
  var counts: [StarCount; 4] = [first, second - first, third - second, rest - third]
  counts[heir] += 1
  counts
}

fn Galaxy.weights(self, region: Region) -> [Weight; 4] {
  var dice = Dice(mix(region.key, 4)), masses = [0.0; 4], total = 1e-30
  for corner in 0..4 {
    masses[corner] = @mass(region.square.quarter(corner)) * dice.between(0.94, 1.06)
    total += masses[corner]
  }

  var weights: [Weight; 4] = [1; 4]
  for corner in 0..4 {
    weights[corner] = (masses[corner] / total * 1e6).to_int_clamped(1, 1_000_000)
  }

  weights
}

fn Region.quarter(self, corner: Corner, star_count: StarCount, heir: Corner) -> Region {
  require not @square.is_sector()
  proved require heir == @square.corner_of(@beacon.position)

  square = @square.quarter(corner)
  key = mix(@key, u32(corner))
  beacon = if corner == heir {
    @beacon
  } else {
    new_beacon(key, square, star_count, @beacon.rarity)
  }

  Region { square, star_count, key, beacon }
}

fn new_beacon(key: u32, square: Square, star_count: StarCount, top_rarity: F64) -> Light {
  var dice = Dice(mix(key, 5))
  position = somewhere_in(square, edit dice)
  Light { position, rarity: min(F64(star_count) / dice.between(0.25, 1.0), top_rarity) }
}

pub fn somewhere_in(square: Square, edit dice: Dice) -> Point {
  claim square.has(result)

  x = square.west() + dice.whole(0, square.side() - 1)
  Point { x, y: square.north() + dice.whole(0, square.side() - 1) }
}

// Masses are only compared between squares of one depth.
fn Galaxy.mass(self, square: Square) -> F64 {
  @survey.get(square.number()) else density_in(@spiral, square)
}

// Records the mass of a square, and of each surveyed square inside it.
fn weigh(spiral: Spiral, square: Square, edit survey: Map<Int, F64>) -> F64 {
  var mass = 0.0
  if square.depth == surveyed_depth {
    mass = density_in(spiral, square)
  } else {
    for corner in 0..4 { mass += weigh(spiral, square.quarter(corner), edit survey) }
  }

  survey[square.number()] = mass
  mass
}

fn density_in(spiral: Spiral, square: Square) -> F64 {
  center = square.center()
  spiral.density(light_years(center.x), light_years(center.y))
}
