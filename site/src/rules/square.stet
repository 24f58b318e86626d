// The galaxy is flat, and lies in a square that's quartered again and again, down to its sectors.

// Places are whole numbers of these units, so that every distance can be compared exactly.
pub const units_per_light_year = 1_000

pub const sector_depth = 12
const galaxy_side = 131_072 * units_per_light_year

// A place, from the galaxy's center. East and south are positive.
pub data Point { x: Int, y: Int }

pub fn light_years(units: Int) -> F64 { F64(units) / F64(units_per_light_year) }

pub fn Point.squared_distance(self, other: Point) -> Int {
  (@x - other.x) * (@x - other.x) + (@y - other.y) * (@y - other.y)
}

pub fn Point.light_years_to(self, other: Point) -> F64 {
  (across, down) = (light_years(@x - other.x), light_years(@y - other.y))
  (across * across + down * down).sqrt()
}

pub type Depth = Int where 0 <= it <= sector_depth

// The quarters of a square are numbered northwest, northeast, southwest and southeast.
pub type Corner = Int where 0 <= it <= 3

// How many squares lie along the galaxy's side at each depth.
pub const squares_across = [1, 2, 4, 8, 16, 32, 64, 128, 256, 512, 1024, 2048, 4096]

pub data Square { depth: Depth, column: Int, row: Int }
  where 0 <= column < squares_across[depth] and 0 <= row < squares_across[depth]

pub const whole_galaxy = Square { depth: 0, column: 0, row: 0 }

pub fn side_at(depth: Depth) -> Int { galaxy_side / squares_across[depth] }

// It's none for a point outside the galaxy.
pub fn Square.around(point: Point, depth: Depth) -> Square? {
  claim (result is none) == not whole_galaxy.has(point)
  claim if result is some(square) { square.depth == depth and square.has(point) }

  column = (point.x + galaxy_side / 2).floor_div(side_at(depth))
  row = (point.y + galaxy_side / 2).floor_div(side_at(depth))
  if not (0 <= column < squares_across[depth] and 0 <= row < squares_across[depth]) { return none }
  Square { depth, column, row }
}

// A number that no other square has, which is quicker than a Square as a Map's key.
pub fn Square.number(self) -> Int { (@depth * 4096 + @row) * 4096 + @column }

pub fn Square.is_sector(self) -> Bool { @depth == sector_depth }
pub fn Square.side(self) -> Int { side_at(@depth) }
pub fn Square.west(self) -> Int { @column * @side() - galaxy_side / 2 }
pub fn Square.north(self) -> Int { @row * @side() - galaxy_side / 2 }

pub fn Square.center(self) -> Point {
  Point { x: @west() + @side() / 2, y: @north() + @side() / 2 }
}

pub fn Square.has(self, point: Point) -> Bool {
  @west() <= point.x < @west() + @side() and @north() <= point.y < @north() + @side()
}

pub fn Square.quarter(self, corner: Corner) -> Square {
  require not @is_sector()
  claim result.parent() == self and result.corner() == corner

  Square { depth: @depth + 1, column: 2 * @column + corner % 2, row: 2 * @row + corner / 2 }
}

pub fn Square.parent(self) -> Square {
  require @depth > 0

  Square { depth: @depth - 1, column: @column / 2, row: @row / 2 }
}

// Which quarter of its parent this is.
pub fn Square.corner(self) -> Corner { @column % 2 + 2 * (@row % 2) }

// Which quarter a point of this square is in.
pub fn Square.corner_of(self, point: Point) -> Corner {
  center = @center()
  (if point.x < center.x { 0 } else { 1 }) + (if point.y < center.y { 0 } else { 2 })
}

// Each point of a square is in just one of its quarters, and no other point is in any.
pub proof fn quarters_tile_their_square(square: Square, point: Point, corner: Corner) {
  require not square.is_sector()
  claim square.quarter(corner).has(point)
    == (square.has(point) and square.corner_of(point) == corner)
}

expect side_at(sector_depth) == 32 * units_per_light_year
expect Square.around(Point { x: -1, y: 0 }, 2) == Square { depth: 2, column: 1, row: 2 }
expect Square.around(Point { x: 0, y: 65_536_000 }, 2) is none
