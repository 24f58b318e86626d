// What part of the galaxy is on the screen.
import extra/gestures { Motion }
import ../rules/square { Depth, Point, Square, light_years, side_at, squares_across }
import ../rules/square { sector_depth, units_per_light_year, whole_galaxy }

pub const widest_span = 160_000.0
pub const galaxy_shot = Shot { x: 0.0, y: 0.0, span: 112_000.0 }

// The middle of the view, and how much fits across its shorter side. All are in light years.
pub data Shot { x: F64, y: F64, span: F64 }

pub fn Shot.of(point: Point, span: F64) -> Shot {
  Shot { x: light_years(point.x), y: light_years(point.y), span }
}

pub fn Shot.framing(square: Square) -> Shot {
  if square.depth == 0 { return galaxy_shot }
  Shot.of(square.center(), 1.35 * light_years(square.side()))
}

// Zooms in by `factor`, and slides the goal across the screen so that it's centered on arrival.
pub fn Shot.approach(self, goal: Shot, factor: F64) -> Shot {
  span = @span / factor
  if span <= goal.span { return goal }
  left = (span / goal.span).ln() / (@span / goal.span).ln() / factor
  Shot { x: goal.x + (@x - goal.x) * left, y: goal.y + (@y - goal.y) * left, span }
}

// A place on the screen.
pub data Pixel { x: F64, y: F64 }

pub fn Pixel.distance_to(self, other: Pixel) -> F64 {
  ((@x - other.x) * (@x - other.x) + (@y - other.y) * (@y - other.y)).sqrt()
}

pub data Camera { shot: Shot, width: F64, height: F64 }

// In pixels for each light year.
pub fn Camera.scale(self) -> F64 { min(@width, @height) / @shot.span }

pub fn Camera.middle(self) -> Pixel { Pixel { x: @width / 2.0, y: @height / 2.0 } }

pub fn Camera.project(self, x: F64, y: F64) -> Pixel {
  Pixel { x: @width / 2.0 + (x - @shot.x) * @scale(), y: @height / 2.0 + (y - @shot.y) * @scale() }
}

pub fn Camera.pixel_of(self, point: Point) -> Pixel {
  @project(light_years(point.x), light_years(point.y))
}

pub fn Camera.point_at(self, pixel: Pixel) -> Point {
  x = @shot.x + (pixel.x - @width / 2.0) / @scale()
  y = @shot.y + (pixel.y - @height / 2.0) / @scale()
  units = F64(units_per_light_year)
  Point { x: (x * units).round().to_int_clamped(), y: (y * units).round().to_int_clamped() }
}

pub fn Camera.sees(self, pixel: Pixel, margin: F64) -> Bool {
  -margin <= pixel.x <= @width + margin and -margin <= pixel.y <= @height + margin
}

// The squares of one depth that are at least partly on the screen.
pub fn Camera.squares(self, depth: Depth) -> List<Square> {
  (first, last) = (@point_at(Pixel { x: 0.0, y: 0.0 }), @point_at(Pixel { x: @width, y: @height }))
  (side, half) = (side_at(depth), side_at(0) / 2)
  var squares = List<Square>()
  for row in max((first.y + half) / side, 0)..min(
    (last.y + half) / side + 1,
    squares_across[depth],
  ) {
    for column in max((first.x + half) / side, 0)..min(
      (last.x + half) / side + 1,
      squares_across[depth],
    ) {
      squares.push(Square { depth, column, row })
    }
  }

  squares
}

// The largest square under the middle of the view that more or less fits on the screen.
pub fn Camera.central_square(self) -> Square {
  fitting = light_years(side_at(0)) / (1.2 * @shot.span)
  depth = fitting.log2().ceil().to_int_clamped(0, sector_depth)
  Square.around(@point_at(@middle()), depth) else whole_galaxy
}

// Pans and zooms so that what was under a gesture stays under it, as far as the limits allow.
pub fn Camera.follow(self, motion: Motion, narrowest_span: F64) -> Shot {
  span = (@shot.span / motion.scale).clamp(min(narrowest_span, @shot.span), widest_span)
  (before, after) = (@scale(), min(@width, @height) / span)
  (across, down) = (motion.x - @width / 2.0, motion.y - @height / 2.0)
  Shot {
    x: (@shot.x + (across - motion.dx) / before - across / after).clamp(-65_000.0, 65_000.0),
    y: (@shot.y + (down - motion.dy) / before - down / after).clamp(-65_000.0, 65_000.0),
    span,
  }
}
