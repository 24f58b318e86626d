// The galaxy's glow is drawn in tiles. Until a tile has been painted, a coarser one stands in.
import browser
import ../paint/glow { paint_tile, tile_pixels }
import ../paint/pen { Pen, canvas_of, in_background }
import ../rules/curves { blend, ramp }
import ../rules/square { Depth, Point, Square, light_years, sector_depth, side_at, whole_galaxy }
import ../state/target
import ../state/telescope
import ./camera { Camera }
import ./screen

// This many tiles take about 45 MB.
const most_tiles = 300

var tiles = Map<Square, OffscreenCanvas>()
var begun = Set<Square>()

// This goes up whenever the glow would be drawn differently.
pub var revision = 0

live wanted = [whole_galaxy] + in_view(telescope.settled)
live missing = @wanted.first_where(square => not @begun.has(square))

task start_over {
  restart on target.seed

  paint.stop()
  @tiles.clear()
  @begun.clear()
  for _ in 0..3 { paint() }
}

action paint() {
  overlap if running

  spiral = target.galaxy.spiral
  loop {
    await until @missing is not none
    square = @missing else continue
    @begun.add(square)
    tile = await in_background(() => paint_tile(spiral, square))
    @tiles[square] = canvas_of(tile)
    @revision += 1
    if @tiles.size > most_tiles { forget_unused() }
  }
}

fn forget_unused() {
  used = @wanted.filter_map(square => best_painted(square))
  for square in @tiles.keys() {
    if square.depth <= 2 or used.has(square) { continue }
    _ = @tiles.swap_remove(square)
    @begun.swap_remove(square)
  }
}

// Nearest to the middle first.
fn in_view(camera: Camera) -> List<Square> {
  // A large screen gets larger tiles, so that it doesn't need any more of them.
  widest_tile = max(340.0, max(camera.width, camera.height) / 4.0)
  tiles_across = light_years(side_at(0)) * camera.scale() / widest_tile
  depth = tiles_across.log2().ceil().to_int_clamped(0, sector_depth)
  camera.squares(depth)
    .sorted_by(square => camera.pixel_of(square.center()).distance_to(camera.middle()))
}

// The square itself, or else the smallest one around it that has a tile.
fn best_painted(square: Square) -> Square? {
  if @tiles.has(square) {
    square
  } else if square.depth > 0 {
    best_painted(square.parent())
  } else {
    none
  }
}

pub fn draw_glow(pen: Pen, camera: Camera) {
  // The glow fades on the way down, as more and more of it turns into single stars.
  height = camera.shot.span.log10()
  pen.global_alpha = blend(0.07, 0.25, ramp(height, -0.5, 1.5)) + 0.75 * ramp(height, 2.6, 5.0)
  for square in in_view(camera) { draw_tile(pen, camera, square) }
  pen.global_alpha = 1.0
}

fn draw_tile(pen: Pen, camera: Camera, square: Square) {
  source = best_painted(square) else return
  tile = @tiles.get(source) else return
  texels = F64(tile_pixels) / F64(source.side())
  from_x = 1.0 + F64(square.west() - source.west()) * texels
  from_y = 1.0 + F64(square.north() - source.north()) * texels
  size = F64(square.side()) * texels

  first = camera.pixel_of(Point { x: square.west(), y: square.north() })
  last =
    camera.pixel_of(Point { x: square.west() + square.side(), y: square.north() + square.side() })
  (left, top) = (snap(first.x), snap(first.y))
  pen.draw_image(
    tile,
    from_x,
    from_y,
    size,
    size,
    left,
    top,
    snap(last.x) - left,
    snap(last.y) - top,
  )
}

// Tiles have to meet on a whole pixel of the screen, or a seam shows between them.
fn snap(position: F64) -> F64 { (position * screen.density).round() / screen.density }
