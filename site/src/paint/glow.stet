// Paints the light of the stars that are too faint to draw one by one, and the dust that dims it.
import ../rules/curves { blend, crest, decay, ramp }
import ../rules/noise
import ../rules/spiral { Spiral }
import ../rules/square { Depth, Square, light_years }
import ./color { Bitmap, Color, hex }

pub const tile_pixels: u16 = 192
pub const empty_space = hex(0x04050c)

const bulge_light = hex(0xffc88a)
const amber = hex(0xff8c3a)
const disk_light = hex(0x9a92b8)
const young_light = hex(0x5c94ff)
const nebula_light = hex(0xff4f8e)

// A tile has a border of one pixel from its neighbors, so that it can be stretched with no seams.
pub fn paint_tile(spiral: Spiral, square: Square) -> Bitmap {
  var tile = Bitmap(tile_pixels + 2, tile_pixels + 2)
  step = light_years(square.side()) / F64(tile_pixels)
  (west, north) = (light_years(square.west()), light_years(square.north()))
  for row in 0..tile_pixels + 2 {
    for column in 0..tile_pixels + 2 {
      (x, y) = (west + (F64(column) - 0.5) * step, north + (F64(row) - 0.5) * step)
      tile.set(column, row, glow_at(spiral, x, y, square.depth))
    }
  }

  tile
}

fn glow_at(spiral: Spiral, x: F64, y: F64, depth: Depth) -> Color {
  here = spiral.structure(x, y)
  if here.disk == 0.0 { return empty_space }
  layers = u8(min(depth + 4, 9))
  clouds = noise.layered(spiral.key +% 20, x / 3_000.0, y / 3_000.0, layers, 0.72)
  soot = noise.layered(spiral.key +% 40, x / 4_500.0, y / 4_500.0, layers, 0.7)
  wisps = wisps_at(spiral, x, y, depth)
  young = here.disk.sqrt() * here.disk.sqrt().sqrt() * here.arm

  // From close by, the core would wash out to a flat gray, so its glare is held down and warmed.
  glare = 7.0 * here.bulge + 0.7 * here.bulge.sqrt()
  closeness = ramp(F64(depth), 2.0, 9.0)
  light = bulge_light.toward(amber, closeness.sqrt())
    .times(glare / (1.0 + 0.8 * glare * closeness))
    .plus(disk_light, 0.75 * here.disk * ramp(here.bulge, 0.7, 0.0))
    .plus(young_light, young * (1.1 + 2.6 * ramp(clouds, 0.3, 0.75)))
    .plus(nebula_light, young * (2.6 * here.arm * ramp(clouds, 0.6, 0.76) + ramp(wisps, 0.0, 0.3)))

  // Dust gathers along the inner edge of each arm.
  lane = crest(here.phase + 0.13 + 0.5 * (soot - 0.5)).powi(14)
  dust = (0.35 + 1.35 * lane) * ramp(soot, 0.3, 0.74) * ramp(here.bulge, 0.4, 0.08)
  expose(light.times(1.0 + 2.6 * wisps), dust)
}

// Detail that's too fine to see from far away. It averages 0.
fn wisps_at(spiral: Spiral, x: F64, y: F64, depth: Depth) -> F64 {
  if depth <= 4 { return 0.0 }
  wisps = noise.layered(spiral.key +% 60, x / 900.0, y / 900.0, u8(depth - 2), 0.82) - 0.5
  wisps * ramp(F64(depth), 3.0, 9.0)
}

// Dust stops blue light most, and film fills up gently toward white.
fn expose(light: Color, dust: F64) -> Color {
  Color {
    red: blend(255.0, empty_space.red, decay(light.red / 255.0 * decay(0.7 * dust))),
    green: blend(255.0, empty_space.green, decay(light.green / 255.0 * decay(dust))),
    blue: blend(255.0, empty_space.blue, decay(light.blue / 255.0 * decay(1.3 * dust))),
  }
}
