// Smooth random fields, for star clouds, dust, coasts and weather. All of them run from 0 to 1.
import ./curves { blend, ease }
import ./dice { fraction_of, mix }

// A field whose hills are about 1 apart.
pub fn flat(key: u32, x: F64, y: F64) -> F64 {
  (left, top) = (x.floor(), y.floor())
  corner = lattice(left) +% (lattice(top) *% row_step)
  across = ease(x - left)
  blend(along_row(key, corner, across), along_row(key, corner +% row_step, across), ease(y - top))
}

// The same, with `layers` of ever finer detail. Each is `roughness` times as strong as the last.
pub fn layered(key: u32, x: F64, y: F64, layers: u8, roughness: F64) -> F64 {
  var total = 0.0, weights = 0.0, weight = 1.0, u = x, v = y
  for layer in 0..layers {
    total += weight * flat(key +% u32(layer), u, v)
    weights += weight
    weight *= roughness

    // Each layer is turned as well as shrunk, so that the lattices don't line up.
    turned = 1.6 * u + 1.2 * v
    v = 1.6 * v - 1.2 * u
    u = turned
  }

  total / weights
}

// A layered field that fills space, so that it covers a globe with no seam.
pub fn solid(key: u32, x: F64, y: F64, z: F64, layers: u8) -> F64 {
  var total = 0.0, weights = 0.0, weight = 1.0, u = x, v = y, w = z
  for layer in 0..layers {
    floor = key +% u32(layer) +% (lattice(w.floor()) *% floor_step)
    total += weight * blend(flat(floor, u, v), flat(floor +% floor_step, u, v), ease(w - w.floor()))
    weights += weight
    weight *= 0.56
    next_u = 1.6 * v + 1.2 * w
    next_v = -1.6 * u + 0.72 * v - 0.96 * w
    w = -1.2 * u - 0.96 * v + 1.28 * w
    u = next_u
    v = next_v
  }

  total / weights
}

// Any large odd numbers will do to keep the lattice's rows and floors apart.
const row_step: u32 = 0x27d4eb2f
const floor_step: u32 = 0x165667b1

fn lattice(whole: F64) -> u32 {
  u32.wrap(whole.to_int_clamped(-2_000_000_000, 2_000_000_000))
}

fn along_row(key: u32, corner: u32, share: F64) -> F64 {
  blend(fraction_of(mix(key, corner)), fraction_of(mix(key, corner +% 1)), share)
}

test "the field stays in range and has no steps" (key: u32, column: i16, row: i16) {
  (x, y) = (F64(column) / 4.0, F64(row) / 4.0)
  here = layered(key, x, y, 3, 0.5)
  expect 0.0 <= here <= 1.0
  expect here.is_near(layered(key, x - 0.001, y - 0.001, 3, 0.5), 0.01)
  expect solid(key, x, y, x, 3).is_near(solid(key, x, y, x - 0.001, 3), 0.01)
}
