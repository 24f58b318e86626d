// Smooth random fields, for star clouds, dust, coasts and weather. All of them run from 0 to 1.
import ./curves { blend, ease }
import ./dice { fraction_of, mix }

// A field whose hills are about 1 apart.
pub fn flat(key: u32, x: F64, y: F64) -> F64 {
  (left, top) = (x.floor(), y.floor())
  corner = lattice(left) +% (lattice(top) *% row_step)
  across = ease(x - left)
  blend(along_row(key, corner, across), along_row(key, corner +% row_step, across), ease(y - top))
}

// The same, with `layers` of ever finer detail. Each is `roughness` times as strong as the last.
pub fn layered(key: u32, x: F64, y: F64, layers: u8, roughness: F64) -> F64 {
  var total = 0.0, weights = 0.0, weight = 1.0, u = x, v = y
  for layer in 0..layers {
    total += weight * flat(key +% u32(layer), u, v)
    weights += weight
    weight *= roughness

    // Each layer is turned as well as shrunk, so that the lattices don't line up.
    turned = 1.6 * u + 1.2 * v
    v = 1.6 * v - 1.2 * u
    u = turned
  }

  total / weights
}

// Any large odd number will do to keep the lattice's rows apart.
const row_step: u32 = 0x27d4eb2f

fn lattice(whole: F64) -> u32 {
  u32.wrap(whole.to_int_clamped(-2_000_000_000, 2_000_000_000))
}

fn along_row(key: u32, corner: u32, share: F64) -> F64 {
  blend(fraction_of(mix(key, corner)), fraction_of(mix(key, corner +% 1)), share)
}

test "the field stays in range and has no steps" (key: u32, column: i16, row: i16) {
  (x, y) = (F64(column) / 4.0, F64(row) / 4.0)
  here = layered(key, x, y, 3, 0.5)
  expect 0.0 <= here <= 1.0
  expect here.is_near(layered(key, x - 0.001, y - 0.001, 3, 0.5), 0.01)
}
