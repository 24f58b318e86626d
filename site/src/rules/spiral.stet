// The shape of a galaxy: a bulge, a disk and its arms. Places are in light years from its center.
import ./curves { bearing, crest, decay, ramp }
import ./dice { Dice, key_of }
import ./noise

pub data Spiral { key: u32, arm_count: Int, winding: F64, rotation: F64, bar_slope: F64 }

pub fn Spiral.new(key: u32) -> Spiral {
  var dice = Dice(key)
  Spiral {
    key: dice.roll(),
    arm_count: [2, 2, 3, 4][dice.whole(0, 3)],
    winding: dice.between(2.2, 3.0),
    rotation: dice.between(0.0, 1.0),
    bar_slope: dice.between(-0.9, 0.9),
  }
}

// What's at one place. `bulge` and `disk` say how thick the stars are there. `arm` is 1 along the
// ridge of an arm and 0 between two, and `phase` counts arms, with a whole number on each ridge.
pub data Structure { bulge: F64, disk: F64, arm: F64, phase: F64 }

pub fn Spiral.structure(self, x: F64, y: F64) -> Structure {
  radius = (x * x + y * y).sqrt()
  barred_radius = (x * x + y * y + @bar_slope * x * y + 250_000.0).sqrt()

  // A fourth root winds almost as a logarithm would.
  twist = @winding * (radius / 50_000.0).sqrt().sqrt()
  wobble = 0.5 * (noise.layered(@key, x / 11_000.0, y / 11_000.0, 3, 0.5) - 0.5)
  phase = F64(@arm_count) * (bearing(x, y) + twist + @rotation) + wobble
  ridge = crest(phase)
  spur = crest(2.0 * phase + radius / 21_000.0)
  Structure {
    bulge: decay(barred_radius / 2_600.0),
    disk: decay(radius / 21_000.0) * ramp(radius, 62_000.0, 34_000.0),
    arm: (0.82 * ridge * ridge + 0.18 * spur * spur) * ramp(radius, 2_500.0, 11_000.0),
    phase,
  }
}

// How thick the stars are at a place, compared with other places. It's less than 10.
pub fn Spiral.density(self, x: F64, y: F64) -> F64 {
  here = @structure(x, y)
  4.0 * here.bulge + here.disk * (0.4 + 1.3 * here.arm)
}

test "a walk round the galaxy crosses each arm once" {
  spiral = Spiral(key_of(each("quiet", "amber", "moth", "7")))
  arms = List.filled_by(720, step => {
    angle = (F64(step) / 2.0).to_radians()
    spiral.structure(25_000.0 * angle.cos(), 25_000.0 * angle.sin()).arm
  })

  // A crossing is a climb from a gap to a ridge. A spur on an arm's flank is neither.
  extremes = arms.filter(arm => arm < 0.2 or arm > 0.8)
  var crossings = 0
  for step, arm in extremes {
    if arm < 0.5 < extremes[(step + 1) % extremes.size] { crossings += 1 }
  }

  expect crossings == spiral.arm_count
}

test "the stars thin out from the core to the rim" (key: u32) {
  spiral = Spiral(key)
  expect 10.0 > spiral.density(0.0, 0.0) > spiral.density(20_000.0, 0.0)
  expect spiral.density(20_000.0, 0.0) > spiral.density(0.0, 58_000.0) > 0.0
}
