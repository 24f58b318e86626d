// Stand-ins for exp, cos and atan2. They use only arithmetic that every machine rounds alike, since
// a last bit that differed between two browsers could move a star, and break a shared address.

pub fn blend(from: F64, to: F64, share: F64) -> F64 { from + (to - from) * share }

// Rises smoothly from 0 to 1 as `value` goes from `start` to `end`, which may be in either order.
pub fn ramp(value: F64, start: F64, end: F64) -> F64 {
  share = (value - start) / (end - start)
  if share <= 0.0 { 0.0 } else if share >= 1.0 { 1.0 } else { ease(share) }
}

// Goes from 0 to 1 as `share` does, but starts and ends gently.
pub fn ease(share: F64) -> F64 { share * share * (3.0 - 2.0 * share) }

// Falls from 1 toward 0, much as e to the power of minus `distance` does.
pub fn decay(distance: F64) -> F64 {
  var power = 1.0 / (1.0 + distance / 16.0)
  for _ in 0..4 { power *= power }
  power
}

// A wave that's 1 at each whole turn, and 0 halfway between.
pub fn crest(turns: F64) -> F64 { ease((2.0 * (turns - turns.floor()) - 1.0).abs()) }

// The direction of a point from the origin, in turns from -0.5 to 0.5.
pub fn bearing(x: F64, y: F64) -> F64 {
  (across, along) = (x.abs(), y.abs())
  if across + along == 0.0 { return 0.0 }
  slope = (along - across) / (along + across)
  square = slope * slope
  in_quadrant = 0.125 + slope * (0.15842 - square * (0.04594 - 0.01252 * square))
  in_half = if x < 0.0 { 0.5 - in_quadrant } else { in_quadrant }
  if y < 0.0 { -in_half } else { in_half }
}

test "a bearing is within half a degree of the true angle" {
  angle = F64(each(-179..=179)).to_radians()
  expect (bearing(angle.cos(), angle.sin()) * 360.0).is_near(angle.to_degrees(), 0.5)
}

expect decay(0.0) == 1.0 and decay(1.0).is_near(0.37, 0.02)
expect crest(-2.0) == 1.0 and crest(3.5) == 0.0
expect ramp(0.0, 4.0, 2.0) == 1.0 and ramp(3.0, 4.0, 2.0) == 0.5 and ramp(9.0, 4.0, 2.0) == 0.0
