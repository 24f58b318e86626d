// A smooth move from one shot to another, which pulls back as far as it needs to on the way. It's
// the path from van Wijk and Nuij's "Smooth and efficient zooming and panning".
import ../rules/curves { blend }
import ./camera { Shot }

// The path is part of a curve whose span goes as 1 / cosh(t), with t from `start` to `end`.
pub type Glide { from: Shot, to: Shot, start: F64, end: F64 }

pub fn Glide.new(from: Shot, to: Shot) -> Glide {
  // A plain zoom is taken as a move that's too short to see, so that nothing is divided by zero.
  distance = max((to.x - from.x).hypot(to.y - from.y), 1e-6 * min(from.span, to.span))
  growth = to.span * to.span - from.span * from.span
  stretch = 4.0 * distance * distance
  start = -((growth + stretch) / (4.0 * from.span * distance)).asinh()
  end = -((growth - stretch) / (4.0 * to.span * distance)).asinh()
  Glide { from, to, start, end }
}

pub fn Glide.seconds(self) -> F64 { min(0.55 * (@end - @start).abs().pow(0.75) + 0.1, 5.0) }

// `share` runs from 0 to 1.
pub fn Glide.at(self, share: F64) -> Shot {
  if share >= 1.0 { return @to }
  now = blend(@start, @end, share)
  moved = (now - @start).sinh() / now.cosh() * @end.cosh() / (@end - @start).sinh()
  Shot {
    x: blend(@from.x, @to.x, moved),
    y: blend(@from.y, @to.y, moved),
    span: @from.span * @start.cosh() / now.cosh(),
  }
}
