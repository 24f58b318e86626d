// Where the numbers go on the circles that mark the desk's list.
import math { pi }
import ./camera { Pixel }

pub const circle_radius = 11.5
pub const badge_height = 15.0

// Circles that are closer than this look like one, so they share a badge.
const least_gap = 5.0

// The sides of a circle that a badge may be on, best first, in eighths of a turn from the east.
// The top is kept for a title.
const sides = [7, 5, 1, 3, 0, 4, 2]

pub data Badge { text: Text, middle: Pixel, width: F64 }

// Numbers the circles from 1. Each badge touches its own circle, on the side with the most room.
pub fn badges_for(centers: [Pixel]) -> List<Badge> {
  var groups = List<(Pixel, Text)>()
  for index, center in centers {
    if groups.find_where(group => group.0.distance_to(center) < least_gap) is some(shared) {
      groups[shared].1.add(", {index + 1}")
    } else {
      groups.push((center, "{index + 1}"))
    }
  }

  var badges = List<Badge>()
  for (center, text) in groups {
    others = centers.filter(other => other.distance_to(center) >= least_gap)
    choices = sides.map(side => badge_beside(center, text, F64(side) * pi / 4.0))
    best = choices.min_by(badge => badge.crowding(others, badges)) else panic("there are sides")
    badges.push(best)
  }

  badges
}

fn badge_beside(center: Pixel, text: Str, angle: F64) -> Badge {
  width = max(badge_height, 7.0 + 5.5 * F64(text.size))
  out = circle_radius + badge_height / 2.0 - 1.0
  lean = angle.cos().round() * (width - badge_height) / 2.0
  middle = Pixel { x: center.x + out * angle.cos() + lean, y: center.y + out * angle.sin() }
  Badge { text, middle, width }
}

// How far a badge runs into other circles and badges, in pixels. Hiding a number is much the worse.
fn Badge.crowding(self, centers: [Pixel], badges: [Badge]) -> Int {
  on_circles = centers.sum(center => @overlap(center, 0.0, circle_radius + 4.0))
  on_badges = badges.sum(other => {
    @overlap(other.middle, other.width - badge_height, badge_height / 2.0)
  })

  on_circles + 10 * on_badges
}

// The other shape is all that's within `radius` of a level line of that `length`.
fn Badge.overlap(self, middle: Pixel, length: F64, radius: F64) -> Int {
  across = max((@middle.x - middle.x).abs() - (@width - badge_height + length) / 2.0, 0.0)
  gap = across.hypot(@middle.y - middle.y) - badge_height / 2.0 - radius
  (-gap).ceil().to_int_clamped(0, 100)
}
