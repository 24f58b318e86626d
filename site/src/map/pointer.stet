// What the pointer is over, and what a tap or a key does on the map.
import extra/gestures { Motion }
import ../rules/address { Place }
import ../rules/star { Star }
import ../state/choosing
import ../state/target
import ../state/telescope
import ./camera { Pixel }

// This is how far a pointer may miss by, in pixels.
const reach = 18.0

var resting_at: Pixel? = none

pub live hovered_star: Star? = if @resting_at is some(pixel) { star_under(pixel) } else { none }

pub live is_over_something =
  @hovered_star is not none or (@resting_at is some(pixel) and planet_under(pixel) is not none)

pub fn rest(pixel: Pixel?) { @resting_at = pixel }

// The first tap on a star chooses it, and the second goes in.
pub fn tap(pixel: Pixel) {
  if telescope.level == :galaxy {
    telescope.nudge(Motion { x: pixel.x, y: pixel.y, scale: 5.0 })
  } else if planet_under(pixel) is some(place) {
    telescope.visit(place)
  } else if star_under(pixel) is some(star) {
    place = Place { star: star.address }
    if star == target.star { telescope.visit(place) } else { choosing.pick(place) }
  } else if telescope.level == :neighborhood {
    choosing.pick(none)
  }
}

pub fn press(event: KeyEvent) {
  motion = gestures.key(event, telescope.camera.width, telescope.camera.height) else return
  event.prevent_default()

  // A held key repeats too soon for a glide to get going, so its steps are taken at once.
  if event.repeat and motion.scale != 0.0 { return telescope.steer(motion) }
  if motion.scale == 1.0 { telescope.nudge(motion) } else { telescope.zoom(motion.scale) }
}

fn star_under(pixel: Pixel) -> Star? {
  if telescope.level == :neighborhood { telescope.star_near(pixel, reach) } else { none }
}

fn planet_under(pixel: Pixel) -> Place? {
  if telescope.level is :galaxy | :neighborhood { return none }
  telescope.body_near(pixel, reach)?.planet.place
}
