// Which galaxy is being looked at, and from where.
import extra/gestures { Motion }
import ../map/camera { Camera, Shot, galaxy_shot }
import ../map/glide { Glide }
import ../map/starfield { Starfield }
import ../rules/curves { ease }
import ./animation { animate }
import ./target

const narrowest_span = 8.0

pub var camera = Camera { shot: galaxy_shot, width: 800.0, height: 600.0 }
pub live starfield = Starfield(target.galaxy, @camera)

var destination: Shot? = none

// The camera as it will be when it has stopped gliding.
pub live settled = Camera { ..@camera, shot: @destination else @camera.shot }

// The region that the census is about.
pub live region = target.galaxy.region(@settled.central_square())

pub fn resize(width: F64, height: F64) {
  @camera.width = max(width, 1.0)
  @camera.height = max(height, 1.0)
}

pub fn steer(motion: Motion) {
  glide_to.stop()
  @destination = none
  @camera.shot = @camera.follow(motion, narrowest_span)
}

// The same, but smoothly, as suits a click or a key.
pub fn nudge(motion: Motion) { glide_to(@settled.follow(motion, narrowest_span)) }

// A factor of 0 shows the whole galaxy.
pub fn zoom(factor: F64) {
  if factor == 0.0 { return glide_to(galaxy_shot) }
  nudge(Motion { x: @camera.width / 2.0, y: @camera.height / 2.0, scale: factor })
}

pub action glide_to(shot: Shot) {
  restart if running

  @destination = shot
  path = Glide(@camera.shot, shot)
  await animate(path.seconds(), share => @camera.shot = path.at(ease(share)))
  @destination = none
}
