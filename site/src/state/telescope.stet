// Which galaxy is being looked at, and from where.
import router
import extra/gestures { Motion }
import ../map/camera { Camera, galaxy_shot }
import ../map/starfield { Starfield }
import ../rules/galaxy { Galaxy }

const first_seed = "quiet"
const narrowest_span = 8.0

pub live seed = router.query("galaxy") else first_seed
pub live galaxy = Galaxy(@seed)

pub var camera = Camera { shot: galaxy_shot, width: 800.0, height: 600.0 }
pub live starfield = Starfield(@galaxy, @camera)

pub fn resize(width: F64, height: F64) {
  @camera.width = max(width, 1.0)
  @camera.height = max(height, 1.0)
}

pub fn steer(motion: Motion) { @camera.shot = @camera.follow(motion, narrowest_span) }
