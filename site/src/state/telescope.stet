// Where the galaxy is being looked at from, and every way that the view can move.
import router
import extra/gestures { Motion }
import ../map/camera { Camera, Pixel, Shot, galaxy_shot }
import ../map/glide { Glide }
import ../map/orrery { Body, bodies_of, system_span }
import ../map/starfield { Starfield }
import ../rules/address { Place }
import ../rules/curves { ease }
import ../rules/route { Route }
import ../rules/square { Point, light_years }
import ../rules/star { Star }
import ./animation { animate }
import ./choosing
import ./desk { Lead }
import ./target

const neighborhood_span = 42.0

// There's only empty space to zoom into from here, so the view homes in on a star.
const homing_span = 12.0

pub table Level | label: Str {
  galaxy        | "Galaxy"
  neighborhood  | "Neighborhood"
  system        | "System"
  planet        | "Planet"
}

pub var camera = Camera { shot: galaxy_shot, width: 1.0, height: 1.0 }
var destination: Shot? = none

// The camera as it will be when it has stopped gliding.
pub live settled = Camera { ..@camera, shot: @destination else @camera.shot }

pub live starfield = Starfield(target.galaxy, @camera)
pub live bodies: List<Body> = if target.star is some(star) { bodies_of(star) } else { [] }
live chosen_body: Body? = @bodies.first_where(body => body.planet == target.planet)

// The map shows these leads' stars too, however faint they are. Rumors are all close to the ship,
// but an offer may be any distance away.
pub live circled: List<Lead> = if @camera.shot.span < 300.0 or desk.page == :wishes {
  desk.leads
} else {
  []
}

// The region that the census is about.
pub live region = target.galaxy.region(@settled.central_square())

pub live level: Level = if @settled.shot.span > 600.0 {
  :galaxy
} else if @settled.shot.span > 3.0 {
  :neighborhood
} else if target.planet is none {
  :system
} else {
  :planet
}

// From far away, or with no star chosen, the telescope counts stars.
pub live is_counting = @level == :galaxy or target.star is none

pub live can_zoom_in = @settled.shot != @chosen_body?.close_up()

// A link, a reload and the Back button all lead the view to what their address names.
task follow_address {
  restart on router.url

  if router.arrival != :replaced { glide_to(shot_of_target()) }
}

pub fn resize(width: F64, height: F64) {
  @camera.width = max(width, 1.0)
  @camera.height = max(height, 1.0)
}

// Chooses a star or a planet, and goes close to it.
pub fn visit(place: Place) {
  choosing.visit(place)
  glide_to(shot_of_target())
}

// Zooms out from a planet to its whole system.
pub fn draw_back() {
  choosing.step_back_from_planet()
  glide_to(shot_of_target())
}

pub fn look_around(star: Star) { glide_to(Shot.of(star.position(), neighborhood_span)) }

pub fn look_along(route: Route) {
  (start, end) = (route.start().position(), route.end().position())
  middle = Point { x: (start.x + end.x) / 2, y: (start.y + end.y) / 2 }
  farthest = route.stars.map(star => star.position().light_years_to(middle)).max() else 0.0
  glide_to(Shot.of(middle, 16.0 + 2.3 * farthest))
}

// Shows all of the desk's leads, and the ways to them.
pub fn look_over_leads() {
  points = desk.leads.flat_map(lead => lead.route.stars.map(star => star.position()))
  (some(west), some(east), some(north), some(south)) = (
    points.map(point => point.x).min(),
    points.map(point => point.x).max(),
    points.map(point => point.y).min(),
    points.map(point => point.y).max(),
  ) else return
  middle = Point { x: (west + east) / 2, y: (north + south) / 2 }
  glide_to(Shot.of(middle, 16.0 + 1.4 * light_years(max(east - west, south - north))))
}

pub fn steer(motion: Motion) {
  glide_to.stop()
  @destination = none
  @camera.shot = aim(motion)
}

// The same, but smoothly, as suits a click or a key.
pub fn nudge(motion: Motion) { glide_to(aim(motion)) }

// A factor of 0 shows the whole galaxy.
pub fn zoom(factor: F64) {
  if factor == 0.0 { return glide_to(galaxy_shot) }
  nudge(Motion { x: @camera.width / 2.0, y: @camera.height / 2.0, scale: factor })
}

pub action glide_to(shot: Shot) {
  restart if running

  @destination = shot
  path = Glide(@camera.shot, shot)
  await animate(path.seconds(), share => @camera.shot = path.at(ease(share)))
  @destination = none
}

// `reach` is in pixels.
pub fn star_near(pixel: Pixel, reach: F64) -> Star? {
  var stars = @circled.map(lead => lead.route.end())
  stars.retain(star => gap_to(star, pixel) <= reach)
  if @starfield.star_near(target.galaxy, @camera, pixel, reach) is some(star) { stars.push(star) }
  stars.min_by(star => gap_to(star, pixel))
}

fn gap_to(star: Star, pixel: Pixel) -> F64 { @camera.pixel_of(star.position()).distance_to(pixel) }

pub fn body_near(pixel: Pixel, reach: F64) -> Body? {
  body = try @bodies.min_by(body => body.gap_to(@camera, pixel))
  if body.gap_to(@camera, pixel) <= reach { body } else { none }
}

fn shot_of_target() -> Shot { @chosen_body?.close_up() else system_shot() else galaxy_shot }

fn system_shot() -> Shot? { Shot.of((try target.star).position(), system_span) }

// Where a motion leads. Zooming far enough in chooses a star, and then one of its planets.
fn aim(motion: Motion) -> Shot {
  span = @settled.shot.span / motion.scale
  if motion.scale > 1.0 and span < homing_span {
    pointer = Pixel { x: motion.x, y: motion.y }
    goal = if @settled.shot.span > system_span {
      home_on_star(pointer)
    } else {
      home_on_planet(pointer)
    }

    if goal is some(shot) { return @settled.shot.approach(shot, motion.scale) }
  }

  if motion.scale < 1.0 and span > 0.7 * system_span { choosing.leave_planet() }
  @settled.follow(motion, homing_span)
}

// The choice is made once on the way in, since what's chosen then slides away from the pointer.
fn home_on_star(pointer: Pixel) -> Shot? {
  if @settled.shot.span >= homing_span or not is_in_view(system_shot()) {
    choosing.pick(Place { star: (try star_near(pointer, F64.infinity())).address })
  }

  system_shot()
}

fn home_on_planet(pointer: Pixel) -> Shot? {
  if not is_in_view(@chosen_body?.close_up()) {
    choosing.pick((try body_near(pointer, F64.infinity())).planet.place)
  }

  @chosen_body?.close_up()
}

fn is_in_view(shot: Shot?) -> Bool {
  shot is some(middle) and @settled.sees(@settled.project(middle.x, middle.y), 0.0)
}
