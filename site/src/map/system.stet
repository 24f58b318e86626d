// The chosen star from close by, with its planets.
import browser
import math { pi }
import ../paint/color { hex }
import ../paint/globe { Globe, paint_globe }
import ../paint/pen { Pen, draw_label, stroke_in, trace_circle }
import ../paint/stars { star_color }
import ../rules/address { planet_letter }
import ../rules/curves { ramp }
import ../rules/dice { Dice }
import ../rules/star { Star, StarKind }
import ../state/animation { prefers_stillness }
import ../state/logbook
import ../state/target
import ../state/telescope
import ./camera { Camera, Pixel }
import ./orrery { Body, sun_radius }
import ./screen

const milliseconds_per_turn = 90_000.0

// A close-up's globe fills up to 0.61 of the map's shorter side, so painting it for this share
// gives it a pixel of detail for each of the screen's, and a few to spare.
const close_up_share = 0.7

// The globes of a whole system have this many pixels from pole to pole. A close-up always has more,
// however small the map is, but is capped since the time to paint it goes as its size squared.
const system_globe_size = 96
const least_close_up_size = 128
const most_close_up_size = 720

// These are by their planets' keys.
var globes = Map<u32, Globe>()

// This goes up whenever a globe is painted or turned.
pub var revision = 0

task paint_planets {
  restart on target.planets

  @globes.clear()
  for planet in target.planets {
    globe = await paint_globe(planet, system_globe_size)
    if not @globes.has(planet.key) { @globes[planet.key] = globe }
    @revision += 1
  }
}

live close_up_pixels =
  close_up_share * min(telescope.camera.width, telescope.camera.height) * screen.density

live close_up_size = u16(@close_up_pixels.to_int_clamped(least_close_up_size, most_close_up_size))

// How far the chosen planet's close-up has turned, or none until it has been painted.
var turns: F64? = none

task forget_turns {
  restart on target.planet

  @turns = none
}

task paint_and_turn_close_up {
  restart on target.planet, @close_up_size

  planet = target.planet else return

  // Dragging a window's edge changes the size at each frame, so painting again waits for a pause.
  if @turns is not none { await sleep(200ms) }
  globe = await paint_globe(planet, @close_up_size)
  earlier = @turns else 0.0
  show_turned(globe, earlier)
  @globes[planet.key] = globe
  start = await Window.next_frame()
  while not planet.is_locked and not prefers_stillness() {
    // It turns so slowly that a few frames can be skipped, which spares a battery.
    await sleep(40ms)
    await until telescope.level == :planet
    show_turned(globe, earlier + (start - await Window.next_frame()) / milliseconds_per_turn)
  }
}

fn show_turned(globe: Globe, turns: F64) {
  globe.turn_to(turns)
  @turns = turns
  @revision += 1
}

// How far the system has taken the place of the star map, from 0 to 1.
pub fn nearness(camera: Camera) -> F64 {
  if target.star is none { 0.0 } else { ramp(camera.shot.span.log2(), 3.0, 0.5) }
}

pub fn draw_system(pen: Pen, camera: Camera, star: Star) {
  presence = nearness(camera)
  if presence == 0.0 { return }
  (center, kind) = (camera.pixel_of(star.position()), star.nature().kind)
  pen.global_alpha = presence
  draw_night_sky(pen, camera, star)

  // The orbits fade away in a close-up.
  for body in telescope.bodies {
    trace_circle(pen, center, body.orbit_radius * camera.scale())
    stroke_in(pen, hex(0xaabeff).css(opacity: 0.2 * ramp(camera.shot.span, 0.12, 0.4)))
  }

  draw_sun(pen, center, sun_radius(kind) * camera.scale(), kind)
  for body in telescope.bodies {
    is_chosen = body.planet == target.planet
    pen.global_alpha = presence * (if is_chosen { 1.0 } else { ramp(camera.shot.span, 0.13, 0.3) })
    draw_body(pen, camera, body)
  }

  pen.global_alpha = 1.0
}

// These specks are only scenery, unlike the stars of the map.
fn draw_night_sky(pen: Pen, camera: Camera, star: Star) {
  var dice = Dice(star.key())
  pen.fill_style = "rgb(205 215 255 / 0.6)"
  for _ in 0..(camera.width * camera.height / 2_200.0).to_int_clamped() {
    size = 0.5 + 1.3 * dice.between(0.0, 1.0).powi(4)
    pen.fill_rect(dice.between(0.0, camera.width), dice.between(0.0, camera.height), size, size)
  }
}

fn draw_sun(pen: Pen, center: Pixel, radius: F64, kind: StarKind) {
  (color, white) = (star_color(kind), hex(0xffffff))
  glare = pen.create_radial_gradient(center.x, center.y, 0, center.x, center.y, 5.0 * radius)
  glare.add_color_stop(0, color.toward(white, 0.9).css())
  glare.add_color_stop(0.14, color.toward(white, 0.6).css())
  for (distance, opacity) in [(0.195, 1.0), (0.21, 0.5), (0.3, 0.2), (0.5, 0.06), (1.0, 0.0)] {
    glare.add_color_stop(distance, color.css(opacity))
  }

  trace_circle(pen, center, 5.0 * radius)
  pen.fill_style = glare
  pen.fill()
  if kind != :pulsar { return }
  pen.fill_style = color.css(opacity: 0.16)
  for beam in [6.0, 12.0, 20.0, 30.0] {
    pen.begin_path()
    pen.ellipse(center.x, center.y, beam * radius, 2.5 * radius / beam, -1.0, 0, 2.0 * pi)
    pen.fill()
  }
}

fn draw_body(pen: Pen, camera: Camera, body: Body) {
  (center, radius) = (body.pixel(camera), body.radius * camera.scale())
  if not camera.sees(center, 2.5 * radius) { return }
  if @globes.get(body.planet.key) is some(globe) {
    globe.draw(pen, center, radius, body.angle + pi)
  }

  pen.global_alpha *= ramp(camera.shot.span, 0.15, 0.4) * ramp(camera.shot.span, 1.6, 0.9)
  name = logbook.name_of(body.planet.place) else planet_letter(body.planet.orbit)
  draw_label(pen, name, center.x, center.y + radius + 17.0)
}
