// Wraps a planet's flat map round a globe, and draws it with its shadow, air, rings and moons.
import browser
import math { pi, tau }
import ../map/camera { Pixel }
import ../rules/curves { ramp }
import ../rules/dice { Dice, fraction_of }
import ../rules/planet { Planet }
import ./color { Bitmap, hex }
import ./palette { Palette }
import ./pen { Pen, canvas_of, in_background, stroke_in, trace_circle }
import ./surface { paint_surface }

const origin = Pixel { x: 0.0, y: 0.0 }
const strip_count = 48

// Rings are seen from a little above, so their circles are this much flatter.
const flattening = 0.24

var night: OffscreenCanvas? = none

pub type Globe {
  pub readonly planet: Planet,
  map: OffscreenCanvas,
  // `turn_to` draws the map on the barrel, and the barrel on the face.
  barrel: OffscreenCanvas,
  face: OffscreenCanvas,
}

// `size` is how many pixels of detail there are from pole to pole.
pub fn paint_globe(planet: Planet, size: u16) -> Globe {
  map = await in_background(() => paint_surface(planet, size))
  (barrel, face) = (OffscreenCanvas(Int(size), Int(size)), OffscreenCanvas(Int(size), Int(size)))
  globe = Globe { planet, map: canvas_of(map), barrel, face }
  globe.turn_to(0.0)
  globe
}

// Half of the map is squeezed toward its sides, as if round a barrel, and then each row is narrowed
// to fit a circle. That leaves the work on single pixels to the browser.
pub fn Globe.turn_to(self, turns: F64) {
  (some(barrel), some(face)) = (@barrel.get_context("2d"), @face.get_context("2d")) else return
  (width, size) = (F64(@map.width), F64(@map.height))
  middle = if @planet.is_locked { 0.56 } else { turns + 0.5 }
  for strip in 0..strip_count {
    left = (size * F64(strip) / F64(strip_count)).round()
    right = (size * F64(strip + 1) / F64(strip_count)).round()
    (west, east) = ((2.0 * left / size - 1.0).asin() / tau, (2.0 * right / size - 1.0).asin() / tau)
    (from, across) = ((middle + west).floor_mod(1.0) * width, (east - west) * width)
    barrel.draw_image(@map, from, 0, across, size, left, 0, right - left, size)
    if from + across > width {
      barrel.draw_image(@map, from - width, 0, across, size, left, 0, right - left, size)
    }
  }

  for row in 0..@map.height {
    half = (F64(row + 1) * (size - F64(row))).sqrt() + 1.0
    face.draw_image(@barrel, 0, row, size, 1, size / 2.0 - half, row, 2.0 * half, 1)
  }
}

// `sunward` is the direction that the light comes from, in radians.
pub fn Globe.draw(self, pen: Pen, center: Pixel, radius: F64, sunward: F64) {
  tilt = 0.9 * (fraction_of(@planet.key) - 0.5)
  pen.save()
  pen.translate(center.x, center.y)
  pen.scale(radius, radius)
  pen.rotate(tilt)
  draw_moons(pen, @planet, sunward - tilt)
  draw_half_rings(pen, @planet, pi)
  @draw_disk(pen, sunward + pi - tilt)
  draw_half_rings(pen, @planet, 0.0)
  pen.restore()
}

fn Globe.draw_disk(self, pen: Pen, nightward: F64) {
  pen.save()
  trace_circle(pen, origin, 0.992)
  pen.clip()
  if @planet.is_locked { pen.rotate(nightward) }
  pen.draw_image(@face, -1, -1, 2, 2)
  pen.restore()

  pen.save()
  pen.rotate(nightward)
  draw_air(pen, @planet)

  // A world that's hot enough glows through its own night.
  pen.global_alpha *= if @planet.kind() is :lava | :hot_giant { 0.62 } else { 0.96 }
  trace_circle(pen, origin, 1.004)
  pen.clip()
  pen.draw_image(night_side(), -1.01, -1.01, 2.02, 2.02)
  pen.restore()
}

// The shadow on a globe that's lit from the left, and a little from the front.
fn night_side() -> OffscreenCanvas {
  if @night is some(painted) { return painted }
  var shadow = Bitmap(256, 256)
  for row in 0..shadow.height {
    for column in 0..shadow.width {
      (x, y) = (F64(column) / 127.5 - 1.0, F64(row) / 127.5 - 1.0)
      facing = 0.66 * max(1.0 - x * x - y * y, 0.0).sqrt() - 0.75 * x
      shadow.set(column, row, hex(0x020309), opacity: ramp(facing, 1.0, -0.12).pow(1.5))
    }
  }

  painted = canvas_of(shadow)
  @night = painted
  painted
}

fn draw_air(pen: Pen, planet: Planet) {
  thickness = planet.climate.surface.map(ground => ramp(F64(ground.pressure), 0.0, 40.0)) else 0.6
  air = Palette(planet).air

  // The outer circle is moved toward the sun, so that the haze thins to nothing on the night side.
  haze = pen.create_radial_gradient(0.06, 0, 0.7, -0.05, 0, 1.06)
  haze.add_color_stop(0, air.css(opacity: 0.0))
  haze.add_color_stop(0.55, air.css(opacity: 0.14 * thickness))
  haze.add_color_stop(0.77, air.css(opacity: 0.55 * thickness))
  haze.add_color_stop(0.86, air.css(opacity: 0.14 * thickness))
  haze.add_color_stop(1, air.css(opacity: 0.0))
  pen.fill_style = haze
  pen.fill_rect(-1.2, -1.2, 2.4, 2.4)
}

fn draw_half_rings(pen: Pen, planet: Planet, start_angle: F64) {
  if not planet.has_rings { return }
  var dice = Dice(planet.key +% 1)
  color = Palette(planet).light.toward(hex(0xe8dcc8), 0.5)
  pen.save()
  pen.scale(1, flattening)
  for band in 0..30 {
    opacity = if dice.one_in(8) { 0.08 } else { dice.between(0.4, 0.8) }
    pen.begin_path()
    pen.arc(0, 0, 1.35 + 0.028 * F64(band), start_angle, start_angle + pi)
    stroke_in(pen, color.css(opacity), width: 0.029)
  }

  pen.restore()
}

fn draw_moons(pen: Pen, planet: Planet, sunward: F64) {
  var dice = Dice(planet.key +% 2)
  for _ in 0..planet.moons {
    angle = dice.between(0.0, tau)
    distance = dice.between(1.2, 1.6)
    size = dice.between(0.3, 0.7) / F64(planet.radius).sqrt()
    moon = Pixel { x: distance * angle.cos(), y: distance * angle.sin() }
    (noon_x, noon_y) = (moon.x + 0.7 * size * sunward.cos(), moon.y + 0.7 * size * sunward.sin())
    light = pen.create_radial_gradient(noon_x, noon_y, 0.5 * size, noon_x, noon_y, 1.7 * size)
    light.add_color_stop(0, hex(0xe0dad0).times(dice.between(0.7, 1.0)).css())
    light.add_color_stop(1, "#101118")
    trace_circle(pen, moon, size)
    pen.fill_style = light
    pen.fill()
  }
}
