// The marks that are drawn over the stars.
import browser
import math { pi }
import ../paint/pen { Pen, draw_label, stroke_in, trace_circle }
import ../paint/stars { star_color }
import ../panel/wording { counted }
import ../rules/curves { blend, ease }
import ../rules/entry { Discovery }
import ../rules/route { Route, jump_light_years }
import ../rules/star { Star }
import ../state/desk { Lead }
import ../state/logbook
import ../state/ship { Flight }
import ../state/target
import ../state/telescope
import ./camera { Camera, Pixel }
import ./circles { Badge, badge_height, badges_for, circle_radius }
import ./pointer

const gold = "#e9b866"

pub fn draw_marks(pen: Pen, camera: Camera, opacity: F64) {
  if opacity == 0.0 { return }
  pen.global_alpha = opacity
  for discovery in logbook.discoveries { draw_pin(pen, camera, discovery) }
  draw_leads(pen, camera, telescope.circled)
  if (ship.flight?.route else ship.course?.route()) is some(route) {
    draw_route(pen, camera, route)
  }

  if pointer.hovered_star is some(star) { draw_ring(pen, camera, star, "#9aa1bc") }
  if target.star is some(star) { draw_ring(pen, camera, star, "#ffffff") }
  if ship.flight is some(flight) {
    draw_flying(pen, camera, flight)
  } else {
    draw_moored(pen, camera)
  }

  draw_scale(pen, camera)
  pen.global_alpha = 1.0
}

fn draw_ring(pen: Pen, camera: Camera, star: Star, color: Str) {
  center = camera.pixel_of(star.position())
  trace_circle(pen, center, 11.0)
  stroke_in(pen, color)
  draw_label(pen, star.name(), center.x, center.y + 27.0, color)
}

// A small diamond marks each star that has a named world.
fn draw_pin(pen: Pen, camera: Camera, discovery: Discovery) {
  center = camera.pixel_of(discovery.star.position())
  pen.begin_path()
  for (x, y) in [(8.0, 0.0), (0.0, 8.0), (-8.0, 0.0), (0.0, -8.0)] {
    pen.line_to(center.x + x, center.y + y)
  }

  pen.close_path()
  stroke_in(pen, "#6fe3c1", width: 1.5)
}

// A bar as long as a power of ten light years, or two or five times that.
fn draw_scale(pen: Pen, camera: Camera) {
  longest = 130.0 / camera.scale()
  power = 10.0.pow(longest.log10().floor())
  length = power * ([5.0, 2.0].first_where(times => times * power <= longest) else 1.0)
  if length < 1.0 { return }
  (middle, half) = (camera.width - 78.0, length * camera.scale() / 2.0)
  bottom = camera.height - 58.0
  pen.begin_path()
  for (x, y) in [(-half, 4.0), (-half, 0.0), (half, 0.0), (half, 4.0)] {
    pen.line_to(middle + x, bottom - y)
  }

  stroke_in(pen, "#c9cee0", width: 2.0)
  draw_label(pen, counted(length.round().to_int_clamped(), "light year"), middle, bottom - 9.0)
}

// Circles the stars of the desk's list, and numbers them as it does.
fn draw_leads(pen: Pen, camera: Camera, leads: [Lead]) {
  centers = leads.map(lead => camera.pixel_of(lead.route.end().position()))
  for index, lead in leads {
    pen.set_line_dash([3, 3])
    trace_circle(pen, centers[index], circle_radius)
    stroke_in(pen, gold)
    pen.set_line_dash(List<Int>())

    // Where the stars are thick, the starfield leaves out the faint ones.
    trace_circle(pen, centers[index], 2.5)
    pen.fill_style = star_color(lead.route.end().nature().kind).css()
    pen.fill()
  }

  considered = leads.find_where(lead => lead.title == desk.considered)
  if considered is some(index) { draw_route(pen, camera, leads[index].route) }
  for badge in badges_for(centers) { draw_badge(pen, badge) }
  if considered is some(index) {
    draw_label(pen, leads[index].title, centers[index].x, centers[index].y - 25.0, color: gold)
  }
}

fn draw_badge(pen: Pen, badge: Badge) {
  (middle, half) = (badge.middle, (badge.width - badge_height) / 2.0)
  pen.begin_path()
  pen.arc(middle.x - half, middle.y, badge_height / 2.0, pi / 2.0, -pi / 2.0)
  pen.arc(middle.x + half, middle.y, badge_height / 2.0, -pi / 2.0, pi / 2.0)
  pen.fill_style = gold
  pen.fill()
  pen.font = "bold 11px system-ui, sans-serif"
  pen.text_align = :center
  pen.fill_style = "#04050c"
  pen.fill_text(badge.text, middle.x, middle.y + 4.0)
}

fn draw_route(pen: Pen, camera: Camera, route: Route) {
  stops = route.stars.map(star => camera.pixel_of(star.position()))
  pen.begin_path()
  for stop in stops { pen.line_to(stop.x, stop.y) }
  stroke_in(pen, "rgb(233 184 102 / 0.7)", width: 1.5)
  for stop in stops {
    trace_circle(pen, stop, min(5.0, camera.scale()))
    stroke_in(pen, gold)
  }
}

// The circle shows how far the ship can jump. From too far away to see that, it gets a label.
fn draw_moored(pen: Pen, camera: Camera) {
  center = camera.pixel_of(ship.star.position())
  range = F64(jump_light_years) * camera.scale()
  trace_circle(pen, center, max(range, 3.0))
  pen.fill_style = "rgb(233 184 102 / 0.06)"
  pen.fill()
  stroke_in(pen, "rgb(233 184 102 / 0.45)")
  draw_hull(pen, Pixel { x: center.x, y: center.y - 16.0 }, pi / 2.0)
  if range < 12.0 {
    draw_label(pen, "Your ship", center.x, center.y - 30.0, color: gold)
  }
}

fn draw_flying(pen: Pen, camera: Camera, flight: Flight) {
  from = camera.pixel_of(flight.route.stars[flight.leg].position())
  to = camera.pixel_of(flight.route.stars[flight.leg + 1].position())
  share = ease(flight.share)
  center = Pixel { x: blend(from.x, to.x, share), y: blend(from.y, to.y, share) }
  draw_hull(pen, center, (to.y - from.y).atan2(to.x - from.x))
}

fn draw_hull(pen: Pen, center: Pixel, heading: F64) {
  pen.save()
  pen.translate(center.x, center.y)
  pen.rotate(heading)
  pen.begin_path()
  for (x, y) in [(9, 0), (-7, 6), (-4, 0), (-7, -6)] { pen.line_to(x, y) }
  pen.close_path()
  stroke_in(pen, "#04050c", width: 3.0)
  pen.fill_style = gold
  pen.fill()
  pen.restore()
}
