// The marks that are drawn over the stars.
import browser
import ../paint/pen { Pen, draw_label, stroke_in, trace_circle }
import ../rules/star { Star }
import ../state/target
import ./camera { Camera }
import ./pointer

pub fn draw_marks(pen: Pen, camera: Camera, opacity: F64) {
  pen.global_alpha = opacity
  if pointer.hovered_star is some(star) { draw_ring(pen, camera, star, "#9aa1bc") }
  if target.star is some(star) { draw_ring(pen, camera, star, "#ffffff") }
  pen.global_alpha = 1.0
}

fn draw_ring(pen: Pen, camera: Camera, star: Star, color: Str) {
  center = camera.pixel_of(star.position())
  trace_circle(pen, center, 11.0)
  stroke_in(pen, color)
  draw_label(pen, star.name(), center.x, center.y + 27.0, color)
}
