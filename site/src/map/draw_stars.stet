import browser
import ../paint/pen { Pen, canvas_of }
import ../paint/stars { paint_sprite, star_color }
import ../rules/curves { ramp }
import ../rules/star { StarKind, nature_of }
import ./camera { Camera }
import ./starfield { Starfield }

// A smaller star looks the same as a plain dot, which is much quicker to draw.
const smallest_sprite = 7.0

var sprites: List<OffscreenCanvas> = []

pub fn draw_starfield(pen: Pen, camera: Camera, field: Starfield, opacity: F64) {
  if @sprites.is_empty() {
    @sprites = StarKind.all.map(kind => canvas_of(paint_sprite(kind)))
  }

  // From far away the stars are kept small, so that they don't hide the arms.
  height = camera.shot.span.log10()
  gain = 0.3 + 0.6 * ramp(height, 5.0, 3.0) + 0.9 * ramp(height, 2.6, 1.4)
  colors = StarKind.all.map(kind => star_color(kind).css())
  pen.global_composite_operation = :lighter
  for light in field.lights {
    (pixel, kind) = (camera.pixel_of(light.position), Int(nature_of(light).kind))
    excess = light.rarity / field.faintest
    size = 3.0 + gain * min(5.0 * excess.sqrt().sqrt() - 3.0, 36.0)
    pen.global_alpha = opacity * min(excess - 1.0, 1.0)
    if size > smallest_sprite {
      pen.draw_image(@sprites[kind], pixel.x - size / 2.0, pixel.y - size / 2.0, size, size)
    } else {
      pen.fill_style = colors[kind]
      pen.fill_rect(pixel.x - size / 8.0, pixel.y - size / 8.0, size / 4.0, size / 4.0)
    }
  }

  pen.global_alpha = 1.0
  pen.global_composite_operation = :source_over
}
