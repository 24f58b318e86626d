import browser
import ../paint/pen { Pen, canvas_of }
import ../paint/stars { paint_sprite }
import ../rules/curves { blend, ramp }
import ../rules/star { StarKind, nature_of }
import ./camera { Camera }
import ./starfield { Starfield }

var sprites: List<OffscreenCanvas> = []

pub fn draw_starfield(pen: Pen, camera: Camera, field: Starfield) {
  if @sprites.is_empty() {
    @sprites = StarKind.all.map(kind => canvas_of(paint_sprite(kind)))
  }

  // From far away the stars are kept small, so that they don't hide the arms.
  gain = blend(1.0, 0.3, ramp(camera.shot.span.log10(), 3.0, 5.0))
  pen.global_composite_operation = :lighter
  for light in field.lights {
    excess = light.rarity / field.faintest
    size = 3.0 + gain * min(5.0 * excess.sqrt().sqrt() - 3.0, 46.0)
    pixel = camera.pixel_of(light.position)
    sprite = @sprites[Int(nature_of(light).kind)]
    pen.global_alpha = min(excess - 1.0, 1.0)
    pen.draw_image(sprite, pixel.x - size / 2.0, pixel.y - size / 2.0, size, size)
  }

  pen.global_alpha = 1.0
  pen.global_composite_operation = :source_over
}
