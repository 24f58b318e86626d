// How stars look from far away.
import ../rules/curves { decay, ramp }
import ../rules/star { StarKind }
import ./color { Bitmap, Color, hex }

const sprite_pixels: u16 = 64

pub table star_color(kind: StarKind) -> Color {
  :pulsar       => hex(0xb69cff)
  :white_dwarf  => hex(0xdfe8ff)
  :red_dwarf    => hex(0xff9466)
  :orange_dwarf => hex(0xffbf7d)
  :yellow_sun   => hex(0xffe9b0)
  :white_star   => hex(0xe4ecff)
  :red_giant    => hex(0xff9a5c)
  :blue_giant   => hex(0x9dbcff)
}

// A white point in a colored halo.
pub fn paint_sprite(kind: StarKind) -> Bitmap {
  var sprite = Bitmap(sprite_pixels, sprite_pixels)
  half = F64(sprite_pixels) / 2.0
  for row in 0..sprite_pixels {
    for column in 0..sprite_pixels {
      out = (F64(column) + 0.5 - half).hypot(F64(row) + 0.5 - half) / half
      halo = 0.7 * decay(4.5 * out) * ramp(out, 1.0, 0.6)
      color = star_color(kind).toward(hex(0xffffff), ramp(out, 0.17, 0.0))
      sprite.set(column, row, color, opacity: halo + ramp(out, 0.24, 0.08))
    }
  }

  sprite
}
