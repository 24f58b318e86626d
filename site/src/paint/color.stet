import ../rules/curves { blend }

// Each part runs from 0 to 255, and may go beyond that while light is being added up.
pub data Color { red: F64, green: F64, blue: F64 }

pub fn hex(code: u32) -> Color {
  Color { red: F64(code >> 16), green: F64((code >> 8) & 255), blue: F64(code & 255) }
}

pub fn Color.toward(self, other: Color, share: F64) -> Color {
  Color {
    red: blend(@red, other.red, share),
    green: blend(@green, other.green, share),
    blue: blend(@blue, other.blue, share),
  }
}

pub fn Color.times(self, factor: F64) -> Color {
  Color { red: @red * factor, green: @green * factor, blue: @blue * factor }
}

pub fn Color.plus(self, light: Color, amount: F64) -> Color {
  Color {
    red: @red + light.red * amount,
    green: @green + light.green * amount,
    blue: @blue + light.blue * amount,
  }
}

pub fn Color.css(self, opacity: F64 = 1.0) -> Text {
  "rgb({byte(@red)} {byte(@green)} {byte(@blue)} / {opacity})"
}

// There are four bytes to a pixel, row by row, as a canvas keeps them.
pub data Bitmap { width: u16, height: u16, bytes: List<u8> }

pub fn Bitmap.new(width: u16, height: u16) -> Bitmap {
  Bitmap { width, height, bytes: List.filled(Int(width) * height * 4, u8(0)) }
}

pub fn Bitmap.set(edit self, column: u16, row: u16, color: Color, opacity: F64 = 1.0) {
  start = (Int(row) * @width + column) * 4
  @bytes[start] = byte(color.red)
  @bytes[start + 1] = byte(color.green)
  @bytes[start + 2] = byte(color.blue)
  @bytes[start + 3] = byte(opacity * 255.0)
}

fn byte(level: F64) -> u8 { u8(level.to_int_clamped(0, 255)) }

expect hex(0x102030).toward(hex(0x304050), 0.5).times(8.0).css(0.5) == "rgb(255 255 255 / 0.5)"
expect hex(0x102030).plus(hex(0x020406), 0.5) == hex(0x112233)
