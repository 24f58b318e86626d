// The colors that a planet is painted in.
import ../rules/climate { WorldKind }
import ../rules/dice { Dice }
import ../rules/planet { Planet }
import ./color { Color, hex }

const plant_colors: [u32; 5] = [0x2f6b35, 0x3d7434, 0x27614a, 0x66722c, 0x7a3b45]

// `dark` and `light` are the rock, or the bands of a world that's all cloud.
pub data Palette { dark: Color, light: Color, lowland: Color, sea: Color, air: Color }

pub fn Palette.new(planet: Planet) -> Palette {
  var dice = Dice(planet.key)
  kind = planet.kind()
  (dark, light) = ground_colors(kind)[dice.whole(0, 2)]
  plants = plant_colors[dice.whole(0, 4)]
  is_green = planet.ground().sea > 0 and 265 < planet.climate.kelvin < 335
  Palette {
    dark: hex(dark),
    light: hex(light),
    lowland: hex(if is_green { plants } else { dark }),
    sea: hex(0x0b2c6b).toward(hex(0x07506b), dice.between(0.0, 1.0)),
    air: if planet.ground().sea > 0 { hex(0x6fb0ff) } else { hex(light) },
  }
}

table ground_colors(kind: WorldKind) -> [(u32, u32); 3] {
  :lava                => [(0x140b0b, 0x4a2c24), (0x0f0c12, 0x40303a), (0x1c0d06, 0x55301c)]
  :rock                => [(0x45434a, 0xb9b4ac), (0x56392c, 0xc9a382), (0x39404d, 0x9eaab6)]
  :greenhouse          => [(0xc08f4e, 0xfff0c8), (0xa3a25e, 0xf4f4d2), (0xbd7f68, 0xffe6d2)]
  :desert              => [(0x7d3a20, 0xe3a365), (0x8a6a3c, 0xf0d9a4), (0x633436, 0xd8957a)]
  :temperate or :ocean => [(0x77643e, 0xd6c08c), (0x7a5236, 0xd9ac78), (0x615a48, 0xbfb497)]
  :tundra or :frozen   => [(0x4b4640, 0xa39a88), (0x63412f, 0xbd9270), (0x424a52, 0x99a3a8)]
  :hot_giant           => [(0x3a0d10, 0xf07a38), (0x25102e, 0xd9566a), (0x401806, 0xffb04a)]
  :gas_giant           => [(0x96552f, 0xf5e4c8), (0xb08d52, 0xf7ecc9), (0x6f4a66, 0xecd0bd)]
  :ice_giant           => [(0x2247b0, 0x8fbcf7), (0x3d97a8, 0xc8f2ee), (0x4d4fa6, 0xbcc0f5)]
}
