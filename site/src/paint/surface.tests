import ../rules/galaxy { Galaxy }
import ../rules/address { Address }
import ../rules/planet { planets_of }
import ../rules/star { stars_in }
import ../rules/wonder { Wonder }

fn red_at(map: Bitmap, column: Int, row: Int) -> u8 { map.bytes[4 * (row * map.width + column)] }

test "an eyeball world has dark water under its sun, and white ice behind" {
  core = Galaxy("quiet").region(Address { column: 2048, row: 2048, number: 1 }.sector())
  eyeball = stars_in(core)
      .flat_map(star => planets_of(star))
      .first_where(planet => Wonder.eyeball.fits(:red_dwarf, planet))
    else panic("the core has one")
  map = paint_surface(eyeball, 20)

  // A cloud may be over any one pixel.
  expect [28, 29, 30, 31, 32].any(column => red_at(map, column, 10) < 60)
  expect [58, 59, 0, 1, 2].all(column => red_at(map, column, 10) > 140)
}
