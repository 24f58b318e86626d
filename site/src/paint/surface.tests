import ../rules/galaxy { Galaxy }
import ../rules/rumor { gather_rumors }
import ../rules/voyage { home_star }

fn red_at(map: Bitmap, column: Int, row: Int) -> u8 { map.bytes[4 * (row * map.width + column)] }

test "an eyeball world has dark water under its sun, and white ice behind" {
  galaxy = Galaxy("quiet")
  rumors = gather_rumors(galaxy, home_star(galaxy), [])
  eyeball = rumors.first_where(rumor => rumor.wonder == :eyeball) else panic("one is near home")
  map = paint_surface(eyeball.planet, 20)

  // A cloud may be over any one pixel.
  expect [28, 29, 30, 31, 32].any(column => red_at(map, column, 10) < 60)
  expect [58, 59, 0, 1, 2].all(column => red_at(map, column, 10) > 140)
}
