import test_tabs { BrowserTab, wait }
import ../helpers { name_world, open_still, sky, star_named }

with test_tabs

// A line is thin, so this looks at a few pixels across it.
fn is_gold_near(tab: BrowserTab, x: F64, y: F64) -> Bool {
  [-1.0, 0.0, 1.0].any(offset => {
    color = tab.color_at(sky(), x + offset, y)
    color.r > 55 and color.r > color.g > color.b
  })
}

test "the ship's range, a route, a named world and the scale are drawn where they belong" {
  set_time_limit(2m)
  tab = open_still(address: "/?at=nede-lexe-73-c")
  name_world(tab, "Cinder")
  tab.click("Neighborhood")
  tab.click("Rumors")
  wait(100ms)

  // The ship is in the middle, and five light years are 59.5 pixels.
  expect is_gold_near(tab, 359.5, 250.0) and not is_gold_near(tab, 365.0, 250.0)
  pin = tab.color_at(sky(), 303.0, 254.0)
  expect pin.g > 180 and pin.g > pin.r

  // The bar is for ten light years, and its middle is at 522.
  expect tab.color_at(sky(), 465.0, 442.0).b > 200 and tab.color_at(sky(), 459.0, 442.0).b < 100

  (home, ocean) = (star_named("Nede Lexe 73").position(), star_named("Nede Lexe 232").position())
  x = 300.0 + F64(ocean.x - home.x) / 2.0 * 0.0119
  y = 250.0 + F64(ocean.y - home.y) / 2.0 * 0.0119
  expect not is_gold_near(tab, x, y)
  tab.hover("Chase: A world ocean")
  wait(100ms)
  expect is_gold_near(tab, x, y)
}
