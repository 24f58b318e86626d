import test_tabs { BrowserTab, TestColor, css, wait }
import ../helpers { click_sky, heading, open_still, sky }
import ../rules/helpers as samples { star_named }
import ./orrery { bodies_of }

with test_tabs

test "one click chooses the star that's drawn there, a second goes in, and a third finds a planet" {
  set_time_limit(2m)
  tab = open_still(address: "/?at=nede-lexe-73")
  tab.click("Back to the region")
  wait(100ms)

  // The map's 500 pixels now cover 42 light years.
  (home, other) = (star_named("Nede Lexe 73").position(), star_named("Nede Lexe 110"))
  x = 300.0 + F64(other.position().x - home.x) * 500.0 / 42_000.0
  y = 250.0 + F64(other.position().y - home.y) * 500.0 / 42_000.0
  expect tab.color_at(sky(), x, y).r > 200
  click_sky(tab, x + 2.0, y)
  expect heading(tab) == "Nede Lexe 110"
  click_sky(tab, x, y)

  // The last of its eight orbits has a radius of 0.25, in a view that's 0.64 across.
  angle = bodies_of(other).last()?.angle else panic("it has planets")
  click_sky(tab, 300.0 + 195.0 * angle.cos(), 250.0 + 195.0 * angle.sin())
  expect heading(tab) == "Nede Lexe 110 i"
}

test "a pinch zooms and isn't taken for a tap, and the keys zoom too" {
  set_time_limit(2m)
  tab = open_still()
  tab.finger_down(sky(), 280.0, 250.0)
  tab.finger_down(sky(), 320.0, 250.0, finger: 2)
  tab.finger_move(sky(), 360.0, 250.0, finger: 2)
  tab.finger_up(finger: 2)
  tab.finger_up()
  expect tab.has_text(css(".page"), "A region 65,536 light years across")
  tab.press_in(sky(), "0")
  expect heading(tab) == "1,000,000,000 stars"
}

fn colors_across(tab: BrowserTab) -> List<TestColor> {
  [120.0, 260.0, 400.0].map(x => tab.color_at(sky(), x, 200.0))
}

test "a held key moves the map while it's down, and no farther once it's let go" {
  set_time_limit(2m)
  key = each("right", "up", "=", "-")
  tab = open_still()
  tab.set_reduced_motion(false)
  tab.set_frame_rate(20)
  at_first = colors_across(tab)
  tab.focus(sky())
  tab.key_down(key)
  for _ in 0..3 {
    wait(33ms)
    tab.key_repeat(key)
  }

  wait(100ms)
  while_held = colors_across(tab)
  tab.key_up(key)
  wait(1s)
  expect while_held != at_first and colors_across(tab) == while_held
}
