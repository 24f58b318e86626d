import test_tabs { css, open_tab, wait }
import ./helpers { click_sky, heading, open_still, sky }

with test_tabs

test "the first screen is a galaxy, whose bright core follows a drag" {
  set_time_limit(2m)
  tab = open_still()
  expect tab.color_at(sky(), 300.0, 250.0).r > 240 and tab.color_at(sky(), 560.0, 250.0).r < 30
  tab.point_at(sky(), 200.0, 250.0)
  tab.pointer_down()
  tab.point_at(sky(), 460.0, 250.0)
  tab.pointer_up()
  wait(100ms)
  expect tab.color_at(sky(), 560.0, 250.0).r > 240 and tab.color_at(sky(), 300.0, 250.0).r < 30
  expect heading(tab) == "1,000,000,000 stars"
}

test "a click on the galaxy looks five times closer" {
  set_time_limit(2m)
  tab = open_still()
  click_sky(tab, 250.0, 200.0)
  expect tab.has_text(css(".page"), "A region 16,384 light years across")
}
