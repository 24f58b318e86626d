import test_tabs { css, open_tab, wait }

with test_tabs

test "the first screen is a galaxy, with a bright core in dark space" {
  tab = open_tab("/")
  wait(1s)
  box = tab.bounding_box(css("#sky"))
  expect tab.color_at(css("#sky"), box.width / 2.0, box.height / 2.0).r > 240
  expect tab.color_at(css("#sky"), 5.0, 5.0).r < 20
}
