import test_tabs { css }
import ../helpers { open_still }

test "a world at 109 °C is called hot, and its card says why it has seas" with test_tabs {
  set_time_limit(2m)
  tab = open_still(address: "/?at=nede-lexe-333-c")
  expect tab.texts(css(".facts dd"))[3..5] == ["109 °C", "7.2 × Earth"]
  expect tab.has_text(css(".wonder"), "A survivor")
  expect tab.has_text(css(".page"), "It's a hot world")
  expect tab.has_text(css(".page"), "its thick air keeps the seas from boiling")
}
