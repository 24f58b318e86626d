import test_tabs { BrowserTab, TestColor, css, wait }
import ../helpers { open_still, sky }

with test_tabs

// Some colors from across the globe, whose coasts and clouds differ with the least change of
// detail.
fn close_up(tab: BrowserTab) -> List<TestColor> {
  wait(1s)
  map = tab.bounding_box(sky())
  step = min(map.width, map.height) / 30.0
  List.filled_by(9, index => {
    tab.color_at(sky(), map.width / 2.0 + F64(index - 4) * step, map.height / 2.0)
  })
}

fn choose_planet(tab: BrowserTab) { tab.click(css("strong", text: "Nede Lexe 73 f")) }

test "a planet is as sharp from its link, and after a reload, as when it's chosen" {
  set_time_limit(3m)
  tab = open_still(address: "/?at=nede-lexe-73")
  tab.resize(1440, 900)
  choose_planet(tab)
  sharp = close_up(tab)
  tab.visit("/?galaxy=quiet&at=nede-lexe-73-f")
  expect close_up(tab) == sharp
  tab.reload()
  expect close_up(tab) == sharp
}
