import test_tabs { BrowserTab, TestColor, css, wait }
import ../helpers { open_still, sky }

with test_tabs

// Some colors from across the globe, whose coasts and clouds differ with the least change of
// detail.
fn close_up(tab: BrowserTab) -> List<TestColor> {
  wait(400ms)
  map = tab.bounding_box(sky())
  step = min(map.width, map.height) / 30.0
  List.filled_by(9, index => {
    tab.color_at(sky(), map.width / 2.0 + F64(index - 4) * step, map.height / 2.0)
  })
}

fn choose_planet(tab: BrowserTab) { tab.click(css("strong", text: "Nede Lexe 73 f")) }

test "a planet is as sharp from its link, and after a reload, as when it's chosen" {
  set_time_limit(12m)
  tab = open_still(address: "/?at=nede-lexe-73")
  tab.resize(1440, 900)
  choose_planet(tab)
  sharp = close_up(tab)
  tab.visit("/?galaxy=quiet&at=nede-lexe-73-f")
  expect close_up(tab) == sharp
  tab.reload()
  expect close_up(tab) == sharp
}

test "a planet that's chosen in a small window sharpens when that's enlarged" {
  set_time_limit(12m)
  tab = open_still(address: "/?at=nede-lexe-73")
  tab.resize(800, 400)
  choose_planet(tab)
  wait(400ms)
  tab.resize(1440, 900)
  enlarged = close_up(tab)
  tab.click("System")
  choose_planet(tab)
  expect close_up(tab) == enlarged
}

type Arrival = chosen | link | back

test "a close-up depends only on its planet and its window, and not on what came before" {
  set_time_limit(12m)
  arrival = each(Arrival.all)
  tab = open_still(address: "/?at=nede-lexe-73")
  tab.resize(700, 300, pixel_ratio: 1.5)
  choose_planet(tab)
  sharp = close_up(tab)

  // The same window, a smaller one, a larger one, and the same on a coarser screen.
  for (width, height, pixel_ratio) in [
    (700, 300, 1.5), (500, 200, 1.5), (800, 400, 1.5), (700, 300, 1.0),
  ] {
    tab.click("System")
    tab.resize(width, height, pixel_ratio)
    match arrival {
      :chosen => choose_planet(tab)
      :link => tab.visit("/?galaxy=quiet&at=nede-lexe-73-f")
      :back => tab.back()
    }

    wait(400ms)
    tab.resize(700, 300, pixel_ratio: 1.5)
    expect close_up(tab) == sharp
  }
}
