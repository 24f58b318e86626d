import test_tabs { wait }
import ../helpers { heading, open_still, sky, wish_for }

with test_tabs

test "zooming out from a planet leaves Rumors open, and a half-typed title on Wishes" {
  set_time_limit(3m)
  tab = open_still(address: "/?at=nede-lexe-73-f")
  tab.click("Rumors")
  for _ in 0..12 {
    tab.click("Zoom out")
    expect heading(tab) == "The rumor desk"
  }

  tab.visit("/?at=nede-lexe-73-f")
  wish_for(tab, [("Title", "Half a ti")])
  for _ in 0..12 { tab.scroll_by(sky(), 0.0, 400.0) }
  wait(100ms)
  expect heading(tab) == "Wish for a world" and tab.value("Title") == "Half a ti"
}
