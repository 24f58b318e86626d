import test_tabs { BrowserTab, css, wait }
import ../helpers { click_sky, go_by_finder, heading, open_still, sky, wish_for }

with test_tabs

test "zooming out from a planet leaves Rumors open, and a half-typed title on Wishes" {
  set_time_limit(3m)
  tab = open_still(address: "/?at=nede-lexe-73-f")
  tab.click("Rumors")
  for _ in 0..12 {
    tab.click("Zoom out")
    expect heading(tab) == "The rumor desk"
  }

  tab.visit("/?at=nede-lexe-73-f")
  wish_for(tab, [("Title", "Half a ti")])
  for _ in 0..32 { tab.scroll_by(sky(), 0.0, 400.0) }
  wait(100ms)
  expect heading(tab) == "Wish for a world" and tab.value("Title") == "Half a ti"
}

type Means = button | wheel | pinch | key | held_key | show_all | galaxy | neighborhood | system

// Each goes at least as far out as the whole system.
fn zoom_out(tab: BrowserTab, means: Means) {
  match means {
    :button => for _ in 0..4 { tab.click("Zoom out") }
    :wheel => for _ in 0..16 { tab.scroll_by(sky(), 0.0, 400.0) }
    :pinch => {
      tab.finger_down(sky(), 100.0, 250.0)
      tab.finger_down(sky(), 500.0, 250.0, finger: 2)
      tab.finger_move(sky(), 115.0, 250.0, finger: 2)
      for finger in [2, 1] { tab.finger_up(finger) }
    }
    :key => for _ in 0..12 { tab.press_in(sky(), "-") }
    :held_key => {
      tab.focus(sky())
      tab.key_down("-")
      for _ in 0..12 { tab.key_repeat("-") }
      tab.key_up("-")
    }
    :show_all => for button in ["Show all", "Zoom out"] { tab.click(button) }
    :galaxy => for button in ["Galaxy", "Zoom out"] { tab.click(button) }
    :neighborhood => for button in ["Neighborhood", "Zoom out"] { tab.click(button) }
    :system => tab.click("System")
  }

  wait(100ms)
}

test "no means of zooming out changes anything on the desk's page" {
  set_time_limit(5m)
  means = each(Means.all)
  tab = open_still(address: "/?at=nede-lexe-73-f")
  wish_for(tab, [("Least moons", "3"), ("Title", "Half a ti")])
  tab.scroll_by(css(".page"), 0.0, 1_000.0)
  wait(100ms)
  scrolled_to = tab.bounding_box("Title")
  zoom_out(tab, means)
  expect tab.address() == "/?galaxy=quiet&at=nede-lexe-73" and heading(tab) == "Wish for a world"
  expect (tab.value("Least moons"), tab.value("Title")) == ("3", "Half a ti")
  expect tab.bounding_box("Title") == scrolled_to
}

test "after zooming out, choosing a planet or a star still opens its card" {
  set_time_limit(3m)
  tab = open_still(address: "/?at=nede-lexe-73-f")
  tab.click("Rumors")
  zoom_out(tab, :button)
  for _ in 0..3 { tab.click("Zoom in") }
  expect heading(tab) == "Nede Lexe 73 f"
  zoom_out(tab, :button)
  expect heading(tab) == "Nede Lexe 73"

  for button in ["Logbook", "Neighborhood", "System"] { tab.click(button) }
  expect heading(tab) == "Nede Lexe 73"

  // A click on the map chooses the star, though it was the planet's own.
  for button in ["Planet", "Neighborhood", "Logbook"] { tab.click(button) }
  click_sky(tab, 300.0, 250.0)
  expect heading(tab) == "Nede Lexe 73"
}

test "System at a planet leaves the desk's page open, but Back and Forward open a card" {
  set_time_limit(3m)
  tab = open_still(address: "/?at=nede-lexe-73-f")
  for button in ["Rumors", "System"] { tab.click(button) }
  expect heading(tab) == "The rumor desk" and tab.address() == "/?galaxy=quiet&at=nede-lexe-73"
  tab.back()
  expect heading(tab) == "Nede Lexe 73 f"
  tab.click("Rumors")
  tab.forward()
  expect heading(tab) == "Nede Lexe 73"

  // It makes no difference to zooming out that the planet was reached by Back.
  tab.back()
  for button in ["Rumors", "System"] { tab.click(button) }
  expect heading(tab) == "The rumor desk"
  tab.back()
  tab.click("Rumors")
  zoom_out(tab, :button)
  expect heading(tab) == "The rumor desk" and tab.address() == "/?galaxy=quiet&at=nede-lexe-73"
}

test "a click on empty space turns the desk only if it lets go of a star, and a new galaxy does" {
  set_time_limit(3m)
  tab = open_still(address: "/?at=yaja-sava-1")
  for button in ["Neighborhood", "Logbook"] { tab.click(button) }
  click_sky(tab, 100.0, 150.0)
  expect tab.address() == "/?galaxy=quiet" and heading(tab).contains("star")
  tab.click("Logbook")
  click_sky(tab, 100.0, 150.0)
  expect heading(tab) == "0 worlds named"
  go_by_finder(tab, "amber")
  expect heading(tab) == "1,000,000,000 stars"
}

test "a wish's link opens Wishes even if it has a planet, whose card can still be asked for" {
  set_time_limit(3m)
  tab = open_still(address: "/?at=nede-lexe-73-f&wish=rings:yes")
  expect heading(tab) == "Wish for a world"
  tab.click("System")
  expect heading(tab) == "Wish for a world"
  for button in ["Rumors", "Planet"] { tab.click(button) }
  for _ in 0..2 { tab.back() }
  expect heading(tab) == "Wish for a world"
  tab.click("Planet")
  expect heading(tab) == "Nede Lexe 73 f"
}
