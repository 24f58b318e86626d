import test_tabs { css, wait }
import ./helpers { at_home, click_sky, heading, name_world, open_still, ship_status, sky }

with test_tabs

test "the first screen is a galaxy, whose bright core follows a drag" {
  set_time_limit(2m)
  tab = open_still()
  expect tab.color_at(sky(), 300.0, 250.0).r > 240 and tab.color_at(sky(), 560.0, 250.0).r < 30
  tab.point_at(sky(), 200.0, 250.0)
  tab.pointer_down()
  tab.point_at(sky(), 460.0, 250.0)
  tab.pointer_up()
  wait(100ms)
  expect tab.color_at(sky(), 560.0, 250.0).r > 240 and tab.color_at(sky(), 300.0, 250.0).r < 30
  expect heading(tab) == "1,000,000,000 stars"
}

test "a click on the galaxy looks five times closer" {
  set_time_limit(2m)
  tab = open_still()
  click_sky(tab, 250.0, 200.0)
  expect tab.has_text(css(".page"), "A region 16,384 light years across")
}

test "the first world in README.md is chased and named just as it says" {
  set_time_limit(2m)
  tab = open_still()
  tab.click("Go to your ship")
  expect heading(tab) == "The rumor desk" and ship_status(tab) == at_home
  tab.click("Chase: A world ocean")
  expect ship_status(tab) == ["At Nede Lexe 232", "1 jump, 3.8 light years"]
  expect heading(tab) == "Nede Lexe 232 c" and tab.address() == "/?galaxy=quiet&at=nede-lexe-232-c"
  expect tab.attribute("Name", "placeholder") == "Name this world"
  name_world(tab, "Thalassa")
  tab.click("Logbook")
  expect heading(tab) == "1 world named" and tab.is_visible("1 of 12 wonders")
  expect tab.count(css(".gallery .portrait")) == 1
}

test "on a phone, a newcomer gets from the first screen to a named world" {
  set_time_limit(2m)
  tab = open_still()
  tab.resize(360, 740)
  invitation = tab.bounding_box("Go to your ship")
  expect invitation.y + invitation.height < 740.0
  tab.tap("Go to your ship")
  tab.tap("Chase: A survivor")
  name_world(tab, "W".repeat(40))
  for page in ["Telescope", "Rumors", "Wishes", "Logbook"] {
    tab.tap(page)
    expect not tab.overflows_horizontally(css(".page"))
  }

  expect heading(tab) == "1 world named"
  ship = tab.bounding_box(css(".ship"))
  expect ship.x + ship.width < tab.bounding_box("Zoom in").x
}

test "random use breaks nothing" {
  set_time_limit(5m)
  tab = open_still(address: "/?at=nede-lexe-73-f")
  tab.run_random_steps(30)
}

test "on a phone, the longest words that people write don't push the desk sideways" {
  set_time_limit(2m)
  word = "W".repeat(40)
  tab = open_still(address: "/?galaxy={word}")
  tab.resize(360, 740)
  for button in ["System", "Planet"] { tab.click(button) }
  tab.type("Note", word)
  name_world(tab, word)
  for address in ["{tab.address()}&name={word}", "/"] {
    tab.visit(address)
    wait(100ms)
    for page in ["Telescope", "Logbook"] {
      tab.click(page)
      expect not tab.overflows_horizontally(css(".page"))
    }

    expect tab.has_text(css(".page"), word)
  }
}

test "on a small phone, upright or on its side, all four tabs and a wish's page fit the desk" {
  set_time_limit(2m)
  tab = open_still(address: "/?wish=world:temperate")
  tab.type("Title", "W".repeat(40))
  tab.click("Save")
  wait(100ms)
  expect tab.count(css(".offers li")) == 5 and tab.count(css(".saved li")) == 1
  for (width, height) in [(320, 640), (667, 375)] {
    tab.resize(width, height)
    expect not tab.overflows_horizontally(css("[role=tablist]"))
    expect not tab.overflows_horizontally(css(".page"))
  }
}
