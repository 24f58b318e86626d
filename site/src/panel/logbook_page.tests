import test_tabs { css, in_row, wait }
import ../helpers { heading, name_world, open_still, restore, ship_status }
import ../rules/backup { write_backup }
import ../rules/galaxy { Galaxy }
import ../rules/helpers as samples { entry_at, star_named, surroundings }
import ../rules/planet { planets_of }

with test_tabs

test "the logbook shows what two tabs have named, newest first, and counts its wonders" {
  set_time_limit(2m)
  tab = open_still(address: "/?at=nede-lexe-73-c")
  other = open_still(address: "/?at=nede-lexe-73")
  other.click("Logbook")
  expect heading(other) == "0 worlds named" and other.is_visible("0 of 12 wonders")
  name_world(tab, "Cinder")
  other.click("Rumors")
  other.click("Chase: A world ocean")
  name_world(other, "Thalassa")
  tab.click("Logbook")
  wait(100ms)
  expect heading(tab) == "2 worlds named" and tab.is_visible("1 of 12 wonders")
  expect tab.texts(css(".gallery strong")) == ["Thalassa", "Cinder"]
  expect tab.texts(css(".gallery small:not(:last-child)"))
    == ["A world ocean", "Nede Lexe 232 c", "Airless rock", "Nede Lexe 73 c"]
  expect tab.texts(css(".found :last-child")) == ["A world ocean"]
  ocean = tab.color_at(css("li:first-child .portrait"), 60.0, 60.0)
  expect ocean.a == 255 and ocean.b > ocean.r
  tab.click(css("strong", text: "Cinder"))
  expect heading(tab) == "Cinder" and tab.address().ends_with("nede-lexe-73-c")
}

test "another galaxy has its own logbook and ship, and a way back" {
  set_time_limit(2m)
  tab = open_still(address: "/?at=nede-lexe-73-b")
  name_world(tab, "Kiln")
  tab.visit("/?galaxy=amber&at=nede-lexe-73-b")
  wait(100ms)
  expect heading(tab) == "Nede Lexe 73 b" and ship_status(tab)[0] != "At Nede Lexe 73"
  tab.click("Logbook")
  expect heading(tab) == "0 worlds named"
  tab.click("quiet")
  tab.click("Logbook")
  expect tab.texts(css(".gallery strong")) == ["Kiln"]
}

// A test reads text as it was before styling, so this goes by how much room the letters take.
test "the logbook shows a seed's own capitals, since they matter" {
  set_time_limit(2m)
  heights = ["r", "R"].map(letter => {
    tab = open_still(address: "/?galaxy={"{letter}{letter}%20".repeat(50)}")
    tab.click("Logbook")
    tab.bounding_box(css(".page hgroup")).height
  })

  expect heights[0] < heights[1]
}

// Worlds 1 to 1,000, where the last is the newest.
fn thousand_worlds() -> Text {
  planets = surroundings(Galaxy("quiet"), star_named("Nede Lexe 73")).flat_map(planets_of)
  write_backup(List.filled_by(1_000, index => {
    entry_at("quiet", planets[index].place.text(), "World {index + 1}", index)
  }))
}

test "with a thousand worlds, the buttons come first and only portraits near the view are painted" {
  set_time_limit(3m)
  tab = open_still(address: "/?at=nede-lexe-73")
  tab.click("Logbook")
  restore(tab, thousand_worlds())
  expect heading(tab) == "1,000 worlds named"
  tab.reload()
  tab.click("Logbook")
  wait(100ms)
  expect heading(tab) == "1,000 worlds named"
  gallery = tab.bounding_box(css(".gallery"))
  for part in ["Save a copy", "Restore a copy", css("h3", showing: "of 12 wonders")] {
    expect tab.bounding_box(part).y < min(gallery.y, 450.0)
  }

  for (name, distance) in [("World 1000", 300.0), ("World 1", 1_000_000.0)] {
    tab.scroll_by(css(".page"), 0.0, distance)
    wait(100ms)
    expect tab.count(css(".portrait")) <= 30
    expect tab.color_at(in_row(name, css(".portrait")), 60.0, 60.0).a == 255
  }
}
