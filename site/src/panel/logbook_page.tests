import test_tabs { css, wait }
import ../helpers { heading, name_world, open_still, ship_status }

with test_tabs

test "the logbook shows what two tabs have named, newest first, and counts its wonders" {
  set_time_limit(2m)
  tab = open_still(address: "/?at=nede-lexe-73-c")
  other = open_still(address: "/?at=nede-lexe-73")
  other.click("Logbook")
  expect heading(other) == "0 worlds named" and other.is_visible("0 of 12 wonders")
  name_world(tab, "Cinder")
  other.click("Rumors")
  other.click("Chase: A world ocean")
  name_world(other, "Thalassa")
  tab.click("Logbook")
  wait(100ms)
  expect heading(tab) == "2 worlds named" and tab.is_visible("1 of 12 wonders")
  expect tab.texts(css(".gallery strong")) == ["Thalassa", "Cinder"]
  expect tab.texts(css(".gallery small:not(:last-child)"))
    == ["A world ocean", "Nede Lexe 232 c", "Airless rock", "Nede Lexe 73 c"]
  expect tab.texts(css(".found :last-child")) == ["A world ocean"]
  ocean = tab.color_at(css("li:first-child .portrait"), 60.0, 60.0)
  expect ocean.a == 255 and ocean.b > ocean.r
  tab.click(css("strong", text: "Cinder"))
  expect heading(tab) == "Cinder" and tab.address().ends_with("nede-lexe-73-c")
}

test "another galaxy has its own logbook and ship, and a way back" {
  set_time_limit(2m)
  tab = open_still(address: "/?at=nede-lexe-73-b")
  name_world(tab, "Kiln")
  tab.visit("/?galaxy=amber&at=nede-lexe-73-b")
  wait(100ms)
  expect heading(tab) == "Nede Lexe 73 b" and ship_status(tab)[0] != "At Nede Lexe 73"
  tab.click("Logbook")
  expect heading(tab) == "0 worlds named"
  tab.click("quiet")
  tab.click("Logbook")
  expect tab.texts(css(".gallery strong")) == ["Kiln"]
}

// A test reads text as it was before styling, so this goes by how much room the letters take.
test "the logbook shows a seed's own capitals, since they matter" {
  set_time_limit(2m)
  heights = ["r", "R"].map(letter => {
    tab = open_still(address: "/?galaxy={"{letter}{letter}%20".repeat(50)}")
    tab.click("Logbook")
    tab.bounding_box(css(".page hgroup")).height
  })

  expect heights[0] < heights[1]
}
