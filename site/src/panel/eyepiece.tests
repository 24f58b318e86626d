import test_tabs { BrowserTab, css, role }
import ../helpers { go_by_finder, heading, open_still, restore }
import ../rules/backup { write_backup }
import ../rules/helpers as samples { entry_at }

with test_tabs

test "a star's card has its figures and its planets" {
  set_time_limit(2m)
  tab = open_still(address: "/?at=nede-lexe-73")
  expect heading(tab) == "Nede Lexe 73" and tab.is_visible("Yellow sun · 7 planets")
  expect tab.texts(css(".facts dd")) == ["0.65 × Sun", "0.90 × Sun", "5,520 K"]
  expect tab.texts(css(".tile small")) == [
    "Greenhouse world · 975 °C", "Airless rock · 401 °C", "Greenhouse world · 582 °C",
    "Airless rock · 59 °C", "World of land and sea · 23 °C", "Tundra world · −65 °C",
    "Ice giant · −135 °C",
  ]

  ice_giant = tab.color_at(css(".tile:last-child .portrait"), 26.0, 26.0)
  expect ice_giant.a == 255 and ice_giant.b > ice_giant.r
}

test "a planet's card has its climate" {
  set_time_limit(2m)
  tab = open_still(address: "/?at=nede-lexe-73")
  tab.click(css("strong", text: "Nede Lexe 73 f"))
  expect tab.address() == "/?galaxy=quiet&at=nede-lexe-73-f"
  expect tab.texts(css(".shares dd")) == ["0%", "75%", "25%", "60%"]
  track = tab.bounding_box(css(".shares dd:last-child .track")).width
  expect tab.bounding_box(css(".shares dd:last-child .track span")).width.is_near(0.6 * track, 1.0)

  // 0.647 suns at 0.805 AU is 0.998 of the Earth's light, and Kepler's law gives the year.
  expect tab.texts(css(".facts dd")) == [
    "1.00 × Earth", "0.81 AU", "1.1 × Earth", "23 °C", "1.8 × Earth", "279 days", "1", "No",
    "Daily",
  ]
}

// The card's figures, by their labels.
fn facts(tab: BrowserTab, labels: [Str]) -> List<Text> {
  (terms, figures) = (tab.texts(css(".facts dt")), tab.texts(css(".facts dd")))
  labels.map(label => figures[terms.find(label) else panic("the card has that figure")])
}

test "a giant's card has no shares, and a locked rock's has no air or sunsets" {
  set_time_limit(2m)
  tab = open_still(address: "/?at=nede-lexe-73-h")
  expect tab.count(css(".shares")) == 0
  expect facts(tab, ["Size", "Temperature", "Air"]) == ["5.8 × Earth", "−135 °C", "Bottomless"]
  tab.visit("/?at=nede-lexe-73-c")
  expect tab.count(css(".shares")) == 1
  expect facts(tab, ["Size", "Air", "Sunsets"]) == ["0.40 × Earth", "None", "Never"]
}

test "a star with no planets says so, and neither the finder nor a copy finds one there" {
  set_time_limit(2m)
  tab = open_still(address: "/?at=nede-lexe-41")
  expect tab.is_visible("Yellow sun · 0 planets") and tab.is_disabled("Planet")
  expect tab.is_visible("Nothing circles this star. It's a very quiet one.")
  go_by_finder(tab, "quiet", "Nede Lexe 41 b")
  expect tab.texts(role(:alert)) == ["That star has 0 planets."]
  for button in ["Cancel", "Logbook"] { tab.click(button) }
  restore(tab, write_backup([entry_at("quiet", "Nede Lexe 41 b", "Nowhere", 0)]))
  expect tab.texts(role(:alert)) == [
    "Nothing was restored. Entry 1, “Nede Lexe 41 b” in the galaxy “quiet”, leads to no planet.",
  ]
}

test "an address with nothing at it says so" {
  set_time_limit(2m)
  (asked, shown) = each(
    ("nede-lexe-73-i", "Nede Lexe 73"),
    ("nede-lexe-9999", "1,000,000,000 stars"),
    ("atlantis", "1,000,000,000 stars"),
  )
  tab = open_still(address: "/?at={asked}")
  expect tab.texts(role(:alert)) == ["There's nothing at that address in this galaxy."]
  expect heading(tab) == shown
}
