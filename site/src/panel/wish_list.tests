import test_tabs { BrowserTab, css, wait }
import ../helpers { like_home, offers, open_still, ringed_ocean, wish_for }

with test_tabs

fn save_as(tab: BrowserTab, title: Str) {
  tab.type("Title", title)
  tab.click("Save")
  wait(100ms)
}

fn titles(tab: BrowserTab) -> List<Text> { tab.texts(css(".saved .tile")) }

fn met_at(tab: BrowserTab, slug: Str) -> List<Text> {
  tab.visit("/?at={slug}")
  wait(100ms)
  tab.texts(css(".granted li"))
}

test "a saved wish outlasts a reload, serves every galaxy, and is on the cards that meet it" {
  set_time_limit(5m)
  tab = open_still()
  wish_for(tab, like_home)
  save_as(tab, "Home")
  tab.reload()
  wish_for(tab, [("Rings", "With rings")])
  save_as(tab, "a/b %2F é🌌")
  expect met_at(tab, "nede-layo-79-f") == ["a/b %2F é🌌", "Home"]
  expect met_at(tab, "nede-lexe-123-e") == ["a/b %2F é🌌"]
  expect met_at(tab, "nede-lexe-73-f") == []

  for button in ["Logbook", "Save a copy"] { tab.click(button) }
  expect not tab.downloads()[0].text().contains("Home")
  tab.visit("/?galaxy=amber")
  tab.click("Wishes")
  wait(100ms)
  expect titles(tab) == ["a/b %2F é🌌", "Home"]

  tab.visit("/")
  wish_for(tab, [("Most sea", "0")])
  wait(100ms)
  tab.click("Open: Home")
  wait(1s)
  expect offers(tab) == ["Nede Layo 79 f (17)"] and tab.value("Most sea") == ""
}

test "a bad title or a bad wish isn't saved, and nor is a link's wish" {
  set_time_limit(3m)
  tab = open_still(address: "/?wish=rings:yes")
  for title in ["", " \u{200b}", "e".repeat(41)] {
    save_as(tab, title)
    expect tab.texts(css(".page .alert")) == ["A title needs 1 to 40 characters."]
  }

  tab.type("Least moons", "many")
  save_as(tab, "Moons")
  expect tab.has_text(css(".page .alert"), "has to be a number") and titles(tab) == []
  tab.type("Least moons", "2")
  save_as(tab, " {"🌌".repeat(40)} ")
  expect titles(tab) == ["🌌".repeat(40)]
}

test "saving under a title that's taken asks first, even if another tab took it" {
  set_time_limit(3m)
  (tab, other) = (open_still(), open_still())
  wish_for(tab, [("World", "Lava world")])
  wish_for(other, ringed_ocean)
  save_as(other, "Mine")
  save_as(tab, "Mine ")
  tab.click("Cancel")
  other.click("Open: Mine")
  expect other.value("World") == "ocean"

  for button in ["Save", "Replace"] { tab.click(button) }
  wait(100ms)
  other.click("Open: Mine")
  expect other.value("World") == "lava" and other.value("Rings") == "" and titles(other) == ["Mine"]
}

test "a wish is removed, and Undo doesn't put it back over a newer one" {
  set_time_limit(3m)
  tab = open_still()
  wish_for(tab, ringed_ocean)
  save_as(tab, "Mine")
  tab.click("Remove: Mine")
  expect titles(tab) == []
  tab.click("Undo")
  expect titles(tab) == ["Mine"]

  tab.click("Remove: Mine")
  tab.type("World", "Lava world")
  save_as(tab, "Mine")
  for button in ["Undo", "Open: Mine"] { tab.click(button) }
  expect tab.value("World") == "lava"
  tab.click("Remove: Mine")
  wait(100ms)
  tab.reload()
  tab.click("Wishes")
  wait(100ms)
  expect titles(tab) == []
}

test "in a full browser, a wish is listed with a warning, and is gone after a reload" {
  set_time_limit(3m)
  tab = open_still(address: "/?at=nede-lexe-73")
  tab.set_storage_full(true)
  wish_for(tab, [("Least moons", "3")])
  save_as(tab, "Home")
  expect titles(tab) == ["Home"]
  expect tab.has_text(css("body"), "Your changes couldn't be saved on this device.")
  tab.reload()
  tab.click("Wishes")
  wait(100ms)
  expect titles(tab) == []
}

test "a world meets a wish for exactly the figures on its card" {
  set_time_limit(3m)
  slug = each("nede-lexe-17-f", "nede-lexe-305-d")
  tab = open_still(address: "/?at={slug}")
  (facts, shares) = (tab.texts(css(".facts dd")), tab.texts(css(".shares dd")))
  shown = [
    ("size", facts[2]), ("temperature", facts[3]), ("moons", facts[6]), ("ice", shares[0]),
    ("sea", shares[1]), ("cloud", shares[3]),
  ]
  tab.click("Wishes")
  for (figure, text) in shown {
    for end in ["Least", "Most"] { tab.type("{end} {figure}", text.cut(' ').0.replace("%", "")) }
  }

  save_as(tab, "Just so")
  expect met_at(tab, slug) == ["Just so"]
}
