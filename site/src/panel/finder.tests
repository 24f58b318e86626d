import test_tabs { BrowserTab, css, role, wait }
import ../helpers {
  at_home, go_by_finder, heading, name_world, open_still, restore, ship_status, sky,
}
import ../rules/backup { write_backup }
import ../rules/helpers as samples { havens_and_rocks }

with test_tabs

const field = "Address or name"
const choose = "Several worlds fit. Choose one from the list."

const no_such_name = "No world in that galaxy has that name. "
  + "An address is two words and a number, such as Raba Baba 37."

test "the finder says what's wrong with an address, and goes to a good one" {
  set_time_limit(2m)
  tab = open_still(address: "/?at=nede-lexe-1")
  tab.click("Find a place")
  for (typed, problem) in [
    ("Tatooine", no_such_name),
    ("Nede Lexe 349", "That sector has 348 stars."),
    ("Nede Lexe 73 i", "That star has 7 planets."),
  ] {
    tab.type(field, typed)
    tab.press("enter")
    expect tab.texts(role(:alert)) == [problem]
  }

  tab.type(field, "nedelexe 73H")
  tab.press("enter")
  expect heading(tab) == "Nede Lexe 73 h"
}

test "an address shows the same system after a trip to another galaxy" {
  set_time_limit(2m)
  tab = open_still(address: "/?galaxy=quiet&at=nede-lexe-73")
  before = tab.screen()
  for seed in ["amber", " quiet "] {
    go_by_finder(tab, seed, "Nede Lexe 73")
    expect (tab.screen() == before) == (seed != "amber")
  }
}

test "a new seed's galaxy is painted just as it is for someone who came straight there" {
  set_time_limit(2m)
  (tab, direct) = (open_still(), open_still(address: "/?galaxy=amber"))
  expect tab.color_at(sky(), 380.0, 200.0) != direct.color_at(sky(), 380.0, 200.0)
  go_by_finder(tab, "amber")
  wait(100ms)
  expect tab.color_at(sky(), 380.0, 200.0) == direct.color_at(sky(), 380.0, 200.0)
}

test "the address that the finder gives as an example leads to a star, in any galaxy" (seed: Text) {
  address = example.cut_text("such as ").1?.replace(".", "") else panic("there's an example")
  expect look_up(Galaxy(seed), address, [])?.text() == address
}

test "the finder doesn't deny a name before the logbook has been read" {
  expect explain(:no_such_name, false) == "This browser hasn't read your logbook yet. {example}"
}

test "an address is found with no-break spaces or hyphens, whether it's typed or in a link" {
  set_time_limit(2m)
  tab = open_still(address: "/?at=nede-lexe-1")
  for (typed, linked) in [
    ("Nede\u{a0}Lexe\u{a0}73\u{a0}c", "Nede%C2%A0Lexe%C2%A073%C2%A0d"),
    ("nede\u{2011}lexe\u{2011}73\u{2011}c", "nede%E2%80%91lexe%E2%80%9173%E2%80%91d"),
  ] {
    tab.click("Find a place")
    tab.type(field, typed)
    tab.press("enter")
    expect tab.texts(role(:alert)) == [] and heading(tab) == "Nede Lexe 73 c"
    tab.visit("/?at={linked}")
    expect heading(tab) == "Nede Lexe 73 d"
  }
}

fn open_finder() -> BrowserTab {
  tab = open_still(address: "/?at=nede-lexe-73")
  tab.click("Logbook")
  restore(tab, write_backup(havens_and_rocks()))
  tab.click("Find a place")
  tab
}

fn listed_names(tab: BrowserTab) -> List<Text> { tab.texts(css("[role=option] strong")) }

fn listed_addresses(tab: BrowserTab) -> List<Text> { tab.texts(css("[role=option] small")) }

// Whether the finder has closed on the card of that world.
fn shows_card(tab: BrowserTab, name: Str, slug: Str, seed: Str = "quiet") -> Bool {
  not tab.is_visible(field)
    and heading(tab) == name
    and tab.address() == "/?galaxy={seed}&at={slug}"
}

test "a whole name is listed first, and Look there opens its card without moving the ship" {
  set_time_limit(5m)
  tab = open_finder()
  tab.type(field, " HAVEN ")
  expect listed_names(tab) == ["Haven", "New Haven"]
  expect listed_addresses(tab) == ["Nede Lexe 333 c", "Nede Lexe 232 c"]
  tab.click("Look there")
  expect shows_card(tab, "Haven", "nede-lexe-333-c")
  expect ship_status(tab) == at_home
}

test "part of a name leads to a world if it's the only one, whatever its accents" {
  set_time_limit(5m)
  tab = open_finder()
  for (typed, listed, problem) in [
    ("aven", "New Haven, Haven", choose),
    ("hat", "", no_such_name),
  ] {
    tab.type(field, typed)
    expect listed_names(tab).join(", ") == listed and tab.texts(role(:alert)) == []
    tab.click("Look there")
    expect tab.texts(role(:alert)) == [problem] and tab.is_focused(field)
  }

  for (typed, name, slug) in [
    ("eden", "Éden", "nede-lexe-123-e"),
    ("new h", "New Haven", "nede-lexe-232-c"),
    ("ÉDEN", "Éden", "nede-lexe-123-e"),
  ] {
    tab.type(field, typed)
    expect listed_names(tab) == [name]
    tab.click("Look there")
    expect shows_card(tab, name, slug)
    tab.click("Find a place")
  }
}

test "between twins the finder asks, and the keyboard alone can choose" {
  set_time_limit(5m)
  tab = open_finder()
  for keys in ["down down enter", "tab down down enter"] {
    tab.type(field, "twin")
    expect listed_addresses(tab) == ["Nede Lexe 73 c", "Nede Lexe 73 b"]
    tab.press("enter")
    expect tab.texts(role(:alert)) == [choose]
    for key in keys.words() { tab.press(key) }
    expect shows_card(tab, "Twin", "nede-lexe-73-b")
    tab.back()
    tab.click("Find a place")
  }

  tab.type(field, "twin")
  for key in ["down", "escape"] { tab.press(key) }
  expect not tab.is_visible(field) and heading(tab) == "Nede Lexe 73"
}

test "eight worlds are listed and the rest are counted, and a phone reaches them all" {
  set_time_limit(5m)
  tab = open_finder()
  tab.resize(390, 664)
  tab.type(field, "rock")
  expect listed_names(tab) == List.filled_by(8, row => "Rock {10 - row}")
  expect tab.texts(css(".worlds [role=status]")) == ["These 8 worlds fit, and 2 more."]
  expect not tab.overflows_horizontally(css("dialog"))

  // The buttons are always on the screen, and each other part is clear of them at one end of the
  // dialog's scroll or the other.
  var unreached = listed_names(tab).map(name => css("[role=option]", showing: name))
  unreached += ["Seed"]
  for distance in [-1_000.0, 1_000.0] {
    tab.scroll_by(css("dialog"), 0.0, distance)
    wait(100ms)
    frame = tab.bounding_box(css("dialog"))
    expect frame.y >= 0.0 and frame.y + frame.height <= 664.0 and frame.x + frame.width <= 390.0
    for button in ["Cancel", "Look there"] {
      box = tab.bounding_box(button)
      expect box.y + box.height <= frame.y + frame.height
    }

    footer = tab.bounding_box(css("dialog footer"))
    unreached.retain(part => {
      box = tab.bounding_box(part)
      box.y < frame.y or box.y + box.height > footer.y
    })
  }

  expect unreached == []
  tab.tap(css("[role=option]", showing: "Rock 3"))
  expect shows_card(tab, "Rock 3", "nede-lexe-73-f")
  tab.tap("Find a place")
  tab.type(field, "rock 1")
  expect listed_names(tab) == ["Rock 1", "Rock 10"] and tab.count(css(".worlds [role=status]")) == 0
  tab.tap("Look there")
  expect shows_card(tab, "Rock 1", "nede-lexe-73-d")
}

test "the names are those of the galaxy in the Seed field" {
  set_time_limit(5m)
  tab = open_finder()
  tab.type(field, "twin")
  tab.type("Seed", "amber")
  expect listed_names(tab) == []
  tab.type(field, "haven")
  expect listed_addresses(tab) == ["Remo Dibi 51 b"]
  portrait = first_portrait(tab)
  tab.click("Look there")
  expect shows_card(tab, "Haven", "remo-dibi-51-b", seed: "amber")

  tab.click("Find a place")
  tab.type(field, "haven")
  expect first_portrait(tab) == portrait
  tab.type("Seed", " quiet ")
  expect first_portrait(tab) != portrait
  tab.click(css("[role=option]", showing: "New Haven"))
  expect shows_card(tab, "New Haven", "nede-lexe-232-c")
}

// Some of its pixels, which all have to have been painted.
fn first_portrait(tab: BrowserTab) -> List<(Int, Int, Int)> {
  wait(100ms)
  [16.0, 20.0, 24.0].map(at => {
    color = tab.color_at(css("[role=option]:first-child .portrait"), at, at)
    expect color.a == 255
    (Int(color.r), Int(color.g), Int(color.b))
  })
}

test "the list follows another tab's removing, restoring and renaming" {
  set_time_limit(5m)
  (tab, other) = (open_finder(), open_still(address: "/?at=nede-lexe-333-c"))
  tab.type(field, "haven")
  other.click("Remove")
  wait(100ms)
  expect listed_names(tab) == ["New Haven"]
  tab.click("Look there")
  expect shows_card(tab, "New Haven", "nede-lexe-232-c")

  tab.click("Find a place")
  tab.type(field, "aven")
  other.click("Logbook")
  restore(other, write_backup(havens_and_rocks()))
  tab.press("enter")
  expect listed_names(tab) == ["New Haven", "Haven"] and tab.texts(role(:alert)) == [choose]

  // The world that the arrows were on loses its name, and unsaved words don't count.
  for key in ["down", "down"] { tab.press(key) }
  for target in ["Telescope", "Edit"] { other.click(target) }
  other.type("Name", "Harbor")
  wait(2s)
  expect listed_names(tab) == ["New Haven", "Haven"]
  name_world(other, "Harbor")
  expect listed_names(tab) == ["New Haven"] and tab.texts(role(:alert)) == []
  tab.press("enter")
  expect shows_card(tab, "New Haven", "nede-lexe-232-c")
}

test "an empty field lists nothing, and leads to the whole galaxy" {
  set_time_limit(5m)
  tab = open_finder()
  expect listed_names(tab) == []
  tab.type(field, "  ")
  expect listed_names(tab) == []
  for target in ["Look there", "Telescope"] { tab.click(target) }
  expect heading(tab) == "1,000,000,000 stars"
}

test "a world that's named as another's address is reached from the list" {
  set_time_limit(5m)
  tab = open_still(address: "/?at=nede-lexe-73-f")
  name_world(tab, "Nede Lexe 17 b")
  for (keys, slug) in [("enter", "nede-lexe-17-b"), ("down enter", "nede-lexe-73-f")] {
    tab.click("Find a place")
    tab.type(field, "Nede Lexe 17 b")
    for key in keys.words() { tab.press(key) }
    expect shows_card(tab, "Nede Lexe 17 b", slug)
  }
}
