import test_tabs { BrowserTab, css, wait }
import ../helpers {
  at_home, begin_new_voyage, go_by_finder, heading, like_home, offers, open_still, restore,
  ringed_ocean, search_report, seek, ship_status, sky, wish_for,
}
import ../rules/backup { write_backup }
import ../rules/helpers as samples { entry_at }

with test_tabs

const from_home: List<Text> = [
  "Nede Lexe 123 e (4)",
  "Nede Lexe 174 e (5)",
  "Nede Leve 318 d (5)",
  "Nede Levi 321 d (10)",
  "Nede Lese 105 c (14)",
]

const from_the_first: List<Text> = [
  "Nede Lexe 174 e (6)",
  "Nede Leve 318 d (8)",
  "Nede Neda 320 c (11)",
  "Nede Nede 209 d (13)",
  "Nede Levi 321 d (13)",
]

fn problem(tab: BrowserTab) -> Text { tab.texts(css(".page .alert")).join("") }

test "an offer is chased by its fewest jumps, and the wish is then sought from there" {
  set_time_limit(3m)
  tab = open_still(address: "/?at=nede-lexe-73")
  seek(tab, ringed_ocean)
  expect offers(tab) == from_home and search_report(tab) == "Asked 3,690 systems, out to 14 jumps."
  expect tab.texts(css(".offers small:not(:last-child)")) == List.filled(5, "Ocean world")
  expect tab.count(css(".offers .portrait")) == 5
  expect ship_status(tab) == at_home
  trip = tab.texts(css(".offers small:last-child"))[0]

  tab.click("Chase: Nede Lexe 123 e")
  expect ship_status(tab) == ["At Nede Lexe 123", trip] and heading(tab) == "Nede Lexe 123 e"
  expect tab.texts(css(".facts dd"))[3] == "118 °C"
  expect tab.has_text(css(".page"), "keeps the seas from boiling")
  tab.click("Wishes")
  wait(100ms)
  expect offers(tab) == from_the_first
  expect search_report(tab) == "Asked 3,149 systems, out to 13 jumps."
  tab.click("Logbook")
  expect heading(tab) == "0 worlds named"
}

test "the offers follow another tab that names a world, or moves the ship" {
  set_time_limit(3m)
  tab = open_still(address: "/?at=nede-lexe-73")
  seek(tab, ringed_ocean)
  other = open_still(address: "/?at=nede-lexe-73")
  other.click("Logbook")
  restore(other, write_backup([entry_at("quiet", "Nede Lexe 123 e", "Kettle", 1_000)]))
  wait(1s)
  expect offers(tab) == from_home[1..] + ["Nede Levo 303 d (14)"]
  expect search_report(tab) == "Asked 3,690 systems, out to 14 jumps."

  other.visit("/?at=nede-lexe-123")
  other.click(css("button", showing: "Fly here"))
  wait(1s)
  expect offers(tab) == from_the_first
}

test "a long search says that it's working, while the map and the tabs answer" {
  set_time_limit(5m)
  tab = open_still()
  wish_for(tab, like_home)
  tab.click("Seek")
  expect search_report(tab) == "Asking the stars…"
  tab.point_at(sky(), 200.0, 250.0)
  tab.pointer_down()
  tab.point_at(sky(), 460.0, 250.0)
  tab.pointer_up()
  tab.click("Logbook")
  expect heading(tab) == "0 worlds named"
  tab.click("Wishes")
  expect search_report(tab) == "Asking the stars…"
  wait(100ms)
  expect tab.color_at(sky(), 560.0, 250.0).r > 240
  expect offers(tab) == ["Nede Layo 79 f (17)"]
  expect search_report(tab)
    == "Asked 51,218 systems, out to 53 jumps. The search reached its limit, and found 1 world."
}

test "editing clears the offers, and a wish that makes no sense is refused" {
  set_time_limit(3m)
  tab = open_still(address: "/?at=nede-lexe-73")
  seek(tab, [])
  expect problem(tab) == "A wish needs at least one condition." and search_report(tab) == ""
  seek(tab, [("Sunsets", "No sunsets"), ("Least temperature", "−10"), ("Most temperature", "-5")])
  expect offers(tab) == [
    "Nede Lexe 305 d (1)",
    "Nede Lexe 273 d (1)",
    "Nede Lexe 333 d (1)",
    "Nede Lexe 259 c (2)",
    "Nede Lexe 343 d (3)",
  ]
  expect problem(tab) == "" and search_report(tab) == "Asked 169 systems, out to 3 jumps."

  tab.type("Most temperature", "10")
  wait(100ms)
  expect offers(tab) == [] and search_report(tab) == ""
  seek(tab, [("Least temperature", "25")])
  expect problem(tab) == "For temperature, the least is above the most."
    and search_report(tab) == ""
  seek(tab, [("Least temperature", ""), ("Least moons", "many")])
  expect problem(tab) == "Least moons has to be a number, and “many” isn't one."
  expect tab.attribute("Least moons", "aria-invalid") == "true" and search_report(tab) == ""
}

test "a ship in a pocket runs out of stars" {
  set_time_limit(3m)
  tab = open_still(address: "/?at=rimo-foni-32")
  begin_new_voyage(tab)
  seek(tab, [("World", "Ocean world")])
  expect offers(tab) == []
  expect search_report(tab)
    == "Asked 3 systems, out to 2 jumps. The search ran out of stars, and found no such world."
}

test "nothing is offered while the ship flies, or from the galaxy that it has left" {
  set_time_limit(3m)
  tab = open_still(address: "/?at=nede-lexe-73")
  seek(tab, ringed_ocean)
  tab.set_reduced_motion(false)
  tab.set_frame_rate(4)
  tab.click("Chase: Nede Lese 105 c")
  expect offers(tab) == []
  expect search_report(tab) == "Your wish will be sought when the ship is still."
  tab.click("Stop")
  wait(1s)
  expect offers(tab) == from_home

  tab.set_reduced_motion(true)
  go_by_finder(tab, "amber")
  tab.click("Wishes")
  expect offers(tab) == []
  wait(1s)
  expect offers(tab).size == 5 and offers(tab).all(offer => offer.starts_with("Remo"))
}

test "a link seeks its wish from the receiver's own ship, and moves nothing" {
  set_time_limit(5m)
  sender = open_still(address: "/?at=nede-lexe-333-c")
  sender.click(css("button", showing: "Fly here"))
  wish_for(sender, like_home)
  sender.click("Copy link")
  query = "?{(sender.copied() else "").cut('?').1 else ""}"
  expect query
    == "?galaxy=quiet&wish=world:temperate,star:yellow_sun,rings:yes,"
      + "least_temperature:10,most_temperature:25,least_moons:1"

  tab = open_still(address: "/{query}", browser: "fresh")
  wait(1s)
  expect offers(tab) == ["Nede Layo 79 f (17)"] and problem(tab) == ""
  expect search_report(tab).starts_with("Asked 51,218 systems, out to 53 jumps.")
  expect tab.value("Star") == "yellow_sun" and tab.value("Most temperature") == "25"
  expect ship_status(tab) == at_home

  for damaged in [query.replace("yellow_sun", "green_sun"), "?wish=", "?wish=rings:yes,%ff"] {
    tab.visit("/{damaged}")
    wait(1s)
    expect problem(tab) == "This page can't read the wish in that link."
    expect offers(tab) == [] and search_report(tab) == "" and tab.value("Rings") == ""
  }

  seek(tab, ringed_ocean)
  expect offers(tab) == from_home and problem(tab) == ""
}

test "Back returns to a link's wish, unless that has been edited" {
  set_time_limit(3m)
  tab = open_still(address: "/?galaxy=quiet&wish=world:ocean,rings:yes")
  wait(1s)
  tab.click("Chase: Nede Lexe 123 e")
  expect heading(tab) == "Nede Lexe 123 e"
  tab.back()
  wait(1s)
  expect offers(tab) == from_the_first

  tab.type("Least moons", "1")
  expect heading(tab) == "Wish for a world" and tab.address() == "/?galaxy=quiet"
  tab.click("System")
  tab.back()
  tab.click("Wishes")
  expect tab.value("Least moons") == "1"
}
