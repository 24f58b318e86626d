import test_tabs { role, wait }
import ../helpers { heading, open_still, sky }

with test_tabs

test "the finder says what's wrong with an address, and goes to a good one" {
  set_time_limit(2m)
  tab = open_still(address: "/?at=nede-lexe-1")
  tab.click("Find a place")
  for (typed, problem) in [
    ("Tatooine", "An address is two words and a number, such as Raba Baba 37."),
    ("Nede Lexe 349", "That sector has 348 stars."),
    ("Nede Lexe 73 i", "That star has 7 planets."),
  ] {
    tab.type("Address", typed)
    tab.press("enter")
    expect tab.texts(role(:alert)) == [problem]
  }

  tab.type("Address", "nedelexe 73H")
  tab.press("enter")
  expect heading(tab) == "Nede Lexe 73 h"
}

test "an address shows the same system after a trip to another galaxy" {
  set_time_limit(2m)
  tab = open_still(address: "/?galaxy=quiet&at=nede-lexe-73")
  before = tab.screen()
  for seed in ["amber", " quiet "] {
    tab.click("Find a place")
    tab.type("Address", "Nede Lexe 73")
    tab.type("Seed", seed)
    tab.click("Look there")
    expect (tab.screen() == before) == (seed != "amber")
  }
}

test "a new seed's galaxy is painted just as it is for someone who came straight there" {
  set_time_limit(2m)
  (tab, direct) = (open_still(), open_still(address: "/?galaxy=amber"))
  expect tab.color_at(sky(), 380.0, 200.0) != direct.color_at(sky(), 380.0, 200.0)
  tab.click("Find a place")
  tab.type("Seed", "amber")
  tab.click("Look there")
  wait(100ms)
  expect tab.color_at(sky(), 380.0, 200.0) == direct.color_at(sky(), 380.0, 200.0)
}

test "the address that the finder gives as an example leads to a star, in any galaxy" (seed: Text) {
  galaxy = Galaxy(seed)
  example = problem_with(galaxy, none)?.cut_text("such as ").1 else panic("there's an example")
  expect problem_with(galaxy, Place.read(example.replace(".", ""))) is none
}

test "an address is found with no-break spaces or hyphens, whether it's typed or in a link" {
  set_time_limit(2m)
  tab = open_still(address: "/?at=nede-lexe-1")
  for (typed, linked) in [
    ("Nede\u{a0}Lexe\u{a0}73\u{a0}c", "Nede%C2%A0Lexe%C2%A073%C2%A0d"),
    ("nede\u{2011}lexe\u{2011}73\u{2011}c", "nede%E2%80%91lexe%E2%80%9173%E2%80%91d"),
  ] {
    tab.click("Find a place")
    tab.type("Address", typed)
    tab.press("enter")
    expect tab.texts(role(:alert)) == [] and heading(tab) == "Nede Lexe 73 c"
    tab.visit("/?at={linked}")
    expect heading(tab) == "Nede Lexe 73 d"
  }
}
