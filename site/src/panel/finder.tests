import test_tabs { role }
import ../helpers { heading, open_still }

with test_tabs

test "the finder says what's wrong with an address, and goes to a good one" {
  set_time_limit(2m)
  tab = open_still(address: "/?at=nede-lexe-1")
  tab.click("Find a place")
  for (typed, problem) in [
    ("Tatooine", "An address is two words and a number, such as Velo Mira 37."),
    ("Nede Lexe 349", "That sector has 348 stars."),
    ("Nede Lexe 73 i", "That star has 7 planets."),
  ] {
    tab.type("Address", typed)
    tab.press("enter")
    expect tab.texts(role(:alert)) == [problem]
  }

  tab.type("Address", "nedelexe 73H")
  tab.press("enter")
  expect heading(tab) == "Nede Lexe 73 h"
}

test "an address shows the same system after a trip to another galaxy" {
  set_time_limit(2m)
  tab = open_still(address: "/?galaxy=quiet&at=nede-lexe-73")
  before = tab.screen()
  for seed in ["amber", " quiet "] {
    tab.click("Find a place")
    tab.type("Address", "Nede Lexe 73")
    tab.type("Seed", seed)
    tab.click("Look there")
    expect (tab.screen() == before) == (seed != "amber")
  }
}
