import test_tabs { css }
import ../helpers { open_still }
import ../rules/climate { climate_of }
import ../rules/helpers as samples { planet_named }

test "a world at 109 °C is called hot, and its card says why it has seas" with test_tabs {
  set_time_limit(2m)
  tab = open_still(address: "/?at=nede-lexe-333-c")
  expect tab.texts(css(".facts dd"))[3..5] == ["109 °C", "7.2 × Earth"]
  expect tab.has_text(css(".wonder"), "A survivor")
  expect tab.has_text(css(".page"), "It's a hot world")
  expect tab.has_text(css(".page"), "its thick air keeps the seas from boiling")
}

test "what's said of a world's heat agrees with its figures, at every size and distance" {
  model = planet_named("Nede Lexe 73 b")
  var temperatures = Set<Int>(), scalding = Set<Text>()
  for radius in 15..=230 {
    for distance in 500..2_000 by 3 {
      planet = Planet { ..model, radius, distance, climate: climate_of(10_000, distance, radius) }
      (words, degrees) = (explain(planet), planet.climate.kelvin - 273)
      has_shores = planet.kind().label == "World of land and sea"
      expect words.contains("just enough light") == (has_shores and degrees <= 50)
      expect words.contains("hot world") == (has_shores and degrees > 50)
      expect words.contains("seas from boiling") == (planet.ground().sea > 0 and degrees >= 100)
      if words.contains("seas from boiling") { scalding.add(planet.kind().label) }
      if words.contains("thick air") { expect planet.ground().pressure >= 150 }
      if has_shores { temperatures.add(degrees) }
    }
  }

  expect [50, 51, 99, 100].all(degrees => temperatures.has(degrees))
  expect scalding == Set.of(["Desert world", "Ocean world", "World of land and sea"])
}
