import ./helpers { planet_named }

fn meets(planet: Planet, conditions: [Condition]) -> Bool {
  Wish.of(conditions).is_met_by(:yellow_sun, planet)
}

test "a size is judged as the card rounds it, and both ends are included" {
  (radius, shown) =
    each((20, 0.2), (99, 0.99), (104, 1.0), (105, 1.1), (994, 9.9), (995, 10.0), (1_049, 10.0))
  planet = Planet { ..planet_named("Nede Lexe 73 b"), radius }
  expect meets(planet, [:least(:size, shown), :most(:size, shown)])
  expect not meets(planet, [:least(:size, shown + 0.001)])
  expect not meets(planet, [:most(:size, shown - 0.001)])
}

test "a giant meets no condition on ice, sea or cloud" {
  (earthlike, giant) = (planet_named("Nede Lexe 73 f"), planet_named("Nede Lexe 73 h"))
  figure = each(Figure.ice, Figure.sea, Figure.cloud)
  condition = each(Condition.least(figure, 0.0), Condition.most(figure, 100.0))
  expect meets(earthlike, [condition]) and not meets(giant, [condition])
  expect meets(giant, [:least(:size, 3.0), :most(:temperature, 0.0), :least(:moons, 0.0)])
}

test "a world has to meet every condition" {
  planet = planet_named("Nede Lexe 73 f")
  true_ones: List<Condition> = [
    :star(:yellow_sun), :world(:temperate), :rings(false), :sunsets(true),
  ]
  false_one = each(Condition.star(:pulsar), :world(:ocean), :rings(true), :sunsets(false))
  expect meets(planet, true_ones) and not meets(planet, true_ones + [false_one])
}
