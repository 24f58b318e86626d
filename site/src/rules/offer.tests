import ./address { Address }
import ./helpers { brightest, fewest_jumps, place_of, star_named, surroundings }
import ./star { star_at }
import ./wish { Condition }

// The offers with their jumps, the systems asked, and how far out. Addresses lose their "Nede".
fn sought(ship: Str, conditions: [Condition], named: [Str] = []) -> (Text, Int, Int) {
  places = Set.of(named.map(name => place_of(name)))
  found = find_offers(Galaxy("quiet"), star_named(ship), Wish.of(conditions), places)
  offers = found.offers.map(offer => {
    address = offer.planet.place.text()
    "{address.strip_prefix("Nede ") else address} ({offer.route.jumps()})"
  })

  (offers.join(", "), found.systems, found.jumps)
}

test "ocean worlds with rings, from home, from the first of them, and with that one named" {
  wish: List<Condition> = [:world(:ocean), :rings(true)]
  expect sought("Nede Lexe 73", wish)
    == (
      "Lexe 123 e (4), Lexe 174 e (5), Leve 318 d (5), Levi 321 d (10), Lese 105 c (14)",
      3_690,
      14,
    )
  expect sought("Nede Lexe 123", wish)
    == (
      "Lexe 174 e (6), Leve 318 d (8), Neda 320 c (11), Nede 209 d (13), Levi 321 d (13)",
      3_149,
      13,
    )
  expect sought("Nede Lexe 73", wish, named: ["Nede Lexe 123 e"])
    == (
      "Lexe 174 e (5), Leve 318 d (5), Levi 321 d (10), Lese 105 c (14), Levo 303 d (14)",
      3_690,
      14,
    )
}

test "a rare wish stops after the round that reaches 50,000 systems" {
  set_time_limit(2m)
  expect sought("Nede Lexe 73", [
    :world(:temperate), :star(:yellow_sun), :rings(true), :least(:temperature, 10.0),
    :most(:temperature, 25.0), :least(:moons, 1.0),
  ]) == ("Layo 79 f (17)", 51_218, 53)
}

test "a size of 1.04 meets a wish for 1 to 1" {
  expect sought("Nede Lexe 73", [:least(:size, 1.0), :most(:size, 1.0), :least(:sea, 50.0)])
    == ("Lexe 17 f (1), Lexe 335 d (2), Lexi 162 e (4), Lexe 246 c (5), Lexe 234 d (5)", 519, 5)
}

test "the ship's own giant isn't offered, and no giant has a sea of 0" {
  set_time_limit(2m)
  expect sought("Nede Lexe 73", [:least(:size, 3.0)])
    == ("Lexe 17 d (1), Lexe 241 d (1), Lexe 241 e (1), Lexe 103 c (1), Lexe 103 f (1)", 30, 1)
  expect sought("Nede Lexe 73", [:least(:size, 3.0), :most(:sea, 0.0)]) == ("", 51_218, 53)
}

test "cold worlds with no sunsets" {
  expect sought("Nede Lexe 73", [
    :sunsets(false), :least(:temperature, -10.0), :most(:temperature, -5.0),
  ]) == ("Lexe 305 d (1), Lexe 273 d (1), Lexe 333 d (1), Lexe 259 c (2), Lexe 343 d (3)", 169, 3)
}

test "a ship in a pocket, or all alone, runs out of stars" {
  expect sought("Rimo Foni 32", [:world(:ocean)]) == ("", 3, 2)
  expect sought(brightest(Galaxy("quiet"), 3758).name(), [:least(:moons, 0.0)]) == ("", 0, 0)
}

// A slow model of the search, as README.md gives it under Wishes. `within` has each system's fewest
// jumps.
fn slowly_sought(
  galaxy: Galaxy,
  ship: Star,
  within: Map<Address, Int>,
  wish: Wish,
  named: Set<Place>,
  limit: Int,
) -> (List<(Int, Text)>, Int, Int) {
  var matches = List<(Int, Int, Text)>(), systems = 0, rounds = 0
  while matches.size < 5 and systems < limit and within.values().has(rounds + 1) {
    rounds += 1
    for address, jumps in within {
      if jumps != rounds { continue }
      systems += 1
      sun = star_at(galaxy, address) else panic("the model lists only stars")
      (across, down) = (sun.position().x - ship.position().x, sun.position().y - ship.position().y)
      for planet in planets_of(sun) {
        if wish.is_met_by(sun.nature().kind, planet) and not named.has(planet.place) {
          matches.push((jumps, across * across + down * down, planet.place.text()))
        }
      }
    }
  }

  (matches.sorted()[..min(matches.size, 5)].map(found => (found.0, found.2)), systems, rounds)
}

test "the search agrees with a slow model, as its offers are named and whatever its limit" {
  set_time_limit(2m)
  galaxy = Galaxy(each("quiet", "ember"))
  ship = brightest(galaxy, each(2600, 2750, 2900, 3100, 3400))
  within = fewest_jumps(surroundings(galaxy, ship), ship, 6)

  // These limits fall on a round's end and just past it, and none is beyond the model's horizon.
  (near, all) = (within.count((_, jumps) => 1 <= jumps <= 2), within.size - 1)
  conditions: List<Condition> = [
    :rings(false), :world(:ocean), :star(:pulsar), :least(:moons, 40.0),
  ]
  for condition in conditions {
    for limit in [1, near, near + 1, all].map(count => max(count, 1)) {
      var named = Set<Place>()
      for _ in 0..3 {
        wish = Wish.of([condition])
        found = find_offers(galaxy, ship, wish, named, limit: limit)
        offers = found.offers.map(offer => (offer.route.jumps(), offer.planet.place.text()))
        expect (offers, found.systems, found.jumps)
          == slowly_sought(galaxy, ship, within, wish, named, limit)
        for offer in found.offers { named.add(offer.planet.place) }
      }
    }
  }
}
