fn entry_at(seed: Str, address: Str, name: Name, ms: Int) -> Entry {
  place = Place.read(address) else panic("it's an address")
  orbit = place.orbit else panic("it's a planet's")
  named_at = Moment.checked_from_ms(ms) else panic("it's a moment")
  Entry { seed, star: place.star, orbit, name, note: "", named_at }
}

test "a galaxy's logbook has its own worlds, newest first, and skips entries that lead nowhere" {
  entries = [
    entry_at("quiet", "Nede Lexe 73 f", "Second", 20),
    entry_at("Quiet", "Nede Lexe 73 b", "Another seed's", 50),
    entry_at("quiet", "Nede Lexe 73 i", "No such planet", 40),
    entry_at("quiet", "Nede Lexe 73 h", "Third", 30),
    entry_at("quiet", "Nede Lexe 349 b", "No such star", 60),
    entry_at("quiet", "Nede Lexe 232 c", "First", 10),
  ]
  found = discoveries_in(Galaxy("quiet"), entries)
  expect found.map(discovery => discovery.entry.name) == ["Third", "Second", "First"]
  expect found.map(discovery => discovery.planet.kind()) == [:ice_giant, :temperate, :ocean]
}

test "naming a world can't replace the name of another" {
  var keys = Set<Text>()
  for seed in ["quiet", "Quiet", "b in quiet"] {
    for address in ["Nede Lexe 7 b", "Nede Lexe 7 c", "Nede Lexe 73 b", "Nede Lexi 7 b"] {
      keys.add(key_for(seed, Place.read(address) else panic("it's an address")))
    }
  }

  expect keys.size == 12
}
