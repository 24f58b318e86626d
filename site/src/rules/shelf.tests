import ./helpers { entry_at, place_of }

test "naming a world can't replace the name of another" {
  var keys = Set<Text>()
  for seed in ["quiet", "Quiet", "b in quiet"] {
    for address in ["Nede Lexe 7 b", "Nede Lexe 7 c", "Nede Lexe 73 b", "Nede Lexi 7 b"] {
      keys.add(key_for(World { seed, place: place_of(address) }))
    }
  }

  expect keys.size == 12
}

test "a world is known by its own key or a restored one, and not by its neighbor's" {
  world = World { seed: "quiet", place: place_of("Nede Lexe 73 f") }
  neighbor = World { ..world, place: place_of("Nede Lexe 73 g") }
  for key in [key_for(world), restored_key("1", world)] {
    expect has_key_for([key], world) and not has_key_for([key], neighbor)
  }
}

test "a file's worlds are new, the same or different, and only the first of each counts" {
  here = ["b", "c", "d"].map(letter => entry_at("quiet", "Nede Lexe 73 {letter}", "Here", 1))
  file = [
    entry_at("quiet", "Nede Lexe 73 b", "Here", 2),
    entry_at("quiet", "Nede Lexe 73 b", "Again", 1),
    entry_at("quiet", "Nede Lexe 73 c", "here", 1),
    Entry { ..here[2], note: "A note" },
    entry_at("Quiet", "Nede Lexe 73 b", "Here", 1),
    entry_at("Quiet", "Nede Lexe 73 b", "Again", 0),
  ]
  expect sort_out(file, Map.of(here, entry => (entry.world(), entry)))
    == Sorting { new: [file[4]], same: [file[0]], differing: [file[2], file[3]] }
}

type Few = Int where 0 <= it < 4
type Step = name(Few, u8) | restore(List<(Few, u8)>)

fn sample(world: Few, name: u8) -> Entry {
  address = ["Baba Baba 1 b", "Yoyo Yoyo 1 b"][world % 2]
  entry_at(["quiet", "~"][world / 2], address, "Name {name}", 0)
}

test "a restore changes no entry, even in a tab that has heard of none" (steps: List<Step>) {
  var records = Records(), expected = Map<World, Entry>()
  for index, step in steps {
    match step {
      :name(world, name) => {
        entry = sample(world, name)
        records[key_for(entry.world())] = entry
        expected[entry.world()] = entry
      }
      :restore(picks) => {
        file = picks.map(((world, name)) => sample(world, name))
        for entry in sort_out(file, Map()).new {
          records[restored_key(index.zero_pad(9), entry.world())] = entry
        }

        for entry in file { _ = expected.get_or_insert(entry.world(), entry) }
      }
    }

    expect entries_in(records) == expected
  }
}
