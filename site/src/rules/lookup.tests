import ./entry { Entry, discoveries_in }
import ./helpers { entry_at, havens_and_rocks }

fn list_for(typed: Str, entries: [Entry]) -> List<Text> {
  worlds_called(typed, discoveries_in(Galaxy("quiet"), entries)).map(world => world.entry.name)
}

fn goal_for(typed: Str, entries: [Entry]) -> Text? {
  galaxy = Galaxy("quiet")
  look_up(galaxy, typed, discoveries_in(galaxy, entries))?.text()
}

test "whole names are listed first, and then the most recently named" {
  entries = havens_and_rocks()
  expect list_for(" HAVEN ", entries) == ["Haven", "New Haven"]
  expect list_for("aven", entries) == ["New Haven", "Haven"]
  expect list_for("rock 1", entries) == ["Rock 1", "Rock 10"]
  expect list_for("rock", entries) == List.filled_by(10, row => "Rock {10 - row}")
  for typed in ["hat", "", " \u{a0}", "\u{301}", "newhaven", "Nede"] {
    expect list_for(typed, entries) == []
  }
}

test "worlds that were named in one moment go by their addresses' text" {
  early = entry_at("quiet", "Nede Lexe 73 b", "Moon A", 5)
  entries = [
    early,
    entry_at("quiet", "Nede Lexe 17 b", "Moon B", 5),
    entry_at("quiet", "Nede Lexe 123 e", "Moon C", 5),
    Entry {
      ..entry_at("quiet", "Nede Lexe 73 c", "Moon D", 5),
      named_at: Moment.checked_from_micros(early.named_at.micros() + 1) else panic("it's a moment"),
    },
  ]
  expect list_for("moon", entries) == ["Moon D", "Moon C", "Moon B", "Moon A"]
}

test "a whole name is found whatever its capitals, accents and outer spaces" {
  for (name, typed) in [
    ("Éden", "eden"), ("Eden", "ÉDEN"), ("Éden", "E\u{301}den"), ("E\u{301}den", "éden"),
    ("Straße", "STRASSE"), ("Οδός", "ΟΔΟΣ"), ("Łódź", "lodz"), ("Haven", "\u{3000}haven\u{a0}"),
    (" Restored\t", "restored"), ("🌌", "🌌"),
  ] {
    entries = [
      entry_at("quiet", "Nede Lexe 73 b", name, 1),
      entry_at("quiet", "Nede Lexe 73 c", "New {name}", 2),
    ]
    expect goal_for(typed, entries) == "Nede Lexe 73 b"
  }
}

test "Look there takes the one whole name, or else the one world that's listed" {
  entries = havens_and_rocks()
  expect goal_for("haven", entries) == "Nede Lexe 333 c"
  expect goal_for("new h", entries) == "Nede Lexe 232 c"
  expect goal_for("aven", entries) fails Miss.several_fit
  expect goal_for("twin", entries) fails Miss.several_fit
  expect goal_for("hat", entries) fails Miss.no_such_name
  expect goal_for("\u{301}", entries) fails Miss.no_such_name
  expect goal_for("", entries) is none and goal_for(" \u{a0}", entries) is none
}

test "an address outranks a name, unless there's nothing at it" {
  entries = [
    entry_at("quiet", "Nede Lexe 333 c", "Nede Lexe 73 b", 1),
    entry_at("quiet", "Nede Lexe 232 c", "Nede Lexe 349", 2),
    entry_at("quiet", "Nede Lexe 123 e", "Nede Lexe 73 is home", 3),
  ]
  expect list_for("Nede Lexe 73 b", entries) == ["Nede Lexe 73 b"]
  expect goal_for("Nede Lexe 73 b", entries) == "Nede Lexe 73 b"
  expect goal_for("Nede Lexe 34", entries) == "Nede Lexe 34"
  expect goal_for("Nede Lexe 349", entries) == "Nede Lexe 232 c"
  expect goal_for("Nede Lexe 73 i", entries) == "Nede Lexe 123 e"
  expect goal_for("Nede Lexe 350", entries) fails Miss.too_few_stars(348)
  expect goal_for("Nede Lexe 73 i", []) fails Miss.too_few_planets(7)
}

// `plain` is written by hand, so that the model shares no folding with the code.
table Word    | written: Str | plain: Str {
  eden        | "Éden"       | "eden"
  loud_eden   | " EDEN "     | "eden"
  new_eden    | "New Eden"   | "new eden"
  den         | "den"        | "den"
  new         | "Nëw"        | "new"
  just_a_tail | "en"         | "en"
}

type Tick = Int where 0 <= it < 3
data Christening { word: Word, tick: Tick, is_elsewhere: Bool }
type Christenings = List<Christening> where it.size <= 12

const planets = [
  "73 b", "333 c", "17 f", "73 h", "123 e", "17 b", "232 c", "73 c", "17 d", "73 f", "17 c", "73 d",
]

test "the finder agrees with a slow model" (christenings: Christenings) {
  set_time_limit(2m)
  entries = List.filled_by(christenings.size, row => {
    given = christenings[row]
    seed = if given.is_elsewhere { "Quiet" } else { "quiet" }
    entry_at(seed, "Nede Lexe {planets[row]}", given.word.written, given.tick)
  })

  galaxy = Galaxy("quiet")
  named = discoveries_in(galaxy, entries)
  for typed in Word.all {
    var whole = List<Text>(), partial = List<Text>()
    for tick in reverse 0..3 {
      for planet in planets.sorted() {
        given = christenings.get(planets.find(planet) else panic("it's there")) else continue
        if given.tick != tick or given.is_elsewhere { continue }
        if given.word.plain == typed.plain {
          whole.push("Nede Lexe {planet}")
        } else if given.word.plain.contains(typed.plain) {
          partial.push("Nede Lexe {planet}")
        }
      }
    }

    listed = whole + partial
    expect worlds_called(typed.written, named).map(world => world.planet.place.text()) == listed
    if whole.size == 1 or listed.size == 1 {
      expect look_up(galaxy, typed.written, named)?.text() == listed[0]
    } else if listed.is_empty() {
      expect look_up(galaxy, typed.written, named) fails Miss.no_such_name
    } else {
      expect look_up(galaxy, typed.written, named) fails Miss.several_fit
    }
  }
}
