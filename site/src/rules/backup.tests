import ./helpers { entry_at, three_entries }

fn changed(from: Str, to: Str) -> Text { write_backup(three_entries()).replace(from, to) }

// From the start of the year 0 to the end of 9999.
type Micros = Int where -62_167_219_200_000_000 <= it < 253_402_300_800_000_000

data Naming { number: u8, name: Name, note: Text, micros: Micros }

test "a copy gives back exactly the entries that were saved" (typed: Text, namings: List<Naming>) {
  galaxy = Galaxy(read_seed(typed))
  entries = namings.filter_map(naming => {
    star = try star_at(galaxy, try Place.read("Raba Baba {naming.number}")?.star)
    Entry {
      seed: galaxy.seed,
      star: star.address,
      orbit: try planets_of(star).last()?.orbit,
      name: try Name.of(unicode.trim(naming.name)),
      note: naming.note,
      named_at: try Moment.checked_from_micros(naming.micros),
    }
  })

  expect read_backup(write_backup(entries)) == entries
}

test "an invisible name, or the longest, comes back as it was" {
  name: Text = each("\u{200b}", "\u{3164}", "\u{7}", "\u{200b} \u{200b}", "🌌".repeat(40))
  entries = [entry_at("quiet", "Nede Lexe 73 h", Name(name), 0)] + three_entries()
  expect read_backup(write_backup(entries)) == entries
}

test "a copy that's cut short anywhere is refused" {
  file = write_backup(three_entries())
  for size in 0..47 { expect read_backup(file.bytes[..size]) fails :not_a_logbook }
  for size in 47..file.size { expect read_backup(file.bytes[..size]) fails :cut_short }
}

test "what isn't a logbook is refused" (noise: List<u8>) {
  expect read_backup(noise) fails :not_a_logbook
  for text in ["[]", `{"entries": []}`, changed("logbook 1", "logbook 12")] {
    expect read_backup(text) fails :not_a_logbook
  }
}

test "a misspelled field is refused, so that its words aren't lost" {
  expect read_backup(changed(`"note"`, `"notes"`)) fails :malformed(_)
}

test "a copy still reads after an editor has changed its line ends and added a byte-order mark" {
  expect read_backup("\u{feff}{changed("\n", "\r\n")}\r\n") == three_entries()
}

test "a bad entry is refused, with its number and what's wrong" {
  for (from, to, flaw) in [
    ("Remo Dibi 51 b", "Remo Dibi 51", Flaw.no_such_planet),
    ("Remo Dibi 51 b", "Remo Dibi 99999 b", :no_such_planet),
    ("Remo Dibi 51 b", "Tatooine", :no_such_planet),
    ("amber", "", :no_such_planet),
    ("amber", "amber ", :no_such_planet),
    ("Kiln", "", :empty_name),
    ("Kiln", " \u{a0}", :empty_name),
    (`"name": "Kiln",`, "", :empty_name),
    ("Kiln", "Forty-one characters make a name too long", :long_name),
    ("1970-01-01T00:00:02", "1970-02-30T00:00:02", :no_moment),
  ] {
    expect bad_entry_in(changed(from, to)).map(bad => (bad.number, bad.flaw)) == (2, flaw)
  }
}

test "the first bad entry is the one that's named, whichever galaxy it's in" {
  file = changed("Nede Lexe 232 c", "Nede Lexe 73 i")
  expect bad_entry_in(file)
    == BadEntry { number: 3, seed: "quiet", address: "Nede Lexe 73 i", flaw: :no_such_planet }
  expect bad_entry_in(file.replace("Kiln", ""))
    == BadEntry { number: 2, seed: "amber", address: "Remo Dibi 51 b", flaw: :empty_name }
}

fn bad_entry_in(file: Str) -> BadEntry? {
  _ = read_backup(file) catch :bad_entry(bad) { return bad }
  none
}
