import ./helpers { entry_at }

test "a galaxy's logbook has its own worlds, newest first, and skips entries that lead nowhere" {
  entries = [
    entry_at("quiet", "Nede Lexe 73 f", "Second", 20),
    entry_at("Quiet", "Nede Lexe 73 b", "Another seed's", 50),
    entry_at("quiet", "Nede Lexe 73 i", "No such planet", 40),
    entry_at("quiet", "Nede Lexe 73 h", "Third", 30),
    entry_at("quiet", "Nede Lexe 349 b", "No such star", 60),
    entry_at("quiet", "Nede Lexe 232 c", "First", 10),
  ]
  found = discoveries_in(Galaxy("quiet"), entries)
  expect found.map(discovery => discovery.entry.name) == ["Third", "Second", "First"]
  expect found.map(discovery => discovery.planet.kind()) == [:ice_giant, :temperate, :ocean]
}

// Unicode's spaces, control characters and default-ignorable characters, written out by hand.
const unseen = [
  (0x0, 0x20), (0x7f, 0xa0), (0xad, 0xad), (0x34f, 0x34f), (0x61c, 0x61c), (0x115f, 0x1160),
  (0x1680, 0x1680), (0x17b4, 0x17b5), (0x180b, 0x180f), (0x2000, 0x200f), (0x2028, 0x202f),
  (0x205f, 0x206f), (0x3000, 0x3000), (0x3164, 0x3164), (0xfe00, 0xfe0f), (0xfeff, 0xfeff),
  (0xffa0, 0xffa0), (0xfff0, 0xfff8), (0x1bca0, 0x1bca3), (0x1d173, 0x1d17a), (0xe0000, 0xe0fff),
]

test "a name is empty just when none of its characters can be seen" {
  set_time_limit(2m)
  for code in 0..=0x10ffff {
    char = Char.of(u32(code)) else continue
    is_unseen = unseen.any(((first, last)) => first <= code <= last)
    for typed in ["{char}", "\u{200d} {char}\u{7}"] {
      expect read_name(typed) == if is_unseen { none } else { Name.of(typed) }
    }
  }
}
