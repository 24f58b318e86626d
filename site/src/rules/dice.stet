// Chance that repeats. Each thing in the galaxy has a key, which comes from the seed and from where
// the thing is, and it rolls its own dice. So nothing depends on what was rolled before it.

// Makes a new key from a key and a number.
pub fn mix(key: u32, number: u32) -> u32 {
  var bits = (key ^ (number *% 0x9e3779b1)) +% 0x7f4a7c15
  bits = (bits ^ (bits >> 16)) *% 0x21f0aaad
  bits = (bits ^ (bits >> 15)) *% 0x735a2d97
  bits ^ (bits >> 15)
}

pub fn key_of(text: Str) -> u32 {
  var key: u32 = 0
  for byte in text.bytes { key = mix(key, byte) }
  key
}

// Turns a key into a number that's at least 0 and less than 1.
pub fn fraction_of(key: u32) -> F64 { F64(key) / 4294967296.0 }

pub type Dice { key: u32, rolls: u32 }

pub fn Dice.new(key: u32) -> Dice { Dice { key, rolls: 0 } }

pub fn Dice.roll(edit self) -> u32 {
  @rolls = @rolls +% 1
  mix(@key, @rolls)
}

// Both ends are included.
pub fn Dice.whole(edit self, low: Int, high: Int) -> Int {
  require low <= high
  claim low <= result <= high

  low + Int(@roll()) % (high - low + 1)
}

pub fn Dice.between(edit self, low: F64, high: F64) -> F64 {
  low + (high - low) * fraction_of(@roll())
}

pub fn Dice.one_in(edit self, times: Int) -> Bool {
  require times >= 1

  @whole(1, times) == 1
}

test "a die shows each of its faces about as often" {
  var dice = Dice(key_of("fair")), counts = [0; 6]
  for _ in 0..60_000 { counts[dice.whole(1, 6) - 1] += 1 }
  expect counts.all(count => 9_700 < count < 10_300)
}

expect key_of("ab") != key_of("ba")
