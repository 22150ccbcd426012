// Numbers that look random but depend only on their inputs. The same meals always give the same
// bin, so a forecast is exact, and a picture needn't store where each crumb lies.

fn scramble(value: u32) -> u32 {
  first = (value ^ (value >> 16)) *% 0x7feb352d
  second = (first ^ (first >> 15)) *% 0x846ca68b
  second ^ (second >> 16)
}

pub fn mix(a: Int, b: Int) -> Int { scramble(scramble(u32.wrap(a)) +% u32.wrap(b) +% 0x9e3779b9) }

// A whole number from 0 up to but not including `limit`.
pub fn roll(seed: Int, salt: Int, limit: Int) -> Int {
  require limit > 0
  claim 0 <= result < limit

  mix(seed, salt).floor_mod(limit)
}

// A fraction from 0 up to but not including 1.
pub fn fraction(seed: Int, salt: Int) -> F64 { F64(roll(seed, salt, 4096)) / 4096.0 }

test "rolls are spread evenly" {
  var counts = [0; 6]
  for seed in 0..6000 { counts[roll(seed, 1, 6)] += 1 }
  expect counts.all(count => 900 < count < 1100)
}
