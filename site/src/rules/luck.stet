// Chance that needs no state. The same question always gets the same answer, so a game depends only
// on its seed and on what the player does, and reloading the page can't improve anyone's luck.

// Answers the question that `keys` stands for with a number from 0 to `sides` - 1.
pub fn roll(keys: [Int], sides: Int) -> Int {
  require sides > 0
  claim 0 <= result < sides

  var hash: u32 = 0x9e3779b9
  for key in keys { hash = mix(hash ^ u32.wrap(key)) }
  Int(hash) % sides
}

// This is MurmurHash3's finalizer.
fn mix(word: u32) -> u32 {
  first = (word ^ (word >> 16)) *% 0x85ebca6b
  second = (first ^ (first >> 13)) *% 0xc2b2ae35
  second ^ (second >> 16)
}

test "each side of a die comes up about as often as the others" {
  rolls = List.filled_by(6000, at => roll([7, at], 6))
  for side in 0..6 { expect 900 < rolls.count(it => it == side) < 1100 }
}
