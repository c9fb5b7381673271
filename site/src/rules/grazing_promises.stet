// The rules of README.md about one team and one lawn, over a tick. These are only for proofs. They
// say each rule afresh, so that a slip in the code isn't also here.
import ./grass { Plant, Spot, Square }
import ./lawn { Lawn }
import ./pigs { Pig, Temper }

pub spec fn steps(from: Spot, to: Spot) -> Int {
  max(max(from.x - to.x, to.x - from.x), max(from.y - to.y, to.y - from.y))
}

pub spec fn are_friends(one: Pig, other: Pig) -> Bool {
  (first, second) = (one.character.temper, other.character.temper)
  one.id != other.id
    and (one.bond == other.bond or not (upsets(first, second) or upsets(second, first)))
}

spec fn upsets(one: Temper, other: Temper) -> Bool {
  (one == :bossy and (other == :bossy or other == :shy)) or (one == :chatty and other == :shy)
}

pub spec fn is_in_reach(lawn: Lawn, spot: Spot) -> Bool {
  any shelter in lawn.shelters {
    (across, down) = (spot.x - shelter.spot.x, spot.y - shelter.spot.y)
    across * across + down * down <= shelter.design.reach
  }
}

// Nobody eats what has no taste. Clover that's just right is better than nothing.
pub spec fn taste(plant: Plant, height: Int, wanted: Int) -> Int {
  if height >= 8 or height <= 0 or height < wanted { return 0 }
  if height == wanted {
    return if plant == :clover { 1 } else { 0 }
  }

  match plant {
    :dandelion => 5
    :clover => 4
    :ryegrass => 3
    :fescue => 2
  }
}

// At this height the square is worth eating, and nothing in reach on the lawn is any tastier.
pub spec fn is_best_on(lawn: Lawn, square: Square, height: Int) -> Bool {
  best = taste(square.plant, height, lawn.wanted)
  is_in_reach(lawn, square.spot) and best > 0 and every other in lawn.squares {
    if is_in_reach(lawn, other.spot) { taste(other.plant, other.height, lawn.wanted) <= best }
  }
}
