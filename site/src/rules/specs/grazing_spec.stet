// The rules of README.md about one team and one lawn, over a tick. These are only for proofs. They
// say each rule afresh, so that a slip in the code isn't also here.
import ../grass { Plant, Spot, Square }
import ../grazing { Motion }
import ../kitchen { Call, Kitchen, squeal_ticks }
import ../lawn { Lawn }
import ../pigs { Pig, Temper }

pub spec fn steps(from: Spot, to: Spot) -> Int {
  max(max(from.x - to.x, to.x - from.x), max(from.y - to.y, to.y - from.y))
}

pub spec fn are_friends(one: Pig, other: Pig) -> Bool {
  (first, second) = (one.character.temper, other.character.temper)
  one.id != other.id
    and (one.bond == other.bond or not (upsets(first, second) or upsets(second, first)))
}

spec fn upsets(one: Temper, other: Temper) -> Bool {
  (one == :bossy and (other == :bossy or other == :shy)) or (one == :chatty and other == :shy)
}

pub spec fn is_in_reach(lawn: Lawn, spot: Spot) -> Bool {
  any shelter in lawn.shelters {
    (across, down) = (spot.x - shelter.spot.x, spot.y - shelter.spot.y)
    across * across + down * down <= shelter.design.reach
  }
}

// Nobody eats what has no taste. Clover that's just right is better than nothing.
pub spec fn taste(plant: Plant, height: Int, wanted: Int) -> Int {
  if height >= 8 or height <= 0 or height < wanted { return 0 }
  if height == wanted {
    return if plant == :clover { 1 } else { 0 }
  }

  match plant {
    :dandelion => 5
    :clover => 4
    :ryegrass => 3
    :fescue => 2
  }
}

// At this height the square is worth eating, and nothing in reach on the lawn is any tastier.
pub spec fn is_best_on(lawn: Lawn, square: Square, height: Int) -> Bool {
  best = taste(square.plant, height, lawn.wanted)
  is_in_reach(lawn, square.spot) and best > 0 and every other in lawn.squares {
    if is_in_reach(lawn, other.spot) { taste(other.plant, other.height, lawn.wanted) <= best }
  }
}

// Several bites may be taken in a tick, so each square is judged at its last one, against all
// that's left afterward. Nothing else about the lawn changes.
pub spec fn loses_only_the_tastiest(before: Lawn, after: Lawn) -> Bool {
  after.wanted == before.wanted
    and after.shelters == before.shelters
    and after.squares.size == before.squares.size
    and every at, was in before.squares {
      now = after.squares[at]
      now.spot == was.spot
        and now.plant == was.plant
        and now.sprout == was.sprout
        and (now.height == was.height
          or (now.height < was.height < 8 and is_best_on(after, was, now.height + 1)))
    }
}

// A lawn, and the motions of the whole staff, at one moment.
pub spec data Sight { lawn: Lawn, motions: [Motion] }

pub spec fn grass_on(lawn: Lawn) -> Int { lawn.squares.sum(square => square.height) }

pub spec fn bites_of(motions: [Motion]) -> Int { motions.sum(motion => motion.bites) }

// Whoever is on the team has to be on the staff, and is listed once.
pub spec fn is_a_team(team: [Pig], motions: [Motion]) -> Bool {
  every later, pig in team {
    0 <= pig.id < motions.size and every earlier in 0..later { team[earlier].id != pig.id }
  }
}

// All that a team does in a tick. `call` is what's to be heard from the kitchen during it.
pub spec fn works(
  team: [Pig],
  door: Spot,
  call: Call,
  is_over: Bool,
  before: Sight,
  after: Sight,
) -> Bool {
  is_fair = loses_only_the_tastiest(before.lawn, after.lawn)
    and is_eaten_by(team, before, after)
    and every pig in team { bites_beside_a_friend(pig, team, before, after) }

  is_fair
    and if call is not :quiet {
      comes_running(team, door, before, after)
    } else if is_over {
      after.lawn == before.lawn
    } else {
      every pig in team { keeps_busy(pig, team, before, after) }
    }
}

// If a square is shorter, then someone on the team was standing on it, and has taken a bite.
pub spec fn is_eaten_by(team: [Pig], before: Sight, after: Sight) -> Bool {
  every at, square in before.lawn.squares {
    after.lawn.squares[at].height == square.height or any pig in team {
      before.motions[pig.id].at == square.spot
        and after.motions[pig.id].bites > before.motions[pig.id].bites
    }
  }
}

// Each bite that's counted was taken from the square underfoot, beside a friend, one to a tick.
// They take turns, so a friend counts if it's within a step as the tick begins or as it ends.
pub spec fn bites_beside_a_friend(pig: Pig, team: [Pig], before: Sight, after: Sight) -> Bool {
  (was, now) = (before.motions[pig.id], after.motions[pig.id])
  is_underfoot = any at, square in before.lawn.squares {
    square.spot == was.at and after.lawn.squares[at].height < square.height
  }

  has_company = any friend in team {
    are_friends(pig, friend)
      and (steps(before.motions[friend.id].at, was.at) <= 1
        or steps(after.motions[friend.id].at, was.at) <= 1)
  }

  now.bites == was.bites
    or (now.bites == was.bites + 1 and now.at == was.at and is_underfoot and has_company)
}

// Nobody with a friend on the team stands idle while there's something to eat. It aims for a
// tastiest square and gets nearer to it. Once it's there, it chews if a friend stays beside it.
pub spec fn keeps_busy(pig: Pig, team: [Pig], before: Sight, after: Sight) -> Bool {
  (was, now) = (before.motions[pig.id], after.motions[pig.id])
  has_friend = any friend in team { are_friends(pig, friend) }
  has_company = any friend in team {
    are_friends(pig, friend)
      and steps(before.motions[friend.id].at, was.at) <= 1
      and steps(after.motions[friend.id].at, was.at) <= 1
  }

  not has_friend or not has_food(after.lawn) or any square in before.lawn.squares {
    is_best_on(after.lawn, square, square.height) and makes_for(square.spot, was, now, has_company)
  }
}

pub spec fn has_food(lawn: Lawn) -> Bool {
  any square in lawn.squares {
    is_in_reach(lawn, square.spot) and taste(square.plant, square.height, lawn.wanted) > 0
  }
}

pub spec fn makes_for(goal: Spot, was: Motion, now: Motion, has_company: Bool) -> Bool {
  is_chewing = now.chews > was.chews or now.bites > was.bites
  now.goal == goal
    and (if was.at == goal { is_chewing or not has_company } else { comes_nearer(goal, was, now) })
}

pub spec fn comes_nearer(spot: Spot, was: Motion, now: Motion) -> Bool {
  now.at == spot or steps(now.at, spot) < steps(was.at, spot)
}

// Nothing is grazed, and everyone who isn't at the door gets nearer to it.
pub spec fn comes_running(team: [Pig], door: Spot, before: Sight, after: Sight) -> Bool {
  after.lawn == before.lawn and every pig in team {
    comes_nearer(door, before.motions[pig.id], after.motions[pig.id])
  }
}

// A squeal comes from someone chatty who is grazing at the kitchen end, and works once a day.
pub spec fn is_a_squeal(team: [Pig], motions: [Motion], before: Kitchen, after: Kitchen) -> Bool {
  not before.has_had_squeal
    and after.has_had_squeal
    and after.ticks_left == squeal_ticks
    and any pig in team {
      after.call == :squeal(pig.id)
        and pig.character.temper == :chatty
        and motions[pig.id].activity == :grazing
        and motions[pig.id].at.x < 2
    }
}
