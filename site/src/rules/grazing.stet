// What a team does from one tick to the next: where each guinea pig goes, and what it bites.
import json { Json }
import ./gardens { Garden }
import ./grass { Coordinate, Spot }
import ./kitchen { Kitchen }
import ./lawn { Lawn }
import ./luck
import ./pigs { Pig }
import ./specs/grazing_spec {
  Sight, are_friends, bites_beside_a_friend, bites_of, comes_nearer, grass_on, has_food,
  is_a_squeal, is_a_team, is_eaten_by, keeps_busy, loses_only_the_tastiest, makes_for, steps, works,
}

// It takes this much chewing to get through a centimeter of one square.
const chews_a_bite = 56

// These are in squares a tick.
const walking_speed = 2
const running_speed = 3

// The kitchen end of a garden is this many columns wide.
const kitchen_end = 2

pub type Activity = resting | hiding | walking | waiting | grazing | running | begging
pub Activity is Json

// `goal` is the spot that it means to graze, and `bites` counts today's.
pub data Motion {
  at: Spot,
  activity: Activity = :resting,
  goal: Spot? = none,
  chews: Int = 0,
  bites: Int = 0,
}

pub Motion is Json

pub spec fn Motion.is_in_range(self) -> Bool {
  @at.is_in_range() and 0 <= @chews < chews_a_bite and 0 <= @bites <= Size.largest()
}

// What everyone on a team has in common during one tick.
pub data Shift { team: List<Pig>, garden: Garden, tick: Int, is_over: Bool = false }

fn Shift.has(self, id: Int) -> Bool { @team.any(pig => pig.id == id) }

// `motions` is indexed by id, and covers the whole staff.
pub fn work(shift: Shift, edit lawn: Lawn, edit kitchen: Kitchen, edit motions: [Motion]) {
  proved require lawn.is_in_range() and every motion in motions { motion.is_in_range() }
  proved require is_a_team(shift.team, motions)
  spec door = shift.garden.kitchen_door()
  spec start = Sight { lawn: old lawn, motions: old motions }
  claim lawn.is_in_range() and every motion in motions { motion.is_in_range() }
  claim every id, before in old motions { shift.has(id) or motions[id] == before }
  claim works(shift.team, door, kitchen.call, shift.is_over, start, Sight { lawn, motions })
  claim grass_on(lawn) + bites_of(motions) == grass_on(old lawn) + bites_of(old motions)
  claim kitchen == old kitchen
    or (old kitchen.call is :quiet and is_a_squeal(shift.team, old motions, old kitchen, kitchen))

  squealer = shift.team.first_where(pig => feels_like_squealing(pig, motions[pig.id], shift.tick))
  if squealer is some(pig) { kitchen.hear_squeal(pig.id) }
  if kitchen.call is not :quiet { return stampede(shift, edit motions) }

  for turn, pig in shift.team {
    invariant lawn.is_in_range() and every motion in motions { motion.is_in_range() }
    invariant every id, before in old motions { shift.has(id) or motions[id] == before }
    invariant every later in turn..shift.team.size {
      motions[shift.team[later].id] == (old motions)[shift.team[later].id]
    }

    invariant loses_only_the_tastiest(old lawn, lawn)
    invariant is_eaten_by(shift.team, start, Sight { lawn, motions })
    invariant every done in 0..turn {
      bites_beside_a_friend(shift.team[done], shift.team, start, Sight { lawn, motions })
    }

    invariant grass_on(lawn) + bites_of(motions) == grass_on(old lawn) + bites_of(old motions)
    invariant if shift.is_over { lawn == old lawn }
    invariant every done in 0..turn {
      shift.is_over or keeps_busy(shift.team[done], shift.team, start, Sight { lawn, motions })
    }

    motions[pig.id] = if shift.is_over {
      retire(motions[pig.id], resting_place(pig, motions[pig.id], lawn, shift), :resting)
    } else {
      take_turn(pig, shift, edit lawn, motions)
    }
  }
}

// The team makes for the door with nothing eaten, and the rest of the staff are left alone.
spec fn has_answered(shift: Shift, id: Int, before: Motion, after: Motion) -> Bool {
  if shift.has(id) {
    comes_nearer(shift.garden.kitchen_door(), before, after) and after.bites == before.bites
  } else {
    after == before
  }
}

fn stampede(shift: Shift, edit motions: [Motion]) {
  proved require every motion in motions { motion.is_in_range() }
  claim every motion in motions { motion.is_in_range() }
  claim every id, before in old motions { has_answered(shift, id, before, motions[id]) }
  claim bites_of(motions) == bites_of(old motions)

  door = shift.garden.kitchen_door()
  for id, edit motion in motions {
    if shift.has(id) { motion = come_running(motion, door) }
  }
}

fn feels_like_squealing(pig: Pig, motion: Motion, tick: Int) -> Bool {
  pig.character.temper == :chatty
    and motion.activity == :grazing
    and motion.at.x < kitchen_end
    and luck.roll([pig.id, tick, motion.bites], 8) == 0
}

fn come_running(motion: Motion, door: Spot) -> Motion {
  claim steps(result.at, door) == max(steps(motion.at, door) - running_speed, 0)

  at = step(motion.at, door, running_speed)
  Motion { ..motion, at, goal: none, activity: if at == door { :begging } else { :running } }
}

fn step(from: Spot, to: Spot, speed: Size) -> Spot {
  Spot {
    x: from.x + (to.x - from.x).clamp(-speed, speed),
    y: from.y + (to.y - from.y).clamp(-speed, speed),
  }
}

spec fn is_beside_a_friend(pig: Pig, team: [Pig], motions: [Motion]) -> Bool {
  any friend in team {
    are_friends(pig, friend) and steps(motions[friend.id].at, motions[pig.id].at) <= 1
  }
}

spec fn is_one_bite(before: Lawn, after: Lawn, bitten: Int) -> Bool {
  after.wanted == before.wanted
    and after.shelters == before.shelters
    and after.squares.size == before.squares.size
    and every at, was in before.squares {
      now = after.squares[at]
      now.spot == was.spot
        and now.plant == was.plant
        and now.sprout == was.sprout
        and now.height == was.height - Int(at == bitten)
    }
}

// Plays one guinea pig's tick, and returns what it's doing afterward.
fn take_turn(pig: Pig, shift: Shift, edit lawn: Lawn, motions: [Motion]) -> Motion {
  proved require lawn.is_in_range() and every motion in motions { motion.is_in_range() }
  claim lawn.is_in_range() and result.is_in_range()
  claim lawn.squares.size == old lawn.squares.size

  // A bite takes a centimeter off a tastiest square in reach, and only ever with a friend beside.
  claim every at, before in old lawn.squares {
    lawn.squares[at] == before
      or ((old lawn).is_tastiest(at)
        and before.spot == motions[pig.id].at
        and lawn.squares[at].height == before.height - 1
        and is_beside_a_friend(pig, shift.team, motions))
  }

  // A bite is counted just when one is taken, and it's the only change to the lawn.
  claim result.bites == motions[pig.id].bites + (grass_on(old lawn) - grass_on(lawn))
  claim lawn == old lawn or any at in 0..old lawn.squares.size {
    is_one_bite(old lawn, lawn, at)
      and result.at == motions[pig.id].at
      and result.bites == motions[pig.id].bites + 1
  }

  // Nobody with a friend on the team stands idle while there's something to eat.
  claim if (any friend in shift.team { are_friends(pig, friend) }) and has_food(old lawn) {
    any at, square in old lawn.squares {
      (old lawn).is_tastiest(at)
        and makes_for(
          square.spot,
          motions[pig.id],
          result,
          is_beside_a_friend(pig, shift.team, motions),
        )
    }
  }

  me = motions[pig.id]
  choices = lawn.tastiest()
  friends = shift.team.filter(other => pig.is_friend_of(other)).map(friend => motions[friend.id])
  if choices.is_empty() {
    return retire(me, resting_place(pig, me, lawn, shift), :resting)
  }

  if friends.is_empty() {
    return retire(me, resting_place(pig, me, lawn, shift), :hiding)
  }

  others = shift.team.filter(other => other.id != pig.id).map(other => motions[other.id])
  chosen = choices[choose(choices.map(at => lawn.squares[at].spot), me, friends, others)]
  goal = lawn.squares[chosen].spot
  if me.at != goal {
    return Motion { ..me, at: step(me.at, goal, walking_speed), goal, activity: :walking }
  }

  if not friends.any(friend => friend.at.steps_to(goal) <= 1) {
    return Motion { ..me, goal, activity: :waiting }
  }

  chews = me.chews + chewing_speed(pig, shift)
  if chews < chews_a_bite { return Motion { ..me, goal, activity: :grazing, chews } }
  lawn.squares[chosen].height -= 1
  Motion { ..me, goal, activity: :grazing, chews: chews - chews_a_bite, bites: Size(me.bites + 1) }
}

// Half of an odd pace is rounded down and up by turns.
fn chewing_speed(pig: Pig, shift: Shift) -> Int {
  jaws = pig.character.temper.jaws
  if pig.mood_in(shift.team) == :quarreling { (jaws + shift.tick % 2) / 2 } else { jaws }
}

// Picks among spots that are all equally tasty. It matters most to be beside a friend. After that
// the nearest wins, with a step added for a change of mind, and two for each who has to share it.
fn choose(spots: [Spot], me: Motion, friends: [Motion], others: [Motion]) -> Int {
  require not spots.is_empty()
  claim 0 <= result < spots.size

  company = friends.filter_map(friend => friend.goal).filter(goal => spots.has(goal))
  spots.find_min_by(spot => {
    is_alone = not company.any(goal => goal.steps_to(spot) <= 1)
    crowd = others.count(other => other.goal == spot)
    (is_alone, me.at.steps_to(spot) + 2 * crowd + Int(me.goal != spot))
  }) else panic("there's at least one spot")
}

fn retire(motion: Motion, place: Spot, activity: Activity) -> Motion {
  at = step(motion.at, place, 1)
  Motion {
    ..motion,
    at,
    goal: none,
    activity: if motion.at == place { activity } else { :walking },
  }
}

// That's the nearest shelter, or the pen if there's none. In the shed, everyone potters about.
fn resting_place(pig: Pig, motion: Motion, lawn: Lawn, shift: Shift) -> Spot {
  if lawn.squares.is_empty() {
    keys = [pig.bond, (shift.tick + pig.bond * 7) / 20]
    x = luck.roll(keys + [0], shift.garden.columns - 1) + pig.id - pig.bond
    return Spot { x: Coordinate(x), y: 1 + luck.roll(keys + [1], shift.garden.rows - 1) }
  }

  nearest = lawn.shelters.min_by(shelter => shelter.spot.steps_to(motion.at))
  nearest?.spot else shift.garden.gate()
}
