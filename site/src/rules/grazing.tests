import ./grass { Square }
import ./helpers { character }
import ./lawn { Design, Shelter }
import ./pigs { Temper }
import ./places { Place }
import ./staff { Staff }

// A team at Rose Cottage, with a hutch in the middle of the lawn.
data Scene { team: List<Pig>, lawn: Lawn, kitchen: Kitchen = Kitchen {}, motions: List<Motion> }

const cottage = gardens.garden(:cottage)

fn scene(households: List<List<Temper>>, hutch: Spot = Spot { x: 5, y: 2 }) -> Scene {
  var staff = Staff()
  for tempers in households {
    staff.hire(tempers.map(temper => character("", temper)), :cottage, 0)
  }

  shelters: List<Shelter> = [Shelter { design: :hutch, spot: hutch }]
  Scene {
    team: staff.pigs,
    lawn: Lawn { wanted: 3, squares: gardens.fresh_grass(:cottage), shelters },
    motions: staff.pigs.map(_ => Motion { at: cottage.gate() }),
  }
}

fn Scene.run(edit self, ticks: Int) {
  for tick in 0..ticks {
    work(Shift { team: @team, garden: cottage, tick }, edit @lawn, edit @kitchen, edit @motions)
    @kitchen.pass_tick()
  }
}

fn bites_in_a_day(households: List<List<Temper>>) -> List<Int> {
  var day = scene(households)
  day.run(100)
  day.motions.map(motion => motion.bites)
}

test "a guinea pig with no friends hides in the shelter and eats nothing" {
  var day = scene([[:bossy], [:shy]])
  day.run(100)
  expect day.lawn.squares == gardens.fresh_grass(:cottage)
  expect day.motions.all(motion => motion.activity == :hiding and motion.at == Spot { x: 5, y: 2 })
}

test "dandelions go first, then clover, then ryegrass, then fescue, and last the finished clover" {
  var day = scene([[:shy, :shy]])
  var tastes = List<Int>()
  for _ in 0..400 {
    before = day.lawn
    day.run(1)
    for at, square in before.squares {
      if day.lawn.squares[at] != square { tastes.push(square.taste(3)) }
    }
  }

  expect tastes.reversed().is_sorted()
  tastes.dedup()
  expect tastes == [5, 4, 3, 2, 1]
}

test "given time, any team of friends finishes all that's in reach and nothing else" (
  first: Temper,
  second: Temper,
  singles: [Temper; 3],
) {
  var day = scene([[first, second]] + singles.map(temper => [temper]))
  day.run(900)
  for at, before in gardens.fresh_grass(:cottage) {
    finished = if before.plant == :clover { 2 } else { 3 }
    expected = if day.lawn.is_sheltered(before.spot) { finished } else { before.height }
    expect day.lawn.squares[at].height == expected
  }
}

type Client = Place where it != :shed

// It's proved that each makes for a tastiest square, but not that they stop changing their minds.
test "in any garden, with shelters anywhere, a team eats all that's in reach" (
  place: Client,
  pair: [Temper; 2],
  singles: [Temper; 6],
  shelters: [(Design, u8); 3],
) {
  (garden, squares) = (gardens.garden(place), gardens.fresh_grass(place))
  var day = scene([pair.list()] + singles.map(temper => [temper]))
  day.lawn = Lawn {
    wanted: place.wanted,
    squares,
    shelters: shelters.map(((design, at)) => Shelter {
      design,
      spot: squares[at % squares.size].spot,
    }),
  }

  for tick in 0..2000 {
    if day.lawn.tastiest().is_empty() { break }
    work(Shift { team: day.team, garden, tick }, edit day.lawn, edit day.kitchen, edit day.motions)
    day.kitchen.pass_tick()
  }

  for at, before in squares {
    is_eaten = day.lawn.is_sheltered(before.spot) and not before.is_tall()
    finished = place.wanted - Int(before.plant == :clover)
    expect day.lawn.squares[at].height == (if is_eaten { finished } else { before.height })
  }
}

test "a quarrel slows down both sides" {
  at_peace = bites_in_a_day([[:bossy, :mellow], [:mellow, :mellow]])
  at_war = bites_in_a_day([[:bossy, :mellow], [:bossy, :mellow]])
  expect at_peace[0] >= 12
  expect 4 <= at_war[0] <= 10 and 4 <= at_war[2] <= 10
}

// Everyone stands on grass that won't run out, and this is how much the first has chewed after 20
// ticks.
fn chewing_done(households: List<List<Temper>>) -> Int {
  var day = scene(households)
  day.lawn.squares =
    List.filled(99, Square { spot: Spot { x: 5, y: 2 }, plant: :fescue, height: 7 })
  for edit motion in day.motions { motion.at = Spot { x: 5, y: 2 } }
  day.run(20)
  day.motions[0].bites * chews_a_bite + day.motions[0].chews
}

test "a shy guinea pig with a rival chews at half its pace" {
  expect chewing_done([[:shy, :shy]]) == 180
  expect chewing_done([[:shy, :shy], [:bossy]]) == 90
}

test "whatever the tempers, any number of rivals halves the pace, and friends don't slow it" (
  pair: [Temper; 2],
  singles: [Temper; 3],
) {
  has_rival = singles.any(temper => not pigs.tempers_agree(pair[0], temper))
  in_company = chewing_done([pair.list()] + singles.map(temper => [temper]))
  expect in_company * (if has_rival { 2 } else { 1 }) == chewing_done([pair.list()])
}

test "everyone runs to an open fridge, even the lonely, and goes back to work when it shuts" {
  var day = scene([[:bossy, :bossy], [:shy]])
  day.run(20)
  before = day.lawn
  day.kitchen.open_fridge()
  day.run(9)
  expect day.lawn == before
  expect day.motions.all(
    motion => motion.activity == :begging and motion.at == Spot { x: -1, y: 3 }
  )
  day.run(20)
  expect day.lawn != before
}

fn squeals_in_a_day(households: List<List<Temper>>, hutch: Spot) -> Int {
  var day = scene(households, hutch: hutch), squeals = 0
  for tick in 0..200 {
    work(
      Shift { team: day.team, garden: cottage, tick },
      edit day.lawn,
      edit day.kitchen,
      edit day.motions,
    )
    if day.kitchen.ticks_left == 1 {
      squeals += 1
      expect day.motions.all(motion => motion.activity == :begging)
    }

    day.kitchen.pass_tick()
  }

  squeals
}

test "a chatty guinea pig at the kitchen end draws the whole team away, once a day" {
  (near, far) = (Spot { x: 1, y: 2 }, Spot { x: 6, y: 2 })
  expect squeals_in_a_day([[:chatty, :chatty], [:mellow]], near) == 1
  expect squeals_in_a_day([[:chatty, :chatty], [:mellow]], far) == 0
  expect squeals_in_a_day([[:shy, :shy], [:mellow]], near) == 0
}

test "a guinea pig on the best square waits there until its friend is beside it" {
  var day = scene([[:shy, :shy]])
  day.lawn.squares.retain(square => square.spot == Spot { x: 2, y: 2 })
  day.motions[0].at = Spot { x: 2, y: 2 }
  day.run(3)
  expect day.motions[0].activity == :waiting and day.motions[0].chews == 0
  day.run(1)
  expect day.motions[0].activity == :grazing
}

// It's proved that they get nearer at each tick, but not that they're quick enough.
test "from any corner of any garden, a team is at the door before even a squeal dies away" {
  garden = gardens.garden(Place.all[each(0..Place.all.size)])
  var day = scene([[:shy, :shy], [:bossy, :bossy]])
  for id, edit motion in day.motions {
    motion.at = Spot { x: id % 2 * (garden.columns - 1), y: id / 2 * (garden.rows - 1) }
  }

  day.kitchen.hear_squeal(0)
  while day.kitchen.call is not :quiet {
    work(
      Shift { team: day.team, garden, tick: 0 },
      edit day.lawn,
      edit day.kitchen,
      edit day.motions,
    )
    day.kitchen.pass_tick()
  }

  expect day.motions.all(motion => motion.activity == :begging and motion.at.x == -1)
}
