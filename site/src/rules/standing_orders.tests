// The switch that has a lawn sheared every morning.
import json
import ./company { Company, rig_cash, rig_client, rig_cottage, rig_fame, rig_morning, rig_owed }
import ./grass { Spot }
import ./helpers { make_tall, row, run_until, run_until_evening, set_standing_order }
import ./lawn { Shelter }
import ./orders { Refusal }
import ./places { Place }
import ./scenes {
  company_with_standing_order, far_from_the_igloo, near_the_igloo, overgrown_company,
}
import ./site { Site }

test "the switch starts off, is free in any season, and changes nothing else" {
  var company = Company(1)
  rig_morning(edit company, each(0, 7, 14, 21))
  rig_cash(edit company, 0)
  before = company
  expect not company.sites[1].shears_every_morning

  set_standing_order(edit company, :cottage, true)
  expect company.sites[1].shears_every_morning and company.sites[1].lawn == before.sites[1].lawn
  expect json.try_decode<Company>(json.encode(company)) == company
  set_standing_order(edit company, :cottage, false)
  expect company == before
}

test "the switch works while there's food on the tab" {
  var company = Company(1)
  rig_cash(edit company, 0)
  rig_morning(edit company, 1)
  set_standing_order(edit company, :cottage, true)
  expect company.sites[1].shears_every_morning and company.books.cash == -280
}

test "only a client's lawn has a switch" {
  var company = Company(1)
  expect set_standing_order(
    edit company,
    each(Place.shed, Place.semi),
    true,
  ) fails Refusal.unavailable
}

fn heights_at(company: Company, spots: [Spot]) -> List<Int> {
  spots.filter_map(spot => company.sites[1].lawn.square_at(spot)).map(it => Int(it.height))
}

fn sheared(company: Company) -> List<Int> {
  company.clients().map(site => Int(site.sheared_this_morning))
}

test "the day opens with the tall squares in reach at 6 cm, and paid for on that day's page" {
  var company = company_with_standing_order()
  yesterday = company.books.today
  run_until(edit company, 5)
  expect heights_at(company, near_the_igloo) == [6; 5]
    and heights_at(company, far_from_the_igloo) == [8; 3]
  expect company.books.cash == 9670 and sheared(company) == [5]
  expect (company.books.today.food, company.books.today.purchases) == (80, 250)
  expect company.books.past[4] == yesterday
}

test "a square is sheared if the night makes it tall, and left if it makes it 7 cm" {
  (height, morning, cost) = each((7, 6, 50), (6, 7, 0))
  var company = company_with_standing_order()
  make_tall(edit rig_cottage(edit company), far_from_the_igloo)
  for edit square in rig_cottage(edit company).lawn.squares {
    if square.spot == near_the_igloo[0] { (square.height, square.sprout) = (height, 99) }
  }

  run_until(edit company, 5)
  expect heights_at(company, near_the_igloo[..1]) == [morning] and company.books.cash == 9920 - cost
  expect sheared(company) == [cost / 50]
}

// That evening, with three clients. Rose Cottage has four tall squares in reach, Number 14 has six
// and Student House has nine. Only Number 14's switch is off.
fn company_with_three_lawns() -> Company {
  var company = company_with_standing_order()
  rig_fame(edit company)
  make_tall(edit rig_cottage(edit company), near_the_igloo[..4])
  for (place, spots) in [
    (Place.semi, row(3, 2, 7)),
    (Place.students, row(3, 2, 7) + row(2, 4, 6)),
  ] {
    hutch = Shelter { design: :hutch, spot: Spot { x: 5, y: 3 } }
    rig_cash(edit company, 5000)
    company.carry_out(:sign(place))
    company.carry_out(:at(place, :buy_shelter(hutch)))
    make_tall(edit rig_client(edit company, place), spots)
  }

  set_standing_order(edit company, :students, true)
  rig_cash(edit company, 10_000)
  company
}

fn still_tall(company: Company) -> List<Int> {
  company.clients().map(site => site.lawn.survey().tall)
}

test "only the lawns whose switches are on are sheared" {
  var company = company_with_three_lawns()
  run_until(edit company, 5)
  expect sheared(company) == [4, 0, 9] and still_tall(company) == [0, 6, 0]
  expect company.books.today.purchases == 650 and company.books.cash == 9270
}

test "turning the switch on cuts nothing that day, and only the evening's setting counts" {
  is_left_on = each(false, true)
  var company = Company(1)
  for _ in 0..50 { company.advance() }
  make_tall(edit rig_cottage(edit company), near_the_igloo)
  set_standing_order(edit company, :cottage, true)
  run_until_evening(edit company)
  expect heights_at(company, near_the_igloo) == [8; 5] and company.books.today.purchases == 0

  set_standing_order(edit company, :cottage, is_left_on)
  run_until(edit company, 1)
  expect heights_at(company, near_the_igloo) == [if is_left_on { 6 } else { 8 }; 5]
  expect company.books.today.purchases == (if is_left_on { 250 } else { 0 })
}

test "squares that come into reach wait for the next morning, or for the button" {
  is_pressed = each(false, true)
  var company = company_with_standing_order()
  run_until(edit company, 5)
  company = json.decode<Company>(json.encode(company))
  company.carry_out(:at(:cottage, :move_shelter(Spot { x: 5, y: 3 }, far_from_the_igloo[1])))
  for is_on in [false, true] { set_standing_order(edit company, :cottage, is_on) }
  if is_pressed { company.carry_out(:at(:cottage, :shear)) }
  expect company.books.cash == (if is_pressed { 9520 } else { 9670 })
  run_until_evening(edit company)
  expect sheared(company) == [5] and still_tall(company) == [if is_pressed { 0 } else { 3 }]

  run_until(edit company, 6)
  expect sheared(company) == [if is_pressed { 0 } else { 3 }]
}

test "the switch lasts through winter and new terms, costs nothing there, and works at the thaw" {
  var company = Company(1)
  rig_cash(edit company, 100_000)
  rig_fame(edit company)
  rig_morning(edit company, 20)
  company.carry_out(:sign(:students))
  for spot in [Spot { x: 3, y: 3 }, Spot { x: 8, y: 5 }] {
    company.carry_out(:at(:students, :buy_shelter(Shelter { design: :hutch, spot })))
  }

  set_standing_order(edit company, :students, true)
  run_until(edit company, 21)
  company.carry_out(:at(:students, :renew(:smart)))
  run_until(edit company, 28)
  expect company.books.past[21..].map(page => page.purchases) == [0; 7]
  expect sheared(company) == [0, 6] and company.books.today.purchases == 300
  for at, fresh in Site(:students, 0).lawn.squares {
    expect company.sites[2].lawn.squares[at].height
      == (if fresh.height == 8 { 6 } else { fresh.height })
  }
}

test "a lost client's lawn isn't sheared, and its next contract starts with the switch off" {
  var company = Company(1)
  rig_cash(edit company, 100_000)
  rig_morning(edit company, 13)
  rig_cottage(edit company).contract.standing = :complaining
  set_standing_order(edit company, :cottage, true)
  run_until_evening(edit company)
  make_tall(edit rig_cottage(edit company), near_the_igloo)
  rig_cash(edit company, 10_000)
  run_until(edit company, 14)
  expect company.clients().is_empty() and company.books.today.purchases == 0
  expect company.books.cash > 250

  run_until(edit company, 21)
  rig_cash(edit company, 10_000)
  company.carry_out(:sign(:cottage))
  expect not company.sites[1].shears_every_morning
}

test "the shears come after breakfast and refunds, cut all or nothing, and never go on the tab" {
  // Breakfast is $0.80, and the five squares are $2.50.
  (cash, owed, squares, left) =
    each((330, 0, 5, 0), (329, 0, 0, 249), (0, 0, 0, -80), (830, 500, 5, 0), (829, 500, 0, 249))
  var company = company_with_standing_order()
  rig_cash(edit company, cash)
  rig_owed(edit company, owed)
  run_until(edit company, 5)
  expect (company.books.today.food, company.books.today.refunds) == (80, owed)
  expect sheared(company) == [squares] and still_tall(company) == [8 - squares]
  expect company.books.cash == left and company.sites[1].shears_every_morning
}

test "a lawn that couldn't be paid for waits until the next morning, whatever comes in meanwhile" {
  var company = company_with_standing_order()
  rig_cash(edit company, 0)
  run_until(edit company, 5)
  rig_cash(edit company, 10_000)
  run_until_evening(edit company)
  expect heights_at(company, near_the_igloo) == [8; 5]
  run_until(edit company, 6)
  expect sheared(company) == [5]
}

test "when cash is short the older client goes first, and one that's left holds up no other" {
  (spare, squares): (Int, List<Int>) =
    each((750, [5, 6, 4]), (749, [5, 6, 0]), (549, [5, 0, 4]), (249, [0, 0, 4]), (199, [0, 0, 0]))
  var company = company_with_three_lawns()
  set_standing_order(edit company, :semi, true)
  make_tall(edit rig_cottage(edit company), near_the_igloo)
  make_tall(edit rig_client(edit company, :students), near_the_igloo[..4])
  rig_cash(edit company, 80 + spare)
  run_until(edit company, 5)
  expect sheared(company) == squares and company.books.cash == spare - 50 * squares.sum()
}

test "a morning comes out as if the button had been pressed at each lawn that's switched on" (
  switches: [Bool; 8],
  cash: u16,
  owed: u8,
) {
  var by_hand = overgrown_company()
  rig_cash(edit by_hand, cash / 8)
  rig_owed(edit by_hand, owed)
  var by_order = copy by_hand
  set_standing_order(edit by_hand, :cottage, false)
  for at, place in Place.all[1..] { set_standing_order(edit by_order, place, switches[at]) }
  run_until(edit by_hand, 5)
  run_until(edit by_order, 5)

  for at, place in Place.all[1..] {
    if switches[at] and orders.refusal(by_hand, :at(place, :shear)) is none {
      by_hand.carry_out(:at(place, :shear))
    }
  }

  expect by_order.books == by_hand.books
  expect by_order.sites.map(site => site.lawn) == by_hand.sites.map(site => site.lawn)
}

test "the largest morning there can be shears every square in reach at all eight lawns" {
  var company = overgrown_company()
  for place in Place.all[1..] {
    set_standing_order(edit company, place, true)
    for edit square in rig_client(edit company, place).lawn.squares { square.height = 8 }
  }

  in_reach = company.clients().map(site => {
    site.lawn.squares.count(square => site.lawn.is_sheltered(square.spot))
  })

  run_until(edit company, 5)
  expect sheared(company) == in_reach and in_reach.sum() > 400
  expect company.books.today.purchases == 50 * in_reach.sum()
  expect json.try_decode<Company>(json.encode(company)) == company
}
