import json
import ./company { rig_cash, rig_loft, rig_morning, rig_site }
import ./helpers { run_until }
import ./lawn { Design }

fn spot(x: Int, y: Int) -> Spot { Spot { x, y } }

fn buying(design: Design, x: Int, y: Int) -> Order {
  :at(:cottage, :buy_shelter(Shelter { design, spot: spot(x, y) }))
}

// A new company whose rescue center has a pair in every hutch.
fn company_with_pairs() -> Company {
  for seed in 0..100 {
    company = Company(seed)
    if company.applicants.all(it => it?.characters.size == 2) { return company }
  }

  panic("a third of seeds have four pairs")
}

test "shelters are bought, moved, and sold for half" {
  var company = Company(1)
  company.carry_out(buying(:hutch, 2, 2))
  company.carry_out(:at(:cottage, :move_shelter(spot(2, 2), spot(1, 1))))
  company.carry_out(:at(:cottage, :sell_shelter(spot(5, 3))))
  expect company.sites[1].lawn.shelters == [Shelter { design: :hutch, spot: spot(1, 1) }]
  expect company.books.cash == 6000 - 3000 + 700
}

test "a shelter needs free grass, and the client's patience" {
  var company = Company(1)
  expect company.carry_out(buying(:box, 0, 0)) fails Refusal.not_on_grass
  expect company.carry_out(buying(:box, 5, 3)) fails Refusal.not_on_grass
  company.carry_out(buying(:box, 1, 1))
  company.carry_out(buying(:box, 2, 1))
  expect company.carry_out(buying(:box, 3, 1)) fails Refusal.no_room_for_shelter
  expect refusal(company, :at(:cottage, :move_shelter(spot(1, 1), spot(2, 1))))
    == some(:not_on_grass)
}

test "a pen holds four, and a pair that doesn't fit isn't split" {
  var company = company_with_pairs()
  company.carry_out(:hire(0, :cottage))
  expect company.carry_out(:hire(0, :shed)) fails Refusal.unavailable
  expect company.carry_out(:hire(1, :cottage)) fails Refusal.pens_full
  company.carry_out(:hire(1, :shed))
  expect company.carry_out(:post(4, :cottage)) fails Refusal.pens_full
  expect company.carry_out(:at(:cottage, :buy_pen)) fails Refusal.short_by(800)
  expect company.staff.team(:shed).map(pig => pig.id) == [4, 5]
}

test "an advert brings new applicants, and an empty hutch is filled by morning" {
  var company = Company(1)
  before = company.applicants
  company.carry_out(:advertise)
  expect company.applicants != before and company.books.cash == 5800

  company.carry_out(:hire(2, :shed))
  waiting = company.applicants
  expect waiting[2] is none
  run_until(edit company, 1)
  expect company.applicants[2] is not none and company.applicants[..2] == waiting[..2]
}

test "a client has to have heard of the company, and is signed only once" {
  var company = Company(1)
  expect company.carry_out(:sign(:semi)) fails Refusal.unknown_company
  run_until(edit company, 10)
  cash = company.books.cash
  company.carry_out(:sign(:semi))
  expect company.carry_out(:sign(:semi)) fails Refusal.unavailable
  expect company.books.cash == cash - 2000 and company.sites.size == 3
}

test "hay is bought at today's price" {
  var company = Company(1)
  company.carry_out(:buy_hay(2))
  expect company.loft == 20 and company.books.cash == 4000
  run_until(edit company, 7)
  expect price(company, :buy_hay(1)) == 600
}

test "nothing is bought while there's food on the tab" {
  var company = Company(1)
  company.carry_out(:at(:cottage, :sell_shelter(spot(5, 3))))
  company.carry_out(:buy_hay(5))
  rig_loft(edit company, 0)
  run_until(edit company, 7)
  expect company.books.cash < 0 and refusal(company, buying(:box, 1, 1)) == some(:in_debt)
}

type Small = Int where -1 <= it <= 9

type Step =
  | sign(Place)
  | give_up(Place)
  | renew(Place, Terms)
  | buy_pen(Place)
  | buy_shelter(Place, Design, Small, Small)
  | move_first_shelter(Place, Small, Small)
  | shear(Place)
  | shear_every_morning(Place, Bool)
  | open_fridge(Place)
  | hire(Small, Place)
  | post(Small, Place)
  | wait(u8)

fn take_step(edit company: Company, step: Step) {
  order: Order = match step {
    :sign(place) => :sign(place)
    :give_up(place) => :give_up(place)
    :renew(place, terms) => :at(place, :renew(terms))
    :buy_pen(place) => :at(place, :buy_pen)
    :buy_shelter(place, design, x, y) =>
      :at(place, :buy_shelter(Shelter { design, spot: spot(x, y) }))
    :move_first_shelter(place, x, y) => {
      from = company.site(place)?.lawn.shelters.first()?.spot else spot(0, 0)
      :at(place, :move_shelter(from, spot(x, y)))
    }
    :shear(place) => :at(place, :shear)
    :shear_every_morning(place, is_on) => :at(place, :shear_every_morning(is_on))
    :open_fridge(place) => :at(place, :open_fridge)
    :hire(hutch, place) => :hire(hutch, place)
    :post(bond, place) => :post(bond, place)
    :wait(ticks) => {
      for _ in 0..ticks { company.advance() }
      return
    }
  }

  if refusal(company, order) is none { company.carry_out(order) }
}

test "no run of orders overfills a pen, stacks two shelters or spoils the save" (
  steps: [Step; 12],
  is_winter: Bool,
) {
  var company = Company(1)
  rig_cash(edit company, 106_000)
  for place in [Place.semi, Place.students] { rig_site(edit company, Site(place, 0)) }
  if is_winter { rig_morning(edit company, 21) }
  for step in steps { take_step(edit company, step) }

  for site in company.sites {
    shelters = site.lawn.shelters
    expect company.staff.team(site.place).size <= site.capacity() and site.pens <= 3
    expect Set.of(shelters.map(it => it.spot)).size == shelters.size <= site.place.shelters
    expect shelters.all(it => site.lawn.square_at(it.spot) is not none)
  }

  expect company.staff.pigs.all(pig => company.site(pig.posting) is not none)
  expect company.motions.size == company.staff.pigs.size
  expect json.try_decode<Company>(json.encode(company)) == company
}
