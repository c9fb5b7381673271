import ./helpers { run_until, run_until_evening }
import ./site { Inspection }

fn cottage_heights(company: Company) -> List<Int> {
  company.sites[1].lawn.squares.map(square => Int(square.height))
}

test "the client pays 60 cents for each square at 3 cm, once, in the evening" (seed: u8) {
  var company = Company(seed)
  for _ in 0..99 { company.advance() }
  expect company.books.cash == 6000

  company.advance()
  squares = cottage_heights(company).count(height => height == 3)
  expect squares >= 10 and company.reputation == squares
  expect company.sites[1].inspection == Inspection { day: 0, squares, fee: squares * 60 }

  at_inspection = cottage_heights(company)
  for _ in 0..15 { company.advance() }
  expect company.day() == 0 and company.books.cash == 6000 + squares * 60
  expect cottage_heights(company) == at_inspection
}

test "those who grazed need only cucumber, and those who didn't need hay too" {
  var busy = Company(1), idle = Company(1)
  idle.sites[1].lawn.shelters.clear()
  run_until(edit busy, 1)
  run_until(edit idle, 1)
  expect busy.books.today.food == 2 * 40
  expect idle.books.today.food == 2 * (40 + 100)
}

test "grass that's out of reach grows tall" {
  var company = Company(1)
  run_until(edit company, 14)
  lawn = company.sites[1].lawn
  expect lawn.squares.all(square => square.is_tall() != lawn.is_sheltered(square.spot))
}

test "a company with no money still feeds everyone, until it owes too much and folds" {
  var company = Company(1)
  company.books.spend(6000)
  company.sites[1].lawn.shelters.clear()
  run_until(edit company, 28)

  // Six spring breakfasts at $2.80 and seven summer ones at $1.80 come to $29.40. Two autumn ones
  // at $3.60 leave the debt within $40, and the third doesn't.
  expect company.has_folded() and company.day() == 16 and company.books.cash == -4020
  expect company.staff.pigs.all(pig => pig.fed_on == 16)
}

// A new company on the morning of its first day of this weather.
fn on_a_day_of(weather: Weather) -> Company {
  var company = Company(5)
  while company.weather() != weather { run_until(edit company, company.day() + 1) }
  company
}

test "each kitchen opens its fridge as often as the client said, and once more in a heatwave" {
  (weather, expected) = each((Weather.fair, 4), (Weather.heat, 5))
  var company = on_a_day_of(weather), openings = 0
  company.sites.push(Site(:bistro, company.day()))
  while not company.is_evening() {
    was_open = company.sites[2].kitchen.ticks_left > 1
    company.advance()
    if company.sites[2].kitchen.is_fridge_open() and not was_open { openings += 1 }
  }

  expect openings == expected
}

test "rain makes the grass grow in the night that follows it" {
  var company = on_a_day_of(:rain)
  expect company.season() == :spring and calendar.weather(5, company.day() + 1) != :rain
  run_until_evening(edit company)
  company.sites[1].lawn.squares[0].height = 1
  company.sites[1].lawn.squares[0].sprout = 0
  run_until(edit company, company.day() + 1)

  // That's fescue, which grows 30 hundredths of a centimeter in a dry spring night.
  expect company.sites[1].lawn.squares[0].sprout == 45
}

test "grazing on one day doesn't stand in for hay after the next" {
  var company = Company(1)
  run_until(edit company, 1)
  company.sites[1].lawn.shelters.clear()
  run_until(edit company, 2)
  expect company.books.today.food == 2 * (40 + 100)
}

test "the warrant takes nine squares in ten at the palace" {
  short_by = each(0, 1)
  var company = Company(1), palace = Site(:palace, 0)
  expect palace.lawn.squares.size == 104
  for at in 0..94 - short_by { palace.lawn.squares[at].height = 3 }
  company.sites.push(palace)
  run_until_evening(edit company)
  expect company.warrant_day == (if short_by == 0 { some(0) } else { none })
}

test "each client counts their own height, and pays their own rate" {
  var company = Company(1)
  company.carry_out(:post(0, :shed))
  company.sites = [Site(:shed, 0), Site(:students, 0), Site(:bowls, 0)]
  for at in 1..=2 {
    for position, height in [5, 5, 5, 2, 2, 3] {
      company.sites[at].lawn.squares[position].height = height
    }
  }

  run_until_evening(edit company)
  expect company.books.today.fees == 3 * 80 + 2 * 90 and company.reputation == 5
}
