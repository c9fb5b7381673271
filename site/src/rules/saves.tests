// Which saved games are taken up, and which are refused.
import json
import ./advice { advice }
import ./company { Company, rig_hire }
import ./contracts { Contract }
import ./helpers { character, run_until, run_until_evening }
import ./orders { Order }

const no_standing_order = `,"shears_every_morning":false,"sheared_this_morning":0`

// The first release wrote this on Summer 3, with two clients and a fridge open.
const first_release: [u8] = embed "first_release.json"

test "a game that the first release saved is taken up, and ends as it did there" {
  var company = json.decode<Company>(first_release)
  expect company.day() == 9 and company.books.cash == 5550
  run_until(edit company, 30)
  expect (company.day(), company.books.cash, company.reputation) == (28, -4370, 1150)
}

// The last release without terms wrote this on Summer 4 of year 3, with two clients.
pub const before_contracts: [u8] = embed "before_contracts.json"

test "an older save loads as it was, and as if every client had been signed that day" {
  var company = json.decode<Company>(before_contracts)
  expect company.day() == 66 and company.books.cash == 146_620 and company.books.owed == 0
  expect company.sites.size == 3 and company.sites.all(site => site.contract == Contract {})

  // Without what's been added since, it would be saved just as it was.
  added: List<Text> = [
    `,"refunds":0`,
    `,"owed":0`,
    `,"absences":[]`,
    `,"contract":` + json.encode(Contract {}),
    no_standing_order,
  ]
  var saved = json.encode(company)
  for field in added { saved = saved.replace(field, "") }
  expect saved.bytes == before_contracts

  // Nobody works from now on, so the first review brings complaints.
  for bond in [0, 2, 4, 6] { company.carry_out(:post(bond, :shed)) }
  run_until(edit company, 76)
  expect company.sites.all(site => site.contract.standing == :content)
  run_until_evening(edit company)
  expect company.sites[1..].all(site => site.contract.standing == :complaining)
}

// The last release without standing orders wrote this on Spring 3 of year 2, with three clients.
const before_standing_orders: [u8] = embed "before_standing_orders.json"

test "a save from before standing orders has every switch off, and goes on as it did there" {
  var company = json.decode<Company>(before_standing_orders)
  expect company.sites.map(site => site.shears_every_morning) == [false; 4]
  expect json.encode(company).replace(no_standing_order, "").bytes == before_standing_orders

  run_until(edit company, 44)
  expect (company.books.cash, company.reputation) == (83_828, 2992)
  expect company.clients().map(site => site.lawn.patches_to_shear()) == [0, 12, 30]
}

test "a save whose parts don't fit together is refused" {
  company = Company(1)
  (shed, cottage) = (json.encode(company.sites[0]), json.encode(company.sites[1]))
  motion = json.encode(company.motions[1])
  (from, to): (Text, Text) = each(
    (`"wanted":3`, `"wanted":4`),
    (",{motion}", ""),
    (motion, "{motion},{motion}"),
    (`"posting":"cottage"`, `"posting":"palace"`),
    ("{shed},", ""),
    (cottage, "{cottage},{cottage}"),
    (`"pens":1`, `"pens":4`),
    (`"tick":0`, `"tick":-1`),
    (`"tick":0`, `"tick":116`),
    (`"fed_on":0`, `"fed_on":1`),
    (`"cash":6000`, `"cash":6001`),
    (`"bond":0`, `"bond":-1`),
  )

  saved = json.encode(company)
  expect json.try_decode<Company>(saved) == company
  expect saved.contains(from) and json.try_decode<Company>(saved.replace(from, to)) is none
}

// Where each number in a save begins and ends.
fn numbers_in(saved: Str) -> List<(Int, Int)> {
  digits = ascii_set("0123456789")
  var found = List<(Int, Int)>()
  for at in 1..saved.size {
    if saved[at - 1] == ':' and saved[at].is_digit() {
      found.push((at, saved.bytes.skip(at, digits)))
    }
  }

  found
}

test "a save with any one number changed is refused, or else can be played" {
  set_time_limit(120s)
  var company = Company(1)
  for _ in 0..226 { company.advance() }
  company.carry_out(:at(:cottage, :open_fridge))
  saved = json.encode(company)
  number = each("-1", "0", "9", "1000000", "9223372036854775807", "-9223372036854775808")
  var taken_up = 0
  for (from, to) in numbers_in(saved) {
    var changed = json.try_decode<Company>("{saved[..from]}{number}{saved[to..]}") else continue
    taken_up += 1
    for order in [Order.advertise, :buy_hay(1), :hire(0, :cottage), :at(:cottage, :shear)] {
      if orders.refusal(changed, order) is none { changed.carry_out(order) }
    }

    for _ in 0..125 { changed.advance() }
    expect not advice(changed).is_empty()
  }

  expect taken_up > 0
}

test "a save that puts five in a pen for four is refused" {
  var company = Company(1)
  rig_hire(edit company, List.filled(3, character("", :shy)), :shed)
  saved = json.encode(company)
  expect json.try_decode<Company>(saved) == company
  expect json.try_decode<Company>(saved.replace(`"posting":"shed"`, `"posting":"cottage"`)) is none
}

// Moves today, and the day on which everyone was fed, which have to agree.
fn redated(company: Company, day: Int) -> Text {
  json.encode(company)
    .replace(`"day":` + "{company.day()},", `"day":` + "{day},")
    .replace(`"fed_on":` + "{company.day()}", `"fed_on":` + "{day}")
}

test "a save from the end of time is refused" {
  expect json.try_decode<Company>(redated(Company(1), Int.max_value() - 7)) is none
}

test "a save is taken up just if its books have a page for each day, in order" (day: Int) {
  var company = Company(1)
  run_until(edit company, 2)
  expect (json.try_decode<Company>(redated(company, day)) is not none) == (day == 2)

  renumbered = json.encode(company).replace(`"day":0,`, `"day":` + "{day},")
  expect (json.try_decode<Company>(renumbered) is not none) == (day == 0)
}

test "a saved company carries on just as it would have" {
  var company = Company(3)
  for _ in 0..150 { company.advance() }
  var restored = json.decode<Company>(json.encode(company))
  run_until(edit company, 3)
  run_until(edit restored, 3)
  expect restored == company
}
