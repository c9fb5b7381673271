import ./company {
  rig_cash, rig_client, rig_cottage, rig_fame, rig_hire, rig_loft, rig_owed, rig_site,
}
import ./contracts { Contract }
import ./grass
import ./helpers { character, count_evenings, make_tall, run_until, run_until_evening }
import ./lawn { Shelter }
import ./orders { Order }
import ./scenes {
  company_on_spring_2, company_skipped_to, folded_company, near_the_igloo, renewed_company,
}

test "the foreman's advice follows a new company through its first troubles" {
  var company = Company(1)
  expect advice(company).starts_with("Press Play")
  company.advance()
  expect advice(company).starts_with("22 squares at Rose Cottage are out of reach.")

  rig_cottage(edit company).lawn.shelters
    .push(Shelter { design: :hutch, spot: grass.Spot { x: 2, y: 2 } })
  expect advice(company).starts_with("Rose Cottage is a lot of lawn for 2.")

  rig_hire(edit company, [character("Fern", :shy)], :cottage)
  expect advice(company).starts_with("Fern has no friend at Rose Cottage")

  rig_hire(edit company, [character("Maud", :mellow)], :cottage)
  expect advice(company).starts_with("There's a quarrel at Rose Cottage")

  company.carry_out(:post(2, :shed))
  expect advice(company).starts_with("There are staff in the shed")
}

test "the foreman warns of winter in summer and in autumn" {
  var company = Company(1)
  run_until(edit company, 7)
  expect advice(company).starts_with("Hay is never cheaper")
  run_until(edit company, 14)
  rig_cash(edit company, 4000)
  expect advice(company).starts_with("We're $102.80 short of the winter bill.")
}

test "hay comes first on summer's first and last days, and hides nothing in between" {
  var company = Company(1)
  for day in 7..14 {
    run_until(edit company, day)
    opening = if day is 7 | 13 { "Hay is never cheaper" } else { "22 squares at Rose Cottage" }
    expect advice(company).starts_with(opening)
  }
}

test "in midsummer, hay is mentioned when there's nothing else to say" {
  var company = Company(1)
  rig_cottage(edit company).lawn.shelters
    .push(Shelter { design: :hutch, spot: grass.Spot { x: 2, y: 2 } })
  rig_hire(edit company, [character("Maud", :mellow)], :cottage)
  run_until(edit company, 9)
  expect advice(company) == "Number 14 would like a word. See Clients."
  rig_fame(edit company, reputation: 0)
  expect advice(company).starts_with("Hay is never cheaper")
  company.carry_out(:buy_hay(3))
  expect advice(company).starts_with("All is well")
}

test "outside winter, the advice to sell shelters says that it costs grazing" {
  var company = Company(1)
  (day, ending) = each((3, "can be sold, but that costs grazing."), (21, "can be sold."))
  rig_cash(edit company, 100_000)
  run_until(edit company, day - 1)
  run_until_evening(edit company)
  rig_cash(edit company, 0)
  run_until(edit company, day)
  expect advice(company).starts_with("We owe") and advice(company).ends_with(ending)
}

test "the foreman warns of a client who's falling behind, and goes on to his other advice" {
  idle = "Nobody is working at Rose Cottage. Hire a pair, or send one over."
  var company = renewed_company(:smart)
  expect advice(company) == idle
  count_evenings(edit company, [10, 26, 28])
  expect advice(company) == "Rose Cottage is falling behind, and needs 30 an evening. {idle}"
  count_evenings(edit company, [40])
  expect advice(company) == idle
  count_evenings(edit company, [0, 0, 0])
  expect advice(company) == idle
}

test "the warning begins with a client who could be lost, and leaves out a season of signing" {
  var company = renewed_company(:smart)
  company.carry_out(:sign(:bowls))
  semi = Site(:semi, 28)
  contract = Contract { standing: :complaining, is_first_season: false }
  rig_site(edit company, Site { ..semi, contract })
  count_evenings(edit company, [25])
  expect advice(company).starts_with(
    "Number 14 is falling behind, and needs 20 an evening, or we'll lose it. Rose Cottage is "
      + "behind too. Nobody"
  )
}

const sell_the_igloo: Order = :at(:cottage, :sell_shelter(grass.Spot { x: 5, y: 3 }))

test "in winter he gives the shortfall, and says if it will fold us" {
  expect advice(company_skipped_to(23, 8280)).starts_with("Nothing to do but eat.")
  expect advice(company_skipped_to(23, 4280))
    == "We're $40 short of the winter bill. Shelters can be sold."

  var company = company_skipped_to(23, 4279)
  expect advice(company)
    == "We're $40.01 short of the winter bill. As things stand, we will fold. Shelters can be sold."
  company.carry_out(sell_the_igloo)
  expect advice(company) == "We're $33.01 short of the winter bill."
}

test "with a tab and no shelter, he doesn't suggest selling one" {
  var company = company_skipped_to(22, 780)
  company.carry_out(sell_the_igloo)
  run_until(edit company, 23)
  expect advice(company) == "We owe $5.20 for food, and can't buy anything else. Past $40, we fold."
}

test "in autumn he gives the shortfall as well as stopped work and a client who's behind" {
  idle = "Nobody is working at Rose Cottage. Hire a pair, or send one over."
  short = "We're $102.80 short of the winter bill."
  var company = company_skipped_to(15, 4000)
  company.carry_out(:post(0, :shed))
  rig_cottage(edit company).contract.count = 13
  expect advice(company).starts_with("{idle} {short}")
  rig_cottage(edit company).contract.count = 0
  expect advice(company)
    .starts_with("Rose Cottage is falling behind, and needs 16 an evening. {idle} {short}")
}

type Few = Int where 0 <= it <= 5
type Weekday = Int where 0 <= it < 7

// What may set one company apart from another, on any day. `hired` stay in the shed.
data Plight {
  weekday: Weekday,
  cash: u16,
  owed: u8,
  loft: u8,
  hired: Few,
  is_idle: Bool,
  is_evening: Bool,
  has_igloo: Bool,
  has_box_elsewhere: Bool,
}

// Seasons are counted from the first spring, which is 0.
fn Plight.company_in(self, season: Int) -> Company {
  var company = company_skipped_to(7 * season + @weekday, 1_000_000)
  rig_site(edit company, Site(:semi, company.day()))
  rig_hire(edit company, List.filled(2, character("Ivy", :mellow)), :semi)
  for _ in 0..@hired { rig_hire(edit company, [character("Maud", :mellow)], :shed) }

  if @is_idle { company.carry_out(:post(0, :shed)) }
  if not @has_igloo { company.carry_out(sell_the_igloo) }
  if @has_box_elsewhere {
    rig_client(edit company, :semi).lawn.shelters
      .push(Shelter { design: :box, spot: grass.Spot { x: 2, y: 2 } })
  }

  if @is_evening { run_until_evening(edit company) }
  rig_cash(edit company, @cash)
  rig_owed(edit company, @owed)
  rig_loft(edit company, @loft % 80)
  company
}

test "in any autumn, he gives the shortfall and whatever else is going wrong" (plight: Plight) {
  company = plight.company_in(2)
  (said, spare) = (advice(company), forecast.winter_spare(company))
  expect said.contains("We're {dollars(-spare)} short") == (spare < 0)
  expect said.contains("Nobody is working") == plight.is_idle
  expect said.contains("needs a shelter")
    == (not plight.is_idle and not (plight.has_igloo and plight.has_box_elsewhere))
  expect said.contains("falling behind")
    == (forecast.evenings_left(company) > 0 and forecast.is_behind_at(company, company.sites[1]))
}

test "in any winter, what he says of each day is borne out" (plight: Plight) {
  var company = plight.company_in(3), left_alone = copy company
  run_until(edit left_alone, 28)
  while company.day() < 28 and not company.has_folded() {
    (said, cash, spare) = (advice(company), company.books.cash, forecast.winter_spare(company))
    if cash < 0 {
      expect said.starts_with("We owe {dollars(-cash)} for food")
    } else {
      expect said.contains("We're {dollars(-spare)} short") == (spare < 0)
      expect said.contains("fold") == left_alone.has_folded()
    }

    expect said.contains("helter") == (spare < 0 and (plight.has_igloo or plight.has_box_elsewhere))
    run_until(edit company, company.day() + 1)
  }
}

fn advice_with_hay(day: Int, cash: Int, loft: Size) -> Text {
  var company = company_skipped_to(day, cash)
  rig_cottage(edit company).contract.count = 91
  rig_loft(edit company, loft)
  advice(company)
}

test "in autumn he suggests a $13 bale that would save $14, and not one that would save $8 or nothing" {
  expect advice_with_hay(15, 4000, 12)
    == "We're $30.80 short of the winter bill. Hay would shrink it, and new mouths would swell it."
  expect advice_with_hay(15, 4000, 13)
    == "We're $24.80 short of the winter bill. New mouths would swell it."
  expect advice_with_hay(15, 4000, 16)
    == "We're $16.80 short of the winter bill. New mouths would swell it."
}

test "in summer he suggests a $6 bale that would save $8, and not one that would save $2" {
  expect advice_with_hay(7, 4000, 13).starts_with("Hay is never cheaper")
  expect advice_with_hay(7, 4000, 14).starts_with("22 squares at Rose Cottage")
}

// The last few helpings are the ones that aren't worth a bale, so the loft is nearly full.
test "in any season, taking his advice on hay leaves more for winter" (plight: Plight) {
  season = each(0..4)
  var company = plight.company_in(season)
  needed = company.staff.pigs.size * larder.lean_days(company.day()).size
  rig_loft(edit company, max(needed - plight.loft % 12, 0))
  (said, is_short) = (advice(company), forecast.winter_spare(company) < 0)

  rig_cash(edit company, 1_000_000)
  spare = forecast.winter_spare(company)
  company.carry_out(:buy_hay(1))
  has_paid = forecast.winter_spare(company) > spare
  if said.contains("Hay") { expect has_paid }
  if season == 2 and is_short { expect said.contains("Hay") == has_paid }
}

test "a bale that would save just what it costs isn't suggested" {
  var company = company_skipped_to(7, 4000)
  for _ in 0..2 {
    rig_hire(edit company, List.filled(2, character("Ivy", :shy)), :shed)
  }

  // Six staff need 48 helpings, of which the last six are the thaw's, at $1 each.
  rig_loft(edit company, 41)
  expect advice(company).contains("Hay")
  rig_loft(edit company, 42)
  expect not advice(company).contains("Hay")
}

test "he calls for the shears at four tall squares in reach, and not at three" {
  (tall, said): (Int, Text) = each(
    (4, "Some of Rose Cottage has grown too tall for us. Fetch the shears!"),
    (3, "Rose Cottage is a lot of lawn for 2. About 3 of us could keep up with it."),
  )

  var company = company_on_spring_2(6000)
  hutch = Shelter { design: :hutch, spot: grass.Spot { x: 2, y: 2 } }
  company.carry_out(:at(:cottage, :buy_shelter(hutch)))
  make_tall(edit rig_cottage(edit company), near_the_igloo[..tall])
  expect advice(company) == said
}

test "once the company has folded, he has no more advice" {
  expect advice(folded_company()) == "It was a good job while it lasted. I ate a great deal of it."
}
