// Contracts, as a whole company lives through them.
import ./company { Company, rig_cash, rig_client, rig_cottage, rig_hire, rig_owed }
import ./gardens
import ./helpers { character, count_evenings, please_until, run_until, run_until_evening }
import ./orders { Refusal }
import ./scenes { company_losing_its_client, idle_company, renewed_company }
import ./site { Site }

fn contract(company: Company, place: Place) -> Contract {
  company.site(place)?.contract else panic("{place.title} isn't a client")
}

test "a promise is a share of the lawn, rounded up" {
  expect Terms.all.map(terms => terms.promise(gardens.fresh_grass(:cottage).size))
    == [13, 13, 26, 35]
  expect Terms.all.map(terms => terms.promise(gardens.fresh_grass(:bistro).size))
    == [21, 21, 42, 56]
}

test "a count is paid for at the contract's rate, and adds the same to reputation on any terms" {
  (terms, fee) =
    each((Terms.trial, 2100), (Terms.tidy, 1260), (Terms.smart, 2100), (Terms.immaculate, 2520))
  var company = idle_company()
  rig_cottage(edit company).contract.terms = terms
  reputation = company.reputation
  count_evenings(edit company, [35])
  expect company.books.today.fees == fee and company.reputation == reputation + 35
}

test "a trial becomes Tidy as winter begins, and other terms carry on" {
  var company = idle_company()
  please_until(edit company, 20)
  count_evenings(edit company, [43])
  expect contract(company, :cottage).terms == :trial
  run_until(edit company, 21)
  expect contract(company, :cottage).terms == :tidy
  company.carry_out(:at(:cottage, :renew(:smart)))
  please_until(edit company, 50)
  expect contract(company, :cottage).terms == :smart
}

test "terms can be changed on the last day of winter, but not on the first of spring" {
  var company = idle_company()
  please_until(edit company, 27)
  expect company.carry_out(:at(:cottage, :renew(:trial))) fails Refusal.unavailable
  expect company.carry_out(:at(:shed, :renew(:smart))) fails Refusal.unavailable
  for place in [Place.shed, Place.semi] {
    expect company.carry_out(:give_up(place)) fails Refusal.unavailable
  }

  company.carry_out(:at(:cottage, :renew(:immaculate)))
  run_until(edit company, 28)
  expect company.carry_out(:at(:cottage, :renew(:tidy))) fails Refusal.not_winter
  expect company.carry_out(:give_up(:cottage)) fails Refusal.not_winter
  expect contract(company, :cottage).terms == :immaculate
}

test "a client who is signed in winter is on Trial until the next" {
  var company = idle_company()
  please_until(edit company, each(21, 23))
  company.carry_out(:sign(:semi))
  please_until(edit company, 27)
  expect company.carry_out(:at(:semi, :renew(:smart))) fails Refusal.on_trial
  please_until(edit company, 28)
  expect contract(company, :semi).terms == :trial

  // It's kept content, so that it lasts the year.
  for morning in [35, 42, 48] {
    rig_client(edit company, :semi).contract.count = 119
    please_until(edit company, morning)
  }

  expect contract(company, :semi).terms == :trial
  please_until(edit company, 49)
  company.carry_out(:at(:semi, :renew(:smart)))
}

test "a promise is kept by the season's total, and each missing square is refunded" {
  (last, standing, owed) =
    each((29, Standing.content, 0), (43, Standing.content, 0), (28, Standing.complaining, 60))
  var company = renewed_company(:smart)
  count_evenings(edit company, [10, 26, 28, 30, 30, 29])
  expect contract(company, :cottage).standing == :content and company.books.owed == 0
  count_evenings(edit company, [last])
  expect contract(company, :cottage).standing == standing and company.books.owed == owed
}

test "a refund is at the contract's rate" {
  (terms, owed) = each((Terms.tidy, 21 * 36), (Terms.immaculate, 175 * 72))
  var company = renewed_company(terms)
  count_evenings(edit company, [10; 7])
  expect company.books.owed == owed
}

test "the season of signing isn't reviewed, and the next is" {
  // The later of these is after spring's last inspection.
  var company = idle_company()
  count_evenings(edit company, List.filled(each(0, 7), 43))
  company.carry_out(:sign(:semi))
  please_until(edit company, 13)
  expect contract(company, :semi).standing == :content
  expect company.books.owed == 0 and company.books.past.all(page => page.refunds == 0)
  count_evenings(edit company, [43])
  expect contract(company, :semi).standing == :complaining and company.books.owed == 8330
}

test "a client who is signed in winter is reviewed in the spring" {
  var company = idle_company()
  please_until(edit company, 23)
  company.carry_out(:sign(:semi))
  please_until(edit company, 28)
  expect contract(company, :semi).standing == :content and company.books.owed == 0
  please_until(edit company, 35)
  expect contract(company, :semi).standing == :complaining and company.books.today.refunds == 8330
}

test "a refund is paid after breakfast, as far as the cash goes" {
  (cash, left, paid) = each((5000, 0, 4900), (40, -60, 0), (9000, 570, 8330))
  var company = Company(1)
  run_until(edit company, 13)
  run_until_evening(edit company)
  rig_cash(edit company, cash)
  rig_owed(edit company, 8330)
  run_until(edit company, 14)
  expect company.books.today.food == 100 and company.books.today.refunds == paid
  expect company.books.cash == left and company.books.owed == 8330 - paid
}

test "what autumn's review adds waits for the thaw, and blocks no order" {
  var company = idle_company()
  please_until(edit company, 14)
  count_evenings(edit company, [3; 7])
  run_until(edit company, 27)
  expect company.books.owed == 70 * 60 and company.books.past.all(page => page.refunds == 0)
  rig_cash(edit company, 200)
  company.carry_out(:advertise)
  rig_cash(edit company, 5000)
  run_until(edit company, 28)
  expect company.books.owed == 0 and company.books.cash == 5000 - 280 - 4200
}

test "no refund, however large, folds the company" {
  var company = Company(1)
  rig_owed(edit company, 1_000_000)
  run_until(edit company, 3)
  expect company.books.cash == 0 and not company.has_folded()
}

test "a contract remembers this year's counts until the thaw" {
  var company = idle_company()
  count_evenings(edit company, [5; 7])
  count_evenings(edit company, [20; 7])
  count_evenings(edit company, [30; 7])
  run_until(edit company, 27)
  expect contract(company, :cottage).tallies == [
    Tally { season: :spring, count: 35, is_partial: true },
    Tally { season: :summer, count: 140, is_partial: false },
    Tally { season: :autumn, count: 210, is_partial: false },
  ]
  run_until(edit company, 28)
  expect contract(company, :cottage) == Contract { terms: :tidy, is_first_season: false }
}

// It can't be signed on the day before `day`, and on that day it's a new contract at a new site.
fn expect_return_on(edit company: Company, place: Place, day: Int) {
  expect company.site(place) is none
  run_until(edit company, day - 1)
  run_until_evening(edit company)
  expect company.carry_out(:sign(place)) fails Refusal.too_soon(day)
  expect not company.offers().has(place)
  run_until(edit company, day)
  expect company.offers().has(place)
  company.carry_out(:sign(place))
  expect company.site(place) == Site(place, day)
}

test "a client who is ignored is refunded twice, and is gone until the next summer" {
  var company = idle_company()
  company.carry_out(:sign(:semi))
  please_until(edit company, 20)
  count_evenings(edit company, [43])
  expect company.books.past[14].refunds == 8330 and company.books.owed == 8330
  expect contract(company, :semi).standing == :leaving
  reputation = company.reputation
  run_until(edit company, 21)
  expect company.books.owed == 8330 and company.reputation == reputation
  expect_return_on(edit company, :semi, 35)
  expect company.books.past[28].refunds == 8330
}

test "a kept promise clears a complaint, and neither winter nor new terms do" {
  var company = renewed_company(:smart)
  for count in [0, 26, 25] { count_evenings(edit company, [count; 7]) }
  run_until(edit company, 49)
  company.carry_out(:at(:cottage, :renew(:tidy)))
  run_until(edit company, 56)
  expect contract(company, :cottage).standing == :complaining
  count_evenings(edit company, [12; 7])
  run_until(edit company, 63)
  expect_return_on(edit company, :cottage, 70)
}

test "a client who is lost in summer can be signed again as winter begins" {
  var company = renewed_company(:tidy)
  count_evenings(edit company, [0; 14])
  run_until(edit company, 42)
  expect_return_on(edit company, :cottage, 49)
}

test "a client who is given up in winter, on any terms, can be signed again in summer" {
  var company = idle_company()
  please_until(edit company, each(21, 23, 27))
  company.carry_out(:sign(:semi))
  cash = company.books.cash
  place = each(Place.cottage, Place.semi)
  company.carry_out(:give_up(place))
  expect company.books.cash == cash + (if place == :cottage { 700 } else { 0 })
  expect_return_on(edit company, place, 35)
}

test "a lost lawn's team is in the shed and fed next morning, and its shelters are sold" {
  var company = company_losing_its_client()
  before = company
  expect before.motions.all(motion => motion.bites > 0)
  run_until(edit company, 35)
  expect company.sites.map(site => site.place) == [:shed]
  expect company.present_at(:shed).map(pig => (pig.bond, pig.fed_on))
    == [(0, 35), (0, 35), (2, 35), (2, 35), (4, 35)]
  expect company.motions.all(motion => gardens.garden(:shed).contains(motion.at))

  // They grazed yesterday, so breakfast is just cucumber.
  expect company.books.today.food == 5 * 30 and company.books.today.purchases == 0
  expect company.books.past[34].purchases == before.books.today.purchases - 2200
  expect company.books.cash == before.books.cash + 2200 - 150 - before.books.owed

  var restored = json.decode<Company>(json.encode(company))
  run_until(edit company, 57)
  run_until(edit restored, 57)
  expect restored == company and company.day() == 57
}

test "a lost lawn's shelters pay for breakfast before the tab is counted" {
  var company = company_losing_its_client()
  rig_cash(edit company, 0)
  run_until(edit company, 35)
  expect company.books.cash == 0 and company.books.today.refunds == 2200 - 150
}

test "several clients can leave in one night, and the others keep their teams" {
  var company = idle_company()
  for place in [Place.semi, Place.students, Place.vicarage] {
    company.carry_out(:sign(place))
    rig_hire(edit company, [character("Maud", :mellow)], place)
  }

  rig_hire(edit company, [character("Clive", :bossy)], :cottage)
  please_until(edit company, 21)
  expect company.sites.map(site => site.place) == [:shed, :cottage]
  expect company.staff.pigs.map(pig => pig.posting) == [:shed, :shed, :shed, :shed, :shed, :cottage]
}

test "the largest company can lose every client at once, and keeps its staff and its Warrant" {
  var company = idle_company()
  for place in Place.all[2..] { company.carry_out(:sign(place)) }
  for at in 0..29 {
    place = Place.all[1 + at % 8]
    if orders.refusal(company, :at(place, :buy_pen)) is none {
      company.carry_out(:at(place, :buy_pen))
    }

    rig_hire(edit company, List.filled(2, character("", :shy)), place)
  }

  rig_cottage(edit company).lawn.shelters.clear()
  for edit square in rig_client(edit company, :palace).lawn.squares { square.height = 3 }
  run_until(edit company, 21)
  expect company.clients().is_empty() and company.absences.size == 8 and company.warrant_day == 0
  expect company.staff.team(:shed).size == 60 and company.books.today.food == 60 * 1000
  expect json.try_decode<Company>(json.encode(company)) == company
}
