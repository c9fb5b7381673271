// Contracts, as a whole company lives through them.
import ./company { Company, rig_cash, rig_cottage, rig_fame }
import ./gardens
import ./helpers { run_until, run_until_evening }
import ./orders { Refusal }

// Everyone has heard of it, and it can afford anything. Its founders are in the shed, so that no
// grass is eaten but what a test says.
fn idle_company() -> Company {
  var company = Company(1)
  company.carry_out(:post(0, :shed))
  rig_cash(edit company, 1_000_000)
  rig_fame(edit company)
  company
}

// Plays a day for each count, on which Rose Cottage has just that many squares right, and stops on
// the last evening.
pub fn count_evenings(edit company: Company, counts: [Int]) {
  for count in counts {
    if company.is_evening() { run_until(edit company, company.day() + 1) }
    for at, edit square in rig_cottage(edit company).lawn.squares {
      square.height = if at < count { 3 } else { 8 }
    }

    run_until_evening(edit company)
  }
}

// Keeps Rose Cottage perfect until the morning of `day`.
fn please_until(edit company: Company, day: Int) {
  while company.day() < day {
    if company.season() != :winter { count_evenings(edit company, [43]) }
    run_until(edit company, company.day() + 1)
  }
}

fn contract(company: Company, place: Place) -> Contract {
  company.site(place)?.contract else panic("{place.title} isn't a client")
}

test "a promise is a share of the lawn, rounded up" {
  expect Terms.all.map(terms => terms.promise(gardens.fresh_grass(:cottage).size))
    == [13, 13, 26, 35]
  expect Terms.all.map(terms => terms.promise(gardens.fresh_grass(:bistro).size))
    == [21, 21, 42, 56]
}

test "a count is paid for at the contract's rate, and adds the same to reputation on any terms" {
  (terms, fee) =
    each((Terms.trial, 2100), (Terms.tidy, 1260), (Terms.smart, 2100), (Terms.immaculate, 2520))
  var company = idle_company()
  rig_cottage(edit company).contract.terms = terms
  reputation = company.reputation
  count_evenings(edit company, [35])
  expect company.books.today.fees == fee and company.reputation == reputation + 35
}

test "a trial becomes Tidy as winter begins, and other terms carry on" {
  var company = idle_company()
  please_until(edit company, 20)
  count_evenings(edit company, [43])
  expect contract(company, :cottage).terms == :trial
  run_until(edit company, 21)
  expect contract(company, :cottage).terms == :tidy
  company.carry_out(:at(:cottage, :renew(:smart)))
  please_until(edit company, 50)
  expect contract(company, :cottage).terms == :smart
}

test "terms can be changed on the last day of winter, but not on the first of spring" {
  var company = idle_company()
  please_until(edit company, 27)
  expect company.carry_out(:at(:cottage, :renew(:trial))) fails Refusal.unavailable
  expect company.carry_out(:at(:shed, :renew(:smart))) fails Refusal.unavailable
  company.carry_out(:at(:cottage, :renew(:immaculate)))
  run_until(edit company, 28)
  expect company.carry_out(:at(:cottage, :renew(:tidy))) fails Refusal.not_winter
  expect contract(company, :cottage).terms == :immaculate
}

test "a client who is signed in winter is on Trial until the next" {
  var company = idle_company()
  please_until(edit company, each(21, 23))
  company.carry_out(:sign(:semi))
  please_until(edit company, 27)
  expect company.carry_out(:at(:semi, :renew(:smart))) fails Refusal.on_trial
  please_until(edit company, 28)
  expect contract(company, :semi).terms == :trial
}
