// Whole games, played by a simple manager, to check that thrift pays and that the game can be won.
import ./company { Company }
import ./contracts { Terms }
import ./forecast
import ./grass { Spot }
import ./helpers { run_until }
import ./lawn { Design, Lawn, Shelter }
import ./orders { Order }
import ./places { Place }
import ./site { Site }

// A thrifty manager buys hay in summer, and then keeps back enough for the winter. A shrewd one
// does too, and also renews each contract on the best terms that last year's counts would have met.
type Manager = thrifty | shrewd | reckless

fn try_order(edit company: Company, manager: Manager, order: Order) -> ignorable Bool {
  is_saving = manager != :reckless and company.day() % 28 >= 14
  reserve = if is_saving { forecast.winter_bill(company) } else { 0 }
  if orders.refusal(company, order) is not none { return false }
  if company.books.cash - orders.price(company, order) < reserve { return false }
  company.carry_out(order)
  true
}

// The spot where a new shelter would reach the most squares that no other does, and how many.
fn best_spot(lawn: Lawn, design: Design) -> (Spot, Int) {
  exposed = lawn.squares.filter(square => not lawn.is_sheltered(square.spot))
  options = lawn.squares.filter(square => lawn.has_room_at(square.spot)).map(square => {
    (square.spot, exposed.count(it => Shelter { design, spot: square.spot }.reaches(it.spot)))
  })

  options.max_by(option => option.1) else panic("there's always some grass")
}

fn tend(edit company: Company, manager: Manager, site: Site) {
  place = site.place
  design: Design = if place == :cottage { :igloo } else { :hutch }
  (spot, gain) = best_spot(site.lawn, design)
  if gain >= 5 {
    try_order(edit company, manager, :at(place, :buy_shelter(Shelter { design, spot })))
  }

  recruit(edit company, manager, place)
  if site.lawn.survey().long < 20 or place == :palace {
    try_order(edit company, manager, :at(place, :shear))
  }
}

fn recruit(edit company: Company, manager: Manager, place: Place) {
  for hutch in 0..4 {
    team = company.staff.team(place)
    if team.size >= place.crew { return }
    applicant = company.applicant(hutch) else continue
    if not applicant.rivals_in(team).is_empty() { continue }
    if orders.refusal(company, :hire(hutch, place)) == some(:pens_full) {
      try_order(edit company, manager, :at(place, :buy_pen))
    }

    try_order(edit company, manager, :hire(hutch, place))
  }

  if company.books.cash > 3000 { try_order(edit company, manager, :advertise) }
}

fn renew(edit company: Company, site: Site) {
  worst = site.contract.tallies.filter(it => not it.is_partial).map(it => it.count).min() else 0
  for terms in [Terms.tidy, Terms.smart, Terms.immaculate] {
    if 7 * terms.promise(site.lawn.squares.size) <= worst {
      company.carry_out(:at(site.place, :renew(terms)))
    }
  }
}

fn manage_morning(edit company: Company, manager: Manager) {
  if manager == :shrewd and company.day() % 28 == 21 {
    for site in copy company.sites[1..].list() { renew(edit company, site) }
  }

  if company.season() == :winter { return }
  if manager != :reckless and company.day() % 28 == 13 {
    while company.loft < 8 * company.staff.pigs.size
      and try_order(edit company, manager, :buy_hay(1)) {}
  }

  for site in copy company.sites[1..].list() { tend(edit company, manager, site) }
  is_staffed = company.sites.all(site => company.staff.team(site.place).size >= site.place.crew)
  if is_staffed and company.offers().first() is some(next) {
    try_order(edit company, manager, :sign(next))
  }
}

fn play(seed: Int, manager: Manager) -> Company {
  var company = Company(seed)
  while company.day() < 4 * 28 and not company.has_folded() and company.warrant_day is none {
    manage_morning(edit company, manager)
    run_until(edit company, company.day() + 1)
  }

  company
}

test "a thrifty manager wins the Royal Warrant within four years, but not in the first" {
  set_time_limit(120s)
  company = play(each(1, 2, 3), :thrifty)
  expect not company.has_folded() and (company.warrant_day else 0) >= 28
}

test "a manager who renews well wins too, and loses no client" {
  set_time_limit(120s)
  company = play(each(1, 2, 3), :shrewd)
  expect not company.has_folded() and (company.warrant_day else 0) >= 28
  expect company.absences.is_empty() and company.sites.size == Place.all.size
  expect company.sites.any(site => site.contract.terms is :smart | :immaculate)
}

test "a manager who spends it all folds in the first winter" {
  company = play(each(1, 2, 3), :reckless)
  expect company.has_folded() and 21 <= company.day() <= 28
}
