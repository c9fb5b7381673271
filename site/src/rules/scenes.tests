// The companies that tests in more than one file start from.
import ./calendar { Day }
import ./company {
  Company, rig_cash, rig_client, rig_cottage, rig_fame, rig_hire, rig_morning, rig_site,
}
import ./contracts { Terms }
import ./grass { Spot }
import ./helpers {
  character, count_evenings, make_tall, played_to, please_until, row, run_until, run_until_evening,
  set_standing_order,
}
import ./lawn { Shelter }
import ./places { Place }
import ./site { Site }

// It's new, but famous enough for any client, and has `cash` cents.
pub fn famous_company(cash: Int) -> Company {
  var company = Company(1)
  rig_fame(edit company)
  rig_cash(edit company, cash)
  company
}

// The two founders, with their igloo and an empty loft. They've done no work on the way to `day`.
pub fn company_skipped_to(day: Day, cash: Int) -> Company {
  var company = Company(1)
  rig_cash(edit company, 1_000_000)
  rig_morning(edit company, day)
  rig_cash(edit company, cash)
  company
}

// A negative sum is a tab, which is at most the 80 cents of that morning's breakfast.
pub fn company_on_spring_2(cash: Int) -> Company {
  var company = Company(1)
  run_until_evening(edit company)
  rig_cash(edit company, cash + 80)
  played_to(company, 1)
}

// It has been played up to the evening before `morning`, and is famous enough for any client.
pub fn company_on_the_eve_of(morning: Day, cash: Int) -> Company {
  var company = played_to(famous_company(100_000), morning - 1)
  run_until_evening(edit company)
  rig_cash(edit company, cash)
  company
}

// With no cash and no shelter, it folds in its first autumn.
pub fn folded_company() -> Company {
  var company = Company(1)
  rig_cash(edit company, 0)
  rig_cottage(edit company).lawn.shelters.clear()
  run_until(edit company, 28)
  company
}

// The Palace is perfect, so the Warrant comes with the first evening's inspection.
pub fn company_about_to_win() -> Company {
  var company = famous_company(6000), palace = Site(:palace, 0)
  for edit square in palace.lawn.squares {
    (square.plant, square.height, square.sprout) = (:fescue, 3, 0)
  }

  rig_site(edit company, palace)
  company
}

// Everyone has heard of it, and it can afford anything. Its founders are in the shed, so that no
// grass is eaten but what a test says.
pub fn idle_company() -> Company {
  var company = famous_company(1_000_000)
  company.carry_out(:post(0, :shed))
  company
}

// Rose Cottage is on these terms, on the morning of Spring 1, year 2.
pub fn renewed_company(terms: Terms) -> Company {
  var company = idle_company()
  please_until(edit company, 21)
  company.carry_out(:at(:cottage, :renew(terms)))
  run_until(edit company, 28)
  company
}

// It's the last evening of spring, and Rose Cottage, the only client, has just complained again.
// It has two pairs, a single, two pens, a hutch and an igloo.
pub fn company_losing_its_client() -> Company {
  var company = renewed_company(:immaculate)
  rig_cottage(edit company).contract.standing = :complaining
  count_evenings(edit company, [0; 6])
  run_until(edit company, 34)
  company.carry_out(:at(:cottage, :buy_pen))
  hutch = Shelter { design: :hutch, spot: Spot { x: 2, y: 2 } }
  company.carry_out(:at(:cottage, :buy_shelter(hutch)))
  company.carry_out(:at(:cottage, :shear))
  company.carry_out(:post(0, :cottage))
  for size in [2, 1] {
    rig_hire(edit company, List.filled(size, character("Maud", :mellow)), :cottage)
  }

  run_until_evening(edit company)
  company
}

pub const near_the_igloo: List<Spot> = row(3, 3, 7)
pub const far_from_the_igloo: List<Spot> = row(1, 0, 2)

// It's the evening of Spring 5, and there's $100. Rose Cottage's switch is on, both staff have
// grazed, and five squares are tall within reach and three beyond it.
pub fn company_with_standing_order() -> Company {
  var company = Company(1)
  run_until(edit company, 4)
  set_standing_order(edit company, :cottage, true)
  run_until_evening(edit company)
  make_tall(edit rig_cottage(edit company), near_the_igloo + far_from_the_igloo)
  rig_cash(edit company, 10_000)
  company
}

// It's the evening of Spring 5, with all eight clients. Each has as many hutches as it allows, and
// grass of every height from 5 cm up.
pub fn overgrown_company() -> Company {
  var company = company_with_standing_order()
  rig_fame(edit company)
  rig_cash(edit company, 1_000_000)
  for place in Place.all[2..] { company.carry_out(:sign(place)) }
  for place in Place.all[1..] {
    edit lawn = rig_client(edit company, place).lawn
    for at, edit square in lawn.squares { square.height = 5 + at % 4 }
    lawn.shelters = List.filled_by(place.shelters, at => {
      Shelter { design: :hutch, spot: lawn.squares[10 + at * 13].spot }
    })
  }

  company
}
