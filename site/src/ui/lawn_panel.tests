import test_tabs { css, role }
import ../driver { catch_up, open_game, play_until, saved_company, text_of }
import ../rules/company { Company, rig_cash, rig_cottage }
import ../rules/helpers { make_tall, played_to, run_until, run_until_evening, set_standing_order }
import ../rules/scenes { company_with_standing_order, idle_company, near_the_igloo }

with test_tabs

test "the survey counts each kind of square, and the client pays for those that are just right" {
  var company = Company(1)
  edit lawn = rig_cottage(edit company).lawn
  for at, edit square in lawn.squares {
    square.height = if at < 7 { 3 } else if at < 9 { 2 } else if at < 12 { 8 } else { 4 }
  }

  lawn.shelters.clear()
  tab = open_game(company: company)
  expect text_of(tab, "#terms") == "Pays $0.60 each evening for every square at exactly 3 cm."
  expect text_of(tab, "#fee") == "7 squares × $0.60 = $4.20"
  expect text_of(tab, ".legend li") == "7 just right|2 too short|31 too long|3 too tall to eat"
  expect (tab.attribute(css(".gauge b"), "style") else "").contains("width: 16%")

  // With no shelter nobody grazes, so the next breakfast is $2.80 of hay and cucumber.
  play_until(tab, "Spring 2, year 1")
  expect text_of(tab, "#cash") == "$61.40"
  expect text_of(tab, "#coverage")
    == "0 of 43 squares are within reach of shelter. Last paid $4.20."
}

test "each place lists who is there" {
  tab = open_game()
  expect text_of(tab, ".crew strong") == "Pip|Wheek"
  tab.click("The Shed")
  expect tab.count(css(".crew li")) == 0 and tab.is_visible("Everyone is out at work.")
}

test "in winter the lawn is under snow, and the staff are in the shed" {
  var company = played_to(Company(1), 21)
  tab = open_game(company: company)
  for label in ["Done", "Rose Cottage"] { tab.click(label) }
  expect text_of(tab, "#fee") == "Under snow until spring" and tab.count(css(".crew li")) == 0
  tab.click("The Shed")
  expect text_of(tab, ".crew strong") == "Pip|Wheek"
}

test "the lawn's pay is at the contract's rate" {
  var company = Company(1)
  rig_cottage(edit company).contract.terms = :immaculate
  for edit square in rig_cottage(edit company).lawn.squares[..35] { square.height = 3 }
  tab = open_game(company: company)
  expect text_of(tab, "#terms") == "Pays $0.72 each evening for every square at exactly 3 cm."
  expect text_of(tab, "#fee") == "35 squares × $0.72 = $25.20"
}

test "the panel shows the morning's shearing, for that day and after a reload" {
  set_time_limit(120s)
  switch = role(:switch, "Shear every morning")
  report = "The standing order sheared 5 squares this morning, for $2.50."
  var native = company_with_standing_order()
  tab = open_game(company: native)
  play_until(tab, "Spring 6, year 1")
  expect text_of(tab, "#cash, #sheared") == "$96.70|{report}" and tab.count(css(".toast")) == 0
  catch_up(tab, edit native)

  tab.reload()
  expect text_of(tab, "#cash, #sheared") == "$96.70|{report}"
  expect tab.is_checked(switch)
  tab.click(switch)
  expect text_of(tab, "#sheared") == report

  tab.click(switch)
  play_until(tab, "Spring 7, year 1")
  expect tab.count(css("#sheared")) == 0 and saved_company(tab).books.today.purchases == 0
}

test "the panel says nothing of a lawn that couldn't be paid for" {
  var company = company_with_standing_order()
  rig_cash(edit company, 300)
  run_until(edit company, 5)
  tab = open_game(company: company)
  expect text_of(tab, "#cash, #sheared") == "$2.20"
    and tab.is_checked(role(:switch, "Shear every morning"))
}

test "a standing order shears a lawn where nobody works" {
  var company = played_to(idle_company(), 4)
  set_standing_order(edit company, :cottage, true)
  run_until_evening(edit company)
  make_tall(edit rig_cottage(edit company), near_the_igloo)
  rig_cash(edit company, 10_000)
  tab = open_game(company: company)
  play_until(tab, "Spring 6, year 1")
  expect text_of(tab, "#cash, #sheared")
    == "$94.70|The standing order sheared 5 squares this morning, for $2.50."
}
