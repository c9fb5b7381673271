import test_tabs { css }
import ../driver { open_desk, open_game, play_until, text_of }
import ../rules/company { Company, rig_cash, rig_cottage, rig_owed }
import ../rules/helpers { played_to, run_until, run_until_evening }
import ../rules/scenes { company_with_standing_order }

with test_tabs

test "the books list each day, newest first, and the chart shows the same cash" {
  // Five squares of fescue are just right for two evenings, and nobody grazes.
  var company = Company(1)
  rig_cottage(edit company).lawn.shelters.clear()
  for edit square in rig_cottage(edit company).lawn.squares[..5] {
    (square.height, square.sprout) = (3, 0)
  }

  rig_cash(edit company, 20)
  run_until(edit company, 1)
  rig_cottage(edit company).lawn.squares.truncate(1)
  run_until(edit company, 2)

  tab = open_game(company: company)
  open_desk(tab, :books)
  expect tab.texts(css(".ledger td")).chunks(6).list().map(row => row.join(" ")) == [
    "Spring 3, Y1 $2.80 $0 $0 $0 −$1.80",
    "Spring 2, Y1 $2.80 $0 $0.60 $0 $1",
    "Spring 1, Y1 $0 $59.80 $3 $0 $3.20",
  ]
  expect text_of(tab, "#cash, #owed") == "−$1.80"

  // The chart is 100 high, and spans the $5 from the highest cash to the lowest.
  for at, expected in [(0.0, 64.0), (44.0, 20.0), (64.0, 36.0)] {
    bar = css("figure rect:nth-of-type({at + 1})")
    expect (tab.attribute(bar, "y")?.to_float() else -1.0).is_near(expected.0, 0.01)
    expect (tab.attribute(bar, "height")?.to_float() else -1.0).is_near(expected.1, 0.01)
  }
}

test "refunds have a column of their own, and the books say what's still owed" {
  var company = played_to(Company(1), 13)
  run_until_evening(edit company)
  rig_cash(edit company, 5000)
  rig_owed(edit company, 8330)
  run_until(edit company, 14)
  tab = open_game(company: company)
  open_desk(tab, :books)
  expect text_of(tab, ".ledger th") == "Day|Food|Other|Fees|Refunds|Cash"
  expect tab.texts(css(".ledger td"))[..6].join(" ") == "Autumn 1, Y1 $1 $0 $0 $49 $0"
  expect text_of(tab, "#owed").starts_with("$34.30 is still owed in refunds.")
}

test "the morning's shearing goes under Other" {
  tab = open_game(company: company_with_standing_order())
  play_until(tab, "Spring 6, year 1")
  tab.reload()
  open_desk(tab, :books)
  expect tab.texts(css(".ledger td"))[..6].join(" ") == "Spring 6, Y1 $0.80 $2.50 $0 $0 $96.70"
}
