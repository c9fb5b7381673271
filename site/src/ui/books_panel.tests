import test_tabs { css }
import ../driver { open_game, text_of }
import ../rules/company { Company, rig_cash, rig_cottage }
import ../rules/helpers { run_until }

with test_tabs

test "the books list each day, newest first, and the chart shows the same cash" {
  // Five squares of fescue are just right for two evenings, and nobody grazes.
  var company = Company(1)
  rig_cottage(edit company).lawn.shelters.clear()
  for edit square in rig_cottage(edit company).lawn.squares[..5] {
    (square.height, square.sprout) = (3, 0)
  }

  rig_cash(edit company, 20)
  run_until(edit company, 1)
  rig_cottage(edit company).lawn.squares.truncate(1)
  run_until(edit company, 2)

  tab = open_game(company: company)
  tab.click("Books")
  expect tab.texts(css(".ledger td")).chunks(5).list().map(row => row.join(" ")) == [
    "Spring 3, Y1 $2.80 $0 $0 −$1.80",
    "Spring 2, Y1 $2.80 $0 $0.60 $1",
    "Spring 1, Y1 $0 $59.80 $3 $3.20",
  ]
  expect text_of(tab, "#cash") == "−$1.80"

  // The chart is 100 high, and spans the $5 from the highest cash to the lowest.
  for at, expected in [(0.0, 64.0), (44.0, 20.0), (64.0, 36.0)] {
    bar = css("figure rect:nth-of-type({at + 1})")
    expect (tab.attribute(bar, "y")?.to_float() else -1.0).is_near(expected.0, 0.01)
    expect (tab.attribute(bar, "height")?.to_float() else -1.0).is_near(expected.1, 0.01)
  }
}
