import test_tabs { css, wait }
import ./driver { click_square, open_desk, open_game, play_until, saved_company, text_of }
import ./rules/books { dollars }
import ./rules/scenes { famous_company }

with test_tabs

test "a new company has $60 and a winter ahead, and waits for Play" {
  set_time_limit(120s)
  tab = open_game()
  wait(21s)
  expect text_of(tab, "#date, #weather") == "Spring 1, year 1|Fair"

  // Two guinea pigs need seven winter breakfasts at $10, and one at $1.40 in the thaw.
  expect text_of(tab, "#cash, #winter-bill") == "$60|$142.80"
  expect text_of(tab, "#advice").starts_with("Press Play")
}

test "the first day goes as README.md says" {
  set_time_limit(120s)
  tab = open_game(company: Company(each(1, 4)))
  expect text_of(tab, "#coverage") == "21 of 43 squares are within reach of shelter."
  tab.click("Buy hutch")
  click_square(tab, 2, 2)
  expect text_of(tab, "#cash, #coverage") == "$30|36 of 43 squares are within reach of shelter."

  play_until(tab, "Spring 2, year 1")
  count = saved_company(tab).reputation
  expect 18 <= count <= 22 and text_of(tab, "#cash") == dollars(3000 + 60 * count - 80)
  open_desk(tab, :books)
  expect tab.texts(css(".ledger td"))[..2] == ["Spring 2, Y1", "$0.80"]
}

test "random clicking breaks nothing" {
  set_time_limit(120s)
  tab = open_game(company: famous_company(50_000))
  tab.run_random_steps(60)
}
