import test_tabs { wait }
import ./driver { open_game, text_of }
import ./rules/scenes { famous_company }

with test_tabs

test "a new company has $60 and a winter ahead, and waits for Play" {
  set_time_limit(120s)
  tab = open_game()
  wait(21s)
  expect text_of(tab, "#date, #weather") == "Spring 1, year 1|Fair"

  // Two guinea pigs need seven winter breakfasts at $10, and one at $1.40 in the thaw.
  expect text_of(tab, "#cash, #winter-bill") == "$60|$142.80"
  expect text_of(tab, "#advice").starts_with("Press Play")
}

test "random clicking breaks nothing" {
  set_time_limit(120s)
  tab = open_game(company: famous_company(50_000))
  tab.run_random_steps(60)
}
