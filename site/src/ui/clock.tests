import test_tabs { wait }
import ../driver { open_game, text_of }

with test_tabs

test "a day takes twenty seconds, and Pause stops it" {
  set_time_limit(120s)
  tab = open_game()
  tab.click("Play")
  wait(19s)
  tab.click("Pause")
  wait(5s)
  expect text_of(tab, "#date") == "Spring 1, year 1"
  tab.click("Play")
  wait(2s)
  expect text_of(tab, "#date") == "Spring 2, year 1"
}
