import test_tabs { wait }
import ../driver { open_game, text_of }

with test_tabs

test "the keys work the clock, the fridge, the heights and the sound" {
  tab = open_game()
  tab.press("f")
  wait(1s)
  tab.press("p")
  expect tab.is_visible("Play") and text_of(tab, ".crew small").starts_with("Begging")
  tab.press("h")
  expect tab.attribute("Heights", "aria-pressed") == "true"
  tab.press("m")
  tab.press("3")
  wait(3s)
  tab.reload()
  expect text_of(tab, "#date") == "Spring 2, year 1"
    and tab.attribute("Sound", "aria-pressed") == "false"
}
