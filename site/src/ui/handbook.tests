import test_tabs { css, wait }
import ../driver { open_game, text_of }

with test_tabs

test "the handbook stops the clock, and starting over has to be confirmed" {
  tab = open_game()
  tab.click("8×")
  wait(3s)
  tab.click("Handbook")
  wait(3s)
  tab.click("Start a new company")
  tab.click("Cancel")
  expect text_of(tab, "#date") == "Spring 2, year 1"
  tab.click("Start a new company")
  tab.click("Start over")
  expect text_of(tab, "#date, #cash") == "Spring 1, year 1|$60" and tab.count(css("dialog")) == 0
}

test "the handbook gives each of the terms" {
  tab = open_game()
  tab.click("Handbook")
  expect tab.texts(css(".handbook .terms li")) == [
    "Trial promises 30%, and pays 100% of the usual rate.",
    "Tidy promises 30%, and pays 60% of the usual rate.",
    "Smart promises 60%, and pays 100% of the usual rate.",
    "Immaculate promises 80%, and pays 120% of the usual rate.",
  ]
}

test "the handbook explains the switch" {
  tab = open_game()
  tab.click("Handbook")
  expect tab.texts(css(".handbook li"))
    .any(line => line.starts_with("Shear every morning") and line.contains("$0.50 a square"))
}
