import test_tabs { open_tab, wait }
import ./driver { open_game, play_until, saved_company, text_of }
import ./rules/books { dollars }
import ./rules/company { Company }

with test_tabs

test "a new company has $60 and a winter ahead, and waits for Play" {
  set_time_limit(120s)
  tab = open_game()
  wait(21s)
  expect text_of(tab, "#date, #weather") == "Spring 1, year 1|Fair"

  // Two guinea pigs need seven winter breakfasts at $10, and one at $1.40 in the thaw.
  expect text_of(tab, "#cash, #winter-bill") == "$60|$142.80"
  expect text_of(tab, "#advice").starts_with("Press Play")
}

test "a day takes twenty seconds, and Pause stops it" {
  set_time_limit(120s)
  tab = open_game()
  tab.click("Play")
  wait(19s)
  tab.click("Pause")
  wait(5s)
  expect text_of(tab, "#date") == "Spring 1, year 1"
  tab.click("Play")
  wait(2s)
  expect text_of(tab, "#date") == "Spring 2, year 1"
}

// The claims are about the rules, but a page runs those as JavaScript, so this compares the two.
test "days go by in the browser exactly as they do in the rules" {
  set_time_limit(120s)
  tab = open_game()
  play_until(tab, "Spring 5, year 1")
  played = saved_company(tab)
  var expected = Company(1)
  while (expected.day(), expected.tick) < (played.day(), played.tick) { expected.advance() }
  expect played == expected
  expect text_of(tab, "#cash") == dollars(expected.books.cash)
}

test "a reload picks up where the game was, paused" {
  tab = open_game()
  tab.click("8×")
  wait(6s)
  cash = text_of(tab, "#cash")
  tab.reload()
  expect text_of(tab, "#date, #cash") == "Spring 3, year 1|{cash}" and tab.is_visible("Play")
}

test "a second tab takes over, and the first one pauses and follows" {
  set_time_limit(120s)
  first = open_game()
  first.click("Play")
  second = open_tab("/")
  second.set_frame_rate(4)
  play_until(second, "Spring 3, year 1")
  wait(1s)
  expect first.is_visible("Play")
  expect text_of(first, "#date, #cash") == text_of(second, "#date, #cash")
}

test "a save that can't be read gives a new company" {
  tab = open_game()
  tab.store(:local, "company", `{"company": {"seed": "?"}}`)
  tab.reload()
  expect text_of(tab, "#cash") == "$60"
}
