// Replacing the company in play, and which of its places is in view.
import test_tabs { BrowserTab }
import ../driver {
  catch_up, click_square, open_and_win_the_warrant, open_desk, open_game, play_until,
  play_until_renewals, save_from_elsewhere, start_over, text_of,
}
import ../rules/helpers { count_evenings, run_until }
import ../rules/scenes { company_losing_its_client, company_on_the_eve_of, renewed_company }
import ./office { Desk }

with test_tabs

// Whatever the player may be in the middle of, which the save doesn't hold.
type Unfinished = playing | buying | lifting | celebrating

fn open_in_the_middle_of(unfinished: Unfinished) -> BrowserTab {
  if unfinished == :celebrating { return open_and_win_the_warrant() }
  tab = open_game()
  if unfinished == :playing { tab.click("Play") }
  if unfinished == :buying { tab.click("Buy hutch") }
  if unfinished == :lifting { click_square(tab, 5, 3) }
  tab.hover("Sound")
  tab
}

test "once a company is replaced, the page shows just what it would after a reload" {
  set_time_limit(120s)
  unfinished = Unfinished.all[each(0..Unfinished.all.size)]
  tab = open_in_the_middle_of(unfinished)

  // The warrant's dialog covers the handbook's button.
  if unfinished == :celebrating or each(false, true) {
    save_from_elsewhere(tab, Company(2))
  } else {
    start_over(tab)
  }

  replaced = tab.screen()
  tab.reload()

  // The speed is the player's choice, which outlasts a company but not a reload.
  if unfinished == :celebrating {
    for label in ["8×", "Pause"] { tab.click(label) }
  }

  expect replaced == tab.screen()
}

test "the view follows the staff into the shed when winter comes" {
  tab = open_game(company: company_on_the_eve_of(21, 50_000))
  play_until_renewals(tab)
  expect text_of(tab, "#date") == "Winter 1, year 1"
  expect text_of(tab, ".desk h2") == "The Shed" and text_of(tab, ".crew strong") == "Pip|Wheek"
  expect tab.is_visible("Winter. The lawns are asleep, and the staff are not.")
}

test "when the only client is lost, the page shows the shed, and plays, saves and loads" {
  set_time_limit(120s)
  var expected = company_losing_its_client()
  tab = open_game(company: expected)
  expect text_of(tab, ".promise .badge") == "Immaculate|Second complaint"
  if each(false, true) { tab.click("Buy box") } else { click_square(tab, 5, 3) }
  tab.hover("Sound")
  expect text_of(tab, "#caption").starts_with("Choose a square")

  play_until(tab, "Summer 2, year 2")
  expect text_of(tab, "#caption") == "Staff without a lawn stay here, and eat hay."
  tab.reload()
  expect text_of(tab, ".place-tabs [role=tab], .desk h2") == "The Shed|The Shed"
  expect text_of(tab, ".crew strong") == "Pip|Wheek|Maud|Maud|Maud"
  catch_up(tab, edit expected)
  for desk in Desk.all {
    open_desk(tab, desk)
    expect not text_of(tab, ".desk").is_empty()
  }
}

test "without Rose Cottage, a reload and the thaw both show another lawn" {
  var moved_on = renewed_company(:tidy)
  count_evenings(edit moved_on, [43; 21])
  run_until(edit moved_on, 55)
  for order in [Order.sign(:semi), :give_up(:cottage)] { moved_on.carry_out(order) }
  tab = open_game(company: moved_on)
  expect text_of(tab, ".desk h2") == "Number 14"
  tab.click("The Shed")
  play_until(tab, "Spring 1, year 3")
  expect text_of(tab, ".desk h2") == "Number 14"
}

test "a new company starts at its first lawn, but another tab's save leaves the view alone" {
  tab = open_game()
  tab.click("The Shed")
  save_from_elsewhere(tab, Company(2))
  expect text_of(tab, ".desk h2") == "The Shed"
  start_over(tab)
  expect text_of(tab, ".desk h2") == "Rose Cottage"
}
