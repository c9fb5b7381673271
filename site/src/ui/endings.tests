import json
import test_tabs { BrowserTab, css, wait }
import ../driver {
  open_and_win_the_warrant, open_desk, open_game, play_until, play_until_renewals,
  save_from_elsewhere, saved_company, text_of,
}
import ../rules/helpers { run_until }
import ../rules/scenes { company_on_the_eve_of }
import ./save { Saved }

with test_tabs

// Three winter breakfasts at $20 leave a penniless company owing too much.
fn open_and_fold() -> BrowserTab {
  tab = open_game(company: company_on_the_eve_of(21, 0))
  play_until_renewals(tab)
  tab.click("8×")
  wait(3s)
  tab
}

test "a company that can't pay for the winter folds, and then nothing more happens" {
  tab = open_and_fold()
  expect text_of(tab, ".closure p")
    == "Breakfast on Winter 3, year 1 took the tab to $60. All 2 staff were fed, and have been "
      + "adopted by your clients."
  expect tab.is_disabled("Play")
  tab.click("3×")
  wait(2s)
  expect text_of(tab, "#date, #cash") == "Winter 3, year 1|−$60"

  tab.reload()
  tab.click("Start a new company")
  tab.click("Start over")
  expect text_of(tab, "#date, #cash") == "Spring 1, year 1|$60" and tab.count(css(".closure")) == 0
}

test "the notice asks before it starts a new company, and Cancel keeps the old one" {
  tab = open_and_fold()
  folded = saved_company(tab)
  tab.click("Start a new company")
  expect saved_company(tab) == folded
  tab.click("Cancel")
  expect saved_company(tab) == folded and tab.is_visible("Go back to last spring")
}

test "in the first year, going back to spring replays the same game" {
  tab = open_and_fold()
  tab.click("Go back to last spring")
  expect saved_company(tab) == Company(1)
}

test "in a later year, going back to spring restores that year's first morning" {
  set_time_limit(120s)
  tab = open_game(company: company_on_the_eve_of(28, 1000))
  play_until(tab, "Spring 1, year 2")

  // Another tab plays on until the company folds, and keeps the same spring.
  saved = json.try_decode<Saved>(tab.stored(:local, "company") else "") else panic("no save")
  var doomed = company_on_the_eve_of(49, 0)
  run_until(edit doomed, 56)
  tab.store(:local, "company", json.encode(Saved { ..saved, company: doomed }))
  tab.click("Go back to last spring")
  expect text_of(tab, "#date, #cash") == "Spring 1, year 2|$7.20"
}

test "a perfect palace wins the warrant, once, and the game goes on" {
  tab = open_and_win_the_warrant()
  expect tab.is_visible("By Royal Appointment") and text_of(tab, "#date") == "Spring 1, year 1"

  tab.click("Keep on mowing")
  play_until(tab, "Spring 3, year 1")
  expect not tab.is_visible("By Royal Appointment")
  open_desk(tab, :clients)
  expect tab.is_visible("By Royal Warrant since Spring 1, year 1")
}

test "the warrant isn't shown for a company that another tab has started since" {
  tab = open_and_win_the_warrant()
  expect tab.is_visible("By Royal Appointment")
  save_from_elsewhere(tab, Company(2))
  expect not tab.is_visible("By Royal Appointment")
}
