// The saved game, when the storage is shared with other tabs or can't be relied on.
import json
import test_tabs { BrowserTab, wait }
import ../driver { open_game, saved_company, text_of }
import ../rules/helpers { run_until }

with test_tabs

fn company_on(day: Int) -> Company {
  var played = Company(1)
  run_until(edit played, day)
  played
}

// A tab that's frozen, or in the back/forward cache, may never hear of another tab's save.
fn save_unheard(tab: BrowserTab, newer: Company) {
  tab.store(:local, "company", json.encode(Saved { company: newer }), is_heard: false)
}

test "Play in a tab that missed a save takes up the newer game" {
  tab = open_game()
  save_unheard(tab, company_on(12))
  tab.click("Play")
  expect saved_company(tab).day() == 12
  expect text_of(tab, "#date") == "Summer 6, year 1" and tab.is_visible("Play")
}
