// What the page tests share: opening a prepared company, and letting its days go by.
import json
import test_tabs { BrowserTab, becomes_true, css, open_tab }
import ./rules/company { Company }
import ./ui/game { Saved }

// Four frames a second is the fewest at which the clock keeps time.
pub fn open_game(company: Company = Company(1)) -> BrowserTab {
  tab = open_tab("/")
  tab.set_frame_rate(4)
  tab.store(:local, "company", json.encode(Saved { company }))
  tab.reload()
  tab
}

pub fn saved_company(tab: BrowserTab) -> Company {
  text = tab.stored(:local, "company") else panic("nothing was saved")
  json.try_decode<Saved>(text)?.company else panic("the save can't be read")
}

pub fn text_of(tab: BrowserTab, selector: Str) -> Text { tab.texts(css(selector)).join("|") }

// Runs the clock at top speed, and pauses it early on that day.
pub fn play_until(tab: BrowserTab, date: Str) {
  tab.click("8×")
  if not becomes_true(60s, () => text_of(tab, "#date") == date) { panic("{date} never came") }
  tab.click("Pause")
}

// A company that's famous enough for any client, and has `cash` cents.
pub fn famous_company(cash: Int) -> Company {
  text = json.encode(Company(1)).replace(`"reputation":0`, `"reputation":9000`)
  var company = json.try_decode<Company>(text) else panic("only the reputation was changed")
  company.spend(company.books.cash - cash)
  company
}
