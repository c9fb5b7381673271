import test_tabs { BrowserTab, css, wait }
import ../driver {
  open_desk, open_game, open_renewals, play_until, save_from_elsewhere, saved_company, text_of,
}
import ../rules/company { Company }
import ../rules/helpers { count_evenings, played_to }
import ../rules/scenes { renewed_company }

with test_tabs

// Rose Cottage is on Smart and has just complained, and Number 14 was signed this evening.
fn company_with_renewals_due() -> Company {
  var company = renewed_company(:smart)
  for count in [30, 27, 20] { count_evenings(edit company, [count; 7]) }
  company.carry_out(:sign(:semi))
  company
}

fn open_in_second_winter(day: Int) -> BrowserTab {
  var company = played_to(company_with_renewals_due(), day)
  open_game(company: company)
}

test "on winter's first morning the clock pauses, and the renewals show counts beside choices" {
  set_time_limit(120s)
  tab = open_game(company: company_with_renewals_due())
  tab.click("8×")
  wait(5s)
  expect (saved_company(tab).day(), saved_company(tab).tick) == (49, 0)
  expect text_of(tab, "#date, .play") == "Winter 1, year 2|Play"
  expect text_of(tab, ".renewals :is(h3, .badge)") == "Rose Cottage|Smart|Complaint|Number 14|Tidy"
  expect text_of(tab, ".counts span")
    == "Spring 210|Summer 189|Autumn 140|Spring none|Summer none|Autumn 0 from signing"
  expect tab.texts(css("#renewal-cottage .choice > *")).chunks(5).list().map(it => it.join(", "))
    == [
      "Tidy, 91 a season, 13 an evening, $0.36 a square, $32.76 if just kept",
      "Smart, 182 a season, 26 an evening, $0.60 a square, $109.20 if just kept",
      "Immaculate, 245 a season, 35 an evening, $0.72 a square, $176.40 if just kept",
    ]
  expect text_of(tab, ".choice[aria-pressed=true] strong") == "Smart|Tidy"

  // They're still there after a reload, and once they're put away the winter goes on.
  tab.reload()
  tab.click("Done")
  play_until(tab, "Winter 3, year 2")
  expect tab.count(css("dialog")) == 0
}

test "terms can be changed on Winter 7, and on Spring 1 the page says why not" {
  set_time_limit(120s)
  var expected = played_to(company_with_renewals_due(), 55)
  tab = open_game(company: expected)
  open_renewals(tab)
  tab.click(css("#renewal-semi .immaculate"))
  expected.carry_out(:at(:semi, :renew(:immaculate)))
  expect saved_company(tab) == expected
  expect text_of(tab, ".choice[aria-pressed=true] strong") == "Smart|Immaculate"

  tab.click("Done")
  play_until(tab, "Spring 1, year 3")
  tab.click("Renewals")
  before = saved_company(tab)
  tab.press_in(css(each("#renewal-semi .tidy", "#renewal-semi header button")), "enter")
  expect tab.has_text(css(".toasts"), "A contract can only be changed or given up in winter.")
  expect saved_company(tab) == before and tab.count(css("dialog.confirm")) == 0
}

test "giving up a client has to be confirmed, and one who's signed in winter stays on Trial" {
  set_time_limit(120s)
  tab = open_in_second_winter(51)
  open_desk(tab, :clients)
  tab.click("Sign Student House")
  open_renewals(tab)
  var expected = saved_company(tab)
  tab.press_in(css("#renewal-students .smart"), "enter")
  expect tab.has_text(css(".toasts"), "A new contract stays on Trial until the next winter begins.")

  tab.click("Give up Rose Cottage")
  expect tab.is_visible(
    "Its team goes to the shed, its shelters sell for $7, and its pens are lost. It can't be "
      + "signed again until Summer 1, year 3."
  )
  tab.click("Cancel")
  expect saved_company(tab) == expected

  for label in ["Give up Rose Cottage", "Give it up"] { tab.click(label) }
  expected.carry_out(:give_up(:cottage))
  expect saved_company(tab) == expected
  expect text_of(tab, ".renewals h3") == "Number 14|Student House"
}

test "a question about giving up doesn't outlast the company that it was about" {
  tab = open_in_second_winter(49)
  tab.click("Give up Rose Cottage")
  expect tab.is_visible("Give it up")
  var other = played_to(Company(2), 22)
  save_from_elsewhere(tab, other)
  expect tab.count(css("dialog")) == 0 and saved_company(tab) == other
}

test "opening the renewals stops the clock" {
  tab = open_in_second_winter(50)
  tab.click("Play")
  open_renewals(tab)
  expect text_of(tab, ".play") == "Play"
}

test "the renewals fit a phone, and say so once there's no contract left" {
  tab = open_in_second_winter(49)
  tab.resize(375, 740)
  expect not tab.overflows_horizontally(css(".renewals"))
  for label in ["Give up Rose Cottage", "Give it up", "Give up Number 14", "Give it up"] {
    tab.click(label)
  }

  expect tab.is_visible("You have no contracts to renew.")
}

test "in summer the renewals show spring's count, and summer's so far" {
  var company = renewed_company(:smart)
  count_evenings(edit company, [30; 7])
  count_evenings(edit company, [27; 3])
  tab = open_game(company: played_to(company, 38))
  open_renewals(tab)
  expect text_of(tab, "#date") == "Summer 4, year 2"
  expect text_of(tab, ".counts span") == "Spring 210|Summer 81 so far|Autumn none"
}

test "another tab's save on winter's first morning doesn't show the renewals here" {
  tab = open_in_second_winter(each(49, 50))
  save_from_elsewhere(tab, played_to(Company(2), 21))
  expect text_of(tab, "#date") == "Winter 1, year 1" and tab.count(css("dialog")) == 0
  open_renewals(tab)
  expect tab.count(css("dialog")) == 1
}
