import test_tabs { BrowserTab }
import ../driver {
  open_game, open_second_tab, play_until, save_from_elsewhere, saved_company, start_over, text_of,
}
import ../rules/calendar
import ../rules/company { Company, rig_cash }
import ../rules/helpers { played_to, run_until }
import ../rules/scenes { folded_company }

with test_tabs

test "the handbook's question goes when another tab starts afresh, and can be asked again" {
  set_time_limit(120s)
  first = open_game(company: played_to(Company(1), 12))
  for label in ["Handbook", "Start a new company"] { first.click(label) }
  expect first.is_visible("Start a new company?")

  second = open_second_tab()
  start_over(second)
  play_until(second, "Spring 4, year 1")
  expect not first.is_visible("Start a new company?") and first.is_visible("Back to work")
  expect text_of(first, "#date") == "Spring 4, year 1"

  if each(false, true) {
    for tab in [first, second] {
      tab.reload()
      expect text_of(tab, "#date") == "Spring 4, year 1"
    }

    first.click("Handbook")
  }

  for label in ["Start a new company", "Start over"] { first.click(label) }
  for tab in [first, second] {
    expect text_of(tab, "#date, #cash") == "Spring 1, year 1|$60"
  }
}

test "the notice's question goes when another tab goes back to spring" {
  first = open_game(company: folded_company())
  first.click("Start a new company")
  expect first.is_visible("Start a new company?")

  open_second_tab().click("Go back to last spring")
  expect not first.is_visible("Start a new company?")
  expect saved_company(first) == Company(1) and text_of(first, "#date") == "Spring 1, year 1"
}

// Everywhere that the page asks before it does something that can't be undone.
type Question = from_handbook | from_notice | giving_up

// Returns the tab, and the label of the button that says yes.
fn open_and_ask(question: Question) -> (BrowserTab, Text) {
  (asked_about, presses, yes): (Company, List<Text>, Text) = match question {
    :from_handbook => (played_to(Company(1), 12), ["Handbook", "Start a new company"], "Start over")
    :from_notice => (folded_company(), ["Start a new company"], "Start over")
    :giving_up => (played_to(Company(1), 21), ["Give up Rose Cottage"], "Give it up")
  }

  tab = open_game(company: asked_about)
  for label in presses { tab.click(label) }
  (tab, yes)
}

test "no answer touches a game that another tab saved after the question was asked" {
  set_time_limit(120s)
  (tab, yes) = open_and_ask(Question.all[each(0..Question.all.size)])
  expect tab.is_visible(yes)

  // A game that has been played on, or has folded too, could be asked the same question.
  var newer = played_to(Company(1), 22)
  if each(false, true) {
    rig_cash(edit newer, 0)
    run_until(edit newer, 28)
  }

  is_heard = each(true, false)
  save_from_elsewhere(tab, newer, is_heard: is_heard)
  if not is_heard { tab.click(yes) }
  expect not tab.is_visible(yes)
  expect saved_company(tab) == newer and text_of(tab, "#date") == calendar.date(newer.day())
}
