// Saving and replacing the game, when the storage is shared with other tabs or can't be relied on.
import test_tabs { BrowserTab, wait }
import ../driver {
  click_square, open_and_win_the_warrant, open_desk, open_game, open_second_tab, play_until,
  save_from_elsewhere, saved_company, start_over, text_of,
}
import ../rules/company { rig_cash }
import ../rules/helpers { played_to, run_until }
import ../rules/scenes { folded_company }

with test_tabs

test "Play in a tab that missed a save takes up the newer game" {
  tab = open_game()
  save_from_elsewhere(tab, played_to(Company(1), 12), is_heard: false)
  tab.click("Play")
  expect saved_company(tab).day() == 12
  expect text_of(tab, "#date") == "Summer 6, year 1" and tab.is_visible("Play")
}

// Everything that makes the page save. The fridge does so twice in one press.
type Occasion = evening | pause | order | fridge | fresh_start | retry

fn bring_about(tab: BrowserTab, occasion: Occasion) {
  match occasion {
    :evening => {
      tab.click("8×")
      wait(3s)
    }
    :pause => {
      tab.click("1×")
      tab.click("Pause")
    }
    :order => {
      open_desk(tab, :winter)
      tab.click("Buy a bale of 10 $10")
    }
    :fridge => tab.click("Open the fridge")
    :fresh_start => {
      tab.click("Start a new company")
      tab.click("Start over")
    }
    :retry => tab.click("Go back to last spring")
  }
}

test "whatever makes it save, a tab replaces only a game that it has seen" {
  set_time_limit(120s)
  occasion = Occasion.all[each(0..Occasion.all.size)]
  tab = open_game(
    company: if occasion is :fresh_start | :retry { folded_company() } else { Company(1) }
  )
  newer = played_to(Company(1), 12)
  save_from_elsewhere(tab, newer, is_heard: false)
  bring_about(tab, occasion)
  expect saved_company(tab) == newer and text_of(tab, "#date") == "Summer 6, year 1"
}

// A save that fails leaves the storage different from the tab's game, just as another tab would.
test "a game goes on while the storage is full, and is saved once there's room" {
  tab = open_game()
  tab.set_storage_full(true)
  play_until(tab, "Spring 3, year 1")
  expect saved_company(tab).day() == 0 and text_of(tab, "#date") == "Spring 3, year 1"
  tab.set_storage_full(false)
  tab.click("Play")
  expect saved_company(tab).day() == 2 and tab.is_visible("Pause")
}

test "if the save has been erased or spoiled meanwhile, the next order saves the game in play" {
  tab = open_game(company: played_to(Company(1), 12))
  left: Text? = each(none, "spoiled")
  tab.store(:local, "company", left, is_heard: false)
  open_desk(tab, :winter)
  tab.click("Buy a bale of 10 $6")
  expect saved_company(tab).day() == 12 and saved_company(tab).loft == 10
}

// Whatever the player may be in the middle of, which the save doesn't hold.
type Unfinished = playing | buying | lifting | celebrating

fn open_in_the_middle_of(unfinished: Unfinished) -> BrowserTab {
  if unfinished == :celebrating { return open_and_win_the_warrant() }
  tab = open_game()
  if unfinished == :playing { tab.click("Play") }
  if unfinished == :buying { tab.click("Buy hutch") }
  if unfinished == :lifting { click_square(tab, 5, 3) }
  tab.hover("Sound")
  tab
}

test "once a company is replaced, the page shows just what it would after a reload" {
  set_time_limit(120s)
  unfinished = Unfinished.all[each(0..Unfinished.all.size)]
  tab = open_in_the_middle_of(unfinished)

  // The warrant's dialog covers the handbook's button.
  if unfinished == :celebrating or each(false, true) {
    save_from_elsewhere(tab, Company(2))
  } else {
    start_over(tab)
  }

  replaced = tab.screen()
  tab.reload()

  // The speed is the player's choice, which outlasts a company but not a reload.
  if unfinished == :celebrating {
    for label in ["8×", "Pause"] { tab.click(label) }
  }

  expect replaced == tab.screen()
}

test "the handbook's question goes when another tab starts afresh, and can be asked again" {
  set_time_limit(120s)
  first = open_game(company: played_to(Company(1), 12))
  for label in ["Handbook", "Start a new company"] { first.click(label) }
  expect first.is_visible("Start a new company?")

  second = open_second_tab()
  start_over(second)
  play_until(second, "Spring 4, year 1")
  expect not first.is_visible("Start a new company?") and first.is_visible("Back to work")
  expect text_of(first, "#date") == "Spring 4, year 1"

  if each(false, true) {
    for tab in [first, second] {
      tab.reload()
      expect text_of(tab, "#date") == "Spring 4, year 1"
    }

    first.click("Handbook")
  }

  for label in ["Start a new company", "Start over"] { first.click(label) }
  for tab in [first, second] {
    expect text_of(tab, "#date, #cash") == "Spring 1, year 1|$60"
  }
}

test "the notice's question goes when another tab goes back to spring" {
  first = open_game(company: folded_company())
  first.click("Start a new company")
  expect first.is_visible("Start a new company?")

  open_second_tab().click("Go back to last spring")
  expect not first.is_visible("Start a new company?")
  expect saved_company(first) == Company(1) and text_of(first, "#date") == "Spring 1, year 1"
}

// Everywhere that the page asks before it does something that can't be undone.
type Question = from_handbook | from_notice | giving_up

// Returns the tab, and the label of the button that says yes.
fn open_and_ask(question: Question) -> (BrowserTab, Text) {
  (asked_about, presses, yes): (Company, List<Text>, Text) = match question {
    :from_handbook => (played_to(Company(1), 12), ["Handbook", "Start a new company"], "Start over")
    :from_notice => (folded_company(), ["Start a new company"], "Start over")
    :giving_up => (played_to(Company(1), 21), ["Give up Rose Cottage"], "Give it up")
  }

  tab = open_game(company: asked_about)
  for label in presses { tab.click(label) }
  (tab, yes)
}

test "no answer touches a game that another tab saved after the question was asked" {
  set_time_limit(120s)
  (tab, yes) = open_and_ask(Question.all[each(0..Question.all.size)])
  expect tab.is_visible(yes)

  // A game that has been played on, or has folded too, could be asked the same question.
  var newer = played_to(Company(1), 22)
  if each(false, true) {
    rig_cash(edit newer, 0)
    run_until(edit newer, 28)
  }

  is_heard = each(true, false)
  save_from_elsewhere(tab, newer, is_heard: is_heard)
  if not is_heard { tab.click(yes) }
  expect not tab.is_visible(yes)
  expect saved_company(tab) == newer and text_of(tab, "#date") == calendar.date(newer.day())
}
