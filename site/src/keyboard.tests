// What someone with only a keyboard can find out.
import test_tabs { BrowserTab, css, role, wait }
import ./driver { color_at, open_desk, open_game, open_renewals, saved_company }
import ./rules/helpers { add_boxes }
import ./rules/scenes { famous_company }
import ./ui/office { Desk }

with test_tabs

// It has no cash and no room for another shelter, so whatever costs money is refused.
fn open_stuck_company() -> BrowserTab {
  var company = famous_company(0)
  add_boxes(edit company, 2)
  open_game(company: company)
}

test "Tab finds out what the weather does, and why no shelter can be bought" {
  set_time_limit(120s)
  tab = open_stuck_company()
  var tips = List<Text>()
  for _ in 0..16 {
    tab.press("tab")
    wait(500ms)
    tips += tab.texts(role(:tooltip))
  }

  expect tips.has("A good day for grazing.")
  expect tips.has("This client allows 3 shelters. Pick one up to sell it, but that costs grazing.")
}

test "at every desk, whatever has a tip can take the focus" {
  set_time_limit(120s)
  tab = open_stuck_company()

  // The handbook says the same of each temper, which spares the Hire desk eight stops.
  out_of_reach = css("[data-tip]:not(button:enabled, [tabindex='0'], .temper)")
  for desk in Desk.all {
    open_desk(tab, desk)
    expect tab.count(css("[data-tip]")) > 0
    expect tab.texts(out_of_reach) == []
  }
}

test "pressing a button that's marked as disabled buys nothing" {
  tab = open_stuck_company()
  before = saved_company(tab)
  tab.press_in("Buy box", "enter")
  expect tab.attribute("Buy box", "aria-pressed") == "false"
  open_desk(tab, :winter)
  tab.press_in("Buy a bale of 10 $10", "enter")
  expect saved_company(tab) == before and tab.is_visible("You need $10 more.")
}

// Tabs through a part of the page from where the focus is, and presses each grayed button in it.
fn expect_reasons_in(tab: BrowserTab, part: Str) {
  grayed = "{part} [aria-disabled='true']"
  for _ in 0..tab.count(css(grayed)) {
    tab.press("tab")
    for _ in 0..20 {
      if tab.count(css("{grayed}:focus")) == 0 { tab.press("tab") }
    }

    name = tab.name_of(css("{grayed}:focus"))
    tab.press("enter")
    expect (name, tab.count(css(".toast"))) == (name, 1)
    wait(6s)
  }
}

test "every grayed button gives a reason when it's pressed" {
  set_time_limit(120s)
  tab = open_stuck_company()
  before = saved_company(tab)
  tab.focus(css("canvas"))
  expect tab.count(css(".toolbar [aria-disabled='true']")) == 4
  expect_reasons_in(tab, ".outdoors")
  for desk in Desk.all {
    open_desk(tab, desk)
    expect_reasons_in(tab, ".office")
  }

  open_renewals(tab)
  expect_reasons_in(tab, ".renewals")
  expect saved_company(tab) == before
}

// The cursor is a white frame, just inside the edge of its square.
fn shows_cursor_at(tab: BrowserTab, x: Int, y: Int) -> Bool {
  wait(250ms)
  color = color_at(tab, F64(x) + 0.03, F64(y) + 0.15)
  color.r > 245 and color.g > 245 and color.b > 235
}

test "the cursor still shows when the arrows take it onto a flower bed" {
  tab = open_game()
  for key in ["left", "left", "up", "up"] { tab.press_in(css("canvas"), key) }
  expect shows_cursor_at(tab, 2, 1) and not shows_cursor_at(tab, 2, 0)
  tab.press("up")
  expect shows_cursor_at(tab, 2, 0) and not shows_cursor_at(tab, 2, 1)
}

test "the cursor shows on every square that the arrows can reach" {
  set_time_limit(120s)
  tab = open_game()
  for _ in 0..4 {
    for key in ["left", "up"] { tab.press_in(css("canvas"), key) }
  }

  // Rose Cottage is nine squares by six, and is walked as a mower would.
  var hidden = List<(Int, Int)>()
  for y in 0..6 {
    for step in 0..9 {
      x = if y % 2 == 0 { step } else { 8 - step }
      if not shows_cursor_at(tab, x, y) { hidden.push((x, y)) }
      tab.press(if step == 8 { "down" } else if y % 2 == 0 { "right" } else { "left" })
    }
  }

  expect hidden == []
}
