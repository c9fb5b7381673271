import test_tabs { BrowserTab, css, wait }
import ../driver {
  click_square, open_game, open_on_touch_screen, point_at_square, saved_company, slide_to_square,
  start_over, tap_square, text_of, touch_square,
}
import ../rules/company { Company }

with test_tabs

fn shelters(tab: BrowserTab) -> Text {
  standing = saved_company(tab).sites[1].lawn.shelters
  standing.map(it => "{it.design.name} {it.spot.x},{it.spot.y}").join(" ")
}

test "a shelter is paid for once, when it's put down on free grass" {
  tab = open_game()
  tab.click("Buy box")
  click_square(tab, 0, 0)
  expect tab.is_visible("A shelter needs a square of grass to itself.")
  click_square(tab, 5, 3)
  expect text_of(tab, "#cash") == "$60"
  click_square(tab, 1, 2)
  click_square(tab, 2, 1)
  expect text_of(tab, "#cash") == "$55" and shelters(tab) == "igloo 5,3 box 1,2"
  expect text_of(tab, "#coverage") == "29 of 43 squares are within reach of shelter."
}

test "Escape, a second press or a change of place gives up buying" {
  set_time_limit(120s)
  tab = open_game()
  tab.click("Buy hutch")
  match each(0..3) {
    0 => tab.press("escape")
    1 => tab.click("Buy hutch")
    else => {
      tab.click("The Shed")
      tab.click("Rose Cottage")
    }
  }

  click_square(tab, 1, 2)
  expect text_of(tab, "#cash") == "$60" and shelters(tab) == "igloo 5,3"
}

test "a hutch that the old company had chosen isn't sold to the new one" {
  tab = open_game()
  tab.click("Buy hutch")
  start_over(tab)
  click_square(tab, 1, 2)
  expect text_of(tab, "#cash") == "$60"
}

test "a shelter moves by a drag, by two clicks or by the keys" {
  tab = open_game()
  point_at_square(tab, 5, 3)
  tab.pointer_down()
  point_at_square(tab, 2, 2)
  tab.pointer_up()
  expect shelters(tab) == "igloo 2,2"

  click_square(tab, 2, 2)
  click_square(tab, 6, 1)
  expect shelters(tab) == "igloo 6,1"

  for key in ["enter", "down", "down", "left", "enter"] { tab.press_in(css("canvas"), key) }
  expect shelters(tab) == "igloo 5,3" and text_of(tab, "#cash") == "$60"
}

test "a shelter that's dropped in the kitchen goes back, and doesn't open the fridge" {
  tab = open_game()
  point_at_square(tab, 5, 3)
  tab.pointer_down()
  point_at_square(tab, -2, 2)
  tab.pointer_up()
  click_square(tab, 1, 1)
  expect shelters(tab) == "igloo 5,3" and tab.is_visible("Play")
}

test "a lifted shelter sells for half, and the client allows only three" {
  tab = open_game()
  for x in 1..=2 {
    tab.click("Buy box")
    click_square(tab, x, 1)
  }

  expect tab.is_disabled("Buy box")
  click_square(tab, 5, 3)
  tab.click("Sell for $7")
  expect text_of(tab, "#cash") == "$57" and shelters(tab) == "box 1,1 box 2,1"
  expect not tab.is_disabled("Buy box")
}

test "clicking the fridge brings the team to the door" {
  tab = open_game()
  click_square(tab, -2, 2)
  wait(1s)
  expect text_of(tab, ".crew small") == "Begging at the door|Begging at the door"
  wait(2s)
  expect text_of(tab, ".crew small") == "Busy|Busy"
}

test "a finger moves a shelter by two taps, and one that scrolls the page leaves it alone" {
  tab = open_game()
  tab.resize(390, 600)
  touch_square(tab, 5, 3)
  tab.finger_move(css("canvas"), 265.0, -60.0)
  tab.finger_up()
  expect not tab.is_visible("Put it back") and shelters(tab) == "igloo 5,3"

  touch_square(tab, 5, 3)
  tab.finger_up()
  expect tab.is_visible("Put it back")
  touch_square(tab, 2, 2)
  tab.finger_up()
  expect shelters(tab) == "igloo 2,2"
}

// Swipes along a column of the grass, and returns how far down the screen that moved the page.
fn swipe(tab: BrowserTab, from_row: Int, to_row: Int) -> F64 {
  touch_square(tab, 3, from_row)
  top = tab.bounding_box(css("canvas")).y
  slide_to_square(tab, 3, to_row)
  tab.finger_up()
  tab.bounding_box(css("canvas")).y - top
}

test "with a shelter in hand, a swipe scrolls the page, and a tap puts it down" {
  set_time_limit(120s)
  (width, height) = each((844, 390), (390, 600))
  tab = open_on_touch_screen(width, height)
  tab.tap("Buy hutch")
  _ = swipe(tab, 1, 3)
  expect text_of(tab, "#cash") == "$60"
  expect swipe(tab, 3, 1) < 0.0 and swipe(tab, 1, 3) > 0.0
  expect text_of(tab, "#cash") == "$60" and tab.attribute("Buy hutch", "aria-pressed") == "true"
  tap_square(tab, 2, 2)
  expect text_of(tab, "#cash") == "$30" and shelters(tab) == "igloo 5,3 hutch 2,2"

  tap_square(tab, 5, 3)
  expect swipe(tab, 3, 1) < 0.0
  expect shelters(tab) == "igloo 5,3 hutch 2,2" and tab.is_visible("Sell for $7")
}

test "the whole garden fits the screen, and keeps its shape" {
  set_time_limit(120s)
  (width, height) = each((844, 390), (390, 600), (568, 320), (932, 330))
  picture = open_on_touch_screen(width, height).bounding_box(css("canvas"))
  expect picture.height <= F64(height) and picture.width <= F64(width)
  expect picture.width.is_near(1.6 * picture.height, 1.0)
  expect picture.height > 0.9 * F64(height) or picture.width > 0.9 * F64(width)
}

// A thumb may set off sideways, which the browser doesn't take for scrolling, or end where it
// began.
table Gesture | path: List<(Int, Int)> {
  up          | [(0, -2)]
  down        | [(0, 2)]
  slanting    | [(1, -2)]
  hooked      | [(-1, 0), (-1, -2)]
  round_trip  | [(-1, 0), (-1, -2), (0, 0)]
  two_fingers | [(0, -2)]
}

fn make_gesture(tab: BrowserTab, gesture: Gesture, x: Int, y: Int) {
  if gesture == :two_fingers { touch_square(tab, x - 2, y, finger: 2) }
  touch_square(tab, x, y)
  for (across, down) in gesture.path {
    if gesture == :two_fingers { slide_to_square(tab, x - 2 + across, y + down, finger: 2) }
    slide_to_square(tab, x + across, y + down)
  }

  if gesture == :two_fingers { tab.finger_up(finger: 2) }
  tab.finger_up()
}

test "whatever is in hand, no swipe changes it or the company, and a tap then puts it down" {
  set_time_limit(120s)
  tab = open_on_touch_screen(844, 390)
  is_buying = each(true, false)
  if is_buying { tab.tap("Buy hutch") } else { tap_square(tab, 5, 3) }
  for gesture in Gesture.all {
    // It starts on free grass, and then on the igloo.
    for x in [4, 5] {
      make_gesture(tab, gesture, x, 3)
      expect (gesture, shelters(tab)) == (gesture, "igloo 5,3")
      expect saved_company(tab) == Company(1) and text_of(tab, "#caption").starts_with("Choose a")
    }
  }

  tap_square(tab, 2, 2)
  expect shelters(tab) == (if is_buying { "igloo 5,3 hutch 2,2" } else { "igloo 2,2" })
}

test "an empty hand that scrolls from a shelter leaves it, though it can drag one sideways" {
  set_time_limit(120s)
  tab = open_on_touch_screen(844, 390)
  for gesture in [Gesture.up, Gesture.down, Gesture.slanting, Gesture.two_fingers] {
    make_gesture(tab, gesture, 5, 3)
    expect (gesture, shelters(tab)) == (gesture, "igloo 5,3") and not tab.is_visible("Put it back")
  }

  make_gesture(tab, :hooked, 5, 3)
  expect shelters(tab) == "igloo 4,1"
}
