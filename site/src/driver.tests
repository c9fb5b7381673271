// The steps that page tests take in a browser tab. The companies are in rules/scenes.tests.
import json
import test_tabs { BrowserTab, TestColor, becomes_true, css, open_blank_tab, open_tab, wait }
import ./rules/books { dollars }
import ./rules/company { Company }
import ./rules/places { Place }
import ./rules/scenes { company_about_to_win }
import ./ui/office { Desk }
import ./ui/save { Saved }

// This is the fewest frames a second at which the clock keeps time.
const frame_rate = 4

pub fn open_game(company: Company = Company(1)) -> BrowserTab { load(open_tab("/"), company) }

pub fn open_on_touch_screen(width: Int, height: Int, company: Company = Company(1)) -> BrowserTab {
  tab = open_blank_tab()
  tab.add_touch_screen()
  tab.resize(width, height)
  tab.visit("/")
  load(tab, company)
}

// It shares the first tab's storage.
pub fn open_second_tab() -> BrowserTab {
  tab = open_tab("/")
  tab.set_frame_rate(frame_rate)
  tab
}

pub fn open_and_win_the_warrant() -> BrowserTab {
  tab = open_game(company: company_about_to_win())
  tab.click("8×")
  wait(3s)
  tab
}

fn load(tab: BrowserTab, company: Company) -> BrowserTab {
  tab.set_frame_rate(frame_rate)
  save_from_elsewhere(tab, company)
  tab.reload()
  tab
}

// A tab that's frozen, or in the back/forward cache, may never hear of another tab's save.
pub fn save_from_elsewhere(tab: BrowserTab, company: Company, is_heard: Bool = true) {
  tab.store(:local, "company", json.encode(Saved { company }), is_heard: is_heard)
}

pub fn saved_company(tab: BrowserTab) -> Company {
  text = tab.stored(:local, "company") else panic("nothing was saved")
  json.try_decode<Saved>(text)?.company else panic("the save can't be read")
}

pub fn text_of(tab: BrowserTab, selector: Str) -> Text { tab.texts(css(selector)).join("|") }

// Runs the clock at top speed, and pauses it early on that day.
pub fn play_until(tab: BrowserTab, date: Str) {
  tab.click("8×")
  if not becomes_true(60s, () => text_of(tab, "#date") == date) { panic("{date} never came") }
  tab.click("Pause")
}

// Runs the clock until it pauses by itself on winter's first morning, and renews nothing.
pub fn play_until_renewals(tab: BrowserTab) {
  tab.click("8×")
  if not becomes_true(60s, () => tab.is_visible("Done")) { panic("the renewals never came") }
  tab.click("Done")
}

// Stops the browser's clock, and runs the native one up to the same tick, where the two must agree.
pub fn catch_up(tab: BrowserTab, edit native: Company) {
  if tab.is_visible("Done") { tab.click("Done") }
  if tab.is_visible("Pause") { tab.click("Pause") }
  played = saved_company(tab)
  while (native.day(), native.tick) < (played.day(), played.tick) { native.advance() }
  expect played == native
  expect text_of(tab, "#cash") == dollars(native.books.cash)
}

// This goes by the tab's text, since Clients has a longer label while there's an offer.
pub fn open_desk(tab: BrowserTab, desk: Desk) {
  tab.click(css(".desk-tabs [role=tab]", text: desk.label))
}

pub fn open_renewals(tab: BrowserTab) {
  open_desk(tab, :clients)
  tab.click("Renewals")
}

pub fn start_over(tab: BrowserTab) {
  for label in ["Handbook", "Start a new company", "Start over"] { tab.click(label) }
}

// Drags a household to another team, at the Teams desk. A drag needs more frames than the clock.
pub fn send(tab: BrowserTab, names: Str, place: Place) {
  tab.set_frame_rate(20)
  tab.drag(css(".face strong", text: names), css("#team-{place.name} .cards"))
  wait(300ms)
  tab.set_frame_rate(frame_rate)
}

// Where a point of Rose Cottage's garden is on the canvas, in squares from its top left corner. The
// canvas shows 12.6 squares across, of which 3.2 are to the left of the grass and 1.1375 above it.
fn on_canvas(tab: BrowserTab, x: F64, y: F64) -> (F64, F64) {
  square = tab.bounding_box(css("canvas")).width / 12.6
  ((x + 3.2) * square, (y + 1.1375) * square)
}

pub fn point_in_garden(tab: BrowserTab, x: F64, y: F64) {
  (left, top) = on_canvas(tab, x, y)
  tab.point_at(css("canvas"), left, top)
}

// This aims near the top of the square, clear of any guinea pig who is standing on it.
pub fn point_at_square(tab: BrowserTab, x: Int, y: Int) {
  point_in_garden(tab, F64(x) + 0.5, F64(y) + 0.2)
}

pub fn click_square(tab: BrowserTab, x: Int, y: Int) {
  point_at_square(tab, x, y)
  tab.pointer_down()
  tab.pointer_up()
}

pub fn touch_square(tab: BrowserTab, x: Int, y: Int, finger: Int = 1) {
  (left, top) = on_canvas(tab, F64(x) + 0.5, F64(y) + 0.5)
  tab.finger_down(css("canvas"), left, top, finger: finger)
}

pub fn tap_square(tab: BrowserTab, x: Int, y: Int) {
  touch_square(tab, x, y)
  tab.finger_up()
}

// Slides a finger that's down to the middle of a square, which may be outside the garden.
pub fn slide_to_square(tab: BrowserTab, x: Int, y: Int, finger: Int = 1) {
  (left, top) = on_canvas(tab, F64(x) + 0.5, F64(y) + 0.5)
  tab.finger_move(css("canvas"), left, top, finger: finger)
}

pub fn color_at(tab: BrowserTab, x: F64, y: F64) -> TestColor {
  (left, top) = on_canvas(tab, x, y)
  tab.color_at(css("canvas"), left, top)
}
