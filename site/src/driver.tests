// What the page tests share: opening a prepared company, and letting its days go by.
import json
import test_tabs { BrowserTab, TestColor, becomes_true, css, open_blank_tab, open_tab }
import ./rules/company { Company }
import ./ui/game { Saved }

pub fn open_game(company: Company = Company(1)) -> BrowserTab { load(open_tab("/"), company) }

pub fn open_on_touch_screen(width: Int, height: Int, company: Company = Company(1)) -> BrowserTab {
  tab = open_blank_tab()
  tab.add_touch_screen()
  tab.resize(width, height)
  tab.visit("/")
  load(tab, company)
}

// Four frames a second is the fewest at which the clock keeps time.
fn load(tab: BrowserTab, company: Company) -> BrowserTab {
  tab.set_frame_rate(4)
  tab.store(:local, "company", json.encode(Saved { company }))
  tab.reload()
  tab
}

pub fn saved_company(tab: BrowserTab) -> Company {
  text = tab.stored(:local, "company") else panic("nothing was saved")
  json.try_decode<Saved>(text)?.company else panic("the save can't be read")
}

pub fn text_of(tab: BrowserTab, selector: Str) -> Text { tab.texts(css(selector)).join("|") }

// Runs the clock at top speed, and pauses it early on that day.
pub fn play_until(tab: BrowserTab, date: Str) {
  tab.click("8×")
  if not becomes_true(60s, () => text_of(tab, "#date") == date) { panic("{date} never came") }
  tab.click("Pause")
}

// Runs the clock until it pauses by itself on winter's first morning, and renews nothing.
pub fn play_until_renewals(tab: BrowserTab) {
  tab.click("8×")
  if not becomes_true(60s, () => tab.is_visible("Done")) { panic("the renewals never came") }
  tab.click("Done")
}

// Where a point of Rose Cottage's garden is on the canvas, in squares from its top left corner. The
// canvas shows 12.6 squares across, of which 3.2 are to the left of the grass and 1.1375 above it.
fn on_canvas(tab: BrowserTab, x: F64, y: F64) -> (F64, F64) {
  square = tab.bounding_box(css("canvas")).width / 12.6
  ((x + 3.2) * square, (y + 1.1375) * square)
}

pub fn point_at_square(tab: BrowserTab, x: Int, y: Int) {
  (left, top) = on_canvas(tab, F64(x) + 0.5, F64(y) + 0.2)
  tab.point_at(css("canvas"), left, top)
}

pub fn click_square(tab: BrowserTab, x: Int, y: Int) {
  point_at_square(tab, x, y)
  tab.pointer_down()
  tab.pointer_up()
}

pub fn touch_square(tab: BrowserTab, x: Int, y: Int, finger: Int = 1) {
  (left, top) = on_canvas(tab, F64(x) + 0.5, F64(y) + 0.5)
  tab.finger_down(css("canvas"), left, top, finger: finger)
}

pub fn tap_square(tab: BrowserTab, x: Int, y: Int) {
  touch_square(tab, x, y)
  tab.finger_up()
}

// Slides a finger that's down to the middle of a square, which may be outside the garden.
pub fn slide_to_square(tab: BrowserTab, x: Int, y: Int, finger: Int = 1) {
  (left, top) = on_canvas(tab, F64(x) + 0.5, F64(y) + 0.5)
  tab.finger_move(css("canvas"), left, top, finger: finger)
}

pub fn color_at(tab: BrowserTab, x: F64, y: F64) -> TestColor {
  (left, top) = on_canvas(tab, x, y)
  tab.color_at(css("canvas"), left, top)
}
