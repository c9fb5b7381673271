// The switch that has a lawn sheared every morning, and the buttons for shelters.
import test_tabs { BrowserTab, css, role, wait }
import ../driver { click_square, open_desk, open_game, saved_company, text_of }
import ../rules/company { Company }
import ../rules/helpers { add_boxes }
import ../rules/scenes {
  company_on_spring_2, company_skipped_to, folded_company, overgrown_company,
}

with test_tabs

const label = "Shear every morning"

test "each client's lawn has a switch of its own, and Clients shows those that are on" {
  tab = open_game(company: overgrown_company())
  cash = text_of(tab, "#cash")
  expect tab.is_checked(role(:switch, label))
  tab.click("The Palace")
  expect not tab.is_checked(role(:switch, label))
  tab.click(role(:switch, label))
  tab.click("Number 14")
  expect not tab.is_checked(role(:switch, label))
  tab.click("The Shed")
  expect tab.count(role(:switch)) == 0

  tab.reload()
  open_desk(tab, :clients)
  expect text_of(tab, ".contract:has(.standing-order) h4") == "Rose Cottage|The Palace"
  tab.click(role(:switch, label))
  expect text_of(tab, ".contract:has(.standing-order) :is(h4, .standing-order)")
    == "The Palace|{label}"
  expect text_of(tab, "#cash") == cash
}

test "Tab goes from Shear to the switch, Space works it, and the shortcuts still work from there" {
  tab = open_game()
  tab.press_in(css("#shears"), "tab")
  expect tab.is_focused(role(:switch, label))
  for is_on in [true, false] {
    tab.press("space")
    expect tab.is_checked(role(:switch, label)) == is_on
    expect saved_company(tab).sites[1].shears_every_morning == is_on
  }

  tab.press("p")
  expect tab.is_visible("Pause")
}

test "the switch stays as it was if the company has folded" {
  tab = open_game(company: folded_company())
  tab.press_in(role(:switch, label), "space")
  expect tab.is_visible("The company has folded.") and not tab.is_checked(role(:switch, label))
}

test "the switch is beside Shear, and the whole toolbar in view, on a phone and a laptop" {
  (width, height) = each((320, 740), (375, 740), (1280, 720), (1366, 768))
  tab = open_game(company: overgrown_company())
  tab.click("Number 14")
  tab.resize(width, height)
  (button, switch) = (tab.bounding_box(css("#shears")), tab.bounding_box(css(".shearing label")))
  expect switch.y == button.y and 0.0 < switch.x - button.x - button.width < 10.0
  toolbar = tab.bounding_box(css(".toolbar"))
  expect toolbar.y + toolbar.height <= F64(height)
  open_desk(tab, :clients)
  expect not tab.overflows_horizontally(css(".toolbar"))
    and not tab.overflows_horizontally(css(".desk"))
}

type Means = finger | mouse | key

// These press a button as a person would, even if it's marked as disabled.
fn press_by(tab: BrowserTab, means: Means, button: Str) {
  match means {
    :finger => {
      tab.finger_down(button, 20.0, 20.0)
      tab.finger_up()
    }
    :mouse => {
      tab.point_at(button, 20.0, 20.0)
      tab.pointer_down()
      tab.pointer_up()
    }
    :key => tab.press_in(button, "enter")
  }
}

test "a grayed shelter button says why when it's pressed, and puts nothing in hand" {
  set_time_limit(120s)
  no_more = "The client won't have another shelter on the lawn."
  (cash, shelters, button, reason): (Int, Int, Text, Text) = each(
    (1000, 1, "Buy hutch", "You need $20 more."),
    (-50, 1, "Buy hutch", "The feed merchant has to be paid first."),
    (7540, 3, "Buy box", no_more),
    (100, 3, "Buy box", no_more),
  )

  var company = company_on_spring_2(cash)
  add_boxes(edit company, shelters - 1)
  tab = open_game(company: company)
  for means in Means.all {
    press_by(tab, means, button)
    expect text_of(tab, ".toast").starts_with(reason)
    expect tab.attribute(button, "aria-pressed") == "false"
    tab.click("Dismiss")
    wait(1s)
    click_square(tab, 3, 3)
    expect saved_company(tab) == company and tab.count(css(".toast")) == 0
  }
}

test "the tip of a shelter that costs too much says so" {
  tab = open_game(company: company_on_spring_2(1000))
  for (button, tip) in [
    ("Buy box", "Reaches up to 9 squares"),
    ("Buy hutch", "Reaches up to 37 squares. You need $20 more."),
  ] {
    expect tab.attribute(button, "data-tip") == tip
  }
}

test "a shelter in hand can be put back once the cash for it has gone" {
  tab = open_game(company: company_on_spring_2(3000))
  tab.click("Buy hutch")
  open_desk(tab, :winter)
  tab.click("Buy a bale of 10 $10")
  expect tab.attribute("Buy hutch", "aria-pressed") == "true"
  press_by(tab, :finger, "Buy hutch")
  expect tab.is_visible("You need $10 more.")
    and tab.attribute("Buy hutch", "aria-pressed") == "false"
}

test "a grayed Shear says why when it's pressed, and its tip still says what it's for" {
  tab = open_game()
  expect tab.attribute("Shear", "aria-disabled") == "true"
  press_by(tab, :mouse, "Shear")
  expect tab.is_visible("That can't be done now.") and text_of(tab, "#cash") == "$60"
  expect tab.attribute("Shear", "data-tip")
    == "Cuts the tall patches within reach of shelter, so that they'll be eaten"
}

test "a full lawn's tip says to sell a shelter, which costs grazing except in winter" {
  advice = "This client allows 3 shelters. Pick one up to sell it"
  (start, ending): (Company, Text) = each(
    (Company(1), ", but that costs grazing."),
    (company_skipped_to(22, 0), "."),
    (folded_company(), ", but that costs grazing."),
  )

  var company = start
  add_boxes(edit company, 3 - company.sites[1].lawn.shelters.size)
  expect open_game(company: company).attribute("Buy box", "data-tip") == advice + ending
}
