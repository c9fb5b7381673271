import test_tabs { css, role }
import ../driver { click_square, open_desk, open_game, text_of }
import ../rules/company { Company }
import ../rules/scenes { company_skipped_to, famous_company }

with test_tabs

test "the foreman's three warnings can all be read, on a phone and a laptop" {
  var company = company_skipped_to(15, 4000)
  company.carry_out(:post(0, :shed))
  tab = open_game(company: company)
  (width, height) = each((390, 844), (1024, 768), (1366, 768))
  tab.resize(width, height)
  expect text_of(tab, "#advice")
    == "Rose Cottage is falling behind, and needs 16 an evening. Nobody is working at Rose Cottage. "
      + "Hire a pair, or send one over. We're $102.80 short of the winter bill. Hay would shrink it, "
      + "and new mouths would swell it."
  (words, office) = (tab.bounding_box(css("#advice")), tab.bounding_box(css(".office")))
  expect office.y <= words.y and words.y + words.height <= office.y + office.height
  expect not tab.overflows_horizontally(css("html, .office"))

  // A phone's toasts lie over whatever has been scrolled to its foot.
  if width > 900 {
    tab.click("Buy box")
    click_square(tab, 0, 0)
    expect not tab.bounding_box(css(".toast")).overlaps(words)
  }
}

test "the desks are in order, and Clients has a dot only while there's an offer" {
  (company, dots, label): (Company, Int, Text) =
    each((Company(1), 0, "Clients"), (famous_company(0), 1, "Clients with an offer"))
  tab = open_game(company: company)
  expect text_of(tab, ".desk-tabs [role=tab]") == "Lawn|Teams|Hire|Clients|Winter|Books"
  expect tab.count(css(".desk-tabs :nth-of-type(4) > .news")) == dots
  for name in ["Lawn", "Teams", "Hire", label, "Winter", "Books"] {
    expect tab.count(role(:tab, name)) == 1
  }
}

test "every part of the office fits a phone" {
  tab = open_game(company: famous_company(123_456))
  tab.resize(375, 740)
  for desk in Desk.all {
    open_desk(tab, desk)
    expect not tab.overflows_horizontally(css("html"))
      and not tab.overflows_horizontally(css(".desk"))
  }

  expect not tab.overflows_horizontally(css(".ledger"))
}
