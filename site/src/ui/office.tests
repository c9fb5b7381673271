import test_tabs { css }
import ../driver { click_square, open_game, text_of }
import ../rules/scenes { company_skipped_to }

with test_tabs

test "the foreman's three warnings can all be read, on a phone and a laptop" {
  var company = company_skipped_to(15, 4000)
  company.carry_out(:post(0, :shed))
  tab = open_game(company: company)
  (width, height) = each((390, 844), (1024, 768), (1366, 768))
  tab.resize(width, height)
  expect text_of(tab, "#advice")
    == "Rose Cottage is falling behind, and needs 16 an evening. Nobody is working at Rose Cottage. "
      + "Hire a pair, or send one over. We're $102.80 short of the winter bill. Hay would shrink it, "
      + "and new mouths would swell it."
  (words, office) = (tab.bounding_box(css("#advice")), tab.bounding_box(css(".office")))
  expect office.y <= words.y and words.y + words.height <= office.y + office.height
  expect not tab.overflows_horizontally(css("html, .office"))

  // A phone's toasts lie over whatever has been scrolled to its foot.
  if width > 900 {
    tab.click("Buy box")
    click_square(tab, 0, 0)
    expect not tab.bounding_box(css(".toast")).overlaps(words)
  }
}
