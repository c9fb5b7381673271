import test_tabs { css }
import ../driver { open_desk, open_game, play_until, text_of }
import ../rules/company { rig_cash, rig_owed }
import ../rules/helpers { played_to, run_until }
import ../rules/scenes { company_skipped_to, famous_company }

with test_tabs

test "hay that's bought in spring comes off the winter bill" {
  tab = open_game(company: famous_company(8000))
  open_desk(tab, :winter)
  expect text_of(tab, ".desk h2") == "Winter comes in 21 days"
  expect text_of(tab, ".sums dd") == "$56.80|$86|$142.80"
  expect text_of(tab, "#verdict").starts_with("You're $62.80 short.")
  expect text_of(tab, "#basis").starts_with("The bill goes by today's loft")
  expect text_of(tab, ".prices li") == "Spring $10|Summer $6|Autumn $13|Winter $60"

  expect tab.count(css("#winter-bill.covered")) == 0

  tab.click("Buy 2 bales $20")
  expect tab.count(css("#winter-bill.covered")) == 1
  expect text_of(tab, "#loft") == "20 helpings in store, of the 16 needed."
  expect text_of(tab, ".sums dd") == "$56.80|$0|$56.80"
  expect text_of(tab, "#verdict") == "Your cash covers it, with $3.20 to spare."
  expect tab.count(css(".loft button")) == 1
}

test "in winter only the mornings that are left are counted" {
  var company = played_to(famous_company(50_000), 25)
  tab = open_game(company: company)
  open_desk(tab, :winter)
  expect text_of(tab, ".desk h2") == "The thaw comes in 3 days"
  expect text_of(tab, ".sums dd") == "$16.80|$26|$42.80"
  expect tab.count(css(".loft button")) == 0
}

test "the forecast allows for refunds that are owed before winter, and not in it" {
  var company = famous_company(50_000)
  (today, sums, verdict): (Int, Text, Text) = each(
    (15, "$56.80|$86|$142.80|$83.30|$226.10", "You're $76.10 short."),
    (25, "$16.80|$26|$42.80", "Your cash covers it, with $107.20 to spare."),
  )

  run_until(edit company, today)
  rig_cash(edit company, 15_000)
  rig_owed(edit company, 8330)
  tab = open_game(company: company)
  open_desk(tab, :winter)
  expect text_of(tab, ".sums dd") == sums and text_of(tab, "#verdict").starts_with(verdict)
  expect tab.count(css("#winter-bill.covered")) == Int(today == 25)
  expect text_of(tab, "#advice").contains("$76.10 short") == (today == 15)
}

test "on Winter 7 the forecast leaves out refunds, which take all that's spare at the thaw" {
  var company = company_skipped_to(27, 5000)
  rig_owed(edit company, 8330)
  tab = open_game(company: company)
  open_desk(tab, :winter)
  expect text_of(tab, "#verdict") == "Your cash covers it, with $47.20 to spare."
  play_until(tab, "Spring 1, year 2")
  expect tab.is_visible("The thaw! Every lawn starts afresh, and every team is back at work.")
  open_desk(tab, :books)
  expect text_of(tab, "#cash, #owed strong") == "$0|$36.10"
}
