import test_tabs { css, wait }
import ../driver { open_game, play_until }
import ../rules/company { rig_cottage }
import ../rules/contracts { Standing }
import ../rules/helpers { count_evenings, run_until }
import ../rules/scenes { renewed_company }

with test_tabs

test "each review is announced, but not a season of signing" {
  set_time_limit(120s)
  var company = renewed_company(:tidy)
  company.carry_out(:sign(:semi))
  (count, standing, news): (Int, Standing, Text) = each(
    (16, :complaining, "Spring's promise was kept at Rose Cottage."),
    (15, :content, "Rose Cottage has complained. We're 1 square short, and owe a refund of $0.36."),
    (
      14,
      :complaining,
      "Rose Cottage has complained. We're 7 squares short, and owe a refund of $2.52. The "
        + "contract ends tonight.",
    ),
  )

  rig_cottage(edit company).contract.standing = standing
  count_evenings(edit company, [count; 6])
  run_until(edit company, 34)
  for edit square in rig_cottage(edit company).lawn.squares { square.height = 8 }
  tab = open_game(company: company)
  play_until(tab, "Summer 1, year 2")
  expect tab.is_visible(news) and not tab.has_text(css(".toasts"), "Number 14")
}

test "a client's call is announced once, on the evening that they hear of the company" {
  set_time_limit(120s)
  var company = Company(1)
  while company.reputation < 90 { run_until(edit company, company.day() + 1) }
  expect company.reputation < 100
  tab = open_game(company: company)
  tab.click("8×")
  wait(3s)
  expect tab.is_visible("Number 14 would like to hire you.")
  wait(6s)
  expect not tab.is_visible("Number 14 would like to hire you.")
  expect tab.count(css(".news")) == 1
}
