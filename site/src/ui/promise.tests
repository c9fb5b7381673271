import test_tabs { css }
import ../driver { catch_up, click_square, open_desk, open_game, play_until, text_of }
import ../rules/company { Company, rig_cottage }
import ../rules/contracts { Standing }
import ../rules/helpers { count_evenings, run_until }
import ../rules/orders { Order }
import ../rules/scenes { company_losing_its_client, renewed_company }
import ./office { Desk }

with test_tabs

// The Lawn desk and the Clients desk have to agree.
fn promise_shown(company: Company) -> Text {
  tab = open_game(company: company)
  parts = ".promise :is(.badge, .tally, .outlook, .complaint)"
  at_the_lawn = text_of(tab, parts)
  open_desk(tab, :clients)
  expect text_of(tab, parts) == at_the_lawn
  at_the_lawn
}

test "a client shows the season's count, and what's now needed each evening" {
  var company = renewed_company(:smart)
  count_evenings(edit company, [10, 26, 28])
  if each(false, true) { run_until(edit company, company.day() + 1) }
  expect promise_shown(company)
    == "Smart|64 of 182 this season|30 an evening are needed, with 4 to go."
}

test "a client shows how the review went" {
  (last, expected): (Int, Text) = each(
    (29, "Smart|182 of 182 this season|The promise is kept, and no more are needed."),
    (
      28,
      "Smart|Complaint|181 of 182 this season|We're 1 square short, and owe a refund of $0.60.|"
        + "They've complained once. Another short season ends the contract.",
    ),
  )

  var company = renewed_company(:smart)
  count_evenings(edit company, [10, 26, 28, 30, 30, 29, last])
  expect promise_shown(company) == expected
}

test "a client says so when the promise is out of reach" {
  var company = renewed_company(:immaculate)
  count_evenings(edit company, [0, 29])
  expect promise_shown(company)
    .ends_with("44 an evening are needed, with 5 to go. That's more than the lawn has.")
}

test "a new client gives the date of its first review, and in winter the promise for spring" {
  var company = Company(1)
  expect promise_shown(company)
    == "Trial|0 of 91 this season|The promise is 13 an evening, but the season of signing isn't "
      + "reviewed. The first review is on Summer 7, year 1."
  run_until(edit company, 22)
  expect promise_shown(company) == "Tidy|From the thaw, 13 an evening are needed, or 91 a season."
}

test "each review is announced, but not a season of signing" {
  set_time_limit(120s)
  var company = renewed_company(:tidy)
  company.carry_out(:sign(:semi))
  (count, standing, news): (Int, Standing, Text) = each(
    (16, :complaining, "Spring's promise was kept at Rose Cottage."),
    (15, :content, "Rose Cottage has complained. We're 1 square short, and owe a refund of $0.36."),
    (
      14,
      :complaining,
      "Rose Cottage has complained. We're 7 squares short, and owe a refund of $2.52. The "
        + "contract ends tonight.",
    ),
  )

  rig_cottage(edit company).contract.standing = standing
  count_evenings(edit company, [count; 6])
  run_until(edit company, 34)
  for edit square in rig_cottage(edit company).lawn.squares { square.height = 8 }
  tab = open_game(company: company)
  play_until(tab, "Summer 1, year 2")
  expect tab.is_visible(news) and not tab.has_text(css(".toasts"), "Number 14")
}

test "when the only client is lost, the page shows the shed, and plays, saves and loads" {
  set_time_limit(120s)
  var expected = company_losing_its_client()
  tab = open_game(company: expected)
  expect text_of(tab, ".promise .badge") == "Immaculate|Second complaint"
  if each(false, true) { tab.click("Buy box") } else { click_square(tab, 5, 3) }
  tab.hover("Sound")
  expect text_of(tab, "#caption").starts_with("Choose a square")

  play_until(tab, "Summer 2, year 2")
  expect text_of(tab, "#caption") == "Staff without a lawn stay here, and eat hay."
  tab.reload()
  expect text_of(tab, ".place-tabs [role=tab], .desk h2") == "The Shed|The Shed"
  expect text_of(tab, ".crew strong") == "Pip|Wheek|Maud|Maud|Maud"
  catch_up(tab, edit expected)
  for desk in Desk.all {
    open_desk(tab, desk)
    expect not text_of(tab, ".desk").is_empty()
  }
}

test "without Rose Cottage, a reload and the thaw both show another lawn" {
  var company = renewed_company(:tidy)
  count_evenings(edit company, [43; 21])
  run_until(edit company, 55)
  for order in [Order.sign(:semi), :give_up(:cottage)] { company.carry_out(order) }
  tab = open_game(company: company)
  expect text_of(tab, ".desk h2") == "Number 14"
  tab.click("The Shed")
  play_until(tab, "Spring 1, year 3")
  expect text_of(tab, ".desk h2") == "Number 14"
}
