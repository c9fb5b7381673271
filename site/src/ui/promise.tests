import test_tabs
import ../driver { open_desk, open_game, text_of }
import ../rules/company { Company }
import ../rules/helpers { count_evenings, run_until }
import ../rules/scenes { renewed_company }

with test_tabs

// The Lawn desk and the Clients desk have to agree.
fn promise_shown(company: Company) -> Text {
  tab = open_game(company: company)
  parts = ".promise :is(.badge, .tally, .outlook, .complaint)"
  at_the_lawn = text_of(tab, parts)
  open_desk(tab, :clients)
  expect text_of(tab, parts) == at_the_lawn
  at_the_lawn
}

test "a client shows the season's count, and what's now needed each evening" {
  var company = renewed_company(:smart)
  count_evenings(edit company, [10, 26, 28])
  if each(false, true) { run_until(edit company, company.day() + 1) }
  expect promise_shown(company)
    == "Smart|64 of 182 this season|30 an evening are needed, with 4 to go."
}

test "a client shows how the review went" {
  (last, expected): (Int, Text) = each(
    (29, "Smart|182 of 182 this season|The promise is kept, and no more are needed."),
    (
      28,
      "Smart|Complaint|181 of 182 this season|We're 1 square short, and owe a refund of $0.60.|"
        + "They've complained once. Another short season ends the contract.",
    ),
  )

  var company = renewed_company(:smart)
  count_evenings(edit company, [10, 26, 28, 30, 30, 29, last])
  expect promise_shown(company) == expected
}

test "a client says so when the promise is out of reach" {
  var company = renewed_company(:immaculate)
  count_evenings(edit company, [0, 29])
  expect promise_shown(company)
    .ends_with("44 an evening are needed, with 5 to go. That's more than the lawn has.")
}

test "a new client gives the date of its first review, and in winter the promise for spring" {
  var company = Company(1)
  expect promise_shown(company)
    == "Trial|0 of 91 this season|The promise is 13 an evening, but the season of signing isn't "
      + "reviewed. The first review is on Summer 7, year 1."
  run_until(edit company, 22)
  expect promise_shown(company) == "Tidy|From the thaw, 13 an evening are needed, or 91 a season."
}
