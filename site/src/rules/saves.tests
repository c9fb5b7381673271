// Which saved games are taken up, and which are refused.
import json
import ./company { Company }
import ./helpers { run_until }

// The first release wrote this on Summer 3, with two clients and a fridge open.
const first_release: [u8] = embed "first_release.json"

test "a game that the first release saved is taken up, and ends as it did there" {
  var company = json.decode<Company>(first_release)
  expect company.day() == 9 and company.books.cash == 5550
  run_until(edit company, 30)
  expect (company.day(), company.books.cash, company.reputation) == (28, -4370, 1150)
}
