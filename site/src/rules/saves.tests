// Which saved games are taken up, and which are refused.
import json
import ./advice { advice }
import ./company { Company }
import ./helpers { run_until }
import ./orders { Order }
import ./places { Place }
import ./site { Site }

// The first release wrote this on Summer 3, with two clients and a fridge open.
const first_release: [u8] = embed "first_release.json"

test "a game that the first release saved is taken up, and ends as it did there" {
  var company = json.decode<Company>(first_release)
  expect company.day() == 9 and company.books.cash == 5550
  run_until(edit company, 30)
  expect (company.day(), company.books.cash, company.reputation) == (28, -4370, 1150)
}

test "a save whose parts don't fit together is refused" {
  company = Company(1)
  (shed, cottage) = (json.encode(company.sites[0]), json.encode(company.sites[1]))
  motion = json.encode(company.motions[1])
  (from, to): (Text, Text) = each(
    (`"wanted":3`, `"wanted":4`),
    (",{motion}", ""),
    (motion, "{motion},{motion}"),
    (`"posting":"cottage"`, `"posting":"palace"`),
    ("{shed},", ""),
    (cottage, "{cottage},{cottage}"),
    (`"tick":0`, `"tick":-1`),
    (`"tick":0`, `"tick":116`),
    (`"fed_on":0`, `"fed_on":1`),
    (`"cash":6000`, `"cash":6001`),
    (`"bond":0`, `"bond":-1`),
  )

  saved = json.encode(company)
  expect json.try_decode<Company>(saved) == company
  expect saved.contains(from) and json.try_decode<Company>(saved.replace(from, to)) is none
}
