import test_tabs { css }
import ../driver { open_desk, open_game, text_of }
import ../rules/company { rig_fame }
import ../rules/helpers { played_to }
import ../rules/scenes { company_losing_its_client, company_on_spring_2, famous_company }

with test_tabs

test "an unknown company has no offers" {
  tab = open_game()
  open_desk(tab, :clients)
  expect tab.count(css(".offer, .news")) == 0
  expect tab.is_visible("Word is spreading. Number 14 will call at 100.")
}

test "an offer gives its terms, and signing it goes to the new lawn" {
  tab = open_game(company: famous_company(3000))
  open_desk(tab, :clients)
  expect tab.texts(css(".offer dd"))[..5] == [
    "56 squares at 4 cm",
    "$0.70 a square, up to $39.20 a day",
    "Opened twice a day",
    "About 4, who eat up to $285.60 a winter",
    "17 squares an evening, on Trial until winter next begins",
  ]

  tab.double_click("Sign Number 14")
  expect text_of(tab, "#cash, .desk h2") == "$10|Number 14"
  expect text_of(tab, ".place-tabs [aria-selected=true]") == "Number 14"

  open_desk(tab, :clients)
  expect tab.count(css(".offer")) == 6 and tab.is_disabled("Sign Student House")
  expect tab.texts(css(".offer small"))[0] == "You need $10 more."
}

test "a former client is listed with a date, and from that day is an offer again" {
  day = each(41, 42)
  var company = played_to(company_losing_its_client(), day)
  tab = open_game(company: company)
  open_desk(tab, :clients)
  expect tab.is_visible("You have no clients.")
  expect tab.is_visible("Sign Rose Cottage") == (day == 42)
  expect text_of(tab, ".former")
    == (if day == 42 { "" } else { "Rose Cottage can be signed again on Autumn 1, year 2." })
}

test "with a tab, an offer can't be signed, and says why underneath" {
  var company = company_on_spring_2(-50)
  rig_fame(edit company, reputation: 100)
  tab = open_game(company: company)
  open_desk(tab, :clients)
  expect tab.attribute("Sign Number 14", "disabled") is not none
  expect tab.attribute("Sign Number 14", "data-tip") is none
  expect text_of(tab, ".offer small") == "The feed merchant has to be paid first."
}
