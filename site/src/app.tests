import json
import test_tabs { css, wait }
import ./driver {
  catch_up, open_desk, open_game, open_second_tab, play_until, play_until_renewals, text_of,
}
import ./rules/company { rig_hire }
import ./rules/grass { Spot }
import ./rules/helpers { character, played_to }
import ./rules/lawn { Shelter }
import ./rules/places { Place }
import ./rules/scenes { famous_company }
import ./ui/office { Desk }

with test_tabs

test "a new company has $60 and a winter ahead, and waits for Play" {
  set_time_limit(120s)
  tab = open_game()
  wait(21s)
  expect text_of(tab, "#date, #weather") == "Spring 1, year 1|Fair"

  // Two guinea pigs need seven winter breakfasts at $10, and one at $1.40 in the thaw.
  expect text_of(tab, "#cash, #winter-bill") == "$60|$142.80"
  expect text_of(tab, "#advice").starts_with("Press Play")
}

test "a day takes twenty seconds, and Pause stops it" {
  set_time_limit(120s)
  tab = open_game()
  tab.click("Play")
  wait(19s)
  tab.click("Pause")
  wait(5s)
  expect text_of(tab, "#date") == "Spring 1, year 1"
  tab.click("Play")
  wait(2s)
  expect text_of(tab, "#date") == "Spring 2, year 1"
}

// Two more lawns, one with a quarrel and a squealer at the kitchen end, and one with a lonely pig.
fn busy_company(day: Int) -> Company {
  var company = played_to(famous_company(90_000), day)
  for place in [Place.semi, Place.bistro] {
    company.carry_out(:sign(place))
    hutch = Shelter { design: :hutch, spot: Spot { x: 1, y: 2 } }
    company.carry_out(:at(place, :buy_shelter(hutch)))
  }

  rig_hire(edit company, [character("Fish", :chatty), character("Chips", :chatty)], :semi)
  rig_hire(edit company, [character("Nook", :shy), character("Cranny", :mellow)], :semi)
  rig_hire(edit company, [character("Clive", :bossy)], :bistro)
  company
}

// The claims are about the rules, but a page runs those as JavaScript, so this compares the two.
test "days go by in the browser exactly as they do in the rules" {
  set_time_limit(120s)
  (start, end) = each((0, "Spring 4, year 1"), (20, "Spring 2, year 2"))
  var expected = busy_company(start)
  tab = open_game(company: expected)
  if start == 20 { play_until_renewals(tab) }
  play_until(tab, end)
  catch_up(tab, edit expected)
}

test "a reload picks up where the game was, paused" {
  tab = open_game()
  tab.click("8×")
  wait(6s)
  cash = text_of(tab, "#cash")
  tab.reload()
  expect text_of(tab, "#date, #cash") == "Spring 3, year 1|{cash}" and tab.is_visible("Play")
}

test "a second tab takes over, and the first one pauses and follows" {
  set_time_limit(120s)
  first = open_game()
  first.click("Play")
  second = open_second_tab()
  play_until(second, "Spring 3, year 1")
  wait(1s)
  expect first.is_visible("Play")
  expect text_of(first, "#date, #cash") == text_of(second, "#date, #cash")
}

test "a save that can't be read, or breaks a rule, is set aside, and the player is told" {
  notice = "The saved game couldn't be read, and has been set aside."
  tab = open_game(company: famous_company(9900))
  saved = tab.stored(:local, "company") else ""
  expect text_of(tab, "#cash") == "$99" and not tab.is_visible(notice)
  damaged: Text = each(
    `{"company": {"seed": "?"}}`,
    saved.replace(`"wanted":3`, `"wanted":4`),
    saved.replace(`"posting":"cottage"`, `"posting":"palace"`),
    saved.replace(",{json.encode(Company(1).motions[1])}", ""),
  )

  tab.store(:local, "company", damaged)
  tab.reload()
  expect text_of(tab, "#cash") == "$60" and tab.is_visible(notice)
  tab.click("Play")
  expect tab.stored(:local, "company.unread") == damaged and tab.is_visible(notice)
}

test "the keys work the clock, the fridge, the heights and the sound" {
  tab = open_game()
  tab.press("f")
  wait(1s)
  tab.press("p")
  expect tab.is_visible("Play") and text_of(tab, ".crew small").starts_with("Begging")
  tab.press("h")
  expect tab.attribute("Heights", "aria-pressed") == "true"
  tab.press("m")
  tab.press("3")
  wait(3s)
  tab.reload()
  expect text_of(tab, "#date") == "Spring 2, year 1"
    and tab.attribute("Sound", "aria-pressed") == "false"
}

test "the handbook stops the clock, and starting over has to be confirmed" {
  tab = open_game()
  tab.click("8×")
  wait(3s)
  tab.click("Handbook")
  wait(3s)
  tab.click("Start a new company")
  tab.click("Cancel")
  expect text_of(tab, "#date") == "Spring 2, year 1"
  tab.click("Start a new company")
  tab.click("Start over")
  expect text_of(tab, "#date, #cash") == "Spring 1, year 1|$60" and tab.count(css("dialog")) == 0
}

test "the handbook gives each of the terms" {
  tab = open_game()
  tab.click("Handbook")
  expect tab.texts(css(".handbook .terms li")) == [
    "Trial promises 30%, and pays 100% of the usual rate.",
    "Tidy promises 30%, and pays 60% of the usual rate.",
    "Smart promises 60%, and pays 100% of the usual rate.",
    "Immaculate promises 80%, and pays 120% of the usual rate.",
  ]
}

test "every part of the office fits a phone" {
  tab = open_game(company: famous_company(123_456))
  tab.resize(375, 740)
  for desk in Desk.all {
    open_desk(tab, desk)
    expect not tab.overflows_horizontally(css("html"))
      and not tab.overflows_horizontally(css(".desk"))
  }

  expect not tab.overflows_horizontally(css(".ledger"))
}

test "random clicking breaks nothing" {
  set_time_limit(120s)
  tab = open_game(company: famous_company(50_000))
  tab.run_random_steps(60)
}
