import test_tabs { BrowserTab, css, wait }
import ../driver { open_desk, open_game, saved_company, send, text_of }
import ../rules/company { Company, rig_cottage, rig_hire, rig_site }
import ../rules/helpers { character }
import ../rules/scenes { company_losing_its_client, famous_company }
import ./office { Desk }

with test_tabs

// Pip is bossy and Wheek is chatty. The others start in the shed.
fn open_board() -> BrowserTab {
  var company = famous_company(3000)
  rig_site(edit company, Site(:semi, 0))
  rig_hire(edit company, [character("Fern", :shy)], :shed)
  rig_hire(edit company, [character("Bits", :mellow), character("Bobs", :mellow)], :shed)
  tab = open_game(company: company)
  open_desk(tab, :teams)
  tab
}

test "a bonded pair moves as one, and turns up on the new lawn" {
  tab = open_board()
  send(tab, "Pip & Wheek", :semi)
  expect text_of(tab, ".team header small") == "0 of 4 places|2 of 4 places|3 eating hay"
  expect saved_company(tab).staff.team(:semi).map(pig => pig.id) == [0, 1]
  open_desk(tab, :lawn)
  tab.click("Number 14")
  expect text_of(tab, ".crew strong") == "Pip|Wheek"
}

test "the board says who is lonely and who quarrels" {
  tab = open_board()
  expect tab.count(css(".trouble")) == 0
  send(tab, "Fern", :semi)
  expect text_of(tab, ".trouble") == "Fern has no friend here, and won't work."
  send(tab, "Bits & Bobs", :semi)
  expect tab.count(css(".trouble")) == 0
  send(tab, "Fern", :cottage)
  expect tab.texts(css(".trouble")) == [
    "Fern has no friend here, and won't work.",
    "Pip quarrels with Fern, which halves their pace.",
    "Wheek quarrels with Fern, which halves their pace.",
  ]
}

test "a pair that doesn't fit stays where it was, until there's another pen" {
  tab = open_board()
  send(tab, "Fern", :cottage)
  send(tab, "Bits & Bobs", :cottage)
  expect tab.is_visible("There's no room in that team's pens.")
  expect text_of(tab, "#team-shed strong") == "Bits & Bobs"

  tab.click("Add a pen at Rose Cottage")
  send(tab, "Bits & Bobs", :cottage)
  expect text_of(tab, "#team-cottage header small, #cash") == "$10|5 of 8 places"
  expect tab.is_disabled("Add a pen at Rose Cottage")
}

test "a card that's in the air when a client is lost isn't sent to some other team" {
  set_time_limit(120s)
  var company = company_losing_its_client()
  for place in [Place.semi, Place.students, Place.bowls] { company.carry_out(:sign(place)) }
  rig_hire(edit company, [character("Fern", :shy)], :semi)
  tab = open_game(company: company)
  open_desk(tab, :teams)
  tab.click("Play")
  tab.press_in(css("#team-semi li button"), "space")
  tab.press("down")
  is_lost = each(false, true)
  if is_lost { wait(4s) }
  tab.press("space")
  wait(500ms)
  expect tab.count(css("#team-cottage")) == Int(not is_lost)
  expect saved_company(tab).staff.pigs[5].posting == (if is_lost { :semi } else { :students })
}

test "once a lawn has its third pen, neither Teams nor Hire offers another" {
  var company = Company(1)
  rig_cottage(edit company).pens = 2
  tab = open_game(company: company)
  open_desk(tab, :hire)
  expect tab.is_visible("Add a pen $20")
  open_desk(tab, :teams)
  tab.click("Add a pen at Rose Cottage")
  expect text_of(tab, "#cash, #team-cottage header small") == "$40|2 of 12 places"
  for desk in [Desk.teams, Desk.hire] {
    open_desk(tab, desk)
    expect not tab.has_text(css(".desk"), "Add a pen")
  }
}
