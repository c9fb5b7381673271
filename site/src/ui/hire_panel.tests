import test_tabs { BrowserTab, css }
import ../driver { open_desk, open_game, saved_company, text_of }
import ../rules/company { Company, rig_applicants, rig_hire, rig_loft, rig_site }
import ../rules/helpers { character }
import ../rules/scenes { famous_company }
import ../rules/site { Site }

with test_tabs

// The team at Rose Cottage is Pip, who is bossy, and Wheek, who is chatty.
fn open_rescue(cash: Int) -> BrowserTab {
  var company = famous_company(cash)
  rig_site(edit company, Site(:semi, 0))
  rig_loft(edit company, 20)
  rig_applicants(edit company, [
    Applicant { characters: [character("Salt", :bossy), character("Pepper", :mellow)] },
    Applicant { characters: [character("Fish", :chatty), character("Chips", :mellow)] },
    Applicant { characters: [character("Maud", :shy)] },
    none,
  ])
  tab = open_game(company: company)
  open_desk(tab, :hire)
  tab
}

test "each applicant shows how they'd get on with the chosen team" {
  tab = open_rescue(6000)
  expect tab.texts(css(".fit"))
    == ["Would quarrel with Pip", "Friends with the whole team", "Would quarrel with Pip, Wheek"]
  tab.type("Hire for", "Number 14")
  expect tab.texts(css(".fit"))
    == ["Happy to start a team", "Happy to start a team", "Won't work until a friend joins"]
}

test "a double click hires once, and the winter bill rises by what was said" {
  tab = open_rescue(6000)

  // The loft has hay to spare for two. With four, it runs out after five mornings.
  expect text_of(tab, "#winter-bill") == "$56.80"
  expect tab.texts(css(".upkeep"))[1] == "Adds $108.80 to the winter bill"
  tab.double_click("Hire Fish & Chips")
  expect text_of(tab, "#cash, #winter-bill, #vacancies") == "$36|$165.60|4 of 4 places"
  expect saved_company(tab).staff.team(:cottage).map(it => it.character.name)
    == ["Pip", "Wheek", "Fish", "Chips"]

  expect tab.is_disabled("Hire Maud")
  tab.click("Add a pen $20")
  expect text_of(tab, ".objection") == "You need $8 more."
  expect not tab.is_disabled("Hire Maud") and tab.is_disabled("Hire Salt & Pepper")
}

test "an advert fills every hutch" {
  tab = open_rescue(300)
  expect tab.count(css(".vacant")) == 1
  tab.click("Advertise for others $2")
  expect tab.count(css(".vacant")) == 0 and text_of(tab, "#cash") == "$1"
  expect tab.is_disabled("Advertise for others $2")
}

test "with 59 staff, a pair is refused and a single is hired" {
  var company = Company(1)
  for _ in 0..57 { rig_hire(edit company, [character("Ivy", :mellow)], :shed) }
  rig_applicants(edit company, [
    Applicant { characters: [character("Fish", :chatty), character("Chips", :mellow)] },
    Applicant { characters: [character("Maud", :mellow)] },
    none,
    none,
  ])
  tab = open_game(company: company)
  open_desk(tab, :hire)
  tab.press_in("Hire Fish & Chips", "enter")
  expect text_of(tab, ".toast").starts_with("The shed can't sleep any more than 60.")
  expect text_of(tab, "#cash") == "$60" and saved_company(tab) == company
  tab.click("Hire Maud")
  expect text_of(tab, "#cash, #vacancies") == "$50|3 of 4 places"
}
