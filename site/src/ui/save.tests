// Saving the game, when the storage is shared with other tabs or can't be relied on.
import test_tabs { BrowserTab, css, wait }
import ../driver {
  open_desk, open_game, open_second_tab, play_until, save_from_elsewhere, saved_company, text_of,
}
import ../rules/helpers { played_to }
import ../rules/saves
import ../rules/scenes { famous_company, folded_company }

with test_tabs

test "a reload picks up where the game was, paused" {
  tab = open_game()
  tab.click("8×")
  wait(6s)
  cash = text_of(tab, "#cash")
  tab.reload()
  expect text_of(tab, "#date, #cash") == "Spring 3, year 1|{cash}" and tab.is_visible("Play")
}

test "a second tab takes over, and the first one pauses and follows" {
  set_time_limit(120s)
  first = open_game()
  first.click("Play")
  second = open_second_tab()
  play_until(second, "Spring 3, year 1")
  wait(1s)
  expect first.is_visible("Play")
  expect text_of(first, "#date, #cash") == text_of(second, "#date, #cash")
}

test "a save that can't be read, or breaks a rule, is set aside, and the player is told" {
  notice = "The saved game couldn't be read, and has been set aside."
  tab = open_game(company: famous_company(9900))
  saved = tab.stored(:local, "company") else ""
  expect text_of(tab, "#cash") == "$99" and not tab.is_visible(notice)
  damaged: Text = each(
    `{"company": {"seed": "?"}}`,
    saved.replace(`"wanted":3`, `"wanted":4`),
    saved.replace(`"posting":"cottage"`, `"posting":"palace"`),
    saved.replace(",{json.encode(Company(1).motions[1])}", ""),
  )

  tab.store(:local, "company", damaged)
  tab.reload()
  expect text_of(tab, "#cash") == "$60" and tab.is_visible(notice)
  tab.click("Play")
  expect tab.stored(:local, "company.unread") == damaged and tab.is_visible(notice)
}

test "the page takes up an older save, with every client on Trial" {
  tab = open_game()
  tab.store(:local, "company", `{"company":` + saves.before_contracts.utf8_lossy() + "}")
  tab.reload()
  open_desk(tab, :clients)
  expect text_of(tab, "#date, #cash") == "Summer 4, year 3|$1,466.20"
  expect text_of(tab, ".contract :is(h4, .badge)") == "Rose Cottage|Trial|Number 14|Trial"
  expect tab.texts(css(".outlook"))
    .all(it => it.ends_with("The first review is on Autumn 7, year 3."))
}

test "Play in a tab that missed a save takes up the newer game" {
  tab = open_game()
  save_from_elsewhere(tab, played_to(Company(1), 12), is_heard: false)
  tab.click("Play")
  expect saved_company(tab).day() == 12
  expect text_of(tab, "#date") == "Summer 6, year 1" and tab.is_visible("Play")
}

// Everything that makes the page save. The fridge does so twice in one press.
type Occasion = evening | pause | order | fridge | fresh_start | retry

fn bring_about(tab: BrowserTab, occasion: Occasion) {
  match occasion {
    :evening => {
      tab.click("8×")
      wait(3s)
    }
    :pause => {
      tab.click("1×")
      tab.click("Pause")
    }
    :order => {
      open_desk(tab, :winter)
      tab.click("Buy a bale of 10 $10")
    }
    :fridge => tab.click("Open the fridge")
    :fresh_start => {
      tab.click("Start a new company")
      tab.click("Start over")
    }
    :retry => tab.click("Go back to last spring")
  }
}

test "whatever makes it save, a tab replaces only a game that it has seen" {
  set_time_limit(120s)
  occasion = Occasion.all[each(0..Occasion.all.size)]
  tab = open_game(
    company: if occasion is :fresh_start | :retry { folded_company() } else { Company(1) }
  )
  newer = played_to(Company(1), 12)
  save_from_elsewhere(tab, newer, is_heard: false)
  bring_about(tab, occasion)
  expect saved_company(tab) == newer and text_of(tab, "#date") == "Summer 6, year 1"
}

// A save that fails leaves the storage different from the tab's game, just as another tab would.
test "a game goes on while the storage is full, and is saved once there's room" {
  tab = open_game()
  tab.set_storage_full(true)
  play_until(tab, "Spring 3, year 1")
  expect saved_company(tab).day() == 0 and text_of(tab, "#date") == "Spring 3, year 1"
  tab.set_storage_full(false)
  tab.click("Play")
  expect saved_company(tab).day() == 2 and tab.is_visible("Pause")
}

test "if the save has been erased or spoiled meanwhile, the next order saves the game in play" {
  tab = open_game(company: played_to(Company(1), 12))
  left: Text? = each(none, "spoiled")
  tab.store(:local, "company", left, is_heard: false)
  open_desk(tab, :winter)
  tab.click("Buy a bale of 10 $6")
  expect saved_company(tab).day() == 12 and saved_company(tab).loft == 10
}
