// The claims are about the rules, but a page runs those as JavaScript. Here the same orders are
// given in the browser and to the native rules, and the two companies have to stay the same.
import test_tabs { BrowserTab, css, wait }
import ./driver {
  catch_up, click_square, open_desk, open_game, play_until, play_until_renewals, send,
}
import ./rules/books { dollars }
import ./rules/company { Company, rig_applicants, rig_hire }
import ./rules/grass { Spot }
import ./rules/helpers { character, played_to }
import ./rules/lawn { Shelter }
import ./rules/orders { Order, Refusal }
import ./rules/places { Place }
import ./rules/rescue { Applicant }
import ./rules/scenes { famous_company }

with test_tabs

// The order has just been given in the browser. Time passes before the next.
fn mirror(tab: BrowserTab, edit native: Company, order: Order) {
  native.carry_out(order)
  tab.click("8×")
  wait(750ms)
  catch_up(tab, edit native)
}

// The order has just been tried in the browser, which has to have refused it for the same reason.
fn mirror_refusal(tab: BrowserTab, edit native: Company, order: Order, reason: Refusal) {
  expect orders.refusal(native, order) == reason and tab.is_visible(reason.explanation())
  catch_up(tab, edit native)
}

test "each chore at a lawn comes out in the browser exactly as it does in the rules" {
  set_time_limit(120s)
  var native = played_to(famous_company(90_000), 12)
  tab = open_game(company: native)
  (near, far) = (Spot { x: 1, y: 2 }, Spot { x: 7, y: 1 })

  tab.click("Buy hutch")
  click_square(tab, 0, 0)
  on_a_shrub = Shelter { design: :hutch, spot: Spot { x: 0, y: 0 } }
  mirror_refusal(tab, edit native, :at(:cottage, :buy_shelter(on_a_shrub)), :not_on_grass)
  click_square(tab, near.x, near.y)
  mirror(tab, edit native, :at(:cottage, :buy_shelter(Shelter { design: :hutch, spot: near })))

  tab.click(css("#shears"))
  mirror(tab, edit native, :at(:cottage, :shear))

  tab.click("Shear every morning")
  mirror(tab, edit native, :at(:cottage, :shear_every_morning(true)))

  click_square(tab, 5, 3)
  click_square(tab, far.x, far.y)
  mirror(tab, edit native, :at(:cottage, :move_shelter(Spot { x: 5, y: 3 }, far)))

  tab.click("Open the fridge")
  mirror(tab, edit native, :at(:cottage, :open_fridge))

  click_square(tab, far.x, far.y)
  tab.click("Sell for $7")
  mirror(tab, edit native, :at(:cottage, :sell_shelter(far)))
  expect native.day() > 12
}

test "each order from the office comes out in the browser exactly as it does in the rules" {
  set_time_limit(120s)

  // From the later day, the hay is bought in autumn and the last orders are given in winter.
  start = each(0, 20)
  var native = played_to(famous_company(90_000), start)
  rig_applicants(edit native, [
    Applicant { characters: [character("Fish", :chatty), character("Chips", :shy)] },
    Applicant { characters: [character("Clive", :bossy)] },
    none,
    none,
  ])
  tab = open_game(company: native)

  open_desk(tab, :winter)
  tab.click("Buy a bale of 10 {dollars(orders.price(native, :buy_hay(1)))}")
  mirror(tab, edit native, :buy_hay(1))

  open_desk(tab, :clients)
  tab.click("Sign Number 14")
  mirror(tab, edit native, :sign(:semi))

  open_desk(tab, :hire)
  for hutch, names in ["Fish & Chips", "Clive"] {
    tab.type("Hire for", "Number 14")
    tab.click("Hire {names}")
    mirror(tab, edit native, :hire(hutch, :semi))
  }

  tab.click("Advertise for others $2")
  mirror(tab, edit native, :advertise)

  open_desk(tab, :teams)
  send(tab, "Pip & Wheek", :semi)
  mirror_refusal(tab, edit native, :post(0, :semi), :pens_full)
  tab.click("Add a pen at Number 14")
  mirror(tab, edit native, :at(:semi, :buy_pen))
  send(tab, "Pip & Wheek", :semi)
  mirror(tab, edit native, :post(0, :semi))
  expect native.day() > start
}

// Two more lawns, one with a quarrel and a squealer at the kitchen end, and one with a lonely pig.
fn busy_company(day: Int) -> Company {
  var company = played_to(famous_company(90_000), day)
  for place in [Place.semi, Place.bistro] {
    company.carry_out(:sign(place))
    hutch = Shelter { design: :hutch, spot: Spot { x: 1, y: 2 } }
    company.carry_out(:at(place, :buy_shelter(hutch)))
  }

  rig_hire(edit company, [character("Fish", :chatty), character("Chips", :chatty)], :semi)
  rig_hire(edit company, [character("Nook", :shy), character("Cranny", :mellow)], :semi)
  rig_hire(edit company, [character("Clive", :bossy)], :bistro)
  company
}

test "days go by in the browser exactly as they do in the rules" {
  set_time_limit(120s)
  (start, end) = each((0, "Spring 4, year 1"), (20, "Spring 2, year 2"))
  var expected = busy_company(start)
  tab = open_game(company: expected)
  if start == 20 { play_until_renewals(tab) }
  play_until(tab, end)
  catch_up(tab, edit expected)
}
