import test_tabs { BrowserTab, TestColor, css, wait }
import ../driver { color_at, open_game, point_at_square, point_in_garden, text_of }
import ../rules/company { Company, rig_cottage, rig_loft }
import ../rules/helpers { played_to, run_until_evening }
import ../rules/scenes { famous_company }

with test_tabs

fn open_and_paint(company: Company) -> BrowserTab {
  tab = open_game(company: company)
  wait(500ms)
  tab
}

fn is_near(color: TestColor, red: Int, green: Int, blue: Int) -> Bool {
  (Int(color.r) - red).abs() <= 4
    and (Int(color.g) - green).abs() <= 4
    and (Int(color.b) - blue).abs() <= 4
}

// The four squares along the top of Rose Cottage's lawn are 2, 3, 4 and 8 cm high. Nobody grazes.
fn striped_company() -> Company {
  var company = Company(1)
  rig_cottage(edit company).lawn.shelters.clear()
  for at, height in [2, 3, 4, 8] { rig_cottage(edit company).lawn.squares[at].height = height }
  company
}

test "each square has the color that the legend gives for its height" {
  tab = open_and_paint(striped_company())
  expect is_near(color_at(tab, 3.05, 0.05), 219, 217, 132)
  expect is_near(color_at(tab, 4.05, 0.05), 145, 210, 96)
  expect is_near(color_at(tab, 5.05, 0.05), 82, 156, 64)
  expect is_near(color_at(tab, 6.03, 0.95), 99, 112, 46)
}

test "in the evening there's a coin on the square that was paid for, and not on its neighbors" {
  var company = striped_company()
  run_until_evening(edit company)
  tab = open_and_paint(company)
  expect [3.5, 4.5, 5.5, 6.5].map(x => is_near(color_at(tab, x, 0.27), 255, 210, 63))
    == [false, true, false, false]
}

test "the igloo is painted where it stands, and the fridge lights up only when it's open" {
  is_open = each(false, true)
  var company = Company(1)
  if is_open { rig_cottage(edit company).kitchen.open_fridge() }
  tab = open_and_paint(company)
  expect is_near(color_at(tab, 5.86, 3.5), 157, 127, 224)
  expect is_near(color_at(tab, -1.84, 2.2), 255, 251, 214) == is_open
}

test "the shed shows a bale for every ten helpings" {
  var company = played_to(Company(1), 1)
  rig_loft(edit company, 20)
  tab = open_and_paint(company)
  tab.click("The Shed")
  wait(500ms)
  expect [1.5, 2.34, 3.18].map(x => is_near(color_at(tab, x, 0.6), 236, 200, 94))
    == [true, true, false]
}

test "a guinea pig is painted on its own square, and only in its own garden" {
  tab = open_and_paint(Company(1))

  // That's Pip's ginger rump.
  expect is_near(color_at(tab, 3.25, 3.55), 229, 140, 60)
  tab.click("The Shed")
  wait(500ms)
  expect not is_near(color_at(tab, 3.25, 3.55), 229, 140, 60)
}

test "the dashed line runs round the squares that are in reach" {
  tab = open_and_paint(Company(1))

  // The igloo reaches three rows of column 3, and none of column 2.
  edges = [(3.0, 2.0), (3.0, 4.0), (3.0, 1.0), (2.0, 3.0), (4.0, 3.0)]
  is_dashed = edges.map(((x, top)) => {
    List
      .filled_by(8, at => color_at(tab, x, top + 0.3 + F64(at) * 0.04))
      .any(color => color.r > 190)
  })

  expect is_dashed == [true, true, false, false, false]
}

test "the Palace has a red carpet from its door" {
  var company = famous_company(2000)
  company.carry_out(:sign(:palace))
  tab = open_and_paint(company)
  tab.click("The Palace")
  wait(500ms)

  // Its canvas is 17.6 squares across, with the door halfway down the garden's nine rows.
  side = tab.bounding_box(css("canvas")).width / 17.6
  expect is_near(tab.color_at(css("canvas"), 3.7 * side, 5.7 * side), 168, 31, 53)
}

test "the caption describes a square, and shears cut the tall ones in reach" {
  var company = Company(1)
  for edit square in rig_cottage(edit company).lawn.squares {
    if square.plant == :dandelion { square.height = 8 }
  }

  tab = open_game(company: company)
  point_at_square(tab, 2, 2)
  expect text_of(tab, "#caption").starts_with("Dandelion, 8 cm: too tall to eat, and out of reach.")
  tab.click("Shear 1 $0.50")
  point_at_square(tab, 7, 4)
  expect text_of(tab, "#caption").starts_with("Dandelion, 6 cm: 3 cm too long. ")
  expect text_of(tab, "#cash") == "$59.50" and tab.is_disabled("Shear")
}

test "the caption names the fridge, a guinea pig or a shelter that's pointed at" {
  tab = open_and_paint(Company(1))
  for (x, y, said) in [
    (-1.5, 2.5, "The refrigerator. Open it, and see who comes."),
    (3.5, 3.5, "Pip, who is bossy. The fastest eater. Quarrels with the bossy and the shy."),
    (5.5, 3.5, "A shelter. Drag it to another square, or click to pick it up."),
  ] {
    point_in_garden(tab, x, y)
    expect text_of(tab, "#caption") == said
  }
}
