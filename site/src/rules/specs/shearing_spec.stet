// The rules of README.md about standing orders. These are only for proofs. They say each rule
// afresh, so that a slip in the code isn't also here.
import ../books { Books, Page }
import ../calendar
import ../gardens
import ../grass { Square, Vigor }
import ../lawn { Lawn }
import ../site { Site }
import ./grazing_spec { is_in_reach }
import ./order_spec { is_sheared }

// The grass that the shears find on the morning of `day`. It dies back in winter, starts afresh at
// the thaw, and on other nights grows.
pub spec fn grass_at_dawn(seed: Int, day: Int, site: Site) -> [Square] {
  opaque

  require day > 0

  if day % 28 >= 21 {
    return site.lawn.squares.map(square => Square { ..square, height: 0 })
  }

  if day % 28 == 0 { return gardens.fresh_grass(site.place) }
  site.lawn.squares.map(square => grown(square, calendar.vigor(seed, day - 1)))
}

pub spec fn grown(square: Square, vigor: Vigor) -> Square {
  claim result.height >= square.height

  hundredths = square.sprout + square.plant.growth * vigor / 100
  Square { ..square, height: min(square.height + hundredths / 100, 8), sprout: hundredths % 100 }
}

pub spec fn tall_in_reach(lawn: Lawn, squares: [Square]) -> Int {
  squares.count(square => square.height == 8 and is_in_reach(lawn, square.spot))
}

// A lawn either has the grass of `dawn` still, or else its switch is on, it has been sheared as the
// button does it, and its count is of just the squares that were cut.
pub spec fn is_left_or_sheared(dawn: [Square], site: Site) -> Bool {
  opaque

  if site.sheared_this_morning == 0 { return site.lawn.squares == dawn }
  site.shears_every_morning
    and is_sheared(site.lawn, dawn, site.lawn.squares)
    and site.sheared_this_morning == tall_in_reach(site.lawn, dawn)
}

pub spec fn shearing_bill(sites: [Site]) -> Int {
  50 * sites.sum(site => site.sheared_this_morning)
}

// If a lawn's switch is on, tall grass is left in reach only because the cash wouldn't cover it.
pub spec fn is_seen_to(site: Site, cash: Int) -> Bool {
  left = tall_in_reach(site.lawn, site.lawn.squares)
  not site.shears_every_morning or left == 0 or 50 * left > cash
}

// Shearing changes nothing at a site but its grass and that count.
pub spec fn follows_its_order(before: Site, after: Site) -> Bool {
  is_left_or_sheared(before.lawn.squares, after)
    and after.lawn == Lawn { ..before.lawn, squares: after.lawn.squares }
    and after
      == Site { ..before, lawn: after.lawn, sheared_this_morning: after.sheared_this_morning }
}

// The bill goes under Other on today's page, and comes out of cash that's really there.
pub spec fn pays(bill: Int, before: Books, after: Books) -> Bool {
  after.cash == before.cash - bill
    and (bill == 0 or after.cash >= 0)
    and after.today == Page { ..before.today, purchases: after.today.purchases }
    and after.today.purchases == before.today.purchases + bill
    and after.past == before.past
    and after.owed == before.owed
}

// Within a day, the clock changes neither a switch nor the count of what was sheared.
pub spec fn leaves_standing_orders(before: [Site], after: [Site]) -> Bool {
  after.size == before.size and every at, site in after {
    site.shears_every_morning == before[at].shears_every_morning
      and site.sheared_this_morning == before[at].sheared_this_morning
  }
}
