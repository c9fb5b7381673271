// The rules of README.md, as what has to be true of a company just before and just after a tick.
// These are only for proofs. They say each rule afresh, so that a slip in the code isn't also here.
import ./calendar { season, ticks_in }
import ./company { Company, evening_ticks }
import ./gardens
import ./lawn { Lawn }
import ./site { Site }

pub spec fn is_a_tick_later(before: Company, after: Company) -> Bool {
  if before.tick + 1 < ticks_in(before.day()) + evening_ticks {
    after.day() == before.day() and after.tick == before.tick + 1
  } else {
    after.day() == before.day() + 1 and after.tick == 0
  }
}

// Everyone gets cucumber. Whoever didn't graze yesterday gets hay too, as everyone does in winter.
// That comes from the loft while it lasts, and the rest is paid for, before anything else is.
pub spec fn serves_breakfast(before: Company, after: Company) -> Bool {
  today = season(after.day())
  mouths = before.staff.pigs
  needing_hay = mouths.count(pig => today == :winter or before.motions[pig.id].bites == 0)
  from_loft = min(needing_hay, before.loft)
  bill = mouths.size * today.cucumber + (needing_hay - from_loft) * today.hay
  after.loft == before.loft - from_loft
    and after.books.cash == before.books.cash - bill
    and after.books.today.food == bill
    and after.books.today.purchases == 0
    and after.books.today.fees == 0
    and after.books.past == before.books.past + [before.books.today]
}

// Yesterday's bites are forgotten, so that they can't stand in for tomorrow's hay.
pub spec fn passes_night(before: Company, after: Company) -> Bool {
  (every motion in after.motions { motion.bites == 0 })
    and after.sites.size == before.sites.size
    and every at, site in after.sites { wakes_on(after.day(), before.sites[at], site) }
}

// The grass dies back in winter and starts afresh at the thaw. On other nights none gets shorter.
pub spec fn wakes_on(day: Int, before: Site, after: Site) -> Bool {
  if day % 28 >= 21 {
    after.lawn.is_bare()
  } else if day % 28 == 0 {
    after.lawn.squares == gardens.fresh_grass(before.place)
  } else {
    has_only_grown(before.lawn, after.lawn)
  }
}

spec fn has_only_grown(before: Lawn, after: Lawn) -> Bool {
  after.squares.size == before.squares.size and every at, square in after.squares {
    was = before.squares[at]
    square.spot == was.spot and square.plant == was.plant and square.height >= was.height
  }
}

// As the working day ends, each client pays their rate for every square at the height that they
// asked for. Nothing else moves the cash, or the hay.
pub spec fn collects_fees(before: Company, after: Company) -> Bool {
  fees = if after.tick == ticks_in(after.day()) { fees_due(after.sites) } else { 0 }
  after.books.cash == before.books.cash + fees
    and after.books.today.fees == before.books.today.fees + fees
    and after.books.today.food == before.books.today.food
    and after.books.past == before.books.past
    and after.loft == before.loft
}

pub spec fn fees_due(sites: [Site]) -> Int {
  sites.sum(site => site.place.rate * site.lawn.squares.count(it => it.height == site.place.wanted))
}
