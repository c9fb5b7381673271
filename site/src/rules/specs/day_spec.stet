// The rules of README.md, as what has to be true of a company just before and just after a tick.
// These are only for proofs. They say each rule afresh, so that a slip in the code isn't also here.
import ../books { Page }
import ../calendar { season, ticks_in }
import ../company { Company, evening_ticks }
import ../gardens
import ../grazing { Motion }
import ../kitchen { Kitchen, fridge_ticks }
import ../pigs { Pig }
import ../places { Place }
import ../site { Site }
import ./contract_spec {
  carries_over, count_at, holds_reviews, is_lost, rate_of, recalls_lost_teams, resale_tonight,
}
import ./grazing_spec {
  Sight, bites_beside_a_friend, is_eaten_by, keeps_busy, bites_of, grass_on, is_a_squeal, works,
}
import ./shearing_spec {
  grass_at_dawn, is_left_or_sheared, is_seen_to, leaves_standing_orders, shearing_bill,
}

pub spec fn is_a_tick_later(before: Company, after: Company) -> Bool {
  if before.tick + 1 < ticks_in(before.day()) + evening_ticks {
    after.day() == before.day() and after.tick == before.tick + 1
  } else {
    after.day() == before.day() + 1 and after.tick == 0
  }
}

// A day's last tick is its night, and nothing happens to a company that has folded.
pub spec fn plays_a_tick(before: Company, after: Company) -> Bool {
  if before.has_folded() { return after.staff == before.staff }
  if is_night(before) { is_night_passed(before, after) } else { is_daytime_passed(before, after) }
}

spec fn is_night(company: Company) -> Bool {
  not company.has_folded() and company.tick + 1 == ticks_in(company.day()) + evening_ticks
}

// Within a day the teams work where they are, and at its inspection the clients pay and review.
pub spec fn is_daytime_passed(before: Company, after: Company) -> Bool {
  after.staff == before.staff
    and is_all_worked(before, after)
    and collects_fees(before, after)
    and holds_reviews(before, after, after.tick == ticks_in(after.day()))
}

// The night moves nobody but the team of a client who is lost. The morning brings breakfast,
// refunds and the standing orders.
pub spec fn is_night_passed(before: Company, after: Company) -> Bool {
  recalls_lost_teams(before, after)
    and serves_breakfast(before, after, resale_tonight(before), shearing_bill(after.sites))
    and passes_night(before.sites.filter(site => not is_lost(site)), after)
    and every site in after.sites { is_seen_to(site, after.books.cash) }
}

// What must never happen in a tick, whatever the rules above allow.
pub spec fn does_no_harm(before: Company, after: Company) -> Bool {
  (was, books, is_winter) = (before.books, after.books, after.season() == :winter)
  sold = if is_night(before) { resale_tonight(before) } else { 0 }

  // Nobody goes hungry, whatever the company owes.
  (not is_night(before) or books.today.food >= after.staff.pigs.size * after.season().cucumber)
    // No client pays for a lawn under snow.
    and (not is_winter or books.cash <= was.cash + sold)
    // No refund is paid with borrowed money, or out of what's been saved for a winter under way.
    and (books.owed >= was.owed or (books.cash >= 0 and not is_winter))
    // No standing order folds the company, gets ahead of a refund, or costs anything in winter.
    and (not is_night(before)
      or books.today.purchases == 0
      or (books.cash >= 0 and books.owed == 0 and not is_winter))
}

// Nobody is let go or given another companion.
pub spec fn keeps_its_commitments(before: Company, after: Company) -> Bool {
  (were, are) = (before.staff.pigs, after.staff.pigs)
  are.size >= were.size and every id, was in were {
    are[id].bond == was.bond and are[id].character == was.character
  }
}

// Everyone gets cucumber. Whoever didn't graze yesterday gets hay too, as everyone does in winter.
// That comes from the loft while it lasts, and the rest is paid for, before anything else is.
// Then, except in winter, refunds take what they can of the cash that's left. Only then is
// `shearing` paid for, and never on credit. `sold` is what came in for shelters last night, which
// goes on yesterday's page.
pub spec fn serves_breakfast(before: Company, after: Company, sold: Int, shearing: Int) -> Bool {
  today = season(after.day())
  mouths = before.staff.pigs
  needing_hay = mouths.count(pig => today == :winter or before.motions[pig.id].bites == 0)
  from_loft = min(needing_hay, before.loft)
  bill = mouths.size * today.cucumber + (needing_hay - from_loft) * today.hay
  left = before.books.cash + sold - bill
  refunded = if today == :winter or left <= 0 { 0 } else { min(before.books.owed, left) }
  (was, closed) = (before.books.today, after.books.past[before.day()])
  after.loft == before.loft - from_loft
    and after.books.cash == left - refunded - shearing
    and (shearing == 0 or after.books.cash >= 0)
    and after.books.owed == before.books.owed - refunded
    and after.books.today.refunds == refunded
    and after.books.today.food == bill
    and after.books.today.purchases == shearing
    and after.books.today.fees == 0
    and after.books.past == before.books.past + [closed]
    and closed == Page { ..was, purchases: closed.purchases }
    and closed.purchases == was.purchases - sold
}

// Yesterday's bites are forgotten, so that they can't stand in for tomorrow's hay. `kept` is the
// sites that are still there in the morning.
pub spec fn passes_night(kept: [Site], after: Company) -> Bool {
  (every motion in after.motions { motion.bites == 0 })
    and after.sites.size == kept.size
    and every at, site in after.sites { wakes_on(after.seed, after.day(), kept[at], site) }
}

// The kitchen is quiet again, and the shelters and the switch are as they were left. The grass is
// as the night has made it, but for what a standing order has cut.
pub spec fn wakes_on(seed: Int, day: Int, before: Site, after: Site) -> Bool {
  opaque

  day > 0
    and after.place == before.place
    and after.kitchen == Kitchen {}
    and carries_over(day, before.contract, after.contract)
    and after.lawn.shelters == before.lawn.shelters
    and after.shears_every_morning == before.shears_every_morning
    and is_left_or_sheared(grass_at_dawn(seed, day, before), after)
}

// As the working day ends, each client pays their rate for every square at the height that they
// asked for. Nothing else moves the cash, or the hay.
pub spec fn collects_fees(before: Company, after: Company) -> Bool {
  fees = if after.tick == ticks_in(after.day()) { fees_due(after.sites) } else { 0 }
  after.books.cash == before.books.cash + fees
    and after.books.today.fees == before.books.today.fees + fees
    and after.books.today.food == before.books.today.food
    and after.books.past == before.books.past
    and after.loft == before.loft
}

pub spec fn fees_due(sites: [Site]) -> Int { sites.sum(site => rate_of(site) * count_at(site)) }

// Those who are really at a place, which all winter is the shed for everyone.
pub spec fn team_at(company: Company, place: Place) -> [Pig] {
  company.staff.pigs.filter(
    pig => place == (if company.day() % 28 >= 21 { :shed } else { pig.posting })
  )
}

// Every site has had its turn, and every bite has been counted.
pub spec fn is_all_worked(before: Company, after: Company) -> Bool {
  after.sites.size == before.sites.size
    and leaves_standing_orders(before.sites, after.sites)
    and grass_and_bites(after) == grass_and_bites(before)
    and every at, site in after.sites {
      site.place == before.sites[at].place and is_worked(before, at, site, after.motions)
    }
}

// The sites before `next` have had their turns. The others, and their teams, are as they were.
pub spec fn is_worked_up_to(next: Int, before: Company, after: Company) -> Bool {
  after.sites.size == before.sites.size
    and grass_and_bites(after) == grass_and_bites(before)
    and every at, site in after.sites {
      if at < next {
        site.place == before.sites[at].place and is_worked(before, at, site, after.motions)
      } else {
        site == before.sites[at] and every pig in team_at(before, site.place) {
          after.motions[pig.id] == before.motions[pig.id]
        }
      }
    }
}

// What goes on at a site is the work of those who are there, and of nobody else.
pub spec fn is_worked(before: Company, at: Int, site: Site, motions: [Motion]) -> Bool {
  opaque

  was = before.sites[at]
  team = team_at(before, was.place)
  door = gardens.garden(was.place).kitchen_door()
  is_over = before.tick >= ticks_in(before.day())
  (start, end) =
    (Sight { lawn: was.lawn, motions: before.motions }, Sight { lawn: site.lawn, motions })
  works(team, door, site.kitchen.call, is_over, start, end)
    and rings_on(
      was.kitchen,
      site.kitchen,
      is_a_squeal(team, before.motions, was.kitchen, site.kitchen),
    )
}

// A call lasts as long as it was meant to, unless the fridge is opened afresh.
pub spec fn rings_on(before: Kitchen, after: Kitchen, has_squealed: Bool) -> Bool {
  if after.call is :fridge and after.ticks_left == fridge_ticks {
    return after.has_had_squeal == before.has_had_squeal
  }

  if before.call is not :quiet and before.ticks_left > 1 {
    return after.call == before.call
      and after.ticks_left == before.ticks_left - 1
      and after.has_had_squeal == before.has_had_squeal
  }

  has_squealed or (after.call is :quiet and after.has_had_squeal == before.has_had_squeal)
}

// Every centimeter that's eaten is counted as one bite, and no other bite is.
pub spec fn grass_and_bites(company: Company) -> Int {
  company.sites.sum(site => grass_on(site.lawn)) + bites_of(company.motions)
}

// What the staff do elsewhere, earlier or later in the tick, makes no difference to a site.
pub proof fn other_teams_dont_matter(
  before: Company,
  meanwhile: Company,
  at: Int,
  site: Site,
  motions: [Motion],
  later: [Motion],
) {
  require 0 <= at < before.sites.size == meanwhile.sites.size
    and meanwhile.sites[at] == before.sites[at]
  require meanwhile.staff == before.staff
    and meanwhile.day() == before.day()
    and meanwhile.tick == before.tick
  require motions.size == later.size == before.motions.size
  require every pig in team_at(before, before.sites[at].place) {
    meanwhile.motions[pig.id] == before.motions[pig.id] and later[pig.id] == motions[pig.id]
  }

  require is_worked(meanwhile, at, site, motions)
  claim is_worked(before, at, site, later)

  was = before.sites[at]
  team = team_at(before, was.place)
  prove team == team_at(meanwhile, was.place)
  (start, end) =
    (Sight { lawn: was.lawn, motions: before.motions }, Sight { lawn: site.lawn, motions: later })
  (resumed, paused) =
    (Sight { lawn: was.lawn, motions: meanwhile.motions }, Sight { lawn: site.lawn, motions })
  prove is_eaten_by(team, resumed, paused)
  prove is_eaten_by(team, start, end)
  prove every pig in team {
    bites_beside_a_friend(pig, team, start, end)
      == bites_beside_a_friend(pig, team, resumed, paused)
  }

  prove every pig in team {
    keeps_busy(pig, team, start, end) == keeps_busy(pig, team, resumed, paused)
  }
}

// Nor does an inspection, which leaves the lawn and the kitchen as they are.
pub proof fn inspections_dont_matter(
  before: Company,
  at: Int,
  site: Site,
  inspected: Site,
  motions: [Motion],
) {
  require 0 <= at < before.sites.size and motions.size == before.motions.size
  require inspected.lawn == site.lawn and inspected.kitchen == site.kitchen
  require is_worked(before, at, site, motions)
  claim is_worked(before, at, inspected, motions)
}
