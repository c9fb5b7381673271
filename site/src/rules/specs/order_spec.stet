// What an order may and may not change, so that none can get around a rule that the clock keeps.
// These are only for proofs.
import ../company { Company }
import ../contracts { Contract }
import ../gardens
import ../grass { Square }
import ../kitchen { Kitchen, fridge_ticks }
import ../lawn { Lawn }
import ../orders { Order }
import ../places { Place }
import ../site { Site }
import ./grazing_spec { is_in_reach }

// Food isn't refunded, fees aren't made up, no refund is paid or forgiven, and nobody is made to
// look as if they had grazed.
pub spec fn leaves_the_day_alone(before: Company, after: Company) -> Bool {
  after.books.today.food == before.books.today.food
    and after.books.today.fees == before.books.today.fees
    and after.books.today.refunds == before.books.today.refunds
    and after.books.owed == before.books.owed
    and after.books.past == before.books.past
    and after.reputation == before.reputation
    and after.motions.size >= before.motions.size
    and every id, motion in after.motions {
      motion.bites == (if id < before.motions.size { before.motions[id].bites } else { 0 })
    }
}

// The loft gains ten helpings for each bale that's bought.
pub spec fn stocks_the_loft(order: Order, before: Company, after: Company) -> Bool {
  after.loft == before.loft + (if order is :buy_hay(bales) { 10 * bales } else { 0 })
}

// Those who are hired together are bonded, and a posting moves the whole household that it names.
// The team of a client who is given up goes to the shed.
pub spec fn moves_the_staff(order: Order, before: Company, after: Company) -> Bool {
  (were, are) = (before.staff.pigs, after.staff.pigs)
  match order {
    :hire(hutch, posting) => before.applicant(hutch) is some(applicant)
      and are.size == were.size + applicant.characters.size
      and every id, pig in are {
        if id < were.size {
          pig == were[id]
        } else {
          pig.character == applicant.characters[id - were.size]
            and pig.bond == were.size
            and pig.posting == posting
        }
      }
    :post(bond, posting) => are.size == were.size and every id, was in were {
      are[id].posting == (if was.bond == bond { posting } else { was.posting })
    }
    :give_up(place) => are.size == were.size and every id, was in were {
      are[id].posting == (if was.posting == place { :shed } else { was.posting })
    }
    else => are == were
  }
}

pub spec fn tends_the_sites(order: Order, before: Company, after: Company) -> Bool {
  if order is :give_up(place) {
    return before.day() % 28 >= 21
      and after.sites == before.sites.filter(site => site.place != place)
  }

  count = before.sites.size
  is_right_in_number = if order is :sign(place) {
    after.sites.size == count + 1 and is_new(after.sites[count], place, before.day())
  } else {
    after.sites.size == count
  }

  is_right_in_number and every at, was in before.sites { tends(order, was, after.sites[at]) }
}

spec fn is_new(site: Site, place: Place, day: Int) -> Bool {
  site.place == place
    and site.contract
      == Contract { terms: :trial, standing: :content, is_first_season: true, count: 0 }
    and not site.shears_every_morning
    and site.sheared_this_morning == 0
    and (day % 28 >= 21 or site.lawn.squares == gardens.fresh_grass(place))
}

// Only shears change the grass, and only the fridge's own order changes what's heard in the
// kitchen. Only a renewal changes the contract, and then just its terms. Only the switch's own
// order moves it, and none changes the count of what was sheared this morning.
pub spec fn tends(order: Order, before: Site, after: Site) -> Bool {
  opaque

  is_grass_right = if order == :at(before.place, :shear) {
    is_sheared(before.lawn, before.lawn.squares, after.lawn.squares)
  } else {
    after.lawn.squares == before.lawn.squares
  }

  is_kitchen_right = if order == :at(before.place, :open_fridge) {
    after.kitchen == Kitchen { ..before.kitchen, call: :fridge, ticks_left: fridge_ticks }
  } else {
    after.kitchen == before.kitchen
  }

  is_contract_right = if order is :at(place, :renew(terms)) and place == before.place {
    after.contract == Contract { ..before.contract, terms }
  } else {
    after.contract == before.contract
  }

  is_switch_right = if order is :at(place, :shear_every_morning(is_on)) and place == before.place {
    after.shears_every_morning == is_on
  } else {
    after.shears_every_morning == before.shears_every_morning
  }

  after.place == before.place
    and after.sheared_this_morning == before.sheared_this_morning
    and is_grass_right
    and is_kitchen_right
    and is_contract_right
    and is_switch_right
}

// Each tall square in reach of the lawn's shelters is cut to 6 cm.
pub spec fn is_sheared(lawn: Lawn, before: [Square], after: [Square]) -> Bool {
  after.size == before.size and every at, was in before {
    is_cut = was.height == 8 and is_in_reach(lawn, was.spot)
    after[at] == (if is_cut { Square { ..was, height: 6 } } else { was })
  }
}
