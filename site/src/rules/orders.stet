// Everything that the player can do, what it costs, and when it's refused.
import ./books { Books, dollars }
import ./calendar { Day }
import ./company { Company }
import ./contracts { Terms }
import ./grass { Spot }
import ./larder { bale_price }
import ./lawn { Shelter }
import ./places { Place }
import ./site { Site, most_staff }
import ./specs/order_spec
import ./specs/shearing_spec

pub const pen_price = 2000
pub const shearing_price = 50
pub const advert_price = 200

// A contract comes with its first pen.
pub type Order =
  | sign(Place)
  | give_up(Place)
  | at(Place, Chore)
  | buy_hay(bales: u8)
  | advertise
  | hire(hutch: Int, posting: Place)
  | post(bond: Int, posting: Place)

// An order that concerns a single site.
pub type Chore =
  | buy_pen
  | buy_shelter(Shelter)
  | move_shelter(from: Spot, to: Spot)
  | sell_shelter(Spot)
  | shear
  | shear_every_morning(is_on: Bool)
  | open_fridge
  | renew(Terms)

pub type Refusal =
  | folded
  | unavailable
  | unknown_company
  | no_room_for_pen
  | no_room_for_shelter
  | not_on_grass
  | pens_full
  | shed_full
  | not_winter
  | on_trial
  | too_soon(until: Day)
  | in_debt
  | short_by(Int)

pub fn Refusal.explanation(self) -> Text {
  match self {
    :folded => "The company has folded."
    :unavailable => "That can't be done now."
    :unknown_company => "They haven't heard of you yet."
    :no_room_for_pen => "The client won't have another pen in the garden."
    :no_room_for_shelter => "The client won't have another shelter on the lawn."
    :not_on_grass => "A shelter needs a square of grass to itself."
    :pens_full => "There's no room in that team's pens."
    :shed_full => "The shed can't sleep any more than {most_staff}."
    :not_winter => "A contract can only be changed or given up in winter."
    :on_trial => "A new contract stays on Trial until the next winter begins."
    :too_soon(until) => "They won't have you back before {calendar.date(until)}."
    :in_debt => "The feed merchant has to be paid first."
    :short_by(cents) => "You need {dollars(cents)} more."
  }
}

// What an order costs, which is negative for a sale.
pub fn price(company: Company, order: Order) -> Int {
  match order {
    :sign(_) => pen_price
    :give_up(place) => -(company.site(place)?.lawn.resale() else 0)
    :at(place, chore) => price_at(company.site(place) else return 0, chore)
    :buy_hay(bales) => Int(bales) * bale_price(company.day())
    :hire(hutch, _) => company.applicant(hutch)?.fee() else 0
    :advertise => advert_price
    :post(_, _) => 0
  }
}

pub fn price_at(site: Site, chore: Chore) -> Int {
  match chore {
    :buy_pen => pen_price
    :buy_shelter(shelter) => shelter.design.price
    :sell_shelter(spot) => -(site.lawn.shelter_at(spot)?.design.resale() else 0)
    :shear => shearing_price * site.lawn.patches_to_shear()
    :move_shelter(_, _) | :shear_every_morning(_) | :open_fridge | :renew(_) => 0
  }
}

// Why the order can't be carried out now, if it can't.
pub fn refusal(company: Company, order: Order) -> Refusal? {
  if company.has_folded() { return :folded }
  if obstacle(company, order) is some(found) { return found }

  cost = price(company, order)
  if company.books.can_afford(cost) { return none }
  if company.books.cash < 0 { :in_debt } else { :short_by(cost - company.books.cash) }
}

pub fn obstacle(company: Company, order: Order) -> Refusal? {
  match order {
    :sign(place) if company.site(place) is not none => :unavailable
    :sign(place) if company.absent_until(place) is some(day) => :too_soon(day)
    :sign(place) => if company.reputation < place.reputation { :unknown_company } else { none }
    :give_up(_) | :at(_, :renew(_)) if company.season() != :winter => :not_winter
    :give_up(place) => if place == :shed or company.site(place) is none {
      :unavailable
    } else {
      none
    }
    :buy_hay(_) | :advertise => none
    :hire(hutch, posting) => {
      newcomers = company.applicant(hutch)?.characters.size else return :unavailable
      if company.staff.pigs.size + newcomers > most_staff { return :shed_full }
      lack_of_room(company, posting, newcomers)
    }
    :post(bond, posting) => {
      household = company.staff.household(bond)
      if household.is_empty() { return :unavailable }
      lack_of_room(company, posting, household.count(pig => pig.posting != posting))
    }
    :at(place, chore) => obstacle_at(company.site(place) else return :unavailable, chore)
  }
}

fn obstacle_at(site: Site, chore: Chore) -> Refusal? {
  lawn = site.lawn
  match chore {
    :buy_pen if not site.allows_another_pen() => :no_room_for_pen
    :buy_shelter(_) if not site.allows_another_shelter() => :no_room_for_shelter
    :buy_shelter(shelter) if not lawn.has_room_at(shelter.spot) => :not_on_grass
    :move_shelter(from, _) | :sell_shelter(from) if lawn.shelter_at(from) is none => :unavailable
    :move_shelter(from, to) if from != to and not lawn.has_room_at(to) => :not_on_grass
    :shear if lawn.patches_to_shear() == 0 => :unavailable
    :shear_every_morning(_) if site.place == :shed => :unavailable
    :renew(terms) if site.place == :shed or terms == :trial => :unavailable
    :renew(_) if site.contract.terms == :trial => :on_trial
    else => none
  }
}

fn lack_of_room(company: Company, place: Place, arrivals: Int) -> Refusal? {
  site = company.site(place) else return :unavailable
  if company.staff.team(place).size + arrivals > site.capacity() { :pens_full } else { none }
}

pub fn Chore.apply(self, edit site: Site) {
  claim order_spec.tends(:at(site.place, self), old site, site)

  match self {
    :buy_pen => site.pens += 1
    :buy_shelter(shelter) => site.lawn.shelters.push(shelter)
    :move_shelter(from, to) => for edit shelter in site.lawn.shelters {
      if shelter.spot == from { shelter.spot = to }
    }
    :sell_shelter(spot) => site.lawn.shelters.retain(shelter => shelter.spot != spot)
    :shear => site.lawn.shear()
    :shear_every_morning(is_on) => site.shears_every_morning = is_on
    :open_fridge => site.kitchen.open_fridge()
    :renew(terms) => site.contract.terms = terms
  }
}
