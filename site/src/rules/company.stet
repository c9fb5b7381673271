// The whole company, and what always holds of it. Only this module can change one, and it does so
// in its two parts. company_day.stet has the course of a day, and company_orders.stet the orders.
import json { Json }
import ./books { Books, tab_limit }
import ./calendar { Day, Season, Weather }
import ./contracts { Absence }
import ./gardens
import ./grass { Spot }
import ./grazing { Motion, Shift }
import ./kitchen
import ./larder { Breakfast, helpings_a_bale }
import ./lawn { Shelter }
import ./orders { Order }
import ./pigs { Character, Pig }
import ./places { Place }
import ./rescue { Applicant }
import ./site { Site, most_staff }
import ./specs/contract_spec { is_lost, resale_tonight }
import ./specs/day_spec
import ./specs/order_spec
import ./specs/shearing_spec { is_seen_to, leaves_standing_orders, shearing_bill }
import ./staff { Staff }

part company_day, company_orders

// The evening comes after the working day, and lasts long enough to see what the clients paid.
pub const evening_ticks = 16

// `motions` is indexed by id. `loft` counts helpings of hay, and `reputation` counts every square
// that a client has ever paid for. A hutch at the rescue is empty until the morning after a hire.
pub type Company {
  pub readonly seed: Int,
  pub readonly tick: Int = 0,
  pub readonly books: Books,
  pub readonly staff: Staff,
  pub readonly motions: List<Motion>,
  pub readonly sites: List<Site>,
  pub readonly loft: Size = 0,
  pub readonly reputation: Int = 0,
  pub readonly applicants: List<Applicant?> = [],
  adverts: Int = 0,
  pub readonly warrant_day: Day? = none,
  pub readonly absences: List<Absence> = [],
}
  // Whatever else has happened today, every animal has been fed.
  claim every pig in @staff.pigs { pig.fed_on == @books.today.day }
  // Everyone is somewhere: in the shed, or with a client who has been signed.
  claim @motions.size == @staff.pigs.size
  claim @sites.size > 0 and @sites[0].place == :shed
  // allow(slow-guard): There are only nine places.
  claim every pig in @staff.pigs {
    any site in @sites { site.place == pig.posting }
  }
  // No client is signed twice, and so none pays twice, and no team gets two turns in a tick.
  // allow(slow-guard): There are only nine places.
  claim every later, site in @sites {
    every earlier in 0..later { @sites[earlier].place != site.place }
  }
  // Each lawn is grazed to the height that its client asks for, and counted at that height.
  claim every site in @sites { site.lawn.wanted == site.place.wanted }
  // All winter there's nothing to graze, and no square to be paid for.
  // allow(slow-guard): Each square is looked at once.
  claim if calendar.season(@books.today.day) == :winter {
    every site in @sites { site.lawn.is_bare() }
  }
  // A save may have been edited by hand, so its numbers have to be in range.
  claim 0 <= @tick < calendar.ticks_in(@books.today.day) + evening_ticks
  claim every motion in @motions { motion.is_in_range() }
  // allow(slow-guard): Each square and shelter is looked at once.
  claim every site in @sites { site.is_in_range() }
  claim 0 <= @reputation <= Size.largest() and 0 <= @adverts <= Size.largest()
  // The shed has room for everyone, however many clients are lost.
  claim @staff.pigs.size <= most_staff
  // No team is larger than its pens.
  // allow(slow-guard): There are only nine places.
  claim every site in @sites {
    @staff.pigs.count(pig => pig.posting == site.place) <= site.capacity()
  }
  // Only a tick moves the clock, and only an order leaves it still. No third method could keep both
  // of these claims, so those two are the only ways for another module to change a company.
  claim every pub method except [advance] { @day() == old @day() and @tick == old @tick }
  claim every pub method except [carry_out] {
    if old @has_folded() {
      identical(self, old self)
    } else {
      day_spec.is_a_tick_later(old self, self)
    }
  }
  claim every pub method { day_spec.keeps_its_commitments(old self, self) }
  claim every pub method { contract_spec.honors_its_contracts(old self, self) }

pub Company is Json

// The company begins with one bonded pair, one client and one igloo.
pub fn Company.new(seed: Int) -> Company {
  var staff = Staff()
  founders = [
    Character { name: "Pip", temper: :bossy, coat: 0 },
    Character { name: "Wheek", temper: :chatty, coat: 1 },
  ]
  staff.hire(founders, :cottage, 0)

  var cottage = Site(:cottage, 0)
  cottage.lawn.shelters.push(Shelter { design: :igloo, spot: Spot { x: 5, y: 3 } })
  Company {
    seed,
    books: Books(),
    staff,
    motions: [Motion { at: Spot { x: 3, y: 3 } }, Motion { at: Spot { x: 4, y: 4 } }],
    sites: [Site(:shed, 0), cottage],
    applicants: rescue.fresh_applicants(staff.pigs, [seed]),
  }
}

pub fn Company.day(self) -> Day { @books.today.day }

pub fn Company.season(self) -> Season { calendar.season(@day()) }

pub fn Company.weather(self) -> Weather { calendar.weather(@seed, @day()) }

pub fn Company.is_evening(self) -> Bool { @tick >= calendar.ticks_in(@day()) }

pub fn Company.has_folded(self) -> Bool { @books.cash < -tab_limit }

pub fn Company.site(self, place: Place) -> read Site? {
  @sites.first_where(site => site.place == place)
}

pub fn Company.clients(self) -> [Site] { @sites[1..] }

pub fn Company.applicant(self, hutch: Int) -> Applicant? { try @applicants.get(hutch) }

// The day from which a former client will sign again, if that's still to come.
pub fn Company.absent_until(self, place: Place) -> Day? {
  @absences.first_where(absence => absence.place == place and @day() < absence.until)?.until
}

// The clients who have heard of the company, and could be signed today.
pub fn Company.offers(self) -> List<Place> {
  Place.all.filter(place => {
    place.reputation <= @reputation and @site(place) is none and @absent_until(place) is none
  })
}

// Teams keep their postings through the winter, but spend it in the shed.
fn Company.quarters(self, posting: Place) -> Place {
  if @season() == :winter { :shed } else { posting }
}

pub fn Company.whereabouts(self, pig: Pig) -> Place { @quarters(pig.posting) }

pub fn Company.present_at(self, place: Place) -> List<Pig> {
  // Wherever a guinea pig is, its bonded companion is there too.
  claim every pig in result {
    every other in @staff.pigs {
      if other.bond == pig.bond { result.has(other) }
    }
  }

  claim every pig in @staff.pigs { result.has(pig) == (@whereabouts(pig) == place) }

  @staff.pigs.filter(pig => @whereabouts(pig) == place)
}

// The clients at these places have been lost in the night, or given up by an order.
fn Company.end_contracts(edit self, places: [Place]) {
  proved require not places.has(:shed)

  // Whoever grazed at a lost lawn still does without hay at the next breakfast.
  claim every id, motion in @motions { motion.bites == (old @motions)[id].bites }

  today = @day()
  @motions = @staff.pigs.map(pig => {
    motion = @motions[pig.id]
    if places.has(@whereabouts(pig)) {
      Motion { ..@arrival(:shed), bites: motion.bites }
    } else {
      motion
    }
  })

  @staff.recall(places)
  @sites = @sites.filter(site => not places.has(site.place))
  until = contracts.return_day(today)
  @absences = @absences.filter(absence => today < absence.until)
    + places.map(place => Absence { place, until })
}

// A guinea pig who has just been let out at the gate of wherever it should be.
fn Company.arrival(self, posting: Place) -> Motion {
  Motion { at: gardens.garden(@quarters(posting)).gate() }
}
