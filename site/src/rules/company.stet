// The whole company, and how its days go by: breakfast, shearing, grazing, inspection and night.
import json { Json }
import ./books { Books, tab_limit }
import ./calendar { Day, Season, Weather }
import ./contracts { Absence }
import ./gardens
import ./grass { Spot }
import ./grazing { Motion, Shift }
import ./kitchen
import ./larder { Breakfast, helpings_a_bale }
import ./lawn { Shelter }
import ./orders { Order }
import ./pigs { Character, Pig }
import ./places { Place }
import ./rescue { Applicant }
import ./site { Site, most_staff }
import ./specs/contract_spec { is_lost, resale_tonight }
import ./specs/day_spec
import ./specs/order_spec
import ./specs/shearing_spec { is_seen_to, leaves_standing_orders, shearing_bill }
import ./staff { Staff }

// The evening comes after the working day, and lasts long enough to see what the clients paid.
pub const evening_ticks = 16

// `motions` is indexed by id. `loft` counts helpings of hay, and `reputation` counts every square
// that a client has ever paid for. A hutch at the rescue is empty until the morning after a hire.
pub type Company {
  pub readonly seed: Int,
  pub readonly tick: Int = 0,
  pub readonly books: Books,
  pub readonly staff: Staff,
  pub readonly motions: List<Motion>,
  pub readonly sites: List<Site>,
  pub readonly loft: Size = 0,
  pub readonly reputation: Int = 0,
  pub readonly applicants: List<Applicant?> = [],
  adverts: Int = 0,
  pub readonly warrant_day: Day? = none,
  pub readonly absences: List<Absence> = [],
}
  // Whatever else has happened today, every animal has been fed.
  claim every pig in @staff.pigs { pig.fed_on == @books.today.day }
  // Everyone is somewhere: in the shed, or with a client who has been signed.
  claim @motions.size == @staff.pigs.size
  claim @sites.size > 0 and @sites[0].place == :shed
  // allow(slow-guard): There are only nine places.
  claim every pig in @staff.pigs {
    any site in @sites { site.place == pig.posting }
  }
  // No client is signed twice, and so none pays twice, and no team gets two turns in a tick.
  // allow(slow-guard): There are only nine places.
  claim every later, site in @sites {
    every earlier in 0..later { @sites[earlier].place != site.place }
  }
  // Each lawn is grazed to the height that its client asks for, and counted at that height.
  claim every site in @sites { site.lawn.wanted == site.place.wanted }
  // All winter there's nothing to graze, and no square to be paid for.
  // allow(slow-guard): Each square is looked at once.
  claim if calendar.season(@books.today.day) == :winter {
    every site in @sites { site.lawn.is_bare() }
  }
  // A save may have been edited by hand, so its numbers have to be in range.
  claim 0 <= @tick < calendar.ticks_in(@books.today.day) + evening_ticks
  claim every motion in @motions { motion.is_in_range() }
  // allow(slow-guard): Each square and shelter is looked at once.
  claim every site in @sites { site.is_in_range() }
  claim 0 <= @reputation <= Size.largest() and 0 <= @adverts <= Size.largest()
  // The shed has room for everyone, however many clients are lost.
  claim @staff.pigs.size <= most_staff
  // No team is larger than its pens.
  // allow(slow-guard): There are only nine places.
  claim every site in @sites {
    @staff.pigs.count(pig => pig.posting == site.place) <= site.capacity()
  }
  // Only a tick moves the clock, and only an order leaves it still. No third method could keep both
  // of these claims, so those two are the only ways for another module to change a company.
  claim every pub method except [advance] { @day() == old @day() and @tick == old @tick }
  claim every pub method except [carry_out] {
    if old @has_folded() {
      identical(self, old self)
    } else {
      day_spec.is_a_tick_later(old self, self)
    }
  }
  claim every pub method { day_spec.keeps_its_commitments(old self, self) }
  claim every pub method { contract_spec.honors_its_contracts(old self, self) }

pub Company is Json

// The company begins with one bonded pair, one client and one igloo.
pub fn Company.new(seed: Int) -> Company {
  var staff = Staff()
  founders = [
    Character { name: "Pip", temper: :bossy, coat: 0 },
    Character { name: "Wheek", temper: :chatty, coat: 1 },
  ]
  staff.hire(founders, :cottage, 0)

  var cottage = Site(:cottage, 0)
  cottage.lawn.shelters.push(Shelter { design: :igloo, spot: Spot { x: 5, y: 3 } })
  Company {
    seed,
    books: Books(),
    staff,
    motions: [Motion { at: Spot { x: 3, y: 3 } }, Motion { at: Spot { x: 4, y: 4 } }],
    sites: [Site(:shed, 0), cottage],
    applicants: rescue.fresh_applicants(staff.pigs, [seed]),
  }
}

pub fn Company.day(self) -> Day { @books.today.day }

pub fn Company.season(self) -> Season { calendar.season(@day()) }

pub fn Company.weather(self) -> Weather { calendar.weather(@seed, @day()) }

pub fn Company.is_evening(self) -> Bool { @tick >= calendar.ticks_in(@day()) }

pub fn Company.has_folded(self) -> Bool { @books.cash < -tab_limit }

pub fn Company.site(self, place: Place) -> read Site? {
  @sites.first_where(site => site.place == place)
}

pub fn Company.clients(self) -> [Site] { @sites[1..] }

pub fn Company.applicant(self, hutch: Int) -> Applicant? { try @applicants.get(hutch) }

// The day from which a former client will sign again, if that's still to come.
pub fn Company.absent_until(self, place: Place) -> Day? {
  @absences.first_where(absence => absence.place == place and @day() < absence.until)?.until
}

// The clients who have heard of the company, and could be signed today.
pub fn Company.offers(self) -> List<Place> {
  Place.all.filter(place => {
    place.reputation <= @reputation and @site(place) is none and @absent_until(place) is none
  })
}

// Teams keep their postings through the winter, but spend it in the shed.
fn Company.quarters(self, posting: Place) -> Place {
  if @season() == :winter { :shed } else { posting }
}

pub fn Company.whereabouts(self, pig: Pig) -> Place { @quarters(pig.posting) }

pub fn Company.present_at(self, place: Place) -> List<Pig> {
  // Wherever a guinea pig is, its bonded companion is there too.
  claim every pig in result {
    every other in @staff.pigs {
      if other.bond == pig.bond { result.has(other) }
    }
  }

  claim every pig in @staff.pigs { result.has(pig) == (@whereabouts(pig) == place) }

  @staff.pigs.filter(pig => @whereabouts(pig) == place)
}

// Plays one tick. Money moves only at the inspection, and between one day and the next.
pub fn Company.advance(edit self) {
  spec is_last_tick = old @tick + 1 == calendar.ticks_in(old @day()) + evening_ticks
  spec is_night = not old @has_folded() and is_last_tick
  spec is_daytime = not old @has_folded() and not is_last_tick
  spec sold = if is_night { resale_tonight(old self) } else { 0 }
  claim if is_night {
    day_spec.serves_breakfast(old self, self, sold, shearing_bill(@sites))
  }

  claim if is_night {
    day_spec.passes_night((old @sites).filter(site => not is_lost(site)), self)
  }

  claim if is_night {
    every site in @sites { is_seen_to(site, @books.cash) }
  }

  claim if is_daytime { leaves_standing_orders(old @sites, @sites) }
  claim if is_daytime { day_spec.collects_fees(old self, self) }
  claim if is_daytime {
    contract_spec.holds_reviews(old self, self, @tick == calendar.ticks_in(@day()))
  }

  claim if is_daytime {
    @sites.size == old @sites.size
      and every at, site in @sites { day_spec.is_worked(old self, at, site, @motions) }
  }

  claim if is_daytime {
    day_spec.grass_and_bites(self) == day_spec.grass_and_bites(old self)
  }

  // The clock moves nobody but the team of a client who is lost, and those go to the shed.
  claim if is_night {
    contract_spec.recalls_lost_teams(old self, self)
  } else {
    @staff == old @staff
  }

  // Nobody goes hungry, whatever the company owes, and no client pays for a lawn under snow.
  claim if is_night { @books.today.food >= @staff.pigs.size * @season().cucumber }
  claim if @season() == :winter { @books.cash <= old @books.cash + sold }

  // No refund is paid with borrowed money, or out of what's been saved for a winter under way.
  claim if @books.owed < old @books.owed { @books.cash >= 0 and @season() != :winter }

  // No standing order folds the company, gets ahead of a refund, or costs anything in winter.
  claim if is_night and @books.today.purchases != 0 {
    @books.cash >= 0 and @books.owed == 0 and @season() != :winter
  }

  if @has_folded() { return }
  if @tick + 1 >= calendar.ticks_in(@day()) + evening_ticks { return @pass_night() }
  @work_everywhere()
  @tick += 1
  spec worked = @sites
  if @tick == calendar.ticks_in(@day()) { @inspect() }
  prove every at, site in @sites { day_spec.is_worked(old self, at, site, @motions) } by {
    day_spec.inspections_dont_matter(old self, at, worked[at], site, @motions)
  }

  prove every at, was in old @sites {
    @sites[at].place == was.place and @sites[at].contract.terms == was.contract.terms
  }
}

fn Company.work_everywhere(edit self) {
  claim @sites.size == old @sites.size
  claim leaves_standing_orders(old @sites, @sites)
  claim every at, site in @sites {
    site.place == (old @sites)[at].place and day_spec.is_worked(old self, at, site, @motions)
  }

  claim day_spec.grass_and_bites(self) == day_spec.grass_and_bites(old self)

  for at in 0..@sites.size {
    invariant @sites.size == old @sites.size
    invariant every done in 0..at {
      @sites[done].place == (old @sites)[done].place
        and day_spec.is_worked(old self, done, @sites[done], @motions)
    }

    invariant every later in at..@sites.size { @sites[later] == (old @sites)[later] }
    invariant every later in at..@sites.size {
      every pig in day_spec.team_at(old self, @sites[later].place) {
        @motions[pig.id] == (old @motions)[pig.id]
      }
    }

    invariant day_spec.grass_and_bites(self) == day_spec.grass_and_bites(old self)

    spec meanwhile = self
    @work_at(at)
    proof day_spec.other_teams_dont_matter(old self, meanwhile, at, @sites[at], @motions, @motions)
    prove every done in 0..at { day_spec.is_worked(old self, done, @sites[done], @motions) } by {
      day_spec.other_teams_dont_matter(
        old self,
        old self,
        done,
        @sites[done],
        meanwhile.motions,
        @motions,
      )
    }
  }
}

fn Company.work_at(edit self, at: Int) {
  proved require 0 <= at < @sites.size
  claim @sites.size == old @sites.size and @sites[at].place == (old @sites)[at].place
  claim every other, site in @sites { other == at or site == (old @sites)[other] }
  claim every pig in @staff.pigs {
    @whereabouts(pig) == @sites[at].place or @motions[pig.id] == (old @motions)[pig.id]
  }

  claim day_spec.is_worked(old self, at, @sites[at], @motions)
  claim day_spec.grass_and_bites(self) == day_spec.grass_and_bites(old self)

  place = @sites[at].place
  shift = Shift {
    team: @present_at(place),
    garden: gardens.garden(place),
    tick: @tick,
    is_over: @is_evening(),
  }

  is_snack_time = @snack_times(place).has(@tick)

  edit site = @sites[at]
  site.kitchen.pass_tick()
  if is_snack_time { site.kitchen.open_fridge() }
  grazing.work(shift, edit site.lawn, edit site.kitchen, edit @motions)
}

fn Company.snack_times(self, place: Place) -> List<Int> {
  snacks = place.snacks + Int(@weather() == :heat)
  kitchen.snack_times([@seed, @day(), Int(place)], snacks, calendar.ticks_in(@day()))
}

fn Company.inspect(edit self) {
  claim @books.cash == old @books.cash + day_spec.fees_due(@sites)
  claim if @season() == :winter { @books.cash == old @books.cash }
  claim contract_spec.holds_reviews(old self, self, true)
  claim leaves_standing_orders(old @sites, @sites)
  claim every at, site in @sites {
    was = (old @sites)[at]
    site.lawn == was.lawn
      and site.kitchen == was.kitchen
      and site.contract.terms == was.contract.terms
  }

  claim day_spec.grass_and_bites(self) == day_spec.grass_and_bites(old self)

  day = @day()
  @sites = @sites.map(site => site.inspected(day))
  prove @sites.sum(site => site.refund_on(day))
    == @sites.sum(site => contract_spec.refund_due(day, site))
  prove if @season() == :winter {
    every site in @sites { contract_spec.count_at(site) == 0 }
  }

  @books.collect(@sites.sum(site => site.fee()))
  @books.owe(@sites.sum(site => site.refund_on(day)))
  @reputation = Size(@reputation + @sites.sum(site => site.lawn.survey().right))
  if @warrant_day is none and @sites.any(site => site.earns_warrant()) { @warrant_day = day }
}

fn Company.pass_night(edit self) {
  claim @day() == old @day() + 1 and @tick == 0
  claim day_spec.serves_breakfast(old self, self, resale_tonight(old self), shearing_bill(@sites))
  claim every site in @sites { is_seen_to(site, @books.cash) }
  claim if @season() == :winter { shearing_bill(@sites) == 0 }
  claim day_spec.passes_night((old @sites).filter(site => not is_lost(site)), self)
  claim contract_spec.recalls_lost_teams(old self, self)
  claim day_spec.keeps_its_commitments(old self, self)
  claim contract_spec.honors_its_contracts(old self, self)

  @lose_clients()
  spec kept = @sites
  @begin_next_day()
  prove every at, was in kept {
    @sites[at].place == was.place
      and (@sites[at].contract.terms == was.contract.terms or @day() % 28 >= 21)
  }

  prove contract_spec.honors_its_contracts(old self, self)
  spec dawn = @sites
  @follow_standing_orders()
  prove every at, was in dawn {
    @sites[at].place == was.place and @sites[at].contract == was.contract
  }
}

fn Company.begin_next_day(edit self) {
  claim @day() == old @day() + 1 and @tick == 0
  claim day_spec.keeps_its_commitments(old self, self)
  claim day_spec.serves_breakfast(old self, self, 0, 0) and day_spec.passes_night(old @sites, self)
  claim every site in @sites { site.sheared_this_morning == 0 }
  claim @staff.pigs.size == old @staff.pigs.size
  claim every id, pig in @staff.pigs { pig.posting == (old @staff).pigs[id].posting }

  (seed, day, was_winter) = (@seed, @day() + 1, @season() == :winter)
  meal = @breakfast_on(day)
  @tick = 0
  @loft -= meal.from_loft
  @books.open_next_day(meal.cost)
  @staff.mark_fed(day)
  if calendar.season(day) != :winter { @books.pay_refunds() }
  for at, edit site in @sites {
    invariant every done in 0..at {
      day_spec.wakes_on(seed, day, (old @sites)[done], @sites[done])
        and @sites[done].sheared_this_morning == 0
    }

    site.pass_night(seed, day)
  }

  for edit motion in @motions { motion.bites = 0 }
  if was_winter != (@season() == :winter) {
    @motions = @staff.pigs.map(pig => @arrival(pig.posting))
  }

  @applicants = rescue.restocked(@applicants, @staff.pigs, [seed, day, @adverts])
}

// The shears get only what breakfast and refunds have left, and the oldest client goes first.
fn Company.follow_standing_orders(edit self) {
  proved require every site in @sites { site.sheared_this_morning == 0 }
  claim @sites.size == old @sites.size
  claim every at, site in @sites { shearing_spec.follows_its_order((old @sites)[at], site) }
  claim every site in @sites { is_seen_to(site, @books.cash) }
  claim shearing_spec.pays(shearing_bill(@sites), old @books, @books)
  claim if @season() == :winter { shearing_bill(@sites) == 0 }

  for at, edit site in @sites {
    invariant every done in 0..at {
      shearing_spec.follows_its_order((old @sites)[done], @sites[done])
    }

    invariant every done in 0..at { is_seen_to(@sites[done], @books.cash) }
    invariant every later in at..@sites.size { @sites[later] == (old @sites)[later] }
    invariant shearing_spec.pays(shearing_bill(@sites), old @books, @books)

    orders.follow_standing_order(edit site, edit @books)
  }
}

// The shelters are sold before the day's page is closed, so the next still opens with breakfast.
fn Company.lose_clients(edit self) {
  claim @sites == (old @sites).filter(site => not is_lost(site))
  claim @books.cash == old @books.cash + resale_tonight(old self)
  claim contract_spec.recalls_lost_teams(old self, self)
  claim day_spec.keeps_its_commitments(old self, self)

  leaving = @sites.filter(site => site.is_leaving())
  (places, resale) = (leaving.map(site => site.place), leaving.sum(site => site.lawn.resale()))
  prove every site in @sites { places.has(site.place) == is_lost(site) }
  prove every pig in @staff.pigs {
    places.has(pig.posting) == contract_spec.loses(self, pig.posting)
  }

  proof filter_same(@sites, site => not places.has(site.place), site => not is_lost(site))
  prove resale == resale_tonight(self)
  @books.spend(-resale)
  @end_contracts(places)
}

fn Company.end_contracts(edit self, places: [Place]) {
  proved require not places.has(:shed)

  // Whoever grazed at a lost lawn still does without hay at the next breakfast.
  claim every id, motion in @motions { motion.bites == (old @motions)[id].bites }

  today = @day()
  @motions = @staff.pigs.map(pig => {
    motion = @motions[pig.id]
    if places.has(@whereabouts(pig)) {
      Motion { ..@arrival(:shed), bites: motion.bites }
    } else {
      motion
    }
  })

  @staff.recall(places)
  @sites = @sites.filter(site => not places.has(site.place))
  until = contracts.return_day(today)
  @absences = @absences.filter(absence => today < absence.until)
    + places.map(place => Absence { place, until })
}

// Anyone who grazed yesterday can do without hay, except in winter.
fn Company.breakfast_on(self, day: Day) -> Breakfast {
  is_winter = calendar.season(day) == :winter
  needing_hay = @staff.pigs.count(pig => is_winter or @motions[pig.id].bites == 0)
  larder.breakfast(day, @staff.pigs.size, needing_hay, @loft)
}

pub fn Company.carry_out(edit self, order: Order) {
  claim succeeds == (orders.refusal(old self, order) is none)
  claim if fails { identical(self, old self) }
  claim if succeeds {
    @books.cash == old @books.cash - orders.price(old self, order)
  }

  claim order_spec.leaves_the_day_alone(old self, self)
  claim if succeeds { order_spec.stocks_the_loft(order, old self, self) }
  claim if succeeds { order_spec.moves_the_staff(order, old self, self) }
  claim if succeeds { order_spec.tends_the_sites(order, old self, self) }

  // Terms are switched only in winter, and neither to Trial nor from it.
  claim if succeeds and order is :at(place, :renew(terms)) {
    @day() % 28 >= 21
      and terms != :trial
      and every was in old @sites { was.place != place or was.contract.terms != :trial }
  }

  // No order puts the company in debt, or adds to what it owes for food.
  claim @books.cash >= min(old @books.cash, 0)

  if orders.refusal(self, order) is some(reason) { fail reason }
  @books.spend(orders.price(self, order))
  @apply(order)
}

fn Company.apply(edit self, order: Order) {
  proved require orders.obstacle(self, order) is none
  claim @books == old @books
  claim order_spec.leaves_the_day_alone(old self, self)
  claim order_spec.stocks_the_loft(order, old self, self)
  claim order_spec.moves_the_staff(order, old self, self)
  claim order_spec.tends_the_sites(order, old self, self)

  match order {
    :sign(place) => @sites.push(Site(place, @day()))
    :give_up(place) => @end_contracts([place])
    :buy_hay(bales) => @loft += Int(bales) * helpings_a_bale
    :hire(hutch, posting) => {
      applicant = @applicants[hutch].take() else panic("the hutch was checked")
      @hire(applicant.characters, posting)
    }
    :advertise => @advertise()
    :post(bond, posting) => @post(bond, posting)
    :at(place, chore) => for at, edit site in @sites {
      invariant every done in 0..at { order_spec.tends(order, (old @sites)[done], @sites[done]) }

      invariant every later in at..@sites.size { @sites[later] == (old @sites)[later] }

      if site.place == place { chore.apply(edit site) }
    }
  }
}

spec fn Company.has_room(self, place: Place, arrivals: Int) -> Bool {
  any site in @sites {
    site.place == place
      and @staff.pigs.count(pig => pig.posting == place) + arrivals <= site.capacity()
  }
}

fn Company.hire(edit self, newcomers: [Character], posting: Place) {
  proved require @has_room(posting, newcomers.size)
  proved require @staff.pigs.size + newcomers.size <= most_staff

  arrivals = List.filled(newcomers.size, @arrival(posting))
  @staff.hire(newcomers, posting, @day())
  @motions += arrivals
}

fn Company.post(edit self, bond: Int, posting: Place) {
  proved require @has_room(
    posting,
    @staff.pigs.count(pig => pig.bond == bond and pig.posting != posting),
  )

  travelers = @staff.household(bond).map(pig => (pig.id, @whereabouts(pig)))
  @staff.post(bond, posting)
  for (id, origin) in travelers {
    pig = @staff.pigs[id]
    if @whereabouts(pig) != origin {
      @motions[id] = Motion { ..@arrival(posting), bites: @motions[id].bites }
    }
  }
}

// A guinea pig who has just been let out at the gate of wherever it should be.
fn Company.arrival(self, posting: Place) -> Motion {
  Motion { at: gardens.garden(@quarters(posting)).gate() }
}

// Brings a new applicant to every hutch at the rescue.
fn Company.advertise(edit self) {
  @adverts = Size(@adverts + 1)
  @applicants = rescue.fresh_applicants(@staff.pigs, [@seed, @day(), @adverts])
}
