// How a company's days go by, in the order that things happen:
//   1. At each tick, every team works.
//   2. As the working day ends, the clients inspect and pay, and may review the season.
//   3. In the night, any client with a second complaint is lost.
//   4. The next day begins with breakfast and refunds, on lawns that have grown.
//   5. The standing orders are followed.
part of company

// Plays one tick. Money moves only at the inspection, and between one day and the next.
pub fn Company.advance(edit self) {
  claim day_spec.plays_a_tick(old self, self)
  claim day_spec.does_no_harm(old self, self)

  if @has_folded() { return }
  if @tick + 1 >= calendar.ticks_in(@day()) + evening_ticks { return @pass_night() }
  @work_everywhere()
  @tick += 1
  spec worked = @sites
  if @tick == calendar.ticks_in(@day()) { @inspect() }

  // An inspection replaces every site, so what's known of the teams' work has to be carried over.
  prove every at, site in @sites { day_spec.is_worked(old self, at, site, @motions) } by {
    day_spec.inspections_dont_matter(old self, at, worked[at], site, @motions)
  }
}

fn Company.work_everywhere(edit self) {
  claim day_spec.is_all_worked(old self, self)

  for at in 0..@sites.size {
    invariant day_spec.is_worked_up_to(at, old self, self)

    spec meanwhile = self
    @work_at(at)

    // work_at speaks of the company as this turn began, and the invariant of it as the tick began.
    proof day_spec.other_teams_dont_matter(old self, meanwhile, at, @sites[at], @motions, @motions)

    // This turn has changed `motions`, but not those of the teams that have had theirs.
    prove every done in 0..at { day_spec.is_worked(old self, done, @sites[done], @motions) } by {
      day_spec.other_teams_dont_matter(
        old self,
        old self,
        done,
        @sites[done],
        meanwhile.motions,
        @motions,
      )
    }
  }
}

fn Company.work_at(edit self, at: Int) {
  proved require 0 <= at < @sites.size
  claim @sites.size == old @sites.size and @sites[at].place == (old @sites)[at].place
  claim every other, site in @sites { other == at or site == (old @sites)[other] }
  claim every pig in @staff.pigs {
    @whereabouts(pig) == @sites[at].place or @motions[pig.id] == (old @motions)[pig.id]
  }

  claim day_spec.is_worked(old self, at, @sites[at], @motions)
  claim day_spec.grass_and_bites(self) == day_spec.grass_and_bites(old self)

  place = @sites[at].place
  shift = Shift {
    team: @present_at(place),
    garden: gardens.garden(place),
    tick: @tick,
    is_over: @is_evening(),
  }

  is_snack_time = @snack_times(place).has(@tick)

  edit site = @sites[at]
  site.kitchen.pass_tick()
  if is_snack_time { site.kitchen.open_fridge() }
  grazing.work(shift, edit site.lawn, edit site.kitchen, edit @motions)
}

fn Company.snack_times(self, place: Place) -> List<Int> {
  snacks = place.snacks + Int(@weather() == :heat)
  kitchen.snack_times([@seed, @day(), Int(place)], snacks, calendar.ticks_in(@day()))
}

fn Company.inspect(edit self) {
  claim @books.cash == old @books.cash + day_spec.fees_due(@sites)
  claim if @season() == :winter { @books.cash == old @books.cash }
  claim contract_spec.holds_reviews(old self, self, true)
  claim leaves_standing_orders(old @sites, @sites)
  claim every at, site in @sites {
    was = (old @sites)[at]
    site.lawn == was.lawn
      and site.kitchen == was.kitchen
      and site.contract.terms == was.contract.terms
  }

  claim day_spec.grass_and_bites(self) == day_spec.grass_and_bites(old self)

  day = @day()
  @sites = @sites.map(site => site.inspected(day))

  // A bare lawn has no square at any client's height, which is why winter's fees come to nothing.
  prove if @season() == :winter {
    every site in @sites { contract_spec.count_at(site) == 0 }
  }

  @books.collect(@sites.sum(site => site.fee()))
  @books.owe(@sites.sum(site => site.refund_on(day)))
  @reputation = Size(@reputation + @sites.sum(site => site.lawn.survey().right))
  if @warrant_day is none and @sites.any(site => site.earns_warrant()) { @warrant_day = day }
}

fn Company.pass_night(edit self) {
  claim @day() == old @day() + 1 and @tick == 0
  claim day_spec.is_night_passed(old self, self)
  claim if @season() == :winter { shearing_bill(@sites) == 0 }
  claim day_spec.keeps_its_commitments(old self, self)
  claim contract_spec.honors_its_contracts(old self, self)

  @lose_clients()
  @begin_next_day()

  // The sale, breakfast and the shears are too much to add up at once, so this is the sum so far.
  prove day_spec.serves_breakfast(old self, self, resale_tonight(old self), 0)
  @follow_standing_orders()
}

// The shelters are sold before the day's page is closed, so the next still opens with breakfast.
fn Company.lose_clients(edit self) {
  claim @sites == (old @sites).filter(site => not is_lost(site))
  claim @books.cash == old @books.cash + resale_tonight(old self)
  claim contract_spec.recalls_lost_teams(old self, self)
  claim day_spec.keeps_its_commitments(old self, self)

  leaving = @sites.filter(site => site.is_leaving())
  (places, resale) = (leaving.map(site => site.place), leaving.sum(site => site.lawn.resale()))

  // The code goes by place and the claims by site, which agree since no client is signed twice.
  prove every site in @sites { places.has(site.place) == is_lost(site) }

  // The code and the spec each add up the sale in their own way.
  prove resale == resale_tonight(self)
  @books.spend(-resale)
  @end_contracts(places)
}

fn Company.begin_next_day(edit self) {
  claim @day() == old @day() + 1 and @tick == 0
  claim day_spec.keeps_its_commitments(old self, self)
  claim day_spec.serves_breakfast(old self, self, 0, 0) and day_spec.passes_night(old @sites, self)
  claim every site in @sites { site.sheared_this_morning == 0 }
  claim @staff.pigs.size == old @staff.pigs.size
  claim every id, pig in @staff.pigs { pig.posting == (old @staff).pigs[id].posting }

  (seed, day, was_winter) = (@seed, @day() + 1, @season() == :winter)
  meal = @breakfast_on(day)
  @tick = 0
  @loft -= meal.from_loft
  @books.open_next_day(meal.cost)
  @staff.mark_fed(day)
  if calendar.season(day) != :winter { @books.pay_refunds() }

  for at, edit site in @sites {
    invariant every done in 0..at {
      day_spec.wakes_on(seed, day, (old @sites)[done], @sites[done])
        and @sites[done].sheared_this_morning == 0
    }

    site.pass_night(seed, day)
  }

  for edit motion in @motions { motion.bites = 0 }

  // The staff move into the shed as winter begins, and out again at the thaw.
  if was_winter != (@season() == :winter) {
    @motions = @staff.pigs.map(pig => @arrival(pig.posting))
  }

  @applicants = rescue.restocked(@applicants, @staff.pigs, [seed, day, @adverts])
}

// Anyone who grazed yesterday can do without hay, except in winter.
fn Company.breakfast_on(self, day: Day) -> Breakfast {
  is_winter = calendar.season(day) == :winter
  needing_hay = @staff.pigs.count(pig => is_winter or @motions[pig.id].bites == 0)
  larder.breakfast(day, @staff.pigs.size, needing_hay, @loft)
}

// The shears get only what breakfast and refunds have left, and the oldest client goes first.
fn Company.follow_standing_orders(edit self) {
  proved require every site in @sites { site.sheared_this_morning == 0 }
  claim @sites.size == old @sites.size
  claim every at, site in @sites { shearing_spec.follows_its_order((old @sites)[at], site) }
  claim every site in @sites { is_seen_to(site, @books.cash) }
  claim shearing_spec.pays(shearing_bill(@sites), old @books, @books)
  claim if @season() == :winter { shearing_bill(@sites) == 0 }

  for at, edit site in @sites {
    invariant every done in 0..at {
      shearing_spec.follows_its_order((old @sites)[done], @sites[done])
    }

    invariant every done in 0..at { is_seen_to(@sites[done], @books.cash) }
    invariant every later in at..@sites.size { @sites[later] == (old @sites)[later] }
    invariant shearing_spec.pays(shearing_bill(@sites), old @books, @books)

    follow_standing_order(edit site, edit @books)
  }
}

// Does what the Shear button would, so the whole lawn is left if the cash won't cover it.
fn follow_standing_order(edit site: Site, edit books: Books) {
  proved require site.sheared_this_morning == 0
  claim shearing_spec.follows_its_order(old site, site)
  claim is_seen_to(site, books.cash)
  claim shearing_spec.pays(50 * site.sheared_this_morning, old books, books)

  cost = orders.price_at(site, :shear)
  if not site.shears_every_morning or not books.can_afford(cost) { return }
  books.spend(cost)
  site.sheared_this_morning = site.lawn.patches_to_shear()
  site.lawn.shear()
}
