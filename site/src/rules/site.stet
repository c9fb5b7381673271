// A place where the company has set up, with its pens and the state of its lawn.
import json { Json }
import ./calendar { Day, days_a_season, season }
import ./contracts { Contract, standing_after }
import ./gardens
import ./kitchen { Kitchen, fridge_ticks }
import ./lawn { Lawn }
import ./places { Place }
import ./specs/contract_spec
import ./specs/day_spec

pub const places_a_pen = 4
const most_pens = 3
pub const most_staff = 60

// What the client counted and paid at the end of a day.
pub data Inspection { day: Day, squares: Int, fee: Int }
pub Inspection is Json

// The shed has no squares, so its contract promises nothing. `sheared_this_morning` counts the
// squares that the standing order cut, and none that were cut by the button.
pub data Site {
  key place: Place,
  lawn: Lawn,
  pens: Int = 1,
  kitchen: Kitchen = Kitchen {},
  inspection: Inspection? = none,
  contract: Contract = Contract {},
  shears_every_morning: Bool = false,
  sheared_this_morning: Size = 0,
}

pub Site is Json

pub spec fn Site.is_in_range(self) -> Bool {
  1 <= @pens <= most_pens and 0 <= @kitchen.ticks_left <= fridge_ticks and @lawn.is_in_range()
}

pub fn Site.new(place: Place, day: Day) -> Site {
  var site = Site {
    place,
    lawn: Lawn { wanted: place.wanted, squares: gardens.fresh_grass(place) },
  }

  if season(day) == :winter { site.freeze() }
  site
}

pub fn Site.capacity(self) -> Int {
  if @place == :shed { most_staff } else { @pens * places_a_pen }
}

pub fn Site.allows_another_pen(self) -> Bool { @place != :shed and @pens < most_pens }

pub fn Site.allows_another_shelter(self) -> Bool { @lawn.shelters.size < @place.shelters }

pub fn Site.rate(self) -> Int {
  claim result == contract_spec.rate_of(self) and result >= 0

  @contract.terms.rate(@place)
}

// What the client would pay if they came out to count now.
pub fn Site.fee(self) -> Int { @lawn.survey().right * @rate() }

pub fn Site.best_fee(self) -> Int { @lawn.squares.size * @rate() }

// The squares that are promised for an evening, and for a whole season.
pub fn Site.promise(self) -> Int { @contract.terms.promise(@lawn.squares.size) }

pub fn Site.promised_total(self) -> Int {
  claim result == contract_spec.promised_at(self)

  days_a_season * @promise()
}

// The squares that this season's count is still short of its promise.
pub fn Site.missing(self) -> Int { max(@promised_total() - @contract.count, 0) }

// The count that would keep the promise, if it were reached on each of this many evenings.
pub fn Site.needed_over(self, evenings: Int) -> Int {
  require evenings > 0
  claim (result - 1) * evenings < @missing() <= result * evenings

  @missing().ceil_div(evenings)
}

// The client counts the squares on the evening of `day`, and may go on to review the season.
pub fn Site.inspected(self, day: Day) -> Site {
  proved require @lawn.wanted == @place.wanted
  claim contract_spec.is_inspected(day, @contract, result)
  claim result == Site { ..self, inspection: result.inspection, contract: result.contract }
  claim result.contract.terms == @contract.terms

  squares = @lawn.survey().right
  var site = Site { ..self, inspection: Inspection { day, squares, fee: @fee() } }
  site.contract.count = Size(@contract.count + squares)
  if @has_review_on(day) {
    site.contract.standing = standing_after(@contract.standing, site.missing() == 0)
  }

  site
}

pub fn Site.has_review_on(self, day: Day) -> Bool {
  calendar.is_review_day(day) and not @contract.is_first_season
}

// What the client is to be refunded for the review of `day`, once that evening's count is in.
pub fn Site.refund_on(self, day: Day) -> Int {
  claim result == contract_spec.refund_due(day, self)

  if @has_review_on(day) { @missing() * @rate() } else { 0 }
}

pub fn Site.is_leaving(self) -> Bool { @place != :shed and @contract.standing == :leaving }

pub fn Site.earns_warrant(self) -> Bool {
  @place == :palace and @lawn.survey().right * 10 >= @lawn.squares.size * 9
}

// Gets the site ready for the morning of `day`.
pub fn Site.pass_night(edit self, seed: Int, day: Day) {
  require day > 0
  claim day_spec.wakes_on(seed, day, old self, self) and @sheared_this_morning == 0

  @kitchen = Kitchen {}
  @sheared_this_morning = 0
  @contract.pass_night(day)
  if season(day) == :winter {
    @freeze()
  } else if season(day - 1) == :winter {
    @lawn.squares = gardens.fresh_grass(@place)
  } else {
    @lawn.grow(calendar.vigor(seed, day - 1))
  }
}

// The grass dies back, so all winter there's nothing to eat and nothing to be paid for.
fn Site.freeze(edit self) {
  for edit square in @lawn.squares { square.height = 0 }
}
