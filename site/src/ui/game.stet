// The game that's being played, its clock, and its copy in the browser's storage.
import widgets/dialog
import widgets/toasts
import ../rules/calendar { Season }
import ../rules/company { Company }
import ../rules/orders { Order, Refusal }
import ../rules/places { Place }
import ./hand
import ./handbook
import ./promise
import ./refusals
import ./save { Saved }

// At ordinary speed, a day takes about twenty seconds.
const tick_ms = 170.0

pub table Speed | label: Str | times: F64 {
  stroll        | "1×"       | 1.0
  trot          | "3×"       | 3.0
  zoom          | "8×"       | 8.0
}

pub var company = opening_company()
var last_spring = save.load().last_spring
var needs_saving = false
var is_offering_fresh_start = false
pub var is_celebrating = false
pub var is_renewing = is_renewal_morning()
pub var is_running = false
pub var speed = Speed.stroll
var viewing = first_lawn()

// If the client in view is lost, the view follows its team to the shed.
pub live site = @company.site(@viewing) else @company.sites[0]

fn opening_company() -> Company { save.load().company else new_company() }

fn first_lawn() -> Place { @company.clients().first()?.place else :shed }

fn new_company() -> Company { Company(Random.below(1_000_000)) }

// The write comes just after the handler that asks for it, and so has all that it changed.
fn request_save() { @needs_saving = true }

task write_save {
  run while @needs_saving

  @needs_saving = false
  save.write(Saved { company: @company, last_spring: @last_spring })
}

// Two clocks would keep overwriting each other's days, so the tab that saved last takes over.
task follow_other_tab {
  run while save.from_other_tab is some(newer) and newer.company is some(theirs)

  replace_company(theirs)
  @last_spring = newer.last_spring
  save.mark_taken_up()
}

// Whatever the player was in the middle of was about the old company, and ends with it.
fn replace_company(take next: Company) {
  @company = next
  @is_running = false
  @is_celebrating = false
  @is_renewing = false
  @is_offering_fresh_start = false
  hand.let_go()
}

pub fn offer_fresh_start() { @is_offering_fresh_start = true }

// If the company is replaced meanwhile, this stops, and its question goes unanswered.
task ask_to_start_afresh {
  run while @is_offering_fresh_start

  is_agreed = await dialog.confirm(
    "Start a new company?",
    detail: "This company and its books will be lost.",
    accept: "Start over",
    is_destructive: true,
  )

  @is_offering_fresh_start = false
  if is_agreed { start_afresh() }
}

fn start_afresh() {
  @last_spring = none
  take_over(new_company())
  handbook.close()
}

pub fn retry_year() { take_over(@last_spring else Company(@company.seed)) }

fn take_over(take next: Company) {
  replace_company(next)
  @viewing = first_lawn()
  request_save()
}

pub fn toggle_clock() {
  @is_running = not @is_running and not @company.has_folded()
  request_save()
}

pub fn set_speed(chosen: Speed) {
  @speed = chosen
  @is_running = not @company.has_folded()
}

pub fn look_at(place: Place) { @viewing = place }

pub fn price(order: Order) -> Int { orders.price(@company, order) }

// Why the order would be refused, if it would.
pub fn objection(order: Order) -> Text? { orders.refusal(@company, order)?.explanation() }

// Returns whether the order was carried out. If it wasn't, the player has been told why.
pub fn give(order: Order) -> ignorable Bool {
  claim Company.carry_out.calls.size == 1
  claim before Company.carry_out(_, given) { given == order }
  claim after Company.carry_out returned _ { request_save called }

  @company.carry_out(order) catch Refusal(reason) {
    refusals.explain(reason.explanation())
    return false
  }

  request_save()
  true
}

task run_clock {
  run while @is_running

  var last_frame = await Window.next_frame(), owed_ms = 0.0
  loop {
    now = await Window.next_frame()

    // A hidden tab gets no frames, so the company waits for its owner to come back.
    owed_ms += min(now - last_frame, 250.0) * @speed.times
    last_frame = now
    while owed_ms >= tick_ms and @is_running {
      owed_ms -= tick_ms
      play_tick()
    }
  }
}

fn play_tick() {
  (was_evening, reputation, had_warrant) =
    (@company.is_evening(), @company.reputation, @company.warrant_day is not none)
  @company.advance()
  if @company.is_evening() == was_evening { return }

  if was_evening { greet_morning() } else { announce_reviews() }
  for place in @company.offers() {
    if place.reputation > reputation {
      toasts.show("{place.title} would like to hire you.", kind: :success)
    }
  }

  if not had_warrant and @company.warrant_day is not none { @is_celebrating = true }
  if is_renewal_morning() { open_renewals() }
  if @is_celebrating or @company.has_folded() { @is_running = false }
  request_save()
}

pub fn stop_celebrating() { @is_celebrating = false }

fn is_renewal_morning() -> Bool {
  @company.season() == :winter
    and calendar.day_of_season(@company.day()) == 1
    and @company.tick == 0
    and not @company.has_folded()
}

pub fn open_renewals() {
  if @is_running { toggle_clock() }
  @is_renewing = true
}

pub fn close_renewals() { @is_renewing = false }

fn announce_reviews() {
  reviewed = @company.clients().filter(client => client.has_review_on(@company.day()))
  pleased = reviewed.filter(client => client.missing() == 0).map(client => client.place.title)
  if not pleased.is_empty() {
    news = "{@company.season().label}'s promise was kept at {pleased.join(", ")}."
    toasts.show(news, kind: :success, duration: 8s)
  }

  for client in reviewed.filter(client => client.missing() > 0) {
    news = "{client.place.title} has complained. {promise.shortfall(client)}"
    toasts.show(news, kind: :warning, duration: 12s)
  }
}

fn greet_morning() {
  if @company.has_folded() or calendar.day_of_season(@company.day()) != 1 { return }
  season = @company.season()
  toasts.show(greeting(season), duration: 8s)

  // The view follows the staff indoors, and out again.
  if season == :winter { @viewing = :shed }
  if season == :spring {
    @last_spring = @company
    if @site.place == :shed { @viewing = first_lawn() }
  }
}

table greeting(season: Season) -> Str {
  :spring => "The thaw! Every lawn starts afresh, and every team is back at work."
  :summer => "Summer. The grass is at its fastest, and hay is at its cheapest."
  :autumn => "Autumn. There's one week of fees left before the snow."
  :winter => "Winter. The lawns are asleep, and the staff are not."
}
