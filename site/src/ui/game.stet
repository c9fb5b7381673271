// The company that's being played, every way to change or replace it, and its place that's in view.
import ../rules/calendar { Season }
import ../rules/company { Company }
import ../rules/orders { Order, Refusal }
import ../rules/places { Place }
import ./refusals
import ./save { Saved }

pub var company = opening_company()
var last_spring = save.load().last_spring
var needs_saving = false
var viewing = first_lawn()

// How many times the company has been replaced. Whatever the player was in the middle of was about
// the old one, and ends when this changes.
pub var replacements = 0

// If the client in view is lost, the view follows its team to the shed.
pub live site = @company.site(@viewing) else @company.sites[0]

// The season that has just begun, until its first tick is played. A folded company sees none.
pub live new_season: Season? = if @company.tick == 0
    and calendar.day_of_season(@company.day()) == 1
    and not @company.has_folded() {
  @company.season()
} else {
  none
}

// A flag that's about the company in play, and so is cleared when that's replaced.
pub helper company_flag(is_set_at_first: Bool = false) {
  var set_during: Int? = if is_set_at_first { @replacements } else { none }
  pub live is_set = @set_during == @replacements

  pub fn set(is_on: Bool) {
    @set_during = if is_on { @replacements } else { none }
  }
}

fn opening_company() -> Company { save.load().company else new_company() }

fn new_company() -> Company { Company(Random.below(1_000_000)) }

fn first_lawn() -> Place { @company.clients().first()?.place else :shed }

pub fn look_at(place: Place) { @viewing = place }

pub fn price(order: Order) -> Int { orders.price(@company, order) }

// Why the order would be refused, if it would.
pub fn objection(order: Order) -> Text? { orders.refusal(@company, order)?.explanation() }

// Returns whether the order was carried out. If it wasn't, the player has been told why.
pub fn give(order: Order) -> ignorable Bool {
  claim Company.carry_out.calls.size == 1
  claim before Company.carry_out(_, given) { given == order }
  claim after Company.carry_out returned _ { request_save called }

  @company.carry_out(order) catch Refusal(reason) {
    refusals.explain(reason.explanation())
    return false
  }

  request_save()
  true
}

pub fn advance() {
  @company.advance()

  // The view follows the staff indoors, and out again.
  if @new_season is some(:winter) { @viewing = :shed }
  if @new_season is some(:spring) {
    @last_spring = @company
    if @site.place == :shed { @viewing = first_lawn() }
  }
}

// The write comes just after the handler that asks for it, and so has all that it changed.
pub fn request_save() { @needs_saving = true }

task write_save {
  run while @needs_saving

  @needs_saving = false
  save.write(Saved { company: @company, last_spring: @last_spring })
}

// Two clocks would keep overwriting each other's days, so the tab that saved last takes over.
task follow_other_tab {
  run while save.from_other_tab is some(newer) and newer.company is some(theirs)

  replace_company(theirs)
  @last_spring = newer.last_spring
  save.mark_taken_up()
}

pub fn start_afresh() {
  @last_spring = none
  take_over(new_company())
}

pub fn retry_year() { take_over(@last_spring else Company(@company.seed)) }

fn take_over(take next: Company) {
  replace_company(next)
  @viewing = first_lawn()
  request_save()
}

fn replace_company(take next: Company) {
  @company = next
  @replacements += 1
}
