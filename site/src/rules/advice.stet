// What the foreman thinks is most worth doing next.
import ./books { dollars, tab_limit }
import ./calendar
import ./company { Company }
import ./larder
import ./pigs
import ./site { Site }

pub fn advice(company: Company) -> Text {
  // Until the company folds, he never keeps quiet about a tab, or a shortfall once summer is over.
  spec cash = company.books.cash
  claim if not company.has_folded() and company.day() % 28 >= 14 {
    if cash < 0 {
      result.contains("We owe {dollars(-cash)} for food")
    } else if company.winter_spare() < 0 {
      result.contains("We're {dollars(-company.winter_spare())} short")
    }
  }

  if company.has_folded() {
    return "It was a good job while it lasted. I ate a great deal of it."
  }

  if company.day() == 0 and company.tick == 0 {
    return "Press Play and we'll get eating. A second shelter would let us reach more of the lawn."
  }

  // A client who's falling behind is no reason to keep quiet about anything else.
  found = [falling_behind(company), chief_concern(company)].filter_map(it => it)
  if not found.is_empty() { return found.join(" ") }
  "All is well. If we finish early and start on the clover, you could always open the fridge."
}

fn chief_concern(company: Company) -> Text? {
  if company.books.cash < 0 {
    return "We owe {dollars(-company.books.cash)} for food, and can't buy anything else. "
      + "Past {dollars(tab_limit)}, we fold.{way_to_raise_cash(company)}"
  }

  if company.season() == :winter {
    return winter_warning(company)
      else "Nothing to do but eat. It's the time for renewals, under Clients, and to rearrange the teams."
  }

  stopped = first_found(company, site => stoppage(company, site))
  if winter_warning(company) is some(warning) {
    return if stopped is some(first) { "{first} {warning}" } else { warning }
  }

  // Hay comes first just as summer begins and ends, and otherwise waits for a quiet moment.
  is_hay_day = calendar.day_of_season(company.day()) is 1 | 7
  stopped
    else (if is_hay_day { hay_reminder(company) } else { none })
    else first_found(company, site => inefficiency(company, site))
    else opportunity(company)
    else hay_reminder(company)
}

fn way_to_raise_cash(company: Company) -> Text {
  if company.sites.all(site => site.lawn.shelters.is_empty()) { return "" }
  " Shelters can be sold{cost_of_selling(company)}."
}

// This ends any sentence that suggests selling a shelter.
pub fn cost_of_selling(company: Company) -> Str {
  if company.season() == :winter { "" } else { ", but that costs grazing" }
}

// Once the last count is in, it's too late for a warning.
fn falling_behind(company: Company) -> Text? {
  evenings = company.evenings_left()
  if evenings == 0 { return none }
  behind = company.clients().filter(site => company.is_behind_at(site))
  worst = try behind.min_by(site => site.contract.standing == :content)
  risk = if worst.contract.standing == :content { "" } else { ", or we'll lose it" }
  others = behind.filter(site => site.place != worst.place).map(site => site.place.title)
  also = match others.size {
    0 => ""
    1 => " {others[0]} is behind too."
    else => " {others.size} other clients are behind too."
  }

  "{worst.place.title} is falling behind, and needs {worst.needed_over(evenings)} an evening{risk}.{also}"
}

fn first_found(company: Company, look: fn(Site) -> Text?) -> Text? {
  for site in company.sites {
    if site.place != :shed and look(site) is some(found) { return found }
  }

  none
}

// Something that stops work altogether.
fn stoppage(company: Company, site: Site) -> Text? {
  (title, team) = (site.place.title, company.staff.team(site.place))
  if team.is_empty() {
    return "Nobody is working at {title}. Hire a pair, or send one over."
  }

  if site.lawn.shelters.is_empty() {
    return "We won't graze in the open. {title} needs a shelter."
  }

  lonely = try team.first_where(pig => pig.mood_in(team) == :lonely)
  "{lonely.character.name} has no friend at {title}, and won't eat a blade without one."
}

// Whether one more bale would take more off the winter bill than it costs.
fn is_hay_worth_buying(company: Company) -> Bool {
  (day, loft) = (company.day(), company.loft + larder.helpings_a_bale)
  saving = company.winter_bill() - larder.winter_bill(day, company.staff.pigs.size, loft)
  saving > larder.bale_price(day)
}

fn hay_reminder(company: Company) -> Text? {
  if company.season() != :summer or not is_hay_worth_buying(company) { return none }
  "Hay is never cheaper than in summer. It's ten times the price once the snow comes."
}

fn winter_warning(company: Company) -> Text? {
  shortfall = -company.winter_spare()
  if company.season() is :spring | :summer or shortfall <= 0 { return none }
  warning = "We're {dollars(shortfall)} short of the winter bill."
  if company.season() == :autumn {
    if not is_hay_worth_buying(company) { return "{warning} New mouths would swell it." }
    return "{warning} Hay would shrink it, and new mouths would swell it."
  }

  // No more fees come in before the thaw, so the whole shortfall will go on the tab.
  fate = if shortfall > tab_limit { " As things stand, we will fold." } else { "" }
  "{warning}{fate}{way_to_raise_cash(company)}"
}

fn inefficiency(company: Company, site: Site) -> Text? {
  (title, team, lawn) = (site.place.title, company.staff.team(site.place), site.lawn)
  if not pigs.quarrels(team).is_empty() {
    return "There's a quarrel at {title}, and it's slowing the work."
  }

  exposed = lawn.squares.count(square => not lawn.is_sheltered(square.spot))
  if exposed * 4 > lawn.squares.size {
    return "{exposed} squares at {title} are out of reach. We need more shelter, or better placed."
  }

  if lawn.patches_to_shear() >= 4 {
    return "Some of {title} has grown too tall for us. Fetch the shears!"
  }

  if team.size >= site.place.crew { return none }
  "{title} is a lot of lawn for {team.size}. About {site.place.crew} of us could keep up with it."
}

fn opportunity(company: Company) -> Text? {
  if not company.staff.team(:shed).is_empty() {
    return "There are staff in the shed, eating hay that we pay for."
  }

  if company.offers().first() is some(place) {
    return "{place.title} would like a word. See Clients."
  }

  if company.site(:palace) is not none and company.warrant_day is none {
    return "Nine squares in ten at the Palace wins the Royal Warrant. It will take our fastest eaters."
  }

  none
}
