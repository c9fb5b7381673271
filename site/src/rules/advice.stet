// What the foreman thinks is most worth doing next.
import ./books { dollars, tab_limit }
import ./calendar
import ./company { Company }
import ./forecast
import ./larder
import ./pigs
import ./site { Site }

pub fn advice(company: Company) -> Text {
  // Until the company folds, he never keeps quiet about a tab, or a shortfall once summer is over.
  spec cash = company.books.cash
  claim if not company.has_folded() and company.day() % 28 >= 14 {
    if cash < 0 {
      result.contains("We owe {dollars(-cash)} for food")
    } else if forecast.winter_spare(company) < 0 {
      result.contains("We're {dollars(-forecast.winter_spare(company))} short")
    }
  }

  if company.has_folded() {
    return "It was a good job while it lasted. I ate a great deal of it."
  }

  if company.day() == 0 and company.tick == 0 {
    return "Press Play and we'll get eating. A second shelter would let us reach more of the lawn."
  }

  // A client who's falling behind is no reason to keep quiet about anything else.
  both(falling_behind(company), chief_concern(company))
    else "All is well. If we finish early and start on the clover, you could always open the fridge."
}

// His priorities in each season, of which he gives the first that applies.
fn chief_concern(company: Company) -> Text? {
  if company.books.cash < 0 { return tab_warning(company) }
  match company.season() {
    :spring => stopped_work(company) else slow_work(company) else opportunity(company)
    :summer => stopped_work(company)
      else pressing_hay_reminder(company)
      else slow_work(company)
      else opportunity(company)
      else hay_reminder(company)
    :autumn => both(stopped_work(company), autumn_shortfall(company))
      else slow_work(company)
      else opportunity(company)
    :winter => winter_shortfall(company)
      else "Nothing to do but eat. It's the time for renewals, under Clients, and to rearrange the teams."
  }
}

// Whichever of two remarks there are to make, one after the other.
fn both(first: Text?, second: Text?) -> Text? {
  opening = first else return second
  closing = second else return opening
  "{opening} {closing}"
}

// Once the last count is in, it's too late for a warning.
fn falling_behind(company: Company) -> Text? {
  evenings = forecast.evenings_left(company)
  if evenings == 0 { return none }
  behind = company.clients().filter(site => forecast.is_behind_at(company, site))
  worst = try behind.min_by(site => site.contract.standing == :content)
  risk = if worst.contract.standing == :content { "" } else { ", or we'll lose it" }
  others = behind.filter(site => site.place != worst.place).map(site => site.place.title)
  also = match others.size {
    0 => ""
    1 => " {others[0]} is behind too."
    else => " {others.size} other clients are behind too."
  }

  "{worst.place.title} is falling behind, and needs {worst.needed_over(evenings)} an evening{risk}.{also}"
}

fn tab_warning(company: Company) -> Text {
  "We owe {dollars(-company.books.cash)} for food, and can't buy anything else. "
    + "Past {dollars(tab_limit)}, we fold.{way_to_raise_cash(company)}"
}

fn way_to_raise_cash(company: Company) -> Str {
  if company.sites.all(site => site.lawn.shelters.is_empty()) { return "" }
  if company.season() == :winter { return " Shelters can be sold." }
  " Shelters can be sold, but that costs grazing."
}

fn shortfall(company: Company) -> Text? {
  spare = forecast.winter_spare(company)
  if spare >= 0 { none } else { "We're {dollars(-spare)} short of the winter bill." }
}

fn autumn_shortfall(company: Company) -> Text? {
  warning = try shortfall(company)
  if not is_hay_worth_buying(company) { return "{warning} New mouths would swell it." }
  "{warning} Hay would shrink it, and new mouths would swell it."
}

fn winter_shortfall(company: Company) -> Text? {
  warning = try shortfall(company)

  // No more fees come in before the thaw, so the whole shortfall will go on the tab.
  fate = if forecast.winter_spare(company) < -tab_limit {
    " As things stand, we will fold."
  } else {
    ""
  }

  "{warning}{fate}{way_to_raise_cash(company)}"
}

// Hay is pressing just as summer begins and ends.
fn pressing_hay_reminder(company: Company) -> Text? {
  if calendar.day_of_season(company.day()) is 1 | 7 { hay_reminder(company) } else { none }
}

fn hay_reminder(company: Company) -> Text? {
  if not is_hay_worth_buying(company) { return none }
  "Hay is never cheaper than in summer. It's ten times the price once the snow comes."
}

// Whether one more bale would take more off the winter bill than it costs.
fn is_hay_worth_buying(company: Company) -> Bool {
  (day, loft) = (company.day(), company.loft + larder.helpings_a_bale)
  saving = forecast.winter_bill(company) - larder.winter_bill(day, company.staff.pigs.size, loft)
  saving > larder.bale_price(day)
}

fn stopped_work(company: Company) -> Text? { first_found(company, site => stoppage(company, site)) }

fn slow_work(company: Company) -> Text? {
  first_found(company, site => inefficiency(company, site))
}

fn first_found(company: Company, look: fn(Site) -> Text?) -> Text? {
  for site in company.clients() {
    if look(site) is some(found) { return found }
  }

  none
}

// Something that stops work altogether.
fn stoppage(company: Company, site: Site) -> Text? {
  (title, team) = (site.place.title, company.staff.team(site.place))
  if team.is_empty() {
    return "Nobody is working at {title}. Hire a pair, or send one over."
  }

  if site.lawn.shelters.is_empty() {
    return "We won't graze in the open. {title} needs a shelter."
  }

  lonely = try team.first_where(pig => pig.mood_in(team) == :lonely)
  "{lonely.character.name} has no friend at {title}, and won't eat a blade without one."
}

fn inefficiency(company: Company, site: Site) -> Text? {
  (title, team, lawn) = (site.place.title, company.staff.team(site.place), site.lawn)
  if not pigs.quarrels(team).is_empty() {
    return "There's a quarrel at {title}, and it's slowing the work."
  }

  exposed = lawn.squares.count(square => not lawn.is_sheltered(square.spot))
  if exposed * 4 > lawn.squares.size {
    return "{exposed} squares at {title} are out of reach. We need more shelter, or better placed."
  }

  if lawn.patches_to_shear() >= 4 {
    return "Some of {title} has grown too tall for us. Fetch the shears!"
  }

  if team.size >= site.place.crew { return none }
  "{title} is a lot of lawn for {team.size}. About {site.place.crew} of us could keep up with it."
}

fn opportunity(company: Company) -> Text? {
  if not company.staff.team(:shed).is_empty() {
    return "There are staff in the shed, eating hay that we pay for."
  }

  if company.offers().first() is some(place) {
    return "{place.title} would like a word. See Clients."
  }

  if company.site(:palace) is not none and company.warrant_day is none {
    return "Nine squares in ten at the Palace wins the Royal Warrant. It will take our fastest eaters."
  }

  none
}
