// A client's terms, and how this season's count is measuring up to them.
import ../rules/books { dollars }
import ../rules/calendar
import ../rules/contracts { Contract }
import ../rules/forecast
import ../rules/site { Site }
import ./game

pub view Promise(site: Site) {
  (count, total) = (site.contract.count, site.promised_total())

  <div class="promise">
    <p class="row">
      <Badges contract={site.contract}/>
      if game.company.season() != :winter {
        <span class="tally end"><strong>"{count} of {total}"</strong>" this season"</span>
      }
    </p>
    if game.company.season() != :winter {
      <progress aria-label="This season's count" value={min(count, total)} max={total}></progress>
    }
    <p class="outlook" class.behind={forecast.is_behind_at(game.company, site)}>{outlook(site)}</p>
    if site.contract.standing == :complaining {
      <p class="complaint">"They've complained once. Another short season ends the contract."</p>
    }
  </div>
}

pub view Badges(contract: Contract) {
  <span class="badge terms">{contract.terms.label}</span>
  match contract.standing {
    :content => {}
    :complaining => <span class="badge warning">"Complaint"</span>
    :leaving => <span class="badge danger">"Second complaint"</span>
  }
}

fn outlook(site: Site) -> Text {
  (day, evenings) = (game.company.day(), forecast.evenings_left(game.company))
  if game.company.season() == :winter {
    return "From the thaw, {site.promise()} an evening are needed, or {site.promised_total()} a season."
  }

  if site.contract.is_first_season {
    return "The promise is {site.promise()} an evening, but the season of signing isn't reviewed. "
      + "The first review is on {calendar.date(calendar.end_of_next_working_season(day))}."
  }

  if site.missing() == 0 { return "The promise is kept, and no more are needed." }
  if evenings == 0 { return shortfall(site) }
  needed = site.needed_over(evenings)
  is_possible = needed <= site.lawn.squares.size
  "{needed} an evening {if needed == 1 { "is" } else { "are" }} needed, with {evenings} to go."
    + (if is_possible { "" } else { " That's more than the lawn has." })
}

// What comes of a review that has fallen short, on that evening.
pub fn shortfall(site: Site) -> Text {
  refund = dollars(site.refund_on(game.company.day()))
  "We're {site.missing().with_noun("square", "squares")} short, and owe a refund of {refund}."
    + (if site.is_leaving() { " The contract ends tonight." } else { "" })
}
