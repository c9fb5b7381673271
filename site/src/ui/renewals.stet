// Winter's decisions: the terms that each contract goes on with, or whether it goes on at all.
import widgets/dialog
import ../rules/books { dollars }
import ../rules/calendar { Season, days_a_season }
import ../rules/contracts { Terms }
import ../rules/orders { Order }
import ../rules/site { Site }
import ./game { company_flag }
import ./promise { Badges }
import ./question
import ./refusals { RefusableButton }

pub live are_due = game.new_season is some(:winter)

live showing = company_flag(is_set_at_first: @are_due)
pub live are_open = @showing.is_set

pub fn open() { @showing.set(true) }

// In other seasons this can be read, but its orders are refused.
pub view Renewals() {
  <dialog.Dialog class="renewals" aria-label="Renewals" on.close={@showing.set(false)}>
    <h2 tabindex="-1" autofocus>"Renewals"</h2>
    <p class="muted">
      "Terms can be changed in winter, and only then. Otherwise they carry on. A season that falls "
      "short brings a complaint and a refund, and two running lose the client."
    </p>
    if game.company.clients().is_empty() { <p>"You have no contracts to renew."</p> }
    for site in game.company.clients() { <Renewal site={site}/> }
    <footer><button class="primary" on.click={@showing.set(false)}>"Done"</button></footer>
  </dialog.Dialog>
}

view Renewal(site: Site) {
  place = site.place

  <section id="renewal-{place.name}">
    <header class="row">
      <h3>{place.title}</h3>
      <Badges contract={site.contract}/>
      <RefusableButton
        class="small end"
        aria-label="Give up {place.title}"
        objection={game.objection(:give_up(place))}
        on.click={give_up(site)}
      >
        "Give up"
      </RefusableButton>
    </header>
    <p class="counts row">
      "This year's counts:"
      for season in [Season.spring, Season.summer, Season.autumn] {
        <span class="in-{season.name}">
          "{season.label} "<strong>{count_in(site, season)}</strong>
        </span>
      }
    </p>
    <div class="choices" role="group" aria-label="Terms at {place.title}">
      for terms in [Terms.tidy, Terms.smart, Terms.immaculate] {
        <Choice site={site} terms={terms}/>
      }
    </div>
    if site.contract.terms == :trial {
      <small class="muted">"On Trial until the next winter begins."</small>
    }
  </section>
}

fn count_in(site: Site, season: Season) -> Text {
  if season == game.company.season() { return "{site.contract.count} so far" }
  tally = site.contract.tallies.first_where(it => it.season == season) else return "none"
  if tally.is_partial { "{tally.count} from signing" } else { "{tally.count}" }
}

view Choice(site: Site, terms: Terms) {
  order: Order = :at(site.place, :renew(terms))
  (each_evening, rate) = (terms.promise(site.lawn.squares.size), terms.rate(site.place))

  <RefusableButton
    class="choice {terms.name}"
    aria-pressed={site.contract.terms == terms}
    objection={game.objection(order)}
    on.click={game.give(order)}
  >
    <strong>{terms.label}</strong>
    <span>"{days_a_season * each_evening} a season"</span>
    <small>"{each_evening} an evening"</small>
    <span>"{dollars(rate)} a square"</span>
    <small>"{dollars(days_a_season * each_evening * rate)} if just kept"</small>
  </RefusableButton>
}

action give_up(site: Site) {
  skip if running

  order: Order = :give_up(site.place)
  if not refusals.may_go_ahead(game.objection(order)) { return }
  back_on = calendar.date(contracts.return_day(game.company.day()))
  await question.ask(
    "Give up {site.place.title}?",
    "Its team goes to the shed, its shelters sell for {dollars(-game.price(order))}, and its "
      + "pens are lost. It can't be signed again until {back_on}.",
    "Give it up",
    () => { game.give(order) },
  )
}
