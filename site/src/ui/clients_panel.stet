// The contracts on offer and in hand, and the reputation that brings in the next.
import icons { Icon }
import ../rules/books { dollars }
import ../rules/calendar
import ../rules/contracts { Terms }
import ../rules/gardens
import ../rules/larder
import ../rules/places { Place }
import ./clock
import ./game
import ./promise { Promise }
import ./refusals { DisablingButton }
import ./renewals

pub view ClientsPanel(on.sign) {
  live reputation = game.company.reputation

  <section class="reputation">
    <h2>"{@reputation.with_commas()} squares mown"</h2>
    if Place.all.first_where(place => place.reputation > @reputation) is some(next) {
      <progress aria-label="Reputation" value={@reputation} max={next.reputation}></progress>
      <p class="muted">
        "Word is spreading. {next.title} will call at {next.reputation.with_commas()}."
      </p>
    } else {
      <p class="muted">"There's nobody left who hasn't heard of you."</p>
    }
  </section>
  for place in game.company.offers() { <Offer place={place} on.sign={on.sign()}/> }
  <Contracts/>
  if game.company.warrant_day is some(day) {
    <p class="warrant">"By Royal Warrant since {calendar.date(day)}"</p>
  } else {
    <p class="muted">
      "The Palace calls at {Place.palace.reputation.with_commas()}. Please it, and the Royal Warrant is yours."
    </p>
  }
}

view Contracts() {
  fn show_renewals() {
    clock.pause()
    renewals.open()
  }

  <section class="contracts">
    <header class="row">
      <h3>"Contracts"</h3>
      <button
        class="small end"
        class.primary={game.company.season() == :winter}
        on.click={show_renewals()}
      >
        "Renewals"
      </button>
    </header>
    if game.company.clients().is_empty() { <p class="muted">"You have no clients."</p> }
    for site in game.company.clients() {
      <article class="contract">
        <header class="row">
          <h4>{site.place.title}</h4>
          if site.shears_every_morning {
            <small class="standing-order end">
              <Icon name={icons.scissors}/>"Shear every morning"
            </small>
          }
        </header>
        <Promise site={site}/>
      </article>
    }
    for absence in game.company.absences {
      until = game.company.absent_until(absence.place) else continue
      <p class="former muted">
        "{absence.place.title} can be signed again on {calendar.date(until)}."
      </p>
    }
  </section>
}

view Offer(place: Place, on.sign) {
  squares = gardens.fresh_grass(place).size

  fn sign() {
    if not game.give(:sign(place)) { return }
    game.look_at(place)
    on.sign()
  }

  <article class="offer">
    <h3>{place.title}</h3>
    <p class="letter">"“{places.letter(place)}” " <cite>{places.client(place)}</cite></p>
    <dl>
      <dt>"Lawn"</dt>
      <dd>"{squares} squares at {place.wanted} cm"</dd>
      <dt>"Pay"</dt>
      <dd>"{dollars(place.rate)} a square, up to {dollars(place.rate * squares)} a day"</dd>
      <dt>"Fridge"</dt>
      <dd>"Opened {how_often(place.snacks)} a day"</dd>
      <dt>"Staff"</dt>
      <dd>
        "About {place.crew}, who eat up to {dollars(larder.winter_bill(0, place.crew, 0))} a winter"
      </dd>
      <dt>"Promise"</dt>
      <dd>
        "{Terms.trial.promise(squares)} squares an evening, on Trial until winter next begins"
      </dd>
    </dl>
    <DisablingButton
      class="primary"
      aria-label="Sign {place.title}"
      objection={game.objection(:sign(place))}
      on.click={sign()}
    >
      "Sign, and buy a pen " <span class="price">{dollars(game.price(:sign(place)))}</span>
    </DisablingButton>
  </article>
}

table how_often(times: Int) -> Text {
  1    => "once"
  2    => "twice"
  else => "{times} times"
}
