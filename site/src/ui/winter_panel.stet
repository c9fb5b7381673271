// What the winter will cost, and the hay that makes it cheaper.
import ../rules/books { dollars, tab_limit }
import ../rules/calendar { Season }
import ../rules/forecast
import ../rules/larder { helpings_a_bale }
import ./game
import ./order_button { OrderButton }

live day = game.company.day()
live mouths = game.company.staff.pigs.size
live helpings_needed = @mouths * larder.lean_days(@day).size

pub view WinterPanel() {
  <hgroup>
    <h2>{countdown()}</h2>
    <p class="muted">
      "For a week no lawn pays, and every guinea pig still needs hay and cucumber each morning, "
      "until the day of the thaw."
    </p>
  </hgroup>
  <Forecast/>
  <Loft/>
}

fn countdown() -> Text {
  if game.company.season() == :winter {
    "The thaw comes in {larder.lean_days(@day).size.with_noun("day", "days")}"
  } else {
    "Winter comes in {calendar.days_until_winter(@day).with_noun("day", "days")}"
  }
}

view Forecast() {
  bill = forecast.winter_bill(game.company)
  cucumbers = larder.winter_bill(@day, @mouths, @helpings_needed)
  (refunds, spare) =
    (forecast.refunds_before_winter(game.company), forecast.winter_spare(game.company))

  <dl class="sums">
    <dt>"Cucumbers for {@mouths}"</dt>
    <dd>{dollars(cucumbers)}</dd>
    <dt>"Hay that isn't in the loft"</dt>
    <dd>{dollars(bill - cucumbers)}</dd>
    <dt class="total">"Winter bill"</dt>
    <dd class="total">{dollars(bill)}</dd>
    if refunds > 0 {
      <dt>"Refunds owed to clients"</dt>
      <dd>{dollars(refunds)}</dd>
      <dt class="total">"To set aside"</dt>
      <dd class="total">{dollars(bill + refunds)}</dd>
    }
  </dl>
  <small id="basis" class="muted">
    "The bill goes by today's loft, so it rises if any of that hay is eaten before the snow."
  </small>
  if spare >= 0 {
    <p id="verdict" class="covered">"Your cash covers it, with {dollars(spare)} to spare."</p>
  } else {
    <p id="verdict">
      "You're {dollars(-spare)} short. The company folds if it ever owes more than {dollars(tab_limit)}."
    </p>
  }
}

view Loft() {
  loft = game.company.loft
  bales = u8(max(@helpings_needed - loft, 0).ceil_div(helpings_a_bale))

  <section class="loft">
    <h3>"The hay loft"</h3>
    <p id="loft">
      "{loft.with_noun("helping", "helpings")} in store, of the {@helpings_needed} needed."
    </p>
    <ul class="prices" aria-label="The price of a bale of {helpings_a_bale} helpings">
      for season in Season.all {
        <li class="in-{season.name}" class.now={season == game.company.season()}>
          "{season.label} " <strong>{dollars(season.hay * helpings_a_bale)}</strong>
        </li>
      }
    </ul>
    if game.company.season() == :winter {
      <p>
        "There's nothing to be saved by buying now. Any hay that's missing is bought each morning."
      </p>
    } else {
      <div class="row">
        <OrderButton order={:buy_hay(1)}>"Buy a bale of {helpings_a_bale} "</OrderButton>
        if bales > 1 {
          <OrderButton class="primary" order={:buy_hay(bales)}>"Buy {bales} bales "</OrderButton>
        }
      </div>
    }
    <small class="muted">
      "Anyone who didn't graze the day before eats from the loft, in any season."
    </small>
  </section>
}
