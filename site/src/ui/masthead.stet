// The bar along the top: the date, the money and the clock.
import icons { Icon }
import ../rules/books { dollars }
import ../rules/calendar { Weather, days_a_year }
import ../rules/forecast
import ./clock { Speed }
import ./game
import ./portrait { Portrait }

pub view Masthead(children: view()) {
  <header class="masthead">
    <h1><Portrait coat={0}/><span><small>"The Guinea Pig "</small>"Lawn Company"</span></h1>
    <Almanac/>
    <Accounts/>
    <Clock/>
    <div class="extras">children()</div>
  </header>
}

table weather_icon(weather: Weather) -> icons.Drawing {
  :fair => icons.cloud_sun
  :rain => icons.cloud_rain
  :heat => icons.sun
  :snow => icons.snowflake
}

view Almanac() {
  live day = game.company.day()
  live weather = game.company.weather()
  live share_gone = F64(game.company.tick) / F64(calendar.ticks_in(@day))

  <div class="almanac">
    <strong id="date">{calendar.date(@day)}</strong>
    <span id="weather" tabindex="0" data-tip={@weather.effect}>
      <Icon name={weather_icon(@weather)}/>{@weather.label}
    </span>
    <div class="year" aria-hidden="true">
      for pip in 0..days_a_year {
        today = @day % days_a_year
        filled = if pip == today { min(@share_gone, 1.0) } else if pip < today { 1.0 } else { 0.0 }
        <i class="in-{calendar.season(pip).name}" class.today={pip == today}>
          <b style.height="{100.0 * filled}%"></b>
        </i>
      }
    </div>
  </div>
}

view Accounts() {
  live cash = game.company.books.cash
  live bill = forecast.winter_bill(game.company)

  <dl class="accounts">
    <div>
      <dt>"Cash"</dt>
      <dd id="cash" class.owing={@cash < 0}>{dollars(@cash)}</dd>
    </div>
    <div
      tabindex="0"
      data-tip="What breakfasts will cost from the first snow to the thaw, with today's staff and hay"
    >
      <dt>"Winter bill"</dt>
      <dd id="winter-bill" class.covered={forecast.winter_spare(game.company) >= 0}>
        {dollars(@bill)}
      </dd>
    </div>
  </dl>
}

view Clock() {
  <div class="clock">
    <button class="primary play" disabled={game.company.has_folded()} on.click={clock.toggle()}>
      <Icon name={if clock.is_running { icons.pause } else { icons.play }}/>
      if clock.is_running { "Pause" } else { "Play" }
    </button>
    <div class="segmented" role="group" aria-label="Speed">
      for speed in Speed.all {
        <button aria-pressed={speed == clock.speed} on.click={clock.set_speed(speed)}>
          {speed.label}
        </button>
      }
    </div>
  </div>
}
