// The clock, which plays the company's ticks and stops for whatever needs the player.
import ./endings
import ./game { company_flag }
import ./news
import ./renewals

// At ordinary speed, a day takes about twenty seconds.
const tick_ms = 170.0

pub table Speed | label: Str | times: F64 {
  stroll        | "1×"       | 1.0
  trot          | "3×"       | 3.0
  zoom          | "8×"       | 8.0
}

live running = company_flag()
pub live is_running = @running.is_set
pub var speed = Speed.stroll

pub fn toggle() {
  @running.set(not @is_running and not game.company.has_folded())
  game.request_save()
}

pub fn pause() {
  if @is_running { toggle() }
}

pub fn set_speed(chosen: Speed) {
  @speed = chosen
  @running.set(not game.company.has_folded())
}

task keep_time {
  run while @is_running

  var last_frame = await Window.next_frame(), owed_ms = 0.0
  loop {
    now = await Window.next_frame()

    // A hidden tab gets no frames, so the company waits for its owner to come back.
    owed_ms += min(now - last_frame, 250.0) * @speed.times
    last_frame = now
    while owed_ms >= tick_ms and @is_running {
      owed_ms -= tick_ms
      play_tick()
    }
  }
}

fn play_tick() {
  (was_evening, reputation, had_warrant) =
    (game.company.is_evening(), game.company.reputation, game.company.warrant_day is not none)
  game.advance()
  if game.company.is_evening() == was_evening { return }

  // An evening or a morning has just begun.
  if game.company.is_evening() { news.announce_reviews(game.company) }
  if game.new_season is some(season) { news.greet(season) }
  news.announce_offers(game.company, reputation)

  if not had_warrant and game.company.warrant_day is not none { endings.celebrate() }
  if renewals.are_due { renewals.open() }
  if endings.is_celebrating or renewals.are_due or game.company.has_folded() { @running.set(false) }
  game.request_save()
}
