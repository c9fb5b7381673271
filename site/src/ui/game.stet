// The game that's being played, and its clock.
import ../rules/company { Company }
import ../rules/places { Place }

// At ordinary speed, a day takes about twenty seconds.
const tick_ms = 170.0

pub table Speed | label: Str | times: F64 {
  stroll        | "1×"       | 1.0
  trot          | "3×"       | 3.0
  zoom          | "8×"       | 8.0
}

pub var company = Company(Random.below(1_000_000))
pub var is_running = false
pub var speed = Speed.stroll
pub var viewing = Place.cottage

pub live site = @company.site(@viewing) else @company.sites[0]

pub fn toggle_clock() { @is_running = not @is_running }

pub fn set_speed(chosen: Speed) {
  @speed = chosen
  @is_running = true
}

pub fn look_at(place: Place) { @viewing = place }

task run_clock {
  run while @is_running

  var last_frame = await Window.next_frame(), owed_ms = 0.0
  loop {
    now = await Window.next_frame()

    // A hidden tab gets no frames, so the company waits for its owner to come back.
    owed_ms += min(now - last_frame, 250.0) * @speed.times
    last_frame = now
    while owed_ms >= tick_ms and @is_running {
      owed_ms -= tick_ms
      @company.advance()
    }
  }
}
