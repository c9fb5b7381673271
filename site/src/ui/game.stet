// The game that's being played, its clock, and its copy in the browser's storage.
import json { Json }
import storage
import widgets/toasts
import ../rules/company { Company }
import ../rules/orders { Order, Refusal }
import ../rules/places { Place }

// At ordinary speed, a day takes about twenty seconds.
const tick_ms = 170.0

pub table Speed | label: Str | times: F64 {
  stroll        | "1×"       | 1.0
  trot          | "3×"       | 3.0
  zoom          | "8×"       | 8.0
}

pub data Saved { company: Company? = none }
pub Saved is Json

live saved = storage.slot("company", Saved {}, on.outside_change: follow_other_tab())

pub var company = @saved.value.company else new_company()
pub var is_running = false
pub var speed = Speed.stroll
pub var viewing = Place.cottage

pub live site = @company.site(@viewing) else @company.sites[0]

fn new_company() -> Company { Company(Random.below(1_000_000)) }

fn save() { @saved.set(Saved { company: @company }) }

// Two clocks would keep overwriting each other's days, so the tab that saved last takes over.
fn follow_other_tab() {
  @company = @saved.value.company else return
  @is_running = false
}

pub fn toggle_clock() {
  @is_running = not @is_running
  save()
}

pub fn set_speed(chosen: Speed) {
  @speed = chosen
  @is_running = true
}

pub fn look_at(place: Place) { @viewing = place }

pub fn price(order: Order) -> Int { orders.price(@company, order) }

// Why the order would be refused, if it would.
pub fn objection(order: Order) -> Text? { orders.refusal(@company, order)?.explanation() }

// Returns whether the order was carried out. If it wasn't, the player has been told why.
pub fn give(order: Order) -> ignorable Bool {
  orders.carry_out(edit @company, order) catch Refusal(reason) {
    toasts.show(reason.explanation(), kind: :warning)
    return false
  }

  save()
  true
}

task run_clock {
  run while @is_running

  var last_frame = await Window.next_frame(), owed_ms = 0.0
  loop {
    now = await Window.next_frame()

    // A hidden tab gets no frames, so the company waits for its owner to come back.
    owed_ms += min(now - last_frame, 250.0) * @speed.times
    last_frame = now
    while owed_ms >= tick_ms and @is_running {
      owed_ms -= tick_ms
      play_tick()
    }
  }
}

fn play_tick() {
  was_evening = @company.is_evening()
  @company.advance()
  if @company.is_evening() != was_evening { save() }
}
