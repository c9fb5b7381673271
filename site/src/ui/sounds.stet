// Wheeks, nibbles and coins, for the place that's on the canvas.
import browser
import icons { Icon }
import storage
import ./clock
import ./game

live is_wanted = storage.slot("sound", true)
live is_audible = @is_wanted.value and clock.is_running

// A browser allows sound only after a click or a key press, so this is made for the first note.
var audio: AudioContext? = none

live present = game.company.present_at(game.site.place)
live is_called = game.site.kitchen.call is not :quiet
live bites = @present.sum(pig => game.company.motions[pig.id].bites)

// One note, which slides from one pitch to another.
fn chirp(delay: F64, length: F64, from: F64, to: F64, loudness: F64) {
  if @audio is none and window.supports("AudioContext") { @audio = AudioContext() }
  context = @audio else return
  start = context.current_time + delay
  tone = OscillatorNode(context, type: :triangle)
  tone.frequency.set_value_at_time(from, start)
  tone.frequency.exponential_ramp_to_value_at_time(to, start + length)

  volume = GainNode(context)
  volume.gain.set_value_at_time(0.0001, start)
  volume.gain.exponential_ramp_to_value_at_time(loudness, start + length / 3.0)
  volume.gain.exponential_ramp_to_value_at_time(0.0001, start + length)
  tone.connect(volume)
  volume.connect(context.destination)
  tone.start(start)
  tone.stop(start + length)
}

task wheek {
  run while @is_audible and @is_called

  calls = if clock.speed == :stroll { 3 } else { 1 }
  for voice in 0..min(@present.size, 4) {
    for call in 0..calls {
      pitch = 900.0 + F64(Random.below(350))
      chirp(F64(call) * 0.36 + F64(voice) * 0.09, 0.3, pitch, pitch * 2.4, 0.05)
    }
  }
}

task nibble {
  run while @is_audible and clock.speed == :stroll
  restart on @bites

  if @bites == 0 { return }
  for bite in 0..2 {
    chirp(F64(bite) * 0.06, 0.04, 420.0 + F64(Random.below(120)), 180.0, 0.04)
  }
}

task ring_till {
  run while @is_audible and game.company.is_evening()

  if game.company.books.today.fees == 0 { return }
  chirp(0.0, 0.14, 1319.0, 1319.0, 0.06)
  chirp(0.09, 0.45, 1760.0, 1760.0, 0.06)
}

pub fn toggle() { @is_wanted.set(not @is_wanted.value) }

pub view SoundButton() {
  <button class="ghost icon" aria-label="Sound" aria-pressed={@is_wanted.value} on.click={toggle()}>
    <Icon name={if @is_wanted.value { icons.volume_2 } else { icons.volume_x }}/>
  </button>
}
