// The keyboard shortcuts that work anywhere on the page.
import widgets/shortcuts { Command }
import ./clock { Speed }
import ./hand
import ./sounds
import ./toolbar

pub type Action = play | speed(Speed) | fridge | heights | sound | let_go

// As a const, this would stop the prover from following the page's claims through `press`.
pub live commands: List<Command<Action>> = [
  Command { id: :play, label: "Play or pause", keys: "p" },
  Command { id: :speed(:stroll), label: "Ordinary speed", keys: "1" },
  Command { id: :speed(:trot), label: "Faster", keys: "2" },
  Command { id: :speed(:zoom), label: "Fastest", keys: "3" },
  Command { id: :fridge, label: "Open the fridge", keys: "f" },
  Command { id: :heights, label: "Show heights", keys: "h" },
  Command { id: :sound, label: "Sound on or off", keys: "m" },
  Command { id: :let_go, label: "Put a shelter back", keys: "escape" },
]

var listener = shortcuts.Listener()

pub fn press(event: KeyEvent) {
  action = @listener.press(event, @commands) else return
  match action {
    :play => clock.toggle()
    :speed(speed) => clock.set_speed(speed)
    :fridge => hand.open_fridge()
    :heights => toolbar.toggle_heights()
    :sound => sounds.toggle()
    :let_go => hand.let_go()
  }
}
