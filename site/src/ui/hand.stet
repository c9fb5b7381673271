// What the player is holding, and what a click, a drag or a key does on the canvas.
import ../art/camera { Camera, Point, center_of }
import ../art/house
import ../rules/gardens
import ../rules/grass { Spot }
import ../rules/lawn { Design, Shelter }
import ../rules/orders { Chore, Refusal }
import ./clock
import ./game
import ./refusals

// A new shelter isn't paid for until it's put down, and a lifted one works from where it was.
type Grip = empty | buying(Design) | lifted(Spot)

// A press that lifts a shelter may turn out to be a drag, or the first of two clicks. A finger
// or a pen that has come up may have tapped or swiped.
type Press = released | lifting | plain | finger_up

var grip = Grip.empty
var press = Press.released
pub var pointer: Point? = none

pub live garden = gardens.garden(game.site.place)

pub live buying: Design? = if @grip is :buying(design) { design } else { none }

pub live lifted: Shelter? = if @grip is :lifted(spot) {
  game.site.lawn.shelter_at(spot)
} else {
  none
}

pub live held: Design? = if @lifted is some(shelter) { shelter.design } else { @buying }
pub live is_over_fridge = @pointer is some(point) and house.is_on_fridge(@garden, point)

task let_go_on_leaving {
  restart on game.site.place, game.replacements

  let_go()
}

pub fn let_go() {
  @grip = :empty
  @press = :released
}

fn give(chore: Chore) -> ignorable Bool { game.give(:at(game.site.place, chore)) }

// Why this shelter couldn't be bought, even for a square of grass that's free.
pub fn objection(design: Design) -> Text? {
  lawn = game.site.lawn
  free = lawn.squares.first_where(square => lawn.has_room_at(square.spot))
  spot = free?.spot else return Refusal.not_on_grass.explanation()
  game.objection(:at(game.site.place, :buy_shelter(Shelter { design, spot })))
}

// A second press puts the shelter back, even if the cash for it has gone meanwhile.
pub fn choose(design: Design) {
  is_allowed = refusals.may_go_ahead(objection(design))
  if @buying == design {
    let_go()
  } else if is_allowed {
    @grip = :buying(design)
    Window.focus("lawn")
  }
}

pub fn sell() {
  if @lifted is some(shelter) { give(:sell_shelter(shelter.spot)) }
  let_go()
}

// Nobody can come running while the clock is stopped.
pub fn open_fridge() {
  if give(:open_fridge) and not clock.is_running { clock.toggle() }
}

pub fn follow(event: PointerEvent) {
  @pointer = Camera(@garden).point_at(event.x / event.width, event.y / event.height)
}

pub fn leave() { @pointer = none }

pub fn press_down(event: PointerEvent) {
  if event.button != 0 { return let_go() }
  follow(event)
  @press = if lift() { :lifting } else { :plain }
}

pub fn release(event: PointerEvent) {
  follow(event)
  match replace(edit @press, Press.released) {
    :released | :finger_up => {}
    :plain => if event.touch or event.pen { @press = :finger_up } else { act() }
    :lifting => if @pointer?.spot() != @lifted?.spot {
      act()
      let_go()
    }
  }
}

// The browser sends a click after a tap, but not after a swipe or a touch that stops the page.
pub fn tap() {
  if replace(edit @press, Press.released) == :finger_up { act() }
}

// The browser has taken the gesture over, as it does to scroll. The shelter in hand mustn't look as
// if it had been left where the finger landed.
pub fn cancel() {
  if @press == :lifting { let_go() }
  @press = :released
  leave()
}

pub fn press_key(event: KeyEvent) {
  match event.key {
    "ArrowLeft" => move_cursor(-1, 0)
    "ArrowRight" => move_cursor(1, 0)
    "ArrowUp" => move_cursor(0, -1)
    "ArrowDown" => move_cursor(0, 1)
    "Enter" => if not lift() { act() }
    else => return
  }

  event.prevent_default()
}

fn move_cursor(across: Int, down: Int) {
  from = @pointer?.spot() else Spot { x: @garden.columns / 2, y: @garden.rows / 2 }
  x = (from.x + across).clamp(0, @garden.columns - 1)
  @pointer = center_of(Spot { x, y: (from.y + down).clamp(0, @garden.rows - 1) })
}

// Returns whether there was a shelter under the pointer, and a hand free to lift it.
fn lift() -> Bool {
  spot = @pointer?.spot() else return false
  if @held is not none or game.site.lawn.shelter_at(spot) is none { return false }
  @grip = :lifted(spot)
  true
}

fn act() {
  spot = @pointer?.spot() else return
  if @lifted is some(shelter) {
    if give(:move_shelter(shelter.spot, spot)) { let_go() }
  } else if @buying is some(design) {
    if give(:buy_shelter(Shelter { design, spot })) { let_go() }
  } else if @is_over_fridge {
    open_fridge()
  }
}
