// The canvas, and the caption that says what's under the pointer.
import browser
import ../art/backdrop { Backdrop }
import ../art/camera { aspect }
import ../art/herd { Figure }
import ../art/overlay { Overlay }
import ../art/scene
import ../rules/grass { Square }
import ../rules/lawn { Lawn, Shelter }
import ./clock
import ./game
import ./hand
import ./toolbar

var figures = List<Figure>()

live cursor = hand.pointer?.spot()
live square: Square? = game.site.lawn.square_at(try @cursor)
live is_over_shelter = @cursor is some(spot) and game.site.lawn.shelter_at(spot) is not none

live plan = Overlay {
  cursor: if @cursor is some(spot) and hand.garden.contains(spot) { spot } else { none },
  held: if hand.held is some(design) and @cursor is some(spot) {
    Shelter { design, spot }
  } else {
    none
  },
  lifted: hand.lifted?.spot,
  shows_heights: toolbar.shows_heights,
}

fn animate(canvas: HTMLCanvasElement) {
  pen = canvas.get_context("2d") else return

  // With time standing still, nothing sways, falls or hops, though the staff still move about.
  is_calm = Window.matches_media("(prefers-reduced-motion: reduce)")
  var backdrop = Backdrop(), last_frame = 0.0
  loop {
    now = await Window.next_frame()
    share = 1.0 - (-(now - last_frame) / 120.0 * clock.speed.times).exp()
    last_frame = now
    @figures = herd.follow(@figures, game.company, game.site, share)
    fit(canvas)
    seconds = if is_calm { 0.0 } else { now / 1000.0 }
    scene.paint(pen, edit backdrop, game.company, game.site, @figures, @plan, seconds)
  }
}

// The canvas gets a pixel for each of the screen's, up to two for each of the page's.
fn fit(canvas: HTMLCanvasElement) {
  width = (F64(canvas.client_width) * min(window.device_pixel_ratio, 2.0)).to_int_clamped(1, 4000)
  if canvas.width == width { return }
  canvas.width = width
  canvas.height = (F64(width) / aspect).to_int_clamped(1, 4000)
}

fn caption() -> Text {
  if hand.held is some(design) {
    return "Choose a square of grass for the {design.name}, or press Escape."
  }

  if hand.is_over_fridge { return "The refrigerator. Open it, and see who comes." }
  if @is_over_shelter {
    return "A shelter. Drag it to another square, or click to pick it up."
  }

  if hand.pointer is some(point) and @figures.last_where(it => it.is_at(point)) is some(figure) {
    character = figure.pig.character
    return "{character.name}, who is {character.temper.name}. {character.temper.summary}"
  }

  if game.company.season() == :winter { return "Nothing grows until spring." }
  if @square is some(found) { return describe(found, game.site.lawn) }
  if game.site.place == :shed { return "Staff without a lawn stay here, and eat hay." }
  "The staff only graze inside the dashed line, within reach of shelter."
}

fn describe(square: Square, lawn: Lawn) -> Text {
  excess = square.height - lawn.wanted
  verdict = if square.is_tall() {
    "too tall to eat"
  } else if excess == 0 {
    "just right"
  } else if excess > 0 {
    "{excess} cm too long"
  } else {
    "{-excess} cm too short"
  }

  reach = if lawn.is_sheltered(square.spot) { "" } else { ", and out of reach" }
  "{square.plant.label}, {square.height} cm: {verdict}{reach}. {square.plant.habit}"
}

pub view Stage() {
  // allow(a11y): Enter does what a click does.
  <canvas
    id="lawn"
    tabindex="0"
    role="application"
    aria-label="{game.site.place.title}. The arrow keys choose a square, and Enter lifts or places a shelter."
    class.holding={hand.held is not none}
    class.can-grab={@is_over_shelter or hand.is_over_fridge}
    on.mount={await animate(element)}
    on.pointerdown={hand.press_down(event)}
    on.pointermove={hand.follow(event)}
    on.pointerup={hand.release(event)}
    on.click={hand.tap()}
    on.pointercancel={hand.cancel()}
    on.pointerleave={if not event.touch { hand.leave() }}
    on.keydown={hand.press_key(event)}
  ></canvas>
  <p id="caption" role="status">{caption()}</p>
}
