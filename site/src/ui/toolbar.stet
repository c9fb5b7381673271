// The things that can be bought for, or done to, the lawn that's on the canvas.
import icons { Icon }
import ../art/props
import ../art/shapes { Picture }
import ../rules/books { dollars }
import ../rules/lawn { Design }
import ../rules/orders { Order }
import ./game
import ./hand
import ./refusals { RefusableButton }

pub var shows_heights = false

pub fn toggle_heights() { @shows_heights = not @shows_heights }

pub view Toolbar() {
  place = game.site.place

  <div class="toolbar">
    if hand.lifted is some(shelter) {
      refund = -game.price(:at(place, :sell_shelter(shelter.spot)))
      <button on.click={hand.let_go()}>"Put it back"</button>
      <button on.click={hand.sell()}>"Sell for {dollars(refund)}"</button>
    } else if place != :shed {
      for design in Design.all { <ShelterButton design={design}/> }
      <div class="shearing"><ShearsButton/><StandingOrderSwitch/></div>
    }
    <button class="end" data-tip="Everyone will come running" on.click={hand.open_fridge()}>
      <Icon name={icons.refrigerator}/>"Open the fridge"
    </button>
    if place != :shed {
      <button aria-pressed={@shows_heights} on.click={toggle_heights()}>
        <Icon name={icons.ruler}/>"Heights"
      </button>
    }
  </div>
}

view ShelterButton(design: Design) {
  live objection = hand.objection(design)
  live tip = if not game.site.allows_another_shelter() {
    "This client allows {game.site.place.shelters} shelters. {selling_tip()}"
  } else if @objection is some(reason) {
    "Reaches up to {design.squares_reached()} squares. {reason}"
  } else {
    "Reaches up to {design.squares_reached()} squares"
  }

  <RefusableButton
    class="tool"
    aria-label="Buy {design.name}"
    aria-pressed={hand.buying == design}
    objection={@objection}
    tip={@tip}
    on.click={hand.choose(design)}
  >
    <Picture class="shelter" shapes={props.shelter(design)} frame="-58 -92 116 104"/>
    <span>{design.label}<small>{dollars(design.price)}</small></span>
  </RefusableButton>
}

fn selling_tip() -> Str {
  if game.company.season() == :winter { return "Pick one up to sell it." }
  "Pick one up to sell it, but that costs grazing."
}

view ShearsButton() {
  live order: Order = :at(game.site.place, :shear)
  live patches = game.site.lawn.patches_to_shear()

  <RefusableButton
    id="shears"
    class="tool"
    objection={game.objection(@order)}
    tip="Cuts the tall patches within reach of shelter, so that they'll be eaten"
    on.click={game.give(@order)}
  >
    <Icon name={icons.scissors}/>
    if @patches == 0 {
      "Shear"
    } else {
      <span>"Shear {@patches} " <small>{dollars(game.price(@order))}</small></span>
    }
  </RefusableButton>
}

view StandingOrderSwitch() {
  <label>
    <input
      type="checkbox"
      role="switch"
      checked={game.site.shears_every_morning}
      on.change={game.give(:at(game.site.place, :shear_every_morning(checked)))}
    />
    "Shear every morning"
  </label>
}
