import ../rules/books { dollars }
import ../rules/orders { Order }
import ./game

// A button that gives an order, and shows its price. If the order would be refused, its tooltip
// says why. It's only marked as disabled, so that the keyboard can still reach that.
pub view OrderButton(order: Order, children: view(), ...button) {
  live objection = game.objection(order)

  <button
    aria-disabled={@objection is not none}
    data-tip={@objection}
    on.click={game.give(order)}
    ...
  >
    children()
    <span class="price">{dollars(game.price(order))}</span>
  </button>
}
