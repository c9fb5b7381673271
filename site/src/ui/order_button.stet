import ../rules/books { dollars }
import ../rules/orders { Order }
import ./game

// A button that gives an order. It shows the price, and if it's disabled, its tooltip says why.
pub view OrderButton(order: Order, children: view(), ...button) {
  live objection = game.objection(order)

  <button disabled={@objection is not none} data-tip={@objection} on.click={game.give(order)} ...>
    children()
    <span class="price">{dollars(game.price(order))}</span>
  </button>
}
