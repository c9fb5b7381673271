import ../rules/books { dollars }
import ../rules/orders { Order }
import ./game
import ./refusals { RefusableButton }

// A button that gives an order, and shows its price.
pub view OrderButton(order: Order, children: view(), ...button) {
  <RefusableButton objection={game.objection(order)} on.click={game.give(order)} ...>
    children()
    <span class="price">{dollars(game.price(order))}</span>
  </RefusableButton>
}
