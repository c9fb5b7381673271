// How to play.
import icons { Icon }
import widgets/dialog
import widgets/shortcuts
import ../rules/books { dollars, tab_limit }
import ../rules/pigs { Temper }
import ./game
import ./keys
import ./portrait { Portrait }

pub view HandbookButton() {
  var is_open = false

  fn open() {
    if game.is_running { game.toggle_clock() }
    @is_open = true
  }

  <button class="ghost icon" aria-label="Handbook" on.click={open()}>
    <Icon name={icons.circle_question_mark}/>
  </button>
  if @is_open { <Handbook on.close={@is_open = false}/> }
}

view Handbook(on.close) {
  action start_over() {
    skip if running

    if await game.offer_fresh_start() { await on.close() }
  }

  <dialog.Dialog class="handbook" aria-label="Staff handbook" on.close={on.close()}>
    <h2 tabindex="-1" autofocus>"Staff handbook"</h2>
    <p>"Mow your way up to the Palace, and don't go broke in the snow."</p>
    <Rules/>
    <h3>"Tempers"</h3>
    <ul class="tempers">
      for temper in Temper.all {
        <li>
          <Portrait coat={Int(temper) * 2}/>
          <span><strong>"{temper.label}. "</strong>{temper.summary}</span>
        </li>
      }
    </ul>
    <h3>"Keys"</h3>
    <shortcuts.Sheet class="keys" commands={keys.commands}/>
    <footer>
      <button on.click={start_over()}>"Start a new company"</button>
      <button class="primary" on.click={on.close()}>"Back to work"</button>
    </footer>
  </dialog.Dialog>
}

view Rules() {
  <ul>
    <li>
      <strong>"Clients count. "</strong>
      "Each evening they pay for every square that's exactly the height they asked for."
    </li>
    <li>
      <strong>"Staff eat the best bit first, "</strong>
      "and only within reach of shelter: dandelions, clover, ryegrass, then fescue. They stop at the "
      "client's height, except on clover. They ignore anything 8 cm tall until it's sheared."
    </li>
    <li>
      <strong>"Nobody works alone. "</strong>
      "A guinea pig only eats beside a friend, and eats at half pace if there's a rival on the team. "
      "Bonded pairs are always friends, and are never parted."
    </li>
    <li>
      <strong>"A fridge stops everything. "</strong>
      "So does a false alarm from someone chatty, grazing in the two columns nearest the kitchen."
    </li>
    <li>
      <strong>"Breakfast comes first. "</strong>
      "Everyone gets cucumber each morning, and hay too if they didn't graze or it's winter. If the "
      "cash runs out it goes on a tab, and past {dollars(tab_limit)} the company folds."
    </li>
  </ul>
}
