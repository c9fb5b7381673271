// How to play.
import icons { Icon }
import widgets/dialog
import widgets/shortcuts
import ../rules/books { dollars, tab_limit }
import ../rules/contracts { Terms }
import ../rules/orders { shearing_price }
import ../rules/pigs { Temper }
import ./clock
import ./keys
import ./portrait { Portrait }
import ./start_over { StartOverButton }

var is_open = false

fn close() { @is_open = false }

pub view HandbookButton() {
  fn open() {
    clock.pause()
    @is_open = true
  }

  <button class="ghost icon" aria-label="Handbook" on.click={open()}>
    <Icon name={icons.circle_question_mark}/>
  </button>
  if @is_open { <Handbook/> }
}

view Handbook() {
  <dialog.Dialog class="handbook" aria-label="Staff handbook" on.close={close()}>
    <h2 tabindex="-1" autofocus>"Staff handbook"</h2>
    <p>"Mow your way up to the Palace, and don't go broke in the snow."</p>
    <Rules/>
    <h3>"Contracts"</h3>
    <Contracts/>
    <h3>"Tempers"</h3>
    <ul class="tempers">
      for temper in Temper.all {
        <li>
          <Portrait coat={Int(temper) * 2}/>
          <span><strong>"{temper.label}. "</strong>{temper.summary}</span>
        </li>
      }
    </ul>
    <h3>"Keys"</h3>
    <shortcuts.Sheet class="keys" commands={keys.commands}/>
    <footer>
      <StartOverButton on.start={close()}/>
      <button class="primary" on.click={close()}>"Back to work"</button>
    </footer>
  </dialog.Dialog>
}

view Rules() {
  <ul>
    <li>
      <strong>"Clients count. "</strong>
      "Each evening they pay for every square that's exactly the height they asked for."
    </li>
    <li>
      <strong>"Staff eat the best bit first, "</strong>
      "and only within reach of shelter: dandelions, clover, ryegrass, then fescue. They stop at the "
      "client's height, except on clover. They ignore anything 8 cm tall until it's sheared."
    </li>
    <li>
      <strong>"Shear every morning "</strong>
      "is a standing order for one lawn. It presses Shear for you as each day begins, at the usual "
      "{dollars(shearing_price)} a square, if the cash covers it after breakfast and any refunds."
    </li>
    <li>
      <strong>"Nobody works alone. "</strong>
      "A guinea pig only eats beside a friend, and eats at half pace if there's a rival on the team. "
      "Bonded pairs are always friends, and are never parted."
    </li>
    <li>
      <strong>"A fridge stops everything. "</strong>
      "So does a false alarm from someone chatty, grazing in the two columns nearest the kitchen."
    </li>
    <li>
      <strong>"Breakfast comes first. "</strong>
      "Everyone gets cucumber each morning, and hay too if they didn't graze or it's winter. If the "
      "cash runs out it goes on a tab, and past {dollars(tab_limit)} the company folds."
    </li>
  </ul>
}

view Contracts() {
  <ul>
    <li>
      <strong>"A contract is a promise "</strong>
      "of a share of the lawn's squares an evening, rounded up. Its terms also set the pay."
      <ul class="terms">
        for terms in Terms.all {
          <li>"{terms.label} promises {terms.share}%, and pays {terms.pay}% of the usual rate."</li>
        }
      </ul>
    </li>
    <li>
      <strong>"Renewals are in winter. "</strong>
      "A new contract is on Trial until the next winter begins, and then it's Tidy. In winter, and "
      "only then, you can give up any contract, or switch one that's past its Trial among the other "
      "three terms. See Clients."
    </li>
    <li>
      <strong>"Spring, summer and autumn end in a review, "</strong>
      "except for the season of signing. If the season's count reaches seven times the promise, any "
      "complaint is cleared. If not, the client complains, and is owed the contract's rate for each "
      "missing square."
    </li>
    <li>
      <strong>"Refunds come after breakfast, "</strong>
      "each morning, as far as the cash goes, and never in winter. The rest stays owed, even to a "
      "former client. It isn't on the tab, and doesn't stop you from buying anything."
    </li>
    <li>
      <strong>"Two complaints running lose the client "</strong>
      "that night. When a contract is lost or given up, its team goes to the shed, its shelters are "
      "sold for half, and its pens are gone. You keep your reputation and any Warrant, and can sign "
      "the client afresh once a whole spring, summer or autumn has passed."
    </li>
  </ul>
}
