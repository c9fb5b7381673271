// How the page shows that something would be refused. The rules decide that, in orders.stet, and an
// objection is their reason in words.
import widgets/toasts

pub fn explain(objection: Str) { toasts.show(objection, kind: :warning) }

// Returns whether the player may go ahead. If not, they've been told why.
pub fn may_go_ahead(objection: Text?) -> Bool {
  if objection is some(reason) { explain(reason) }
  objection is none
}

// A button that's grayed while there's an objection, which is its tip unless it has one of its own.
// It's only marked as disabled, so the keyboard still reaches it, and a press can say why.
pub view RefusableButton(objection: Text?, tip: Text? = none, children: view(), ...button) {
  <button aria-disabled={objection is not none} data-tip={tip else objection} ...>
    children()
  </button>
}

// A button that can't be pressed at all while there's an objection, which is written under it.
pub view DisablingButton(objection: Text?, children: view(), ...button) {
  <button disabled={objection is not none} ...>children()</button>
  if objection is some(reason) { <small>{reason}</small> }
}
