// Asking the player before something is done to the company that can't be undone.
import widgets/dialog
import ./game

// Calls `go_ahead` if they say yes. If the company is replaced meanwhile, the question goes
// unanswered, since a yes would now be about a company that they weren't asked about.
pub fn ask(title: Str, detail: Str, accept: Str, go_ahead: concurrent fn()) {
  replacements = game.replacements
  await race(
    () => if await dialog.confirm(title, detail: detail, accept: accept, is_destructive: true) {
      go_ahead()
    },
    () => { await until game.replacements != replacements },
  )
}
