// The game's copy in the browser's storage, which all of the browser's tabs share.
import json { Json }
import storage
import widgets/toasts
import ../rules/company { Company }

// `last_spring` is the company as it was on the first morning of this year.
pub data Saved { company: Company? = none, last_spring: Company? = none }
pub Saved is Json

live slot = storage.slot("company", Saved {}, on.outside_change: notice_other_tab())

// What another tab has saved, until this one has taken it up. Nothing is written meanwhile.
pub var from_other_tab: Saved? = none

pub fn load() -> Saved { @slot.value }

// A tab that was frozen or cached may have missed another tab's save, and mustn't overwrite it.
pub fn write(take game: Saved) {
  known = @slot.value
  @slot.read_again()
  if @slot.value != known { notice_other_tab() }
  if @from_other_tab is none { @slot.set(game) }
}

// A save that's been erased or spoiled has no company, and is no reason to give up the one in play.
fn notice_other_tab() {
  if @slot.value.company is not none { @from_other_tab = @slot.value }
}

pub fn mark_taken_up() { @from_other_tab = none }

// The slot keeps the old text under another key, from the next save on.
task report_unreadable_save {
  run while @slot.is_unreadable

  toasts.show(
    "The saved game couldn't be read, and has been set aside.",
    kind: :error,
    duration: 0s,
  )
}
