// The rack as this tab knows it, and what a person can do with it.
import storage
import widgets/dialog
import widgets/toasts
import ./cupboard { Outcome, Slot }
import ./studio

// It's none until the browser's storage has been read.
pub var slots: List<Slot>? = none
pub var is_open = false

pub live count = @slots?.size else 0

live other_tabs = storage.watch("rack/tile/", on.outside_change: refresh())

task load { refresh() }

pub action refresh() {
  restart if running

  if await cupboard.slots() is some(found) { @slots = found }
}

pub fn open() { @is_open = true }

pub fn close() { @is_open = false }

// ## Keeping

// The copy is of the tile as it is now, however long the earlier ones take to store.
pub fn keep() {
  if not studio.can_keep { return }
  studio.ask_for_copy()
  store_copy()
}

action store_copy() {
  queue if running

  kept = await studio.next_copy() else return announce(:not_stored)
  await cupboard.put(kept, outcome => announce(outcome))
  refresh()
}

fn announce(outcome: Outcome) {
  match outcome {
    :kept(number) => toasts.show("Kept as No. {number}.", kind: :success, duration: 3s)
    :full => toasts.show("The rack is full. Remove a tile to keep this one.", kind: :warning)
    :not_stored => toasts.show(
      "This tile wasn't kept, since the browser couldn't store it.",
      kind: :error,
      duration: 15s,
    )
  }
}

// ## Removing

pub action remove(number: Int) {
  skip if running for number

  is_agreed = await dialog.confirm(
    "Remove No. {number} from the rack?",
    detail: "Undo can't bring it back.",
    accept: "Remove",
    decline: "Leave it",
    is_destructive: true,
  )
  if not is_agreed { return }
  if not await cupboard.remove(number) {
    toasts.show("The browser wouldn't remove No. {number}.", kind: :error)
  }

  refresh()
}
