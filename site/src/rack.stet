// The rack as this tab knows it, and what a person can do with it.
import storage
import widgets/dialog
import widgets/toasts
import ./cupboard { Outcome, Slot }
import ./packing
import ./record { Record }
import ./snapshot { Snapshot }
import ./studio

// It's none until the browser's storage has been read.
pub var slots: List<Slot>? = none
pub var is_open = false

// These have a sound checksum, but turned out not to hold a tile.
var spoiled = Set<Int>()

pub live count = @slots?.size else 0
pub live is_fetching = bring_out.running

live other_tabs = storage.watch("rack/tile/", on.outside_change: refresh())

// This lets the page start first. A test's browser also gives other random numbers, and so other
// tiles, on some runs of a page that opens its storage as it loads.
task load {
  await sleep(100ms)
  refresh()
}

pub action refresh() {
  restart if running

  found = await cupboard.slots() else return
  @slots =
    found.map(slot => if @spoiled.has(slot.number) { Slot { ..slot, label: none } } else { slot })
}

pub fn open() {
  @is_open = true
  if @slots is none { refresh() }
}

// The rack stays open while a tile is on its way, so one can't arrive in the middle of other work.
pub fn close() {
  @is_open = false
  bring_out.stop()
}

// ## Keeping

// The copy is of the tile as it is now, however long the earlier ones take to store.
pub fn keep() {
  if not studio.can_lift { return }
  studio.ask_for_copy()
  store_copy()
}

action store_copy() {
  queue if running

  kept = await studio.next_copy() else return announce(:not_stored)
  await cupboard.put(kept, outcome => announce(outcome))
  refresh()
}

fn announce(outcome: Outcome) {
  match outcome {
    :kept(number) => toasts.show("Kept as No. {number}.", kind: :success, duration: 3s)
    :full => toasts.show("The rack is full. Remove a tile to keep this one.", kind: :warning)
    :not_stored => toasts.show(
      "This tile wasn't kept, since the browser couldn't store it.",
      kind: :error,
      duration: 10s,
    )
  }
}

// ## Taking down and comparing

type Purpose = take_down | compare

pub fn take_down(number: Int) { bring_out(number, :take_down) }

pub fn compare(number: Int) {
  if studio.compared_number == number {
    studio.stop_comparing()
    close()
  } else {
    bring_out(number, :compare)
  }
}

// Its tile may be removed here or in another tab, or turn out to be unreadable.
task end_comparison {
  run while studio.compared_number is some(number) and not is_readable(number)

  studio.stop_comparing()
}

fn is_readable(number: Int) -> Bool {
  @slots is some(slots) and slots.any(slot => slot.number == number and slot.label is not none)
}

action bring_out(number: Int, purpose: Purpose) {
  restart if running

  (snapshot, record) = await fetch(number) else return
  if studio.has_gpu != true { return }
  match purpose {
    :take_down => studio.take_down(snapshot, record)
    :compare => studio.compare(number, snapshot)
  }

  close()
}

// If it can't give the whole tile, it says why.
fn fetch(number: Int) -> (Snapshot, Record)? {
  match await cupboard.get(number) {
    :whole(kept) => {
      if await packing.unpack(kept.packed) is some(snapshot) {
        return (snapshot, kept.label.record)
      }

      @spoiled.add(number)
      toasts.show("No. {number} is unreadable.", kind: :error)
    }
    :damaged => toasts.show("No. {number} is unreadable.", kind: :error)
    :out_of_reach => toasts.show("The browser couldn't fetch No. {number}.", kind: :error)
  }

  refresh()
  none
}

// ## Removing

pub action remove(number: Int) {
  skip if running for number

  is_agreed = await dialog.confirm(
    "Remove No. {number} from the rack?",
    detail: "Undo can't bring it back.",
    accept: "Remove",
    decline: "Leave it",
    is_destructive: true,
  )
  if not is_agreed { return }
  if not await cupboard.remove(number) {
    toasts.show("The browser wouldn't remove No. {number}.", kind: :error)
  }

  refresh()
}
