// Keeping and removing tiles, and their labels.
import test_tabs { BrowserTab, css, open_tab, wait }
import ./helpers {
  drag, drag_pixels, keep, label, last_notice, numbers, on_rack, open_laptop, open_page,
  open_studio, remove, stroke, weights,
}

with test_tabs

const not_kept = "This tile wasn't kept, since the browser couldn't store it."

test "an empty rack says how to fill it, and nothing can be kept without a GPU" {
  tab = open_tab("/")
  expect tab.is_disabled("Keep")
  expect on_rack(tab, "p")
    == ["0 of 12", "Nothing is kept yet. Keep puts a copy of your tile here, fired or not."]
}

test "a label has the coats that are on the tile, and a firing that was cut short" {
  set_time_limit(20m)
  tab = open_laptop()
  stroke(tab, "Deep Cobalt", 130.0)
  stroke(tab, "Deep Cobalt", 300.0)
  drag_pixels(tab, (20.0, 200.0), (20.0, 200.0))
  stroke(tab, "Garnet", 400.0)
  tab.click("Undo")
  expect keep(tab) == "Kept as No. 1." and tab.is_enabled("Redo")
  expect label(tab, 1) == ["Plain", "Deep Cobalt ×2"]
  expect on_rack(tab, ".tag span:not(.swatch), .tag p")
    == ["16.3 g", "16.3 g on the tile, 0.0 g dripped. Of all that, 0.0 g in crystals."]

  tab.click("Slow cool")
  tab.click("Fire")
  wait(1s)
  stroke(tab, "Oat Milk", 220.0)
  hottest = tab.texts(css(".pyrometer"))[0]
  tab.click("Switch off")
  expect tab.is_disabled("Keep")
  wait(1s)
  expect keep(tab) == "Kept as No. 2." and "300°" < hottest < "600°"
  expect label(tab, 2)
    == ["Plain", "Deep Cobalt ×2", "Slow cool to {hottest}, cut short", "Oat Milk"]
  grams = weights(tab)[3]
  expect (grams - 24.9).abs() < 0.45
  expect on_rack(tab, ".tag header") == ["No. 1 16.3 g", "No. 2 {grams.to_fixed(1)} g"]

  // Keeping made no step, so this takes back the firing.
  tab.click("Undo")
  expect weights(tab)[3] == 16.3
}

test "the potter's tile has a record too" {
  set_time_limit(10m)
  tab = open_page()
  expect keep(tab) == "Kept as No. 1."
  expect label(tab, 1) == ["Plain", "Deep Cobalt ×2", "Lagoon", "Oat Milk"]
}

test "a tile that the browser can't store isn't shown as kept, and takes no number" {
  set_time_limit(10m)
  tab = open_studio()
  _ = keep(tab)
  tab.set_storage_full(true)
  expect keep(tab) == not_kept and numbers(tab) == [1]
  tab.set_storage_full(false)
  expect keep(tab) == "Kept as No. 2."
  tab.reload()
  wait(300ms)
  expect numbers(tab) == [1, 2]
}

test "a full rack pushes nothing out, and has room once a person agrees to remove a tile" {
  set_time_limit(30m)
  tab = open_studio()
  for n in 0..12 {
    drag(tab, (40, 60), (60 + n * 10, 60))
    _ = keep(tab)
  }

  twelve = on_rack(tab, "article")
  expect keep(tab) == "The rack is full. Remove a tile to keep this one."
  remove(tab, 5, answer: "Leave it")
  expect on_rack(tab, "article") == twelve and twelve.size == 12

  own = weights(tab)
  remove(tab, 5)
  expect keep(tab) == "Kept as No. 13." and weights(tab) == own
  expect numbers(tab) == [1, 2, 3, 4, 6, 7, 8, 9, 10, 11, 12, 13]

  // Removing needs no free space.
  tab.set_storage_full(true)
  remove(tab, 2)
  expect keep(tab) == not_kept and numbers(tab) == [1, 3, 4, 6, 7, 8, 9, 10, 11, 12, 13]
}

// ## While a Keep is under way
// The page's clock stands still between a test's steps, and a Keep takes some time.

test "each press keeps the tile as it then was, however quickly they come" {
  set_time_limit(10m)
  tab = open_studio()
  for carving in ["Ribs", "Scales", "Lattice"] {
    tab.click(carving)
    tab.click("Keep")
  }

  tab.click("Plain")
  expect last_notice(tab) == ""
  wait(300ms)
  expect on_rack(tab, ":is(h3, li)") == ["No. 1", "Ribs", "No. 2", "Scales", "No. 3", "Lattice"]
}

test "a tile that's lost with the GPU as it's copied isn't kept, and the next one is" {
  set_time_limit(10m)
  tab = open_studio()
  tab.click("Ribs")
  for _ in 0..2 { tab.click("Keep") }
  tab.lose_gpu(missing_for: 1s)
  wait(3s)
  expect last_notice(tab) == not_kept and numbers(tab) == []
  expect keep(tab) == "Kept as No. 1." and label(tab, 1) == ["Plain"]
}

fn keep_at_once(tabs: [BrowserTab]) {
  for tab in tabs { tab.click("Keep") }
  wait(300ms)
}

test "two tabs that keep at once lose no tile, share no number and don't overfill the rack" {
  set_time_limit(30m)
  (first, second) = (open_studio(), open_studio())
  first.click("Ribs")
  drag(second, (40, 60), (200, 60))
  keep_at_once([first])
  for _ in 0..5 { keep_at_once([first, second]) }
  expect on_rack(second, "li").count(it => it == "Ribs") == 6
  expect on_rack(first, "li").count(it => it == "Deep Cobalt") == 5

  // There's one place left.
  keep_at_once([first, second])
  expect [last_notice(first), last_notice(second)].sorted()
    == ["Kept as No. 12.", "The rack is full. Remove a tile to keep this one."]
  for tab in [first, second] { expect numbers(tab) == List.filled_by(12, n => n + 1) }
}

// ## The caption

fn says_fired(tab: BrowserTab) -> Bool {
  tab.has_text(css(".caption"), "The tile is fired, and can be kept.")
}

test "the caption says that a tile is fired from when the kiln is cold, until it's changed" {
  set_time_limit(20m)
  tab = open_studio()
  for next in ["stroke", "Undo", "Ribs", "Fire"] {
    tab.click("Fire")
    wait(300ms)
    tab.click("Switch off")
    expect not says_fired(tab)
    wait(500ms)
    tab.click("Look")
    expect says_fired(tab)
    tab.click("Lagoon")
    if next == "stroke" { drag(tab, (40, 60), (200, 60)) } else { tab.click(next) }
    expect not says_fired(tab)
  }

  // A quenched firing never came to its end.
  tab.click("Ribs")
  wait(500ms)
  expect not says_fired(tab)
}
