// Redo, as a person uses it.
import test_tabs { BrowserTab, css, wait }
import ./helpers {
  appearance, drag, drag_pixels, fire_fast, hold_key, open_studio, open_with_three_coats, point_at,
  weights,
}

with test_tabs

fn weight(tab: BrowserTab) -> F64 { weights(tab)[3] }

// Returns the tile's weight before the first, and after each one.
fn brush_strokes(tab: BrowserTab, count: Int) -> List<F64> {
  var grams: List<F64> = [0]
  for n in 0..count {
    drag(tab, (40, 20 + n * 20), (200, 20 + n * 20))
    grams.push(weight(tab))
  }

  grams
}

test "a firing that's undone while it drips comes back quenched, and can be fired on" {
  set_time_limit(40m)
  tab = open_with_three_coats()
  fire_fast(tab)
  wait(4s)
  dripped = weights(tab)[2]
  tab.click("Undo")
  expect weights(tab) == [60.4, 0, 0, 60.4]
  tab.click("Redo")
  (quenched, seen) = (weights(tab), appearance(tab))

  // The weights were read a moment before the Undo, so a little more had dripped by then.
  expect 0 < dripped <= quenched[2] < dripped + 2 and quenched[3] == 60.4
  expect tab.is_visible("Fire") and not tab.is_visible(css(".pyrometer"))
  wait(10s)
  expect weights(tab) == quenched and appearance(tab) == seen
  expect seen.readings.count(it => it.starts_with("Solid")) >= 4
  expect not seen.readings.any(it => it.starts_with("Molten"))

  tab.click("Fire")
  wait(3s)
  again = weights(tab)
  expect again[2] > quenched[2] and again[3] == 60.4
}

test "a choice or a click on the wall leaves Redo alone, and a stroke ends it" {
  set_time_limit(20m)
  tab = open_studio(width: 1080, height: 675)
  expect tab.is_disabled("Redo")
  var grams = List<F64>()
  for y in [130.0, 250.0, 370.0] {
    drag_pixels(tab, (180.0, y), (540.0, y))
    grams.push(weight(tab))
  }

  tab.click("Undo")
  tab.click("Undo")
  tab.click("Garnet")
  tab.type("Brush size", "20")
  tab.click("Quick")
  drag_pixels(tab, (20.0, 200.0), (20.0, 200.0))
  tab.click("Redo")
  expect weight(tab) == grams[1] and tab.is_enabled("Redo")
  drag_pixels(tab, (180.0, 450.0), (540.0, 450.0))
  expect tab.is_disabled("Redo")
}

test "a held Ctrl+Shift+Z brings back one stroke, and seven more presses bring back the rest" {
  set_time_limit(20m)
  tab = open_studio()
  grams = brush_strokes(tab, 9)
  for _ in 0..8 { tab.press("control+z") }
  expect weight(tab) == grams[1]

  for key in ["control", "shift"] { tab.key_down(key) }
  hold_key(tab, "z")
  for key in ["control", "shift"] { tab.key_up(key) }
  expect weight(tab) == grams[2]
  for n in 3..=9 {
    tab.press("control+shift+z")
    expect weight(tab) == grams[n]
  }

  expect tab.is_disabled("Redo")
}

test "a held Enter on Redo acts once, and the keys still work once it's disabled" {
  set_time_limit(20m)
  tab = open_studio()
  grams = brush_strokes(tab, 2)
  for _ in 0..2 { tab.press("control+z") }
  expect weight(tab) == 0
  tab.focus("Redo")
  hold_key(tab, "enter")
  expect weight(tab) == grams[1]
  tab.press("enter")
  expect weight(tab) == grams[2] and tab.is_disabled("Redo")
  tab.press("control+z")
  expect weight(tab) == grams[1]
}

test "with nothing to bring back, Ctrl+Shift+Z stops neither a stroke nor a firing" {
  set_time_limit(20m)
  tab = open_studio()
  _ = brush_strokes(tab, 1)
  tab.click("Undo")
  wait(100ms)

  // No frame comes between these two.
  tab.press("f")
  tab.press("control+shift+z")
  expect weight(tab) == 0 and tab.is_visible("Switch off")

  point_at(tab, 40, 120)
  tab.pointer_down()
  begun = weight(tab)
  tab.press("control+shift+z")
  point_at(tab, 200, 120)
  tab.pointer_up()
  expect weight(tab) > begun * 2 and tab.is_visible("Switch off")
}

test "a lost GPU leaves nothing to redo" {
  set_time_limit(10m)
  tab = open_studio()
  tab.click("Undo")
  wait(100ms)
  expect tab.is_enabled("Redo")
  tab.lose_gpu(missing_for: 1s)
  wait(100ms)
  expect tab.is_disabled("Redo")
}
