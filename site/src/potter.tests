// What the potter's show does to a person's own work.
import test_tabs { BrowserTab, becomes_true, wait }
import ./helpers { curve_shown, drag, draw_curve, open_studio, weights }

with test_tabs

// The weight of each tile that Undo can give back, from the latest to the oldest.
fn earlier_tiles(tab: BrowserTab) -> List<F64> {
  var found = List<F64>()
  while tab.is_enabled("Undo") {
    tab.click("Undo")
    found.push(weights(tab)[3])
  }

  found
}

test "a person's tile can be had back after skipping through nine designs" {
  set_time_limit(20m)
  tab = open_studio()
  drag(tab, (40, 60), (200, 60))
  own = weights(tab)[3]
  for _ in 0..9 {
    tab.click("Show me")
    wait(200ms)
  }

  expect earlier_tiles(tab).has(own)
}

test "a show takes two of Undo's steps, whenever and however it moves on to another design" {
  set_time_limit(30m)
  tab = open_studio()
  var own: List<F64> = [0]
  for n in 0..6 {
    drag(tab, (40, 100), (80 + n * 20, 100))
    own.insert(0, weights(tab)[3])
  }

  // It moves on in mid-firing, in mid-stroke, and before it has begun.
  tab.click("Show me")
  expect becomes_true(20s, () => tab.is_visible("Switch off"))
  tab.press("enter")
  wait(500ms)
  tab.press("space")
  tab.click("Show me")
  expect becomes_true(20s, () => tab.is_visible("Switch off"))

  glazed = weights(tab)[3]
  expect earlier_tiles(tab) == [glazed] + own
}

test "a tile that a person took over from the potter is theirs in the next show" {
  set_time_limit(20m)
  tab = open_studio()
  tab.click("Show me")
  wait(500ms)
  drag(tab, (40, 200), (200, 200))
  own = weights(tab)[3]
  for _ in 0..2 {
    tab.click("Show me")
    wait(200ms)
  }

  expect earlier_tiles(tab).first() == own
}

test "a tile that was in the kiln is two Undos away, however long the show lasts" {
  set_time_limit(30m)
  tab = open_studio()
  drag(tab, (40, 60), (200, 60))
  first = weights(tab)[3]
  tab.click("Fire")
  wait(1s)
  drag(tab, (40, 120), (200, 120))
  both = weights(tab)[3]
  for _ in 0..9 {
    tab.click("Show me")
    wait(200ms)
  }

  expect becomes_true(20s, () => tab.is_visible("Switch off"))
  expect earlier_tiles(tab)[1..4] == [both, first, 0]
}

test "a show ends what Redo could bring back, and Redo never offers a design that was cleared away" {
  set_time_limit(20m)
  tab = open_studio()
  drag(tab, (40, 60), (200, 60))
  own = weights(tab)[3]
  drag(tab, (40, 120), (200, 120))
  tab.click("Undo")
  expect weights(tab)[3] == own and tab.is_enabled("Redo")
  tab.click("Show me")
  wait(100ms)
  always(
    () => tab.is_disabled("Redo"),
    () => {
      for _ in 0..3 {
        tab.click("Show me")
        wait(300ms)
      }
    },
  )

  // The design that a person takes over is theirs, and is all that comes back.
  tab.press("control+shift+z")
  last = weights(tab)[3]
  tab.click("Undo")
  expect weights(tab)[3] == own
  tab.click("Redo")
  expect weights(tab)[3] == last and tab.is_disabled("Redo")
}

test "a person's curve can be had back after a show" {
  set_time_limit(20m)
  tab = open_studio()
  draw_curve(tab, (150.0, 6.0), (200.0, 56.0))
  own = curve_shown(tab)
  tab.click("Show me")
  wait(200ms)
  expect curve_shown(tab) != own
  tab.click("Yours")
  expect curve_shown(tab) == own
}
