// Undo, as a person uses it. Each tile here has a different weight, which tells them apart.
import test_tabs { BrowserTab, css, wait }
import ./helpers {
  color_at, cool, drag, drag_pixels, draw_curve, fire_fast, hold_key, look, open_studio, point_at,
  reading, weights,
}

with test_tabs

fn weight(tab: BrowserTab) -> F64 { weights(tab)[3] }

fn weight_after_undo(tab: BrowserTab) -> F64 {
  tab.click("Undo")
  weight(tab)
}

// The lamp leans toward the pointer, so every look is from the same place.
fn colors(tab: BrowserTab) -> List<test_tabs.TestColor> {
  point_at(tab, 200, 200)
  look(tab)
  List.filled_by(30, n => color_at(tab, 120, 50 + n * 3))
}

test "Undo takes back the last eight steps, one at a time, and no more" {
  set_time_limit(20m)
  tab = open_studio()
  var earlier = List<F64>()
  for step in 0..10 {
    earlier.push(weight(tab))
    if step == 5 { tab.click("Ribs") } else { drag(tab, (40, 100), (80 + step * 10, 100)) }
  }

  expect earlier[5] > 10 and earlier[6] == 0
  for step in reverse 2..10 { expect weight_after_undo(tab) == earlier[step] }
  expect tab.is_disabled("Undo")
  tab.press("control+z")
  expect weight(tab) == earlier[2]
}

test "after a new tile in mid-firing, Undo gives back the old one quenched, and then unfired" {
  set_time_limit(30m)
  tab = open_studio()
  tab.click("Ripples")
  drag(tab, (40, 60), (200, 60))
  (glazed, powder) = (weight(tab), colors(tab))
  fire_fast(tab)
  wait(2s)
  drag(tab, (40, 120), (200, 120))
  both = weight(tab)
  point_at(tab, 120, 60)
  expect both > glazed and reading(tab).starts_with("Molten") and colors(tab) != powder

  tab.click("Ribs")
  expect weight(tab) == 0 and tab.is_visible("Fire")
  drag(tab, (40, 60), (100, 60))
  expect weight(tab) > 0
  expect weight_after_undo(tab) == 0

  // The first coat is glass now, but it's cold and still.
  expect weight_after_undo(tab) == both and tab.is_visible("Fire")
  quenched = colors(tab)
  expect quenched[3].g + 50 < powder[3].g
  wait(2s)
  point_at(tab, 120, 60)
  expect reading(tab).starts_with("Solid") and colors(tab) == quenched

  // It can be brushed and fired again, and each is a step.
  drag(tab, (40, 180), (200, 180))
  all = weight(tab)
  tab.click("Fire")
  wait(2s)
  point_at(tab, 120, 60)
  expect all > both and reading(tab).starts_with("Molten")
  expect weight_after_undo(tab) == all
  expect weight_after_undo(tab) == both and colors(tab) == quenched

  expect weight_after_undo(tab) == glazed and colors(tab) == powder
  expect tab.is_visible("Fire") and not tab.is_visible(css(".pyrometer"))
  expect weight_after_undo(tab) == 0
}

test "a coat that's brushed on while the kiln is hot isn't lost to a new tile" {
  set_time_limit(20m)
  tab = open_studio(width: 1080, height: 675)
  drag_pixels(tab, (180.0, 130.0), (540.0, 130.0))
  expect weight(tab) == 8.3
  tab.click("Fire")
  wait(1s)
  tab.click("Oat Milk")
  drag_pixels(tab, (180.0, 300.0), (540.0, 300.0))
  expect weight(tab) == 16.3

  tab.click("Ribs")
  expect weight_after_undo(tab) == 16.3
  expect weight_after_undo(tab) == 8.3
  for grams in [16.3, 0] {
    tab.click("Redo")
    expect weight(tab) == grams and tab.is_visible("Fire")
  }

  expect tab.is_disabled("Redo")
}

type Stage = cold | firing | cooling

test "a tile can be had back with all of its coats, however and whenever it's taken out" {
  set_time_limit(20m)
  (way, stage) = (each("Plain", "Show me"), each(Stage.cold, :firing, :cooling))
  tab = open_studio()
  drag(tab, (40, 60), (200, 60))
  first = weight(tab)
  if stage != :cold {
    tab.click("Fire")
    wait(1500ms)
  }

  drag(tab, (40, 120), (200, 120))
  both = weight(tab)
  if stage == :cooling { tab.click("Switch off") }
  expect both > first and tab.is_visible("Fire") == (stage == :cold)

  tab.click(way)
  wait(300ms)
  expect weight_after_undo(tab) == both and tab.is_visible("Fire")
  expect weight_after_undo(tab) == first
}

test "a finished firing is one step, with all that was brushed on while it lasted" {
  set_time_limit(20m)
  tab = open_studio()
  drag(tab, (40, 60), (200, 60))
  glazed = weight(tab)
  tab.click("Fire")
  drag(tab, (40, 120), (200, 120))
  tab.press("f")
  drag(tab, (40, 180), (200, 180))
  cool(tab)
  fired = weight(tab)
  expect fired > glazed and tab.is_visible("Fire")

  drag(tab, (40, 20), (200, 20))
  expect weight_after_undo(tab) == fired
  expect weight_after_undo(tab) == glazed
}

test "Undo in mid-stroke takes back the whole stroke, and the rest of the drag leaves nothing" {
  set_time_limit(20m)
  tab = open_studio()
  drag(tab, (40, 60), (200, 60))
  glazed = weight(tab)
  point_at(tab, 40, 120)
  tab.pointer_down()
  point_at(tab, 100, 120)
  expect weight(tab) > glazed

  tab.press("control+z")
  point_at(tab, 200, 120)
  tab.pointer_up()
  expect weight(tab) == glazed
  drag(tab, (40, 120), (200, 120))
  expect weight(tab) > glazed
}

test "a click on the shelf isn't a step for Undo" {
  set_time_limit(20m)
  tab = open_studio()
  drag(tab, (40, 60), (200, 60))
  drag(tab, (120, 250), (120, 250))
  expect weight_after_undo(tab) == 0
}

test "a drag is one step for Undo if it leaves any glaze, and no step if it misses the tile" {
  set_time_limit(30m)
  tab = open_studio()
  drag(tab, (40, 60), (200, 60))
  glazed = weight(tab)

  // Each side of the tile is missed, and then grazed. The last drags only cross it or end on it.
  for (from, to, leaves_glaze) in [
    ((-12, -15), (-12, 250), false), ((2, 0), (2, 200), true),
    ((252, -15), (252, 250), false), ((238, 0), (238, 200), true),
    ((-30, 242), (270, 242), false), ((20, 228), (220, 228), true),
    ((-10, -19), (-10, -19), false), ((20, -14), (220, -14), true),
    ((-30, 150), (270, 150), true), ((120, 260), (120, 150), true),
  ] {
    drag(tab, from, to)
    expect (weight(tab) > glazed) == leaves_glaze
    if leaves_glaze { expect weight_after_undo(tab) == glazed }
  }

  expect weight_after_undo(tab) == 0
}

test "Ctrl+Z takes back one step, even if it's held a moment too long" {
  set_time_limit(20m)
  tab = open_studio()
  drag(tab, (40, 60), (200, 60))
  glazed = weight(tab)
  drag(tab, (40, 160), (200, 160))
  tab.key_down("control")
  hold_key(tab, "z")
  tab.key_up("control")
  expect weight(tab) == glazed
}

test "any other key that makes or takes a step does so once while it's held" {
  set_time_limit(30m)
  tab = open_studio()
  drag(tab, (40, 60), (200, 60))
  glazed = weight(tab)

  // A firing on a cold curve is over at once, so each repeat could begin another.
  draw_curve(tab, (30.0, 140.0), (318.0, 140.0))
  hold_key(tab, "f")
  tab.focus("Ribs")
  hold_key(tab, "enter")
  drag(tab, (40, 160), (200, 160))
  tab.focus("Undo")
  hold_key(tab, "enter")
  expect weight(tab) == 0
  expect List.filled_by(3, _ => weight_after_undo(tab)) == [glazed, glazed, 0]
}
