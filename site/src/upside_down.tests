// Turn, as a person uses it. In a laptop's window, the pixel opposite (x, y) is (720 - x, 572 - y).
import test_tabs { BrowserTab, TestColor, css, open_tab, wait }
import ./helpers {
  cobalt_reading, compare, cool, dash, drag_pixels, fire_fast, hold_key, keep, label, look,
  no_glaze, open_laptop, open_page, open_studio, point_at, reading, reading_at, stroke, turn,
  weights,
}

with test_tabs

// The readings at the top left and at the bottom right.
fn corners(tab: BrowserTab) -> (Text, Text) {
  (reading_at(tab, 240.0, 130.0), reading_at(tab, 480.0, 442.0))
}

// Colors from all over the picture, with the pointer out of the way.
fn colors(tab: BrowserTab) -> List<TestColor> {
  tab.point_at(css("canvas"), 20.0, 20.0)
  look(tab)
  List.filled_by(150, n => {
    tab.color_at(css("canvas"), 100.0 + F64(n) * 3.5, 90.0 + F64(n % 15) * 36.0)
  })
}

fn is_blue(color: TestColor) -> Bool { color.b > color.r + 30 }

test "a dash goes to the bottom right, and Undo or another turn brings it back" {
  set_time_limit(20m)
  tab = open_laptop()
  dash(tab, "Deep Cobalt")
  (before, powder) = (colors(tab), tab.color_at(css("canvas"), 240.0, 130.0))
  expect weights(tab) == [3.8, 0, 0, 3.8] and corners(tab) == (cobalt_reading, no_glaze)

  turn(tab)
  expect weights(tab) == [3.8, 0, 0, 3.8] and corners(tab) == (no_glaze, cobalt_reading)
  (after, moved) = (colors(tab), tab.color_at(css("canvas"), 480.0, 442.0))
  expect is_blue(moved) and (moved.g - powder.g).abs() < 20
  expect not is_blue(tab.color_at(css("canvas"), 240.0, 130.0))

  tab.click("Undo")
  expect corners(tab) == (cobalt_reading, no_glaze) and colors(tab) == before
  tab.click("Redo")
  expect corners(tab) == (no_glaze, cobalt_reading) and colors(tab) == after
  turn(tab)
  expect corners(tab) == (cobalt_reading, no_glaze) and colors(tab) == before
}

// How many spots just under the foot have a reading, and how many are drawn as blue glass.
fn under_the_foot(tab: BrowserTab) -> (Int, Int) {
  across = List.filled_by(12, n => 200.0 + F64(n) * 27.0)
  read = across.count(x => reading_at(tab, x, 529.0) != no_glaze)
  tab.point_at(css("canvas"), 20.0, 20.0)
  look(tab)
  (read, across.count(x => is_blue(tab.color_at(css("canvas"), x, 529.0))))
}

test "nothing hangs from a tile whose thick edge is turned back down, until it's fired again" {
  set_time_limit(30m)
  tab = open_laptop()
  for _ in 0..6 { stroke(tab, "Deep Cobalt", 520.0) }
  expect under_the_foot(tab) == (12, 12)
  turn(tab)
  turn(tab)
  expect under_the_foot(tab) == (0, 0)

  fire_fast(tab)
  wait(1800ms)
  cool(tab)
  expect under_the_foot(tab) == (12, 12)
}

test "Turn is disabled until the kiln is cold, and ends Redo" {
  set_time_limit(20m)
  tab = open_laptop()
  dash(tab, "Deep Cobalt")
  tab.click("Fire")
  wait(1s)
  expect tab.is_disabled("Turn")
  tab.click("Switch off")
  expect tab.is_disabled("Turn")
  wait(1s)
  expect tab.is_visible("Fire") and tab.is_enabled("Turn")

  tab.click("Undo")
  wait(100ms)
  expect tab.is_enabled("Redo")
  turn(tab)
  expect tab.is_disabled("Redo")
}

test "nothing can be turned without a GPU" { expect open_tab("/").is_disabled("Turn") }

test "a turn ends a stroke, and a held Enter turns once" {
  set_time_limit(20m)
  tab = open_studio()
  point_at(tab, 40, 60)
  tab.pointer_down()
  point_at(tab, 100, 60)
  begun = weights(tab)
  tab.focus("Turn")
  hold_key(tab, "enter")
  point_at(tab, 200, 60)
  tab.pointer_up()
  expect begun[3] > 0 and weights(tab) == begun
  _ = keep(tab)
  expect label(tab, 1) == ["Plain", "Deep Cobalt", "Turned"]

  tab.click("Undo")
  expect weights(tab) == begun
  tab.click("Undo")
  expect weights(tab)[3] == 0
}

// The page's clock stands still between a test's steps, so these all come before the first is done.
test "presses that come while a tile is being turned are carried out in order" {
  set_time_limit(20m)
  tab = open_studio()
  for button in ["Turn", "Keep", "Turn", "Turn", "Undo", "Keep", "Turn", "Fire"] {
    tab.click(button)
  }

  wait(500ms)
  hottest = tab.texts(css(".pyrometer"))[0]
  tab.click("Switch off")
  wait(1s)
  _ = keep(tab)
  expect label(tab, 1) == ["Plain", "Turned"] and label(tab, 2) == ["Plain", "Turned ×2"]
  expect label(tab, 3) == ["Plain", "Turned ×3", "Slow cool to {hottest}, cut short"]
}

test "Turn takes over from the potter" {
  set_time_limit(10m)
  tab = open_page()
  turn(tab)
  left = weights(tab)
  wait(6s)
  expect weights(tab) == left and tab.is_visible("Fire")
  _ = keep(tab)
  expect label(tab, 1).last() == "Turned"
}

test "only a person's own tile turns while comparing, and the mark stays and reads what's there" {
  set_time_limit(20m)
  (own, kept) = (css(".own canvas"), css(".kept canvas"))
  tab = open_laptop()
  dash(tab, "Deep Cobalt")
  _ = keep(tab)
  compare(tab, 1)
  tab.click("Look")
  tab.finger_down(own, 105.0, 208.0)
  tab.finger_up()
  expect reading(tab) == "Your tile: {cobalt_reading}"

  turn(tab)
  look(tab)
  expect reading(tab) == no_glaze and tab.attribute("Look", "aria-pressed") == "true"
  expect tab.color_at(own, 105.0, 208.0).b > 220
  expect not is_blue(tab.color_at(own, 125.0, 208.0)) and is_blue(tab.color_at(own, 234.0, 402.0))
  expect is_blue(tab.color_at(kept, 125.0, 208.0)) and not is_blue(tab.color_at(kept, 234.0, 402.0))
}

test "a finger or the keys can turn the tile on a phone, and it's as large as ever" {
  set_time_limit(20m)
  tab = open_studio(width: 390, height: 800)
  drag_pixels(tab, (80.0, 90.0), (310.0, 90.0))
  tab.tap("Turn")
  wait(100ms)
  expect (reading_at(tab, 195.0, 90.0), reading_at(tab, 195.0, 294.0)) == (no_glaze, cobalt_reading)
  picture = tab.bounding_box(css("canvas"))
  expect (picture.x, picture.y, picture.width, picture.height.round()) == (0, 0, 390, 452)
  expect not tab.overflows_horizontally(css("html, aside, aside header"))

  tab.focus(css(".kiln"))
  for _ in 0..2 { tab.press("tab") }
  expect tab.is_focused("Turn")
  tab.press("enter")
  wait(100ms)
  expect (reading_at(tab, 195.0, 90.0), reading_at(tab, 195.0, 294.0)) == (cobalt_reading, no_glaze)
}
