// Turned tiles that are fired and kept, in a laptop's window.
import test_tabs { BrowserTab, TestColor, becomes_true, css, wait }
import ./helpers {
  card, cobalt_reading, dash, drag_pixels, keep, keep_with_picture, label, look, no_glaze,
  open_laptop, open_rack, reading_at, take_down, turn, weights,
}

with test_tabs

fn fire_on(tab: BrowserTab, curve: Str) {
  tab.click(curve)
  tab.click("Fire")
  expect becomes_true(46s, () => tab.is_enabled("Turn"))
}

fn brush_band(tab: BrowserTab, y: F64) {
  tab.type("Brush size", "48")
  for jar in ["Deep Cobalt", "Zinc Frost", "Honey Clear"] {
    tab.click(jar)
    drag_pixels(tab, (60.0, y), (660.0, y))
  }
}

// Draws the picture with the brush's ring out of the way.
fn step_back(tab: BrowserTab) {
  tab.point_at(css("canvas"), 5.0, 670.0)
  look(tab)
}

fn color_at(tab: BrowserTab, x: F64, y: F64) -> TestColor { tab.color_at(css("canvas"), x, y) }

fn is_blue(color: TestColor) -> Bool { color.b > color.r + 30 }

// Spots all over the dash, or the ones that are opposite them.
fn dash_colors(tab: BrowserTab, is_turned: Bool) -> List<TestColor> {
  step_back(tab)
  List.filled_by(300, n => {
    (x, y) = (170.5 + F64(n % 25) * 6.0, 100.5 + F64(n / 25) * 6.0)
    if is_turned { color_at(tab, 720.0 - x, 572.0 - y) } else { color_at(tab, x, y) }
  })
}

// How many of these rows have glaze somewhere under the turned dash.
fn rows_reached(tab: BrowserTab, rows: [F64]) -> Int {
  step_back(tab)
  rows.count(y => List.filled_by(40, n => color_at(tab, 400.0 + F64(n) * 4.0, y)).any(is_blue))
}

test "runs and crystals turn with the tile, and the next firing sends the glaze back" {
  set_time_limit(60m)
  tab = open_laptop()
  dash(tab, "Deep Cobalt")
  dash(tab, "Zinc Frost")
  fire_on(tab, "Slow cool")
  (grams, read, glass) = (weights(tab), reading_at(tab, 240.0, 130.0), dash_colors(tab, false))
  expect (grams[0] - 7.3).abs() < 0.25 and (grams[1] - 0.4).abs() < 0.25 and grams[2] == 0

  turn(tab)
  expect weights(tab) == grams and reading_at(tab, 480.0, 442.0) == read and read != no_glaze
  turned = dash_colors(tab, true)

  // Glass is dark, and crystal and powder are pale. The needles and the light aren't the same.
  pale = glass.count(it => it.g > 150)
  changed = List.filled_by(300, n => (glass[n].g - turned[n].g).abs()).count(it => it > 70)
  expect 60 < pale < 240 and changed < 15

  // The runs point up from the dash, and the clay below it is bare until it's fired again.
  expect rows_reached(tab, [370.0, 380.0]) == 2 and rows_reached(tab, [505.0, 515.0]) == 0
  fire_on(tab, "Quick")
  expect rows_reached(tab, [505.0, 515.0]) == 2
  expect weights(tab)[3] == grams[3]
}

// How many spots in the gap under the tile are drawn as glass.
fn hanging(tab: BrowserTab) -> Int {
  step_back(tab)
  List.filled_by(140, n => color_at(tab, 150.0 + F64(n) * 3.0, 545.0)).count(is_blue)
}

test "a band that's turned to the foot drips from it, and the next turn snaps off its threads" {
  set_time_limit(60m)
  tab = open_laptop()
  brush_band(tab, 151.0)
  brushed = weights(tab)[3]
  turn(tab)
  expect (brushed - 59).abs() < 1.5
  expect reading_at(tab, 360.0, 151.0) == no_glaze and reading_at(tab, 360.0, 515.0) != no_glaze

  fire_on(tab, "Quick")
  grams = weights(tab)
  expect 0.45 < grams[2] / brushed < 0.6 and grams[3] == brushed and hanging(tab) > 30

  turn(tab)
  expect weights(tab) == grams and hanging(tab) == 0 and is_blue(color_at(tab, 360.0, 592.0))
  tab.click("Undo")
  expect hanging(tab) > 30
}

// How much darker it is where the arches would be cut than where the cups would, in hundredths.
// `shade` is how light a place is, which it takes in cells.
fn arches(shade: fn(F64, F64) -> Int) -> Int {
  across = [63.0, 93.0, 105.0, 135.0, 147.0, 177.0]
  100 - across.sum(x => shade(x, 176.0)) * 100 / across.sum(x => shade(x, 164.0))
}

fn arches_shown(tab: BrowserTab) -> Int {
  step_back(tab)
  arches((x, y) => Int(color_at(tab, (x + 40.0) * 2.25, (y + 20.0) * 2.25).g))
}

test "glaze pools in the arches of a turned Scales tile, and drips, and a new one has cups" {
  set_time_limit(60m)
  tab = open_laptop()
  tab.click("Scales")
  expect arches_shown(tab) < -4
  turn(tab)
  expect arches_shown(tab) > 4

  brush_band(tab, 420.0)
  fire_on(tab, "Quick")
  expect arches_shown(tab) > 30
  expect weights(tab)[2] > 20 and hanging(tab) > 30

  tab.click("Scales")
  expect arches_shown(tab) < -4
}

test "a turned tile is kept and taken down the way up that it stood, and its label counts turns" {
  set_time_limit(30m)
  tab = open_laptop()
  tab.click("Scales")
  dash(tab, "Deep Cobalt")
  turn(tab)
  dash(tab, "Deep Cobalt")
  grams = weights(tab)
  expect keep_with_picture(tab) == "Kept as No. 1."
  expect label(tab, 1) == ["Scales", "Deep Cobalt", "Turned", "Deep Cobalt"]

  open_rack(tab)
  photo = css("{card(1)} canvas")
  expect arches((x, y) => Int(tab.color_at(photo, (x + 8.0) * 0.875, (y + 20.0) * 0.8167).g)) > 4
  expect is_blue(tab.color_at(photo, 65.0, 47.0)) and is_blue(tab.color_at(photo, 159.0, 160.0))
  tab.press("escape")

  tab.reload()
  wait(300ms)
  take_down(tab, 1)
  expect arches_shown(tab) > 4
  expect weights(tab) == grams
  expect reading_at(tab, 240.0, 130.0) == cobalt_reading
  expect reading_at(tab, 480.0, 442.0) == cobalt_reading
  for _ in 0..2 { turn(tab) }
  expect keep_with_picture(tab) == "Kept as No. 2."
    and label(tab, 2) == label(tab, 1) + ["Turned ×2"]
}
