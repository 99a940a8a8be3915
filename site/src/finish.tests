// The finish of fired glass, as the page draws it.
import test_tabs { BrowserTab, TestColor, css, wait }
import ./helpers { color_at, cool, drag, draw_curve, fire_fast, look, open_studio, point_at }

with test_tabs

// Four hundred colors from the glaze, with the lamp leaning toward the pointer.
fn patch(tab: BrowserTab, pointer: (Int, Int)) -> List<TestColor> {
  point_at(tab, pointer.0, pointer.1)
  look(tab)
  List.filled_by(400, n => color_at(tab, 140 + n % 20 * 3, 100 + n / 20 * 3))
}

const top_left = (-30, -10)
const bottom_right = (270, 270)

fn glazed_band(carving: Str, jar: Str) -> BrowserTab {
  tab = open_studio()
  tab.click(carving)
  tab.click(jar)
  tab.type("Brush size", "48")
  drag(tab, (120, 130), (220, 130))
  tab
}

fn turn_to_glass(tab: BrowserTab) {
  fire_fast(tab)
  wait(2500ms)
  cool(tab)
}

// How many places are darker on the cold tile than in a kiln that's too cool to glow.
fn cracks(tab: BrowserTab) -> Int {
  cold = patch(tab, top_left)
  draw_curve(tab, (35.0, 118.0), (315.0, 118.0))
  tab.click("Fire")
  wait(1s)
  expect tab.texts(css(".pyrometer")) == ["494°"]
  warm = patch(tab, top_left)
  cool(tab)
  List.filled_by(400, n => warm[n].g - cold[n].g).count(darkening => darkening > 5)
}

test "glass has a net of fine cracks once it's cold, and powder has none" {
  set_time_limit(30m)
  tab = glazed_band("Plain", "Honey Clear")
  expect cracks(tab) == 0
  turn_to_glass(tab)
  expect 15 < cracks(tab) < 80
}

// Deep Cobalt has little red in it, even as a powder, so only a highlight has this much.
fn is_highlight(color: TestColor) -> Bool { color.r > 175 }

test "glass has small highlights, which move with the lamp, and powder has none" {
  set_time_limit(30m)
  tab = glazed_band("Ripples", "Deep Cobalt")
  expect not (patch(tab, top_left) + patch(tab, bottom_right)).any(is_highlight)

  turn_to_glass(tab)
  (first, second) = (patch(tab, top_left), patch(tab, bottom_right))
  changes = List.filled_by(400, n => (first[n].r - second[n].r).abs())
  expect 0 < first.count(is_highlight) < 40 and 0 < second.count(is_highlight) < 40
  expect changes.count(change => change > 100) >= 6
}
