// Whole firings that are kept, compared and fired again. They take minutes in software, so one test
// shares them.
import test_tabs { BrowserTab, becomes_true, css, wait }
import ./helpers {
  appearance, card, compare, keep, keep_with_picture, label, numbers, on_rack, open_rack,
  open_with_three_coats, reading, remove, take_down, weights,
}
import ./keepsake

with test_tabs

fn is_about(grams: F64, expected: F64) -> Bool { (grams - expected).abs() < 0.45 }

// How many spots of a small picture are blue glass on the shelf, and how many are pale crystal on
// the tile's lower half.
fn puddle_and_crystals(tab: BrowserTab, number: Int) -> (Int, Int) {
  open_rack(tab)
  photo = css("{card(number)} canvas")
  shelf = List.filled_by(16, n => tab.color_at(photo, 50.0 + F64(n) * 8.0, 214.0))
  face =
    List.filled_by(120, n => tab.color_at(photo, 40.0 + F64(n) * 1.2, 150.0 + F64(n % 5) * 8.0))
  tab.press("escape")
  (shelf.count(it => it.b > it.r + 30), face.count(it => it.g > 160 and it.b > 160))
}

// Every cell, film and crystal of a kept tile.
fn packed(tab: BrowserTab, number: Int) -> List<u8> {
  file = tab.stored_file("rack/tile/{number}") else panic("it isn't stored")
  (keepsake.unseal(file.body) else panic("it's unreadable")).packed
}

fn reading_on(tab: BrowserTab, side: Str) -> Text {
  tab.point_at(css(".{side} canvas"), 185.0, 400.0)
  reading(tab)
}

test "a tile is kept before and after a slow cooling, compared with a quick one, and fired again alike" {
  set_time_limit(6h)
  tab = open_with_three_coats()
  expect keep_with_picture(tab) == "Kept as No. 1."
  tab.click("Fire")
  expect tab.is_disabled("Keep")
  expect becomes_true(46s, () => tab.is_enabled("Keep"))
  expect tab.is_visible("Fire")
  expect tab.texts(css(".caption")) == ["The tile is fired, and can be kept."]
  expect keep_with_picture(tab) == "Kept as No. 2."

  coats: List<Text> = ["Plain", "Deep Cobalt", "Zinc Frost", "Honey Clear"]
  (fired, glass) = (weights(tab), appearance(tab))
  [on_tile, crystal, dripped, _] = fired.map(it => it.to_fixed(1)) else panic("not four weights")
  expect is_about(fired[0], 19.6) and is_about(fired[1], 2.4) and is_about(fired[2], 40.8)
  expect label(tab, 1) == coats and label(tab, 2) == coats + ["Slow cool to 1225°"]
  expect on_rack(tab, ".tag p") == [
    "60.4 g on the tile, 0.0 g dripped. Of all that, 0.0 g in crystals.",
    "{on_tile} g on the tile, {dripped} g dripped. Of all that, {crystal} g in crystals.",
  ]

  // The unfired coats are pale all over, and nothing has dripped from them.
  (puddle, crystals) = puddle_and_crystals(tab, 2)
  expect puddle_and_crystals(tab, 1) == (0, 120) and puddle > 6 and 20 < crystals < 90

  // The same coats on another curve, beside the first firing.
  take_down(tab, 1)
  compare(tab, 2)
  tab.click("Quick")
  tab.click("Fire")
  wait(9s)
  expect reading_on(tab, "own").starts_with("Your tile: Molten. ")
  expect reading_on(tab, "kept").starts_with("No. 2: Solid. ")
  wait(14s)
  quick = weights(tab)
  expect is_about(quick[0], 27.7) and quick[1] == 0 and is_about(quick[2], 32.7)
  expect keep(tab) == "Kept as No. 3." and label(tab, 3) == coats + ["Quick to 1235°"]
  remove(tab, 3)

  // Neither a reload nor the potter changes the rack.
  tab.reload()
  wait(6s)
  expect tab.is_visible("Switch off")
  tab.click("Quick")
  expect numbers(tab) == [1, 2]

  // The brush's ring is part of the picture, so it gets its size back.
  tab.type("Brush size", "48")
  for _ in 0..2 {
    take_down(tab, 2)
    expect weights(tab) == fired and appearance(tab) == glass
    expect tab.attribute("Slow cool", "aria-pressed") == "true"
    tab.lose_gpu(missing_for: 1s)
    wait(3s)
  }

  take_down(tab, 1)
  tab.click("Fire")
  wait(42s)
  expect keep(tab) == "Kept as No. 4." and label(tab, 4) == label(tab, 2)
  expect packed(tab, 4) == packed(tab, 2)
}
