// A kept tile beside a person's own.
import test_tabs { BrowserTab, TestColor, css, wait }
import ./helpers {
  compare, drag_pixels, expect_all_in_sight, fire_fast, keep, look, open_laptop, open_studio,
  reading, remove, stroke, weights,
}

with test_tabs

const cobalt = "Solid. This mixture melts at 1143°. 66% silica 4% boron 14% soda 11% clay 5% cobalt"

const own = css(".own canvas")
const kept = css(".kept canvas")

fn plates(tab: BrowserTab) -> List<Text> { tab.texts(css(".plate")) }

// In a laptop's window, a stroke at y = 130 is at y = 208 while comparing.
fn reading_on(tab: BrowserTab, picture: Str) -> Text {
  tab.point_at(picture, 180.0, 208.0)
  reading(tab)
}

fn drag_from(tab: BrowserTab, picture: Str, from: (F64, F64), to: (F64, F64)) {
  tab.point_at(picture, from.0, from.1)
  tab.pointer_down()
  tab.point_at(picture, to.0, to.1)
  tab.pointer_up()
}

fn colors(tab: BrowserTab, picture: Str) -> List<TestColor> {
  look(tab)
  List.filled_by(30, n => tab.color_at(picture, 10.0 + F64(n) * 11.0, 150.0 + F64(n) * 12.0))
}

// No. 1 has a stroke of Deep Cobalt, and is beside a tile that has one of Garnet.
fn open_comparing() -> BrowserTab {
  tab = open_laptop()
  stroke(tab, "Deep Cobalt", 130.0)
  _ = keep(tab)
  tab.click("Plain")
  stroke(tab, "Garnet", 130.0)
  compare(tab, 1)
  tab
}

test "the kept tile takes no glaze and stays cold, while a person's own is brushed and fired" {
  set_time_limit(30m)
  tab = open_comparing()
  (grams, still) = (weights(tab), colors(tab, kept))

  // The first drag crosses both tiles, and the second goes the other way.
  drag_from(tab, kept, (250.0, 300.0), (-250.0, 300.0))
  expect weights(tab) == grams
  drag_from(tab, own, (100.0, 300.0), (620.0, 300.0))
  expect weights(tab)[3] > grams[3]
  tab.click("Undo")
  expect weights(tab) == grams
  tab.click("Redo")

  fire_fast(tab)
  wait(2s)
  expect reading_on(tab, own).starts_with("Your tile: Molten. ") and colors(tab, kept) == still
  expect reading_on(tab, kept) == "No. 1: {cobalt}" and weights(tab)[3] > grams[3] + 5

  // Those are the firing and two strokes, so nothing else was a step.
  for _ in 0..3 { tab.click("Undo") }
  expect weights(tab)[3] == 0 and colors(tab, kept) == still
  tab.click("Undo")
  expect weights(tab)[3] == 8.3 and reading_on(tab, own) == "Your tile: {cobalt}"
}

test "another tile takes its place, and it outlasts a lost GPU" {
  set_time_limit(20m)
  tab = open_comparing()
  _ = keep(tab)
  expect plates(tab) == ["Your tile", "No. 1"]
  compare(tab, 2)
  garnet = reading_on(tab, kept)
  expect plates(tab) == ["Your tile", "No. 2"]
  expect garnet.starts_with("No. 2: ") and garnet.ends_with("6% chrome")

  remove(tab, 1)
  tab.lose_gpu(missing_for: 1s)
  wait(3s)
  expect reading_on(tab, kept) == garnet and weights(tab)[3] == 0
}

type Ending = again | cross | removed | removed_elsewhere | show

test "each way of ending it gives the picture its full size back" {
  set_time_limit(20m)
  tab = open_studio(width: 700, height: 450)
  full = tab.bounding_box(own)
  for n, ending in Ending.all {
    _ = keep(tab)
    compare(tab, n + 1)
    expect tab.bounding_box(own).width == tab.bounding_box(kept).width
    match ending {
      :again => compare(tab, n + 1)
      :cross => tab.click("Stop comparing")
      :removed => remove(tab, n + 1)
      :removed_elsewhere => tab.store_file("rack/tile/{n + 1}", none)
      :show => tab.click("Show me")
    }

    wait(100ms)
    expect (ending, plates(tab), tab.bounding_box(own)) == (ending, [], full)
  }
}

fn press_on(tab: BrowserTab, target: Str) {
  for _ in 0..40 {
    if tab.is_focused(target) { return tab.press("enter") }
    tab.press("tab")
  }

  expect tab.is_focused(target)
}

test "the keys can keep a tile, compare it, read it, take it down and remove it" {
  set_time_limit(20m)
  tab = open_laptop()
  stroke(tab, "Deep Cobalt", 285.0)
  grams = weights(tab)
  tab.press_in("Keep", "enter")
  wait(300ms)
  tab.press_in("Plain", "enter")
  tab.press_in(css(".open-rack"), "enter")
  press_on(tab, "Compare No. 1")
  wait(100ms)

  // The mark starts in the middle of the tile.
  tab.press_in(css(".kiln.kept"), "right")
  tab.press("space")
  expect reading(tab) == "No. 1: {cobalt}" and weights(tab)[3] == 0

  press_on(tab, css(".open-rack"))
  press_on(tab, "Take down No. 1")
  expect weights(tab) == grams
  tab.press("enter")
  press_on(tab, "Remove No. 1")
  press_on(tab, "Remove")
  wait(100ms)
  expect tab.is_visible("0 of 12")
  tab.press("escape")
  expect tab.is_focused(css(".open-rack"))
}

test "on a phone, a touch reads either tile, with both of them and the whole reading in sight" {
  set_time_limit(20m)
  tab = open_studio(width: 390, height: 800)
  drag_pixels(tab, (80.0, 90.0), (310.0, 90.0))
  tab.tap("Keep")
  wait(300ms)
  tab.tap("Plain")
  tab.tap("Garnet")
  drag_pixels(tab, (80.0, 90.0), (310.0, 90.0))
  tab.tap(css(".open-rack"))
  expect not tab.overflows_horizontally(css("html, .rack, .shelves"))
  tab.tap("Compare No. 1")
  tab.tap("Look")

  for (picture, start, end) in [
    (kept, "No. 1: {cobalt}", "5% cobalt"),
    (own, "Your tile: Solid. ", "6% chrome"),
  ] {
    look(tab)
    unmarked = tab.color_at(picture, 97.0, 158.0)
    tab.finger_down(picture, 97.0, 158.0)
    tab.finger_up()
    expect reading(tab).starts_with(start) and reading(tab).ends_with(end)
    look(tab)
    expect unmarked.g < 190 and tab.color_at(picture, 97.0, 158.0).g > 210
    expect_all_in_sight(tab, 390, 800)
    expect not tab.overflows_horizontally(css("html, aside, .actions"))

    // There's wall on both sides of the tile, so it's whole.
    expect tab.color_at(picture, 8.0, 250.0).r < 110 and tab.color_at(picture, 186.0, 250.0).r < 110
    expect tab.color_at(picture, 24.0, 250.0).r > 150
      and tab.color_at(picture, 170.0, 250.0).r > 150
  }
}
