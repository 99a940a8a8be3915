// Steps for the page's tests, and a check of a puddle. Places are in cells, as in layout.stet.
import graphics { Grid }
import test_tabs { BoundingBox, BrowserTab, TestColor, css, open_blank_tab, wait }
import ./film { Film }
import ./layout { columns, rows, shelf_row }

// In this window the canvas is 480 pixels by 450, so a cell is a pixel and a half.
pub fn open_page(width: Int = 840, height: Int = 450) -> BrowserTab {
  tab = open_blank_tab()
  tab.add_gpu()
  tab.resize(width, height)
  tab.set_frame_rate(10)
  tab.set_gpu_drawing(false)
  tab.visit("/")
  wait(300ms)
  tab
}

fn to_pixels(x: Int, y: Int) -> (F64, F64) { ((F64(x) + 40.5) * 1.5, (F64(y) + 20.5) * 1.5) }

// Takes over from the potter, with a bare tile and a brush full of Deep Cobalt.
pub fn open_studio(width: Int = 840, height: Int = 450) -> BrowserTab {
  tab = open_page(width: width, height: height)
  tab.click("Plain")
  tab.click("Deep Cobalt")
  tab.type("Brush size", "22")
  wait(100ms)
  tab
}

// Drawing in software is slow, so it's only turned on for a look.
pub fn look(tab: BrowserTab) {
  tab.set_gpu_drawing(true)
  wait(200ms)
  tab.set_gpu_drawing(false)
}

pub fn color_at(tab: BrowserTab, x: Int, y: Int) -> TestColor {
  (across, down) = to_pixels(x, y)
  tab.color_at(css("canvas"), across, down)
}

pub fn point_at(tab: BrowserTab, x: Int, y: Int) {
  (across, down) = to_pixels(x, y)
  tab.point_at(css("canvas"), across, down)
}

pub fn drag(tab: BrowserTab, from: (Int, Int), to: (Int, Int)) {
  point_at(tab, from.0, from.1)
  tab.pointer_down()
  point_at(tab, to.0, to.1)
  tab.pointer_up()
  wait(100ms)
}

// For a window of any size. Its places are pixels of the picture.
pub fn drag_pixels(tab: BrowserTab, from: (F64, F64), to: (F64, F64)) {
  tab.point_at(css("canvas"), from.0, from.1)
  tab.pointer_down()
  tab.point_at(css("canvas"), to.0, to.1)
  tab.pointer_up()
  wait(100ms)
}

// A laptop's window, with three wide coats low on the tile, which drip and grow crystals.
pub fn open_with_three_coats() -> BrowserTab {
  tab = open_studio(width: 1080, height: 675)
  tab.type("Brush size", "48")
  for jar in ["Deep Cobalt", "Zinc Frost", "Honey Clear"] {
    tab.click(jar)
    drag_pixels(tab, (60.0, 420.0), (660.0, 420.0))
  }

  tab.click("Slow cool")
  tab
}

// Holds a key for long enough that it repeats.
pub fn hold_key(tab: BrowserTab, key: Str) {
  tab.key_down(key)
  for _ in 0..3 {
    wait(200ms)
    tab.key_repeat(key)
  }

  tab.key_up(key)
}

// Draws a line on the graph, between places in its viewBox.
pub fn draw_curve(tab: BrowserTab, from: (F64, F64), to: (F64, F64)) {
  tab.point_at(css(".graph"), from.0, from.1)
  tab.pointer_down()
  tab.point_at(css(".graph"), to.0, to.1)
  tab.pointer_up()
}

// The curve as the graph draws it.
pub fn curve_shown(tab: BrowserTab) -> Text {
  tab.attribute(css(".curve"), "points") else panic("no curve")
}

// Lights the kiln on a curve that goes straight to 1278°, which keeps a test short.
pub fn fire_fast(tab: BrowserTab) {
  draw_curve(tab, (35.0, 16.0), (315.0, 16.0))
  tab.click("Fire")
}

// In grams: on the tile, in crystals, dripped, and in all.
pub fn weights(tab: BrowserTab) -> List<F64> {
  wait(300ms)
  [on_tile, dripped, all] = tab.texts(css(".weights dd")) else panic("not three weights")
  [on_tile, tab.texts(css(".crystals strong"))[0], dripped, all].map(
    text => text.cut(' ').0.to_float() else panic("not a weight")
  )
}

// What's said of the spot that's being read, and then its ingredients.
pub fn reading(tab: BrowserTab) -> Text {
  wait(300ms)
  tab.texts(css(".sample p, .parts li")).join(" ")
}

pub const cobalt_reading =
  "Solid. This mixture melts at 1143°. 66% silica 4% boron 14% soda 11% clay 5% cobalt"

pub const no_glaze = "Point at some glaze to see its mixture."

// The place is in pixels of the picture.
pub fn reading_at(tab: BrowserTab, x: F64, y: F64) -> Text {
  tab.point_at(css("canvas"), x, y)
  reading(tab)
}

pub data Appearance { readings: List<Text>, colors: List<TestColor> }

// The readings and the picture in a laptop's window, from the middle of the tile down to the shelf.
pub fn appearance(tab: BrowserTab) -> Appearance {
  readings = List.filled_by(6, n => {
    tab.point_at(css("canvas"), 368.0, 400.0 + F64(n) * 38.0)
    reading(tab)
  })

  look(tab)
  colors = List.filled_by(120, n => {
    tab.color_at(css("canvas"), 150.0 + F64(n) * 3.5, 340.0 + F64(n % 10) * 28.0)
  })

  Appearance { readings, colors }
}

pub fn cool(tab: BrowserTab) {
  tab.click("Switch off")
  wait(2500ms)
}

pub fn is_within(box: BoundingBox, width: Int, height: Int) -> Bool {
  0 <= box.x
    and box.x + box.width <= F64(width)
    and 0 <= box.y
    and box.y + box.height <= F64(height)
}

// The picture, the buttons and each line of the reading are in the window, and clear of each other.
pub fn expect_all_in_sight(tab: BrowserTab, width: Int, height: Int) {
  boxes = tab.bounding_boxes(css("canvas, .actions, .sample p, .bar, .parts li"))
  expect boxes.all(box => is_within(box, width, height))
  for i, box in boxes { expect not boxes[..i].any(other => other.overlaps(box)) }
}

// ## The rack

pub fn open_laptop() -> BrowserTab { open_studio(width: 1080, height: 675) }

// A level stroke across most of the tile, in a laptop's window.
pub fn stroke(tab: BrowserTab, jar: Str, y: F64) {
  tab.click(jar)
  drag_pixels(tab, (180.0, y), (540.0, y))
}

// Returns what the page says of it.
pub fn keep(tab: BrowserTab) -> Text {
  tab.click("Keep")
  wait(300ms)
  last_notice(tab)
}

pub fn keep_with_picture(tab: BrowserTab) -> Text {
  tab.set_gpu_drawing(true)
  tab.click("Keep")
  tab.set_gpu_drawing(false)
  wait(300ms)
  last_notice(tab)
}

pub fn last_notice(tab: BrowserTab) -> Text { tab.texts(css(".toast")).first() else "" }

pub fn open_rack(tab: BrowserTab) {
  tab.click(css(".open-rack"))
  wait(100ms)
}

// The text of whatever matches on the rack.
pub fn on_rack(tab: BrowserTab, selector: Str) -> List<Text> {
  open_rack(tab)
  found = tab.texts(css(".rack {selector}"))
  tab.press("escape")
  found
}

pub fn take_down(tab: BrowserTab, number: Int) {
  open_rack(tab)
  tab.click("Take down No. {number}")
  wait(100ms)
}

pub fn compare(tab: BrowserTab, number: Int) {
  open_rack(tab)
  tab.click("Compare No. {number}")
  wait(100ms)
}

// `answer` is the button to press when it asks.
pub fn remove(tab: BrowserTab, number: Int, answer: Str = "Remove") {
  open_rack(tab)
  tab.click("Remove No. {number}")
  tab.click(answer)
  wait(100ms)
  tab.press("escape")
}

// The selector of one kept tile.
pub fn card(number: Int) -> Text { "article[aria-label='No. {number}']" }

pub fn label(tab: BrowserTab, number: Int) -> List<Text> { on_rack(tab, "{card(number)} li") }

pub fn numbers(tab: BrowserTab) -> List<Int> {
  on_rack(tab, "h3").map(name => name.replace("No. ", "").to_int() else panic("not a number"))
}

// ## Turning

// A short stroke at the top left, in a laptop's window.
pub fn dash(tab: BrowserTab, jar: Str) {
  tab.click(jar)
  drag_pixels(tab, (180.0, 130.0), (300.0, 130.0))
}

pub fn turn(tab: BrowserTab) {
  tab.click("Turn")
  wait(100ms)
}

// ## The shelf

// Expects a puddle that looks like spilled glass, on a shelf whose edges are beyond the last cells.
pub fn expect_rounded_puddle(films: Grid<Film>) {
  // How many rows of each column have enough glaze to show.
  breadths = List.filled_by(columns, x => {
    var breadth = 0
    for y in shelf_row..rows {
      if films.at(x, y).depth > 0.25 { breadth += 1 }
    }

    breadth
  })

  // It's there, and nothing cuts it off.
  expect breadths.any(breadth => breadth > 0)
  expect breadths[0] == 0 and breadths[columns - 1] == 0
  expect breadths.all(breadth => breadth < rows - shelf_row)

  // No end is straight for more than half of the shelf's rows, and no side for forty columns.
  for x in 1..columns {
    expect (breadths[x] - breadths[x - 1]).abs() <= (rows - shelf_row) / 2
  }

  for x in 40..columns {
    expect breadths[x] == 0 or breadths[x - 40..x].any(breadth => breadth != breadths[x])
  }
}
