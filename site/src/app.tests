import test_tabs { BrowserTab, css, open_tab, role, wait }
import ./helpers {
  color_at, cool, curve_shown, drag, draw_curve, fire_fast, look, open_page, open_studio, point_at,
  weights,
}

with test_tabs

test "a browser without WebGPU is told so" {
  expect open_tab("/").is_visible("This page needs WebGPU.")
}

test "the jars say where each would melt over the chosen one" {
  tab = open_tab("/")
  tab.click("Night Iron")
  expect tab.texts(css(".jar small"))[..2] == ["1146° alone", "1061° mixed"]
  expect tab.texts(css(".runny")) == ["987° mixed", "1038° mixed", "1017° mixed"]
}

test "the tile stands on pegs above a pale shelf, in front of a dark wall" {
  set_time_limit(5m)
  tab = open_studio()
  look(tab)
  (body, wall) = (color_at(tab, 120, 100), color_at(tab, 0, 100))
  expect body.r > 170 and body.r > body.b + 30 and wall.r < 110
  expect color_at(tab, 120, 250).b > 140
  expect color_at(tab, 24, 224).r > color_at(tab, 60, 224).r + 30
}

test "a drag leaves chalky glaze under the brush, and nowhere else" {
  set_time_limit(5m)
  tab = open_studio()

  // The lamp leans toward the pointer, so that starts where it will end.
  point_at(tab, 200, 60)
  look(tab)
  bare = color_at(tab, 120, 150)
  tab.click("Deep Cobalt")
  drag(tab, (40, 60), (200, 60))
  look(tab)
  coat = color_at(tab, 120, 60)
  expect coat.b > coat.r + 30 and coat.r > 100
  expect color_at(tab, 120, 150) == bare
}

test "a slow, wobbly drag weighs what a straight one does, but for its extra width" {
  set_time_limit(10m)
  tab = open_studio()
  drag(tab, (40, 60), (200, 60))
  straight = weights(tab)[3]
  tab.click("Plain")

  // It's the next stroke, so its bristles differ a little.
  point_at(tab, 40, 60)
  tab.pointer_down()
  for n in 1..=80 { point_at(tab, 40 + n * 2, 60 + n % 2) }
  held = weights(tab)[3]
  tab.pointer_up()
  lifted = weights(tab)[3]
  expect straight * 0.95 < lifted < straight * 1.05

  // Lifting the brush combs the end of the stroke.
  expect held < lifted
}

test "dragging on the graph redraws the curve, and a ready-made one replaces it" {
  tab = open_tab("/")
  expect tab.attribute("Slow cool", "aria-pressed") == "true"
  draw_curve(tab, (150.0, 6.0), (200.0, 56.0))
  expect tab.is_visible(role(:img, "The firing curve, which peaks at 1320°. Drag to redraw it."))
  expect tab.attribute("Slow cool", "aria-pressed") == "false"
  tab.click("Quick")
  expect tab.is_visible(role(:img, "The firing curve, which peaks at 1235°. Drag to redraw it."))
}

test "a right click on the graph leaves the curve alone" {
  tab = open_tab("/")
  before = curve_shown(tab)
  tab.right_click(css(".graph"))
  expect curve_shown(tab) == before
}

test "only the main button or the first finger draws, on the tile and on the graph" {
  set_time_limit(10m)
  surface = css(each("canvas", ".graph"))
  tab = open_studio()
  tab.finger_down(surface, 100.0, 40.0)
  touched = (curve_shown(tab), weights(tab))
  tab.finger_down(surface, 280.0, 90.0, finger: 2)
  tab.finger_move(surface, 200.0, 60.0, finger: 2)
  tab.finger_up(finger: 2)
  expect (curve_shown(tab), weights(tab)) == touched

  // The first finger is still drawing.
  tab.finger_move(surface, 150.0, 60.0)
  tab.finger_up()
  drawn = (curve_shown(tab), weights(tab))
  expect drawn != touched

  tab.right_click(surface)
  expect (curve_shown(tab), weights(tab)) == drawn
}

test "no button loses the curve that a person drew last" {
  set_time_limit(10m)
  tab = open_studio()
  draw_curve(tab, (60.0, 90.0), (100.0, 90.0))
  draw_curve(tab, (150.0, 6.0), (200.0, 56.0))
  own = curve_shown(tab)
  for label in tab.texts(css("button:not(.jar)")) {
    tab.click(label)
    wait(100ms)
    if label == "Rack" { tab.click("Close the rack") }
  }

  tab.click("Slow cool")
  tab.click("Yours")
  expect curve_shown(tab) == own and tab.attribute("Yours", "aria-pressed") == "true"
}

test "a kiln that's switched off doesn't offer to redraw the rest of the curve" {
  set_time_limit(10m)
  tab = open_studio()
  fire_fast(tab)
  wait(600ms)
  expect tab.has_text(css(".caption"), "redraw")
  tab.click("Switch off")
  expect not tab.has_text(css(".caption"), "redraw")
}

fn pyrometer(tab: BrowserTab) -> Int {
  tab.texts(css(".pyrometer"))[0].replace("°", "").to_int() else panic("not a temperature")
}

type Ending = not_yet | switched_off | curve_ran_out

test "the caption offers to redraw the curve just when the kiln would follow it" {
  set_time_limit(20m)
  ending = each(Ending.not_yet, :switched_off, :curve_ran_out)
  tab = open_studio()
  fire_fast(tab)
  wait(600ms)
  if ending == :switched_off { tab.click("Switch off") }
  if ending == :curve_ran_out { draw_curve(tab, (30.0, 140.0), (318.0, 140.0)) }
  wait(100ms)

  (is_offered, before) = (tab.has_text(css(".caption"), "redraw"), pyrometer(tab))
  draw_curve(tab, (35.0, 16.0), (315.0, 16.0))
  wait(200ms)
  expect is_offered == (pyrometer(tab) > before)
}

test "a firing makes the kiln glow, turns powder to glass, and runs an overlap" {
  set_time_limit(30m)
  tab = open_studio()
  drag(tab, (40, 40), (200, 40))
  tab.click("Moss Ash")
  drag(tab, (150, 40), (200, 40))
  fire_fast(tab)
  wait(4s)
  look(tab)
  wall = color_at(tab, 0, 100)
  expect tab.texts(css(".pyrometer")) == ["1278°"] and wall.r > wall.b * 2
  expect color_at(tab, 0, 70).r > 130 and color_at(tab, 0, 70).r > wall.r + 50

  // Glaze that's brushed on a hot tile melts there and then.
  tab.click("Garnet")
  drag(tab, (40, 180), (80, 180))
  wait(500ms)
  cool(tab)
  look(tab)
  (glass, run) = (color_at(tab, 80, 40), color_at(tab, 175, 74))
  expect glass.r < 90 and glass.b > 130
  expect run.r < 110 and color_at(tab, 80, 74).r > 170
  expect color_at(tab, 60, 180).r > 110 and color_at(tab, 60, 180).g < 70
  expect not tab.is_visible(css(".pyrometer")) and tab.is_visible("Fire")
}

test "runny glaze at the foot hangs in a thread, and makes a puddle on the shelf" {
  set_time_limit(30m)
  tab = open_studio()
  drag(tab, (100, 194), (140, 194))
  drag(tab, (100, 194), (140, 194))
  tab.click("Honey Clear")
  drag(tab, (100, 194), (140, 194))
  before = weights(tab)
  fire_fast(tab)
  wait(6s)
  cool(tab)
  look(tab)

  // There's a spout in column 123, and the next are eight or more columns away.
  (thread, puddle) = (color_at(tab, 123, 222), color_at(tab, 128, 243))
  expect thread.b > thread.r + 40 and color_at(tab, 129, 222).b < 60
  expect puddle.b > puddle.r + 40 and color_at(tab, 190, 243).r > 120

  after = weights(tab)
  expect before[2] == 0 and after[2] > 0.5 and after[3] == before[3]

  // Below the foot, all that's drawn as glaze has a reading, and what's well clear of it has none.
  var glazed: List<(Int, Int)> = [(122, 222), (123, 232), (115, 214)], clear = List<(Int, Int)>()
  for y in 214..248 by 3 {
    for x in 60 + y % 7..180 by 7 {
      around = List.filled_by(9, n => is_blue(tab, x + (n % 3 - 1) * 3, y + (n / 3 - 1) * 3))
      if around[4] {
        glazed.push((x, y))
      } else if y < 229 and not around.has(true) {
        clear.push((x, y))
      }
    }
  }

  expect glazed.size > 30 and clear.size > 30
  expect glazed.filter(((x, y)) => not has_reading(tab, x, y)) == []
  expect clear.filter(((x, y)) => has_reading(tab, x, y)) == []
}

fn has_reading(tab: BrowserTab, x: Int, y: Int) -> Bool {
  point_at(tab, x, y)
  wait(300ms)
  tab.is_visible(css(".parts"))
}

fn is_blue(tab: BrowserTab, x: Int, y: Int) -> Bool {
  color = color_at(tab, x, y)
  color.b > color.r + 30
}

test "a flood of glaze is blue at the foot and in the drips, and its puddle has rounded ends" {
  set_time_limit(40m)
  tab = open_studio()
  tab.type("Brush size", "48")
  for _ in 0..4 {
    for jar in ["Lagoon", "Oat Milk"] {
      tab.click(jar)
      drag(tab, (4, 184), (236, 184))
    }
  }

  before = weights(tab)
  fire_fast(tab)
  wait(12s)
  cool(tab)
  look(tab)
  expect weights(tab)[3] == before[3]

  expect is_blue(tab, 60, 208) and is_blue(tab, 123, 222) and is_blue(tab, 129, 244)

  // The puddle's first and last columns in the row where the drips land.
  var left = 120, right = 120
  for x in -10..250 {
    if is_blue(tab, x, 240) { (left, right) = (min(left, x), max(right, x)) }
  }

  // Each end has bare shelf where its corners would be, and is broader further in.
  for (end, inward) in [(left, 1), (right, -1)] {
    expect not is_blue(tab, end + inward * 4, 234) and not is_blue(tab, end + inward * 4, 245)
    expect is_blue(tab, end + inward * 36, 245)
  }
}

test "a long hold in the crystals' range grows pale crystals on blue glass" {
  set_time_limit(30m)
  tab = open_studio()
  tab.type("Brush size", "48")
  drag(tab, (20, 100), (220, 100))
  tab.click("Zinc Frost")
  drag(tab, (20, 100), (220, 100))
  draw_curve(tab, (35.0, 63.0), (315.0, 63.0))
  tab.click("Fire")
  wait(13s)
  cool(tab)
  look(tab)

  var greens = List<Int>()
  for y in 80..130 by 8 {
    for x in 40..200 by 8 { greens.push(color_at(tab, x, y).g) }
  }

  expect greens.count(green => green > 160) >= 3 and greens.count(green => green < 130) > 50
  expect weights(tab)[1] > 0
}

test "a new tile is bare, and shows its carving" {
  set_time_limit(5m)
  tab = open_studio()
  drag(tab, (40, 125), (200, 125))
  tab.click("Ripples")
  look(tab)

  // The lamp is above, so a groove's upper wall is in shade and its lower one is lit.
  (flat, upper, lower) = (color_at(tab, 120, 125), color_at(tab, 120, 131), color_at(tab, 120, 135))
  expect flat.r > flat.b + 30
  expect upper.r + 10 < min(flat.r, lower.r)
}

test "Undo takes back a firing, and then a stroke" {
  set_time_limit(20m)
  tab = open_studio()
  drag(tab, (40, 60), (200, 60))
  look(tab)
  powder = color_at(tab, 120, 60)
  fire_fast(tab)
  wait(2s)
  look(tab)
  expect color_at(tab, 120, 60).g + 50 < powder.g

  tab.click("Undo")
  point_at(tab, 200, 60)
  look(tab)
  expect color_at(tab, 120, 60) == powder and tab.is_visible("Fire")
  tab.press("control+z")
  look(tab)
  expect color_at(tab, 120, 60).r > color_at(tab, 120, 60).b + 30

  // Before that came the potter's tile, and before that the first bare one.
  tab.click("Undo")
  wait(100ms)
  tab.click("Undo")
  wait(100ms)
  expect tab.is_disabled("Undo")
}

test "the brush's outline follows the pointer" {
  set_time_limit(5m)
  tab = open_studio()
  point_at(tab, 20, 100)
  look(tab)
  expect color_at(tab, -2, 100).b > 150 and color_at(tab, -8, 100).b < 100
}

test "the page starts again with a bare tile when it loses its GPU" {
  set_time_limit(5m)
  tab = open_studio()
  tab.press("f")
  wait(200ms)
  expect tab.is_visible("Switch off")
  tab.lose_gpu(missing_for: 1s)
  wait(3s)
  drag(tab, (40, 60), (200, 60))
  look(tab)
  expect color_at(tab, 120, 60).b > color_at(tab, 120, 60).r + 30 and tab.is_visible("Fire")
}

test "the potter glazes a tile and fires it, until a person takes over" {
  set_time_limit(20m)
  tab = open_page()
  look(tab)
  expect tab.has_text(css(".caption"), "Winter Window.")
  expect color_at(tab, 120, 60).b > color_at(tab, 120, 60).r + 30
  wait(5s)
  expect tab.is_visible("Switch off")

  tab.click("Plain")
  wait(12s)
  expect tab.texts(css(".caption")) == ["Brush one glaze over another, and then fire the tile."]
  tab.click("Show me")
  expect tab.has_text(css(".caption"), "Jellyfish.")
}

test "the readings give the mixture under the pointer, and the weight of a coat" {
  set_time_limit(5m)
  tab = open_studio()
  expect weights(tab) == [0, 0, 0, 0] and tab.is_visible("Point at some glaze to see its mixture.")

  // The stroke covers about a fifth of the tile.
  drag(tab, (4, 60), (236, 60))
  point_at(tab, 120, 60)
  expect 7 < weights(tab)[0] < 11
  expect tab.texts(css(".sample p")) == ["Solid. This mixture melts at 1143°."]
  expect tab.texts(css(".parts li"))
    == ["66% silica", "4% boron", "14% soda", "11% clay", "5% cobalt"]
}

test "Oat Milk over Deep Cobalt runs in upright streaks, and a runny glaze pools darker in a groove" {
  set_time_limit(30m)
  tab = open_studio()
  tab.click("Ripples")
  drag(tab, (20, 20), (220, 20))
  drag(tab, (90, 128), (150, 128))
  tab.click("Oat Milk")
  drag(tab, (20, 20), (220, 20))
  tab.click("Honey Clear")
  drag(tab, (90, 128), (150, 128))
  fire_fast(tab)
  wait(4s)
  cool(tab)
  look(tab)

  // Row 17 is on flat clay here. The color changes far more along it than from it to the next row.
  var sideways = 0, downward = 0
  for x in 108..132 {
    sideways += Int((color_at(tab, x, 17).g - color_at(tab, x + 1, 17).g).abs())
    downward += Int((color_at(tab, x, 17).g - color_at(tab, x, 18).g).abs())
  }

  expect sideways > 200 and sideways > downward * 3
  expect color_at(tab, 120, 134).g * 4 < color_at(tab, 120, 125).g * 3
}
