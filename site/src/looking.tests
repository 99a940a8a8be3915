// The tool that only looks.
import test_tabs { BrowserTab, css, wait }
import ./glazes { Glaze }
import ./helpers {
  cobalt_reading, color_at, expect_all_in_sight, is_within, drag, drag_pixels, fire_fast, hold_key,
  look, open_studio, point_at, reading, weights,
}

with test_tabs

fn weight(tab: BrowserTab) -> F64 { weights(tab)[3] }

fn touch(tab: BrowserTab, x: F64, y: F64) {
  tab.finger_down(css("canvas"), x, y)
  tab.finger_up()
}

fn chosen_tools(tab: BrowserTab) -> List<Text> {
  tab.texts(css(".look[aria-pressed=true], .jar[aria-pressed=true] span + span"))
}

test "a tap, a drag or Space leaves no glaze, makes no step and doesn't end Redo, until a jar is chosen" {
  set_time_limit(20m)
  tab = open_studio(width: 1080, height: 675)
  drag_pixels(tab, (180.0, 130.0), (540.0, 130.0))
  tab.click("Look")
  expect chosen_tools(tab) == ["Look"]

  touch(tab, 360.0, 130.0)
  expect reading(tab) == cobalt_reading
  drag_pixels(tab, (180.0, 100.0), (540.0, 400.0))
  tab.focus(css(".kiln"))
  hold_key(tab, "space")
  expect weight(tab) == 8.3
  tab.click("Undo")
  expect weight(tab) == 0
  touch(tab, 360.0, 130.0)
  tab.click("Redo")
  expect weight(tab) == 8.3 and reading(tab) == cobalt_reading

  tab.click("Garnet")
  expect chosen_tools(tab) == ["Garnet"]
  drag_pixels(tab, (180.0, 300.0), (540.0, 300.0))
  expect weight(tab) > 15
}

test "the reading at the mark keeps up with a firing, and looking in a hot kiln leaves no glaze" {
  set_time_limit(20m)
  tab = open_studio()
  drag(tab, (40, 60), (200, 60))
  glazed = weight(tab)
  tab.click("Look")
  touch(tab, 240.0, 120.0)
  fire_fast(tab)
  expect reading(tab) == cobalt_reading
  wait(2s)

  // A melt is rounded as it moves, which may shift its melting point by a degree.
  molten = reading(tab)
  expect molten.starts_with("Molten. ") and molten.cut_text("°").1 == cobalt_reading.cut_text("°").1

  drag(tab, (40, 160), (200, 160))
  tab.focus(css(".kiln"))
  hold_key(tab, "space")
  expect weight(tab) == glazed and tab.is_visible("Switch off")
}

test "a mark takes the place of the brush's ring, and stays until the brush is back" {
  set_time_limit(20m)
  tab = open_studio()
  tab.click("Look")
  point_at(tab, 0, 100)
  look(tab)
  expect color_at(tab, 0, 100).b > 150 and color_at(tab, -22, 100).b < 100

  // That's the wall, which is dark. The finger is in column -10 and row 60.
  touch(tab, 45.75, 120.75)
  wait(1s)
  look(tab)
  expect color_at(tab, -10, 60).b > 150 and color_at(tab, 0, 100).b < 100

  tab.click("Deep Cobalt")
  look(tab)
  expect color_at(tab, -10, 60).b < 100 and color_at(tab, -32, 60).b < 100
}

test "a drag leaves nothing more once the tool is changed under it, either way" {
  set_time_limit(20m)
  tab = open_studio()
  point_at(tab, 40, 60)
  tab.pointer_down()
  point_at(tab, 100, 60)
  begun = weight(tab)
  tab.press_in("Look", "enter")
  point_at(tab, 200, 60)
  tab.pointer_up()
  expect begun > 0 and weight(tab) == begun

  tab.pointer_down()
  tab.press_in("Garnet", "enter")
  point_at(tab, 200, 160)
  tab.pointer_up()
  expect weight(tab) == begun
}

test "Show me goes back to the brush, and Look takes over from the potter in mid-stroke" {
  set_time_limit(20m)
  tab = open_studio()
  tab.click("Look")
  tab.click("Show me")
  wait(300ms)
  expect chosen_tools(tab).size == 1 and chosen_tools(tab) != ["Look"] and weight(tab) > 0

  tab.click("Look")
  left = weight(tab)
  drag(tab, (40, 200), (200, 200))
  wait(2s)
  expect weight(tab) == left and chosen_tools(tab) == ["Look"]
}

test "on a phone, a touch's mark and its whole reading stay on the screen with the tile" {
  set_time_limit(20m)
  tab = open_studio(width: 390, height: 800)
  drag_pixels(tab, (80.0, 90.0), (310.0, 90.0))
  tab.tap("Look")
  look(tab)
  expect tab.color_at(css("canvas"), 195.0, 90.0).r < 180

  touch(tab, 195.0, 90.0)
  wait(2s)
  look(tab)
  expect tab.color_at(css("canvas"), 195.0, 90.0).r > 200
  expect reading(tab) == cobalt_reading
  expect_all_in_sight(tab, 390, 800)
  expect not tab.bounding_box("Look").overlaps(tab.bounding_box(css(".dock")))
  expect not tab.overflows_horizontally(css("aside"))
}

test "the longest reading is in sight with the tile, however the controls are scrolled" {
  set_time_limit(20m)
  (width, height) = each((390, 800), (1080, 675))
  tab = open_studio(width: width, height: height)
  for glaze in Glaze.all {
    tab.click(glaze.label)
    touch(tab, 200.0, 200.0)
  }

  tab.click("Look")
  touch(tab, 200.0, 200.0)
  wait(300ms)
  expect tab.count(css(".parts li")) == 11
  for distance in [-2000.0, 150.0, 2000.0] {
    tab.scroll_by(css("aside"), 0.0, distance)
    wait(300ms)
    expect_all_in_sight(tab, width, height)
  }

  // The weights are at the end, and the reading doesn't hide them.
  last = tab.bounding_box(css(".crystals"))
  expect is_within(last, width, height)
  expect not tab.bounding_box(css(".weights")).overlaps(tab.bounding_box(css(".dock")))
}
