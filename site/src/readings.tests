// The weights of a whole firing, as the page shows them.
import test_tabs { css, wait }
import ./helpers { appearance, open_with_three_coats, weights }

with test_tabs

fn is_about(grams: F64, expected: F64) -> Bool { (grams - expected).abs() < 0.45 }

// This firing takes minutes in software, so it serves for Redo too.
test "a slow cooling's crystals are all weighed, and Redo brings the whole firing back at once" {
  set_time_limit(60m)
  tab = open_with_three_coats()
  expect weights(tab) == [60.4, 0, 0, 60.4]
  unfired = appearance(tab)
  tab.click("Fire")
  wait(46s)

  fired = weights(tab)
  expect is_about(fired[1], 2.4)
  expect is_about(fired[0], 19.6) and is_about(fired[2], 40.8) and fired[3] == 60.4
  expect (fired[0] + fired[2] - fired[3]).abs() < 0.01

  // The crystals are told as a part of the whole, and aren't in the row that adds up.
  expect tab.texts(css(".weights dt")) == ["On the tile", "Dripped", "In all"]
  expect tab.texts(css(".crystals")) == ["Of all that, {fired[1].to_fixed(1)} g is in crystals."]

  glass = appearance(tab)
  tab.click("Undo")
  expect weights(tab) == [60.4, 0, 0, 60.4] and appearance(tab) == unfired and unfired != glass
  tab.click("Redo")
  expect weights(tab) == fired and tab.is_visible("Fire") and tab.is_disabled("Redo")
  expect appearance(tab) == glass
}
