// The page, for someone who has only a keyboard.
import test_tabs { BrowserTab, css, wait }
import ./helpers { curve_shown, drag, draw_curve, open_studio, point_at, weights }
import ./mixture { Role }

with test_tabs

fn press_times(tab: BrowserTab, key: Str, times: Int) {
  for _ in 0..times { tab.press(key) }
}

fn tab_to(tab: BrowserTab, target: Str) {
  for _ in 0..30 {
    if tab.is_focused(target) { return }
    tab.press("shift+tab")
  }

  expect tab.is_focused(target)
}

fn drag_by_keys(tab: BrowserTab, key: Str, times: Int) {
  tab.key_down("space")
  press_times(tab, key, times)
  tab.key_up("space")
}

test "the keys can brush the tile" {
  set_time_limit(10m)
  tab = open_studio()
  tab_to(tab, css(".kiln"))
  drag_by_keys(tab, "right", 10)
  expect weights(tab)[3] > 0
}

data Outcome { weight: F64, reading: List<Text>, curve: Text }

fn outcome(tab: BrowserTab) -> Outcome {
  Outcome { weight: weights(tab)[3], reading: tab.texts(css(".sample p")), curve: curve_shown(tab) }
}

// The brush starts in column 120 and row 107, and the pen at six hours and 1100°.
test "the keys make the same tile, reading and curve that the mouse does" {
  set_time_limit(20m)
  mouse = open_studio()
  draw_curve(mouse, (151.0, 39.25), (198.0, 39.25))
  drag(mouse, (80, 107), (160, 107))
  mouse.click("Oat Milk")
  drag(mouse, (160, 107), (160, 147))
  point_at(mouse, 99, 107)
  expected = outcome(mouse)
  mouse.close()

  tab = open_studio()
  tab_to(tab, css(".pad"))
  press_times(tab, "left", 4)
  press_times(tab, "up", 8)
  drag_by_keys(tab, "right", 8)
  tab_to(tab, css(".kiln"))
  press_times(tab, "left", 10)
  drag_by_keys(tab, "right", 20)
  tab.press_in("Oat Milk", "enter")
  tab_to(tab, css(".kiln"))
  drag_by_keys(tab, "down", 10)
  press_times(tab, "up", 10)
  press_times(tab, "left", 15)
  tab.press("shift+left")
  found = outcome(tab)

  expect found.curve == expected.curve and found.reading == expected.reading
  expect (found.weight - expected.weight).abs() < 0.25
}

test "leaving the picture with Space held lifts the brush" {
  set_time_limit(10m)
  tab = open_studio()
  tab_to(tab, css(".kiln"))
  tab.key_down("space")
  tab.focus("Undo")
  tab.focus(css(".kiln"))
  dabbed = weights(tab)[3]
  press_times(tab, "right", 10)
  expect dabbed > 0 and weights(tab)[3] == dabbed
}

test "the keys are explained to someone who tabs to the picture, and not after a drag" {
  set_time_limit(10m)
  tab = open_studio()
  drag(tab, (80, 107), (160, 107))
  tab.press("f")
  expect not tab.is_visible(css(".keys"))
  tab_to(tab, css(".kiln"))
  expect tab.is_visible(css(".keys"))
}

test "nothing is told only in a title, which the keyboard can't show" {
  set_time_limit(10m)
  tab = open_studio()
  expect tab.texts(css(".sample li")) == Role.all.map(it => "{it.label}")
  drag(tab, (80, 107), (160, 107))
  wait(300ms)
  expect tab.is_visible("66% silica") and tab.count(css("main [title]")) == 0
}
