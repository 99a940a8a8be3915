// The page, for someone who has only a keyboard.
import test_tabs { BrowserTab, css }
import ./helpers { open_studio, weights }

with test_tabs

fn press_times(tab: BrowserTab, key: Str, times: Int) {
  for _ in 0..times { tab.press(key) }
}

fn tab_to(tab: BrowserTab, target: Str) {
  for _ in 0..30 {
    if tab.is_focused(target) { return }
    tab.press("shift+tab")
  }

  expect tab.is_focused(target)
}

fn drag_by_keys(tab: BrowserTab, key: Str, times: Int) {
  tab.key_down("space")
  press_times(tab, key, times)
  tab.key_up("space")
}

test "the keys can brush the tile" {
  set_time_limit(10m)
  tab = open_studio()
  tab_to(tab, css(".kiln"))
  drag_by_keys(tab, "right", 10)
  expect weights(tab)[3] > 0
}
