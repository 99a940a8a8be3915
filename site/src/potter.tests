// What the potter's show does to a person's own work.
import test_tabs { BrowserTab, wait }
import ./helpers { drag, open_studio, weights }

with test_tabs

// The weight of each tile that Undo can give back, from the latest to the oldest.
fn earlier_tiles(tab: BrowserTab) -> List<F64> {
  var found = List<F64>()
  while tab.is_enabled("Undo") {
    tab.click("Undo")
    found.push(weights(tab)[3])
  }

  found
}

test "a person's tile can be had back after skipping through nine designs" {
  set_time_limit(20m)
  tab = open_studio()
  drag(tab, (40, 60), (200, 60))
  own = weights(tab)[3]
  for _ in 0..9 {
    tab.click("Show me")
    wait(200ms)
  }

  expect earlier_tiles(tab).has(own)
}
