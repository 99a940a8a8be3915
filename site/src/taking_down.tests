// Taking a kept tile down, and what happens if it's damaged.
import test_tabs { BrowserTab, css, wait }
import ./helpers {
  appearance, card, curve_shown, drag, draw_curve, fire_fast, keep, label, last_notice, numbers,
  on_rack, open_laptop, open_rack, open_studio, remove, stroke, take_down, weights,
}
import ./keepsake { Keepsake }

with test_tabs

fn weight_after(tab: BrowserTab, button: Str) -> F64 {
  tab.click(button)
  weights(tab)[3]
}

test "taking down in mid-firing is one step, and a removed tile's number is never used again" {
  set_time_limit(20m)
  tab = open_laptop()
  tab.click("Ribs")
  _ = keep(tab)
  ribs = appearance(tab)
  tab.click("Plain")
  stroke(tab, "Deep Cobalt", 130.0)
  tab.click("Fire")
  wait(1s)
  stroke(tab, "Oat Milk", 300.0)

  take_down(tab, 1)
  expect tab.is_visible("Fire") and weights(tab)[3] == 0 and appearance(tab) == ribs
  expect ["Undo", "Undo", "Redo", "Redo"].map(it => weight_after(tab, it)) == [16.3, 8.3, 16.3, 0]
  remove(tab, 1)
  expect numbers(tab) == [] and appearance(tab) == ribs

  tab.reload()
  wait(300ms)
  expect keep(tab) == "Kept as No. 2."
}

test "a quenched tile brings its curve to the graph and leaves Yours alone, and its record grows" {
  set_time_limit(20m)
  tab = open_studio()
  drag(tab, (40, 60), (200, 60))
  _ = keep(tab)
  fire_fast(tab)
  wait(300ms)
  draw_curve(tab, (150.0, 60.0), (200.0, 60.0))
  wait(300ms)
  (last, hottest) = (curve_shown(tab), tab.texts(css(".pyrometer"))[0])
  tab.press("control+z")
  tab.click("Redo")
  _ = keep(tab)
  draw_curve(tab, (60.0, 90.0), (100.0, 90.0))
  own = curve_shown(tab)

  // One that was never fired has no curve to bring.
  take_down(tab, 1)
  expect curve_shown(tab) == own
  take_down(tab, 2)
  expect curve_shown(tab) == last and last != own
  tab.click("Yours")
  expect curve_shown(tab) == own

  drag(tab, (40, 160), (200, 160))
  _ = keep(tab)
  expect label(tab, 2) == ["Plain", "Deep Cobalt", "Own curve to {hottest}, cut short"]
  expect label(tab, 3) == label(tab, 2) + ["Deep Cobalt"]
}

fn file_of(tab: BrowserTab, number: Int) -> List<u8> {
  (tab.stored_file("rack/tile/{number}") else panic("it isn't stored")).body
}

fn choices(tab: BrowserTab, number: Int) -> Int {
  open_rack(tab)
  count = tab.count(css("{card(number)} button"))
  tab.press("escape")
  count
}

test "a tile that's cut short or changed is unreadable and can only be removed, and the others work" {
  set_time_limit(20m)
  (tab, other) = (open_studio(), open_studio())
  drag(other, (40, 60), (200, 60))
  third = weights(other)
  for keeper in [tab, tab, other] { _ = keep(keeper) }
  other.close()
  tab.reload()
  wait(300ms)
  expect numbers(tab) == [1, 2, 3]

  var first = file_of(tab, 1), second = file_of(tab, 2)
  first.truncate(first.size / 2)
  second[second.size / 2] ^= 1
  tab.store_file("rack/tile/1", first)
  tab.store_file("rack/tile/2", second)
  tab.reload()
  wait(300ms)
  expect on_rack(tab, ":is(h3, strong)")
    == ["No. 1", "Unreadable.", "No. 2", "Unreadable.", "No. 3"]
  expect choices(tab, 1) == 1 and choices(tab, 2) == 1

  take_down(tab, 3)
  remove(tab, 1)
  expect weights(tab) == third and numbers(tab) == [2, 3]
}

test "damage that's only found on taking a tile down leaves the firing and Undo as they were" {
  set_time_limit(20m)
  tab = open_studio()
  _ = keep(tab)
  kept = keepsake.unseal(file_of(tab, 1)) else panic("it can't be read")
  tab.store_file("rack/tile/1", keepsake.seal(Keepsake { ..kept, packed: kept.packed[..100] }))
  drag(tab, (40, 60), (200, 60))
  own = weights(tab)
  tab.click("Fire")

  take_down(tab, 1)
  expect last_notice(tab) == "No. 1 is unreadable." and tab.is_visible("Unreadable.")
  expect tab.count(css("{card(1)} button")) == 1
  tab.press("escape")
  expect weights(tab) == own and tab.is_visible("Switch off")
  expect ["Undo", "Undo"].map(it => weight_after(tab, it)) == [own[3], 0]

  // It stays marked when the rack is read again.
  _ = keep(tab)
  expect choices(tab, 1) == 1 and choices(tab, 2) == 3
}
