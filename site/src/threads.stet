// Snaps off the threads that hang from the tile's foot. They fall on the shelf, so nothing is lost.
import ./cell { Cell }
import ./layout {
  Index, cell_count, center_of, columns, gap_start, shelf_row, shelf_start, tile_foot,
}
import ./rules

// Glass that the shelf's whole sag has no room for stays hanging.
pub fn snap_off(edit cells: [Cell]) {
  require cells.size == cell_count
  claim rules.only_falls(old cells, cells)
  claim rules.fills_the_shelf(cells)
    or every k in gap_start..shelf_start { layout.is_thin_air(k) or cells[k].is_bare() }

  sag = sag_cells()
  for x in 0..columns {
    invariant rules.only_falls(old cells, cells)
    invariant rules.fills_the_shelf(cells) or every done in 0..x {
      if done == layout.spout_near(done) { is_clear(cells, done, shelf_row) }
    }

    if x == layout.spout_near(x) { drop_thread(edit cells, x, nearest_first(sag, x)) }
  }
}

spec fn is_the_sag(places: [Index]) -> Bool {
  every k: Index { places.has(k) == layout.is_inside_rim(k) }
}

fn sag_cells() -> List<Index> {
  claim is_the_sag(result)

  var sag = List<Index>()
  for k in shelf_start..cell_count {
    if layout.is_inside_rim(k) { sag.push(k) }
  }

  sag
}

// Each of its cells lands on a place of its own, which makes a low heap. What that has no room for
// goes to the first places that have.
fn drop_thread(edit cells: [Cell], x: Int, places: [Index]) {
  require cells.size == cell_count, x == layout.spout_near(x)
  proved require is_the_sag(places)
  claim rules.only_falls(old cells, cells)
  claim rules.fills_the_shelf(cells) or is_clear(cells, x, shelf_row)

  for y in tile_foot..shelf_row {
    invariant rules.only_falls(old cells, cells)
    invariant rules.fills_the_shelf(cells) or is_clear(cells, x, y)

    k = layout.index_of(x, y)
    pour(edit cells, k, places[y - tile_foot])
    for n, place in places {
      invariant rules.only_falls(old cells, cells)
      invariant rules.fills_the_shelf(cells) or is_clear(cells, x, y)
      invariant cells[k].is_bare() or every tried in 0..n { cells[places[tried]].is_nearly_full() }

      if cells[k].is_bare() { break }
      pour(edit cells, k, place)
    }
  }
}

// Whether nothing hangs in this column above the row `end`.
spec fn is_clear(cells: [Cell], x: Int, end: Int) -> Bool {
  cells.size == cell_count and every k in gap_start..shelf_start {
    if k % columns == x and k / columns < end { cells[k].is_bare() }
  }
}

fn pour(edit cells: [Cell], from: Index, to: Index) {
  require cells.size == cell_count
  proved require layout.zone_of(from % columns, from / columns) == :drip
    and layout.is_inside_rim(to)
  claim rules.only_falls(old cells, cells)
  claim cells[from].is_bare() or cells[to].is_nearly_full()

  // The rounding of many tiny shares would unmix what's left.
  if cells[to].is_nearly_full() { return }
  (cells[from], cells[to]) = cell.poured(cells[from], cells[to])
}

// A place that's a coat higher up the sag counts as this many cells further away. So a deep puddle
// grows all along its edge, and stays rounded.
const climb: F32 = 20

fn nearest_first(places: [Index], x: Int) -> List<Index> {
  claim every k: Index { result.has(k) == places.has(k) }

  ranked = places.map(k => {
    at = center_of(k % columns, k / columns)
    distance = (at - center_of(x, shelf_row)).length() + layout.shelf_height(at) * climb
    (distance.to_int_clamped(0, Int.max_value()), k)
  })

  ranked.sorted().map(it => it.1)
}
