// Snaps off the threads that hang from the tile's foot. They fall on the shelf, so nothing is lost.
import ./cell { Cell }
import ./layout { Index, cell_count, center_of, columns, shelf_row, shelf_start, tile_foot }

// Glass that the shelf's whole sag has no room for stays hanging.
pub fn snap_off(edit cells: [Cell]) {
  require cells.size == cell_count

  sag = sag_cells()
  for x in 0..columns {
    if x == layout.spout_near(x) { drop_thread(edit cells, x, nearest_first(sag, x)) }
  }
}

fn sag_cells() -> List<Index> {
  var sag = List<Index>()
  for k in shelf_start..cell_count {
    if layout.is_inside_rim(k) { sag.push(k) }
  }

  sag
}

// Each of its cells lands on a place of its own, which makes a low heap. What that has no room for
// goes to the first places that have.
fn drop_thread(edit cells: [Cell], x: Int, places: [Index]) {
  for y in tile_foot..shelf_row {
    k = layout.index_of(x, y)
    pour(edit cells, k, places[y - tile_foot])
    for place in places {
      if cells[k].is_bare() { break }
      pour(edit cells, k, place)
    }
  }
}

fn pour(edit cells: [Cell], from: Index, to: Index) {
  (cells[from], cells[to]) = cell.poured(cells[from], cells[to])
}

// A place that's a coat higher up the sag counts as this many cells further away. So a deep puddle
// grows all along its edge, and stays rounded.
const climb: F32 = 20

fn nearest_first(places: [Index], x: Int) -> List<Index> {
  ranked = places.map(k => {
    at = center_of(k % columns, k / columns)
    distance = (at - center_of(x, shelf_row)).length() + layout.shelf_height(at) * climb
    (distance.to_int_clamped(0, Int.max_value()), k)
  })

  ranked.sorted().map(it => it.1)
}
