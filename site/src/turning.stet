// Stands a tile on its head. It's done to a snapshot, off the GPU, where a proof can follow floats.
import ./crystals { Bloom }
import ./film { Film }
import ./layout { cell_count, gap_start, index_of, shelf_start, tile_foot, tile_left, tile_right }
import ./rules
import ./snapshot { Snapshot }
import ./threads

pub fn turned(before: Snapshot) -> Snapshot {
  claim every y in 0..tile_foot {
    every x in tile_left..tile_right {
      (here, opposite) =
        (index_of(x, y), index_of(tile_left + tile_right - 1 - x, tile_foot - 1 - y))
      identical(result.cells[here], before.cells[opposite])
        and identical(result.films[here], before.films[opposite])
        and identical(result.blooms[here], before.blooms[opposite].turned())
    }
  }

  claim result.carving == before.carving and result.is_upside_down != before.is_upside_down
  claim rules.conserves(before.cells, result.cells)
  claim every k in shelf_start..cell_count { rules.has_all_of(result.cells[k], before.cells[k]) }
  claim not rules.has_threads(result.cells) or rules.fills_the_shelf(result.cells)

  var cells = with_face_reversed(before.cells), films = with_face_reversed(before.films)
  var blooms = with_face_reversed(before.blooms)
  for k in 0..gap_start { blooms[k] = blooms[k].turned() }

  threads.snap_off(edit cells)
  for k in gap_start..shelf_start {
    if cells[k].is_bare() { (films[k], blooms[k]) = (Film {}, Bloom {}) }
  }

  for k in shelf_start..cell_count {
    if cells[k] != before.cells[k] { films[k].catch_thread(before.cells[k], cells[k]) }
  }

  Snapshot {
    ..before,
    is_upside_down: not before.is_upside_down,
    overhang: 0,
    cells,
    films,
    blooms,
  }
}

// The tile is in the middle of its rows, so half a turn just reverses the order of their cells.
fn with_face_reversed<T: Copy>(all: [T]) -> List<T> {
  var items = all[..gap_start].reversed()
  items.extend(all[gap_start..])
  items
}
