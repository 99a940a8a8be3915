// Stands a tile on its head. It's done to a snapshot, off the GPU, where a proof can follow floats.
import ./layout { columns, tile_foot }
import ./snapshot { Snapshot }

// The tile is in the middle of its rows, so half a turn just reverses the order of their cells.
const face_size = tile_foot * columns

pub fn turned(before: Snapshot) -> Snapshot {
  cells = with_face_reversed(before.cells)
  films = with_face_reversed(before.films)
  var blooms = with_face_reversed(before.blooms)
  for k in 0..face_size { blooms[k] = blooms[k].turned() }
  Snapshot { ..before, is_upside_down: not before.is_upside_down, cells, films, blooms }
}

fn with_face_reversed<T: Copy>(all: [T]) -> List<T> {
  var items = all[..face_size].reversed()
  items.extend(all[face_size..])
  items
}
