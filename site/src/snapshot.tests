import shading { vec2 }
import ./brush { Brush, Dab }
import ./glazes { Glaze }
import ./layout { index_of }
import ./tile { Tile }

fn hold(edit tile: Tile, temperature: mixture.Degrees, ticks: Int) {
  for _ in 0..ticks { tile.fire(temperature) }
}

test "a tile that's made again from its bytes is the same, and goes on firing in the same way" {
  set_time_limit(20m)
  var tile = Tile(carving: :ripples, seed: 4321), bristles = Brush()
  for stroke, glaze in [Glaze.cobalt, :frost, :clear, :frost] {
    (from, to) = (vec2(4, 180), vec2(236, 180))
    tile.paint(edit bristles, Dab { glaze, stroke: i32(stroke), from, to, radius: 48 })
  }

  // It's stopped between two of the crystals' turns, with some growing and some glaze on the shelf.
  hold(edit tile, 1280, 300)
  hold(edit tile, 1070, 301)
  kept = await tile.snapshot()
  expect kept.cells.any(cell => cell.crystal > 0)
  expect kept.cells[index_of(0, layout.shelf_row)..].any(cell => cell.glaze != mixture.nothing)

  var again = Tile.of(Snapshot.from_bytes(kept.to_bytes()) else panic("it was refused"))
  expect await again.snapshot() == kept
  hold(edit tile, 1070, 100)
  hold(edit again, 1070, 100)
  later = await tile.snapshot()
  expect await again.snapshot() == later and later.blooms != kept.blooms
}

// The fields that the first kept tiles had, with nothing to stop them from being wrong.
data Forgery {
  carving: Carving = :plain,
  cells: List<Cell> = List.filled(cell_count, Cell(mixture.nothing)),
  films: List<Film> = List.filled(cell_count, Film {}),
  blooms: List<Bloom> = List.filled(cell_count, Bloom {}),
  grain: F32 = 0,
  ticks: u32 = 0,
}

Forgery is Bytes

fn is_accepted(forgery: Forgery) -> Bool { Snapshot.from_bytes(bytes.encode(forgery)) is not none }

fn is_accepted_with(cell: Cell, x: Int, y: Int) -> Bool {
  var forgery = Forgery {}
  forgery.cells[index_of(x, y)] = cell
  is_accepted(forgery)
}

test "one that was kept before tiles could be turned is the right way up" {
  set_time_limit(2m)
  kept =
    Snapshot.from_bytes(bytes.encode(Forgery { carving: :scales })) else panic("it was refused")
  expect kept.carving == :scales and not kept.is_upside_down and kept.overhang == 1
}

test "one that has glaze or crystal in thin air, or lacks some cells, is refused" {
  set_time_limit(2m)
  cell = each(Cell(Glaze.cobalt.batch()), Cell(mixture.nothing, crystal: 1))
  expect is_accepted_with(cell, 16, 100) and is_accepted_with(cell, 239, 263)
  expect not is_accepted_with(cell, 15, 100) and not is_accepted_with(cell, 239, 239)
  expect not is_accepted(Forgery { cells: [] })
  expect not is_accepted(Forgery { films: [] }) and not is_accepted(Forgery { blooms: [] })
}
