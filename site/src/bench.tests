import shading { vec2 }
import ./cell { Cell }
import ./crystals { Bloom }
import ./film { Film }
import ./glazes { Glaze }
import ./layout { cell_count, columns }

// All that a tile holds or shows, cell by cell.
fn contents(tile: Tile) -> (Carving, List<(Cell, Film, Bloom)>) {
  cells = List.filled_by(cell_count, k => {
    (x, y) = (k % columns, k / columns)
    (tile.cell_at(x, y), tile.films.at(x, y), tile.blooms.at(x, y))
  })

  (tile.carving, cells)
}

fn brush_on(edit bench: Bench, glaze: Glaze) {
  (from, to) = (vec2(4, 180), vec2(236, 180))
  bench.carry_out(:paint(Dab { glaze, stroke: i32(Int(glaze)), from, to, radius: 48 }))
}

test "Undo and Redo give back each tile with every ingredient where it was" {
  set_time_limit(20m)
  var bench = Bench(), kiln = Kiln()
  var stages: List<(Carving, List<(Cell, Film, Bloom)>)> = [contents(bench.tile)]
  for glaze in [Glaze.cobalt, :frost] {
    bench.carry_out(:remember)
    brush_on(edit bench, glaze)
    stages.push(contents(bench.tile))
  }

  // This firing gets one more coat, and is left while it's running.
  bench.carry_out(:remember)
  brush_on(edit bench, :clear)
  coated = contents(bench.tile)
  kiln.light()
  hottest = Curve.through([(1, 1320), (48, 1320)])
  for _ in 0..400 { bench.advance(edit kiln, hottest) }
  stages.push(contents(bench.tile))
  expect stages[3].1.map(it => it.0) != coated.1.map(it => it.0)
  bench.carry_out(:replace_tile(:ribs, 7))
  stages.push(contents(bench.tile))

  for _ in 0..2 {
    for n in reverse 0..4 {
      bench.carry_out(:undo)
      expect contents(bench.tile) == stages[n]
    }

    for n in 1..=4 {
      bench.carry_out(:redo)
      expect contents(bench.tile) == stages[n]
    }

    expect not bench.can_redo()
  }
}
