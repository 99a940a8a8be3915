import shading { vec2 }
import ./cell { Cell }
import ./crystals { Bloom }
import ./curve { Preset }
import ./film { Film }
import ./glazes { Glaze }
import ./layout { cell_count, columns }

// All that a tile holds or shows, cell by cell.
fn contents(tile: Tile) -> (Carving, List<(Cell, Film, Bloom)>) {
  cells = List.filled_by(cell_count, k => {
    (x, y) = (k % columns, k / columns)
    (tile.cell_at(x, y), tile.films.at(x, y), tile.blooms.at(x, y))
  })

  (tile.carving, cells)
}

fn brush_on(edit bench: Bench, glaze: Glaze) {
  (from, to) = (vec2(4, 180), vec2(236, 180))
  bench.carry_out(:paint(Dab { glaze, stroke: i32(Int(glaze)), from, to, radius: 48 }))
}

test "Undo and Redo give back each tile with every ingredient where it was" {
  set_time_limit(20m)
  var bench = Bench(), kiln = Kiln()
  var stages: List<(Carving, List<(Cell, Film, Bloom)>)> = [contents(bench.piece.tile)]
  for glaze in [Glaze.cobalt, :frost] {
    bench.carry_out(:remember)
    brush_on(edit bench, glaze)
    stages.push(contents(bench.piece.tile))
  }

  // This firing gets one more coat, and is left while it's running.
  bench.carry_out(:remember)
  brush_on(edit bench, :clear)
  coated = contents(bench.piece.tile)
  hottest = Curve.through([(1, 1320), (48, 1320)])
  bench.carry_out(:light(hottest))
  kiln.light()
  for _ in 0..400 { bench.advance(edit kiln, hottest) }
  stages.push(contents(bench.piece.tile))
  expect stages[3].1.map(it => it.0) != coated.1.map(it => it.0)
  bench.carry_out(:replace_tile(:ribs, 7))
  stages.push(contents(bench.piece.tile))

  for _ in 0..2 {
    for n in reverse 0..4 {
      bench.carry_out(:undo)
      expect contents(bench.piece.tile) == stages[n]
    }

    for n in 1..=4 {
      bench.carry_out(:redo)
      expect contents(bench.piece.tile) == stages[n]
    }

    expect not bench.can_redo()
  }
}

test "Undo after a turn gives back the threads, the shelf and the record, and Redo the turned tile" {
  set_time_limit(20m)
  var bench = Bench(), kiln = Kiln()
  bench.carry_out(:replace_tile(:scales, 7))
  for glaze in [Glaze.cobalt, :frost, :clear] { brush_on(edit bench, glaze) }
  hottest = Curve.through([(1, 1320), (48, 1320)])
  bench.carry_out(:light(hottest))
  kiln.light()
  for _ in 0..400 { bench.advance(edit kiln, hottest) }
  (before, record) = (await bench.piece.tile.snapshot(), bench.piece.record)
  expect before.cells[layout.gap_start..layout.shelf_start].any(cell => not cell.is_bare())

  bench.carry_out(:turn)
  after = await bench.piece.tile.snapshot()
  expect after.is_upside_down and words(bench).last() == "Turned"
  bench.carry_out(:undo)
  expect await bench.piece.tile.snapshot() == before and bench.piece.record == record
  bench.carry_out(:redo)
  expect await bench.piece.tile.snapshot() == after and words(bench).last() == "Turned"
}

fn words(bench: Bench) -> List<Text> { bench.piece.record.entries.map(entry => entry.words()) }

test "the record follows Undo and Redo, and a new tile has none" {
  set_time_limit(10m)
  var bench = Bench(), kiln = Kiln()
  bench.carry_out(:remember)
  brush_on(edit bench, :cobalt)
  bench.carry_out(:remember)
  bench.carry_out(:light(Preset.quick.curve()))
  kiln.light()
  brush_on(edit bench, :garnet)
  for _ in 0..55 { bench.advance(edit kiln, Preset.quick.curve()) }
  bench.carry_out(:replace_tile(:ribs, 7))
  expect words(bench) == []

  quenched: List<Text> = ["Deep Cobalt", "Quick to 196°, cut short", "Garnet"]
  bench.carry_out(:undo)
  expect words(bench) == quenched
  bench.carry_out(:undo)
  expect words(bench) == ["Deep Cobalt"]
  bench.carry_out(:redo)
  expect words(bench) == quenched
}

test "a stroke is one coat for each jar that it gets to the tile with" {
  set_time_limit(10m)
  var bench = Bench()
  for (glaze, stroke, x) in [
    (Glaze.ash, 1, -30),
    (:cobalt, 2, -30),
    (:cobalt, 2, 60),
    (:cobalt, 2, 90),
    (:garnet, 2, 120),
    (:garnet, 3, 120),
  ] {
    at = vec2(F32(x), 100)
    bench.carry_out(:paint(Dab { glaze, stroke: i32(stroke), from: at, to: at, radius: 22 }))
  }

  expect words(bench) == ["Deep Cobalt", "Garnet ×2"]
}
