import shading { vec2 }
import ./brush { Brush, Dab }
import ./glazes { Glaze }

fn weights_of(tile: Tile) -> Weights { add_up(List.filled_by(rows, y => weigh_row(tile, y))) }

// In tenths of a gram, of cells that each have this many units.
fn tenths(cells: [Cell], units: fn(Cell) -> Int) -> Int { cells.sum(units) / 2_000_000 }

fn units_in(cell: Cell) -> Int { cell.glaze.sum(part => Int(part)) + cell.crystal * 3 }

test "the weights agree with the cells, as glaze drips and crystallizes" {
  set_time_limit(20m)
  var tile = Tile(), bristles = Brush()
  for stroke, glaze in [Glaze.cobalt, :frost, :clear, :frost] {
    (from, to) = (vec2(4, 180), vec2(236, 180))
    tile.paint(edit bristles, Dab { glaze, stroke: i32(stroke), from, to, radius: 48 })
  }

  brushed = tenths(tile.ledger.cells.items(), units_in)
  expect weights_of(tile) == Weights { on_tile: brushed, total: brushed }

  for _ in 0..400 { tile.fire(1280) }
  for _ in 0..1000 { tile.fire(1070) }
  (cells, foot) = (tile.ledger.cells.items(), 214 * 240)
  (crystal, dripped) = (tenths(cells, it => it.crystal * 3), tenths(cells[foot..], units_in))
  expect crystal > tenths(cells[..foot], it => it.crystal * 3) > 0 and dripped > crystal
  expect weights_of(tile)
    == Weights { on_tile: brushed - dripped, dripped, total: brushed, crystal }
}
