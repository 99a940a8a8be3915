// The tile and its shelf, with all that has been done to them.
import ./brush { Brush, Dab }
import ./cell { Cell }
import ./layout
import ./ledger { Ledger }
import ./optics

pub type Tile { pub readonly ledger: Ledger }

pub fn Tile.new() -> Tile { Tile { ledger: Ledger(layout.columns, layout.rows) } }

pub fn Tile.cell_at(self, x: Int, y: Int) -> Cell { @ledger.cells.items()[layout.index_of(x, y)] }

pub fn Tile.depth_at(self, x: Int, y: Int) -> F32 { optics.depth_of(@cell_at(x, y).glaze) }

pub fn Tile.paint(edit self, edit bristles: Brush, dab: Dab) {
  bristles.touch(dab)
  @ledger.add(bristles.coats)
}
