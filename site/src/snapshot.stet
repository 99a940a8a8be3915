// All that decides how a tile looks and fires, as plain values that can outlast the GPU.
import bytes { Bytes }
import ./carving { Carving }
import ./cell { Cell }
import ./crystals { Bloom }
import ./film { Film }
import ./layout { cell_count }
import ./mixture

// One that's read from storage is refused unless it could be a tile.
pub data Snapshot {
  carving: Carving,
  cells: List<Cell>,
  films: List<Film>,
  blooms: List<Bloom>,
  grain: F32,
  ticks: u32,
  is_upside_down: Bool = false,
  overhang: F32 = 1,
} where cells.size == films.size == blooms.size == cell_count and is_grounded(cells)

pub Snapshot is Bytes

pub fn Snapshot.to_bytes(self) -> List<u8> {
  claim Snapshot.from_bytes(result) is some(again) and identical(again, self)

  bytes.encode(self)
}

pub fn Snapshot.from_bytes(plain: [u8]) -> Snapshot? { bytes.try_decode<Snapshot>(plain) }

// Whether the cells that are in thin air have nothing in them.
fn is_grounded(cells: [Cell]) -> Bool {
  for k in 0..min(cells.size, cell_count) {
    if layout.is_thin_air(k) and (cells[k].glaze != mixture.nothing or cells[k].crystal != 0) {
      return false
    }
  }

  true
}
