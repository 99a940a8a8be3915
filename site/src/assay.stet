// Weighs the glaze where it lies, and samples one cell. The GPU adds up each row, so that only a
// few numbers have to come back to the page.
import gpu
import shading { Vec2 }
import ./cell { Cell, crystal_recipe }
import ./drips
import ./layout { columns, rows, tile_foot }
import ./mixture
import ./tile { Tile }

// One coat over the whole tile weighs about 45 grams.
const units_per_tenth_gram = 2_000_000

type Units = i32 where it >= 0

data Row { glaze: Units = 0, crystal: Units = 0 }

// An assay that's still on the GPU.
pub type Pending { rows: gpu.Buffer<Row>, sample: gpu.Buffer<Cell> }

// These are in tenths of a gram. `on_tile` and `dripped` each count their own crystals, and
// `crystal` is the part of the total that has crystallized, in either place.
pub data Weights { on_tile: Int = 0, dripped: Int = 0, total: Int = 0, crystal: Int = 0 }

pub data Assay { weights: Weights, sample: Cell }

// The pointer may be on another tile than the one that's weighed.
pub fn Pending.of(tile: Tile, sampled: Tile, pointer: Vec2) -> Pending {
  Pending {
    rows: gpu.Buffer.filled_by(rows, row => weigh_row(tile, row)),
    sample: gpu.Buffer.filled_by(1, _ => {
      (x, y) = drips.cell_in_front(pointer, sampled)
      sampled.cell_at(x, y)
    }),
  }
}

fn weigh_row(tile: Tile, y: Int) -> Row {
  var row = Row {}
  for x in 0..columns {
    row.glaze += mixture.bulk(tile.cell_at(x, y).glaze)
    row.crystal += tile.cell_at(x, y).crystal * mixture.bulk(crystal_recipe)
  }

  row
}

pub fn Pending.read(self) -> Assay {
  (weighed, sample) = (await @rows.read(), await @sample.read())
  Assay { weights: add_up(weighed), sample: sample[0] }
}

// The two parts are rounded so that they always add up to the total.
fn add_up(weighed: [Row]) -> Weights {
  claim result.on_tile + result.dripped == result.total
  claim result.total == weighed.sum(row => Int(row.glaze) + row.crystal) / units_per_tenth_gram

  // Each figure is all that its name says, wherever that lies and whether or not it's crystal.
  claim is_near(result.on_tile, weighed[..tile_foot].sum(row => Int(row.glaze) + row.crystal))
  claim is_near(result.dripped, weighed[tile_foot..].sum(row => Int(row.glaze) + row.crystal))
  claim is_near(result.crystal, weighed.sum(row => Int(row.crystal)))
  claim 0 <= result.crystal <= result.total

  all = weighed.sum(row => Int(row.glaze) + row.crystal)
  dripped = weighed[tile_foot..].sum(row => Int(row.glaze) + row.crystal) / units_per_tenth_gram
  crystal = weighed.sum(row => Int(row.crystal)) / units_per_tenth_gram
  total = all / units_per_tenth_gram
  Weights { on_tile: total - dripped, dripped, total, crystal }
}

spec fn is_near(tenths: Int, units: Int) -> Bool {
  -units_per_tenth_gram < tenths * units_per_tenth_gram - units < units_per_tenth_gram
}
