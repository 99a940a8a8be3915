// The tile that's being worked on, with the brush and the tile's other versions. These live on
// the GPU, and are lost with it, so the page keeps them apart from the rest of its state.
import extra/undo { History }
import ./brush { Brush, Dab }
import ./carving { Carving }
import ./curve { Curve }
import ./kiln { Kiln }
import ./tile { Tile }

// Each version takes about 12 MB of the GPU's memory.
const versions_kept = 8

// Replacing the tile is always a step, so the old one is kept as it stood, even in mid-firing.
pub type Job = paint(Dab) | replace_tile(Carving, seed: u32) | remember | undo | redo

pub type Bench { pub readonly tile: Tile, brush: Brush, history: History<Tile> }

pub fn Bench.new() -> Bench {
  Bench { tile: Tile(), brush: Brush(), history: History<Tile>.new(max_steps: versions_kept) }
}

pub fn Bench.carry_out(edit self, job: Job) {
  match job {
    :paint(dab) => @tile.paint(edit @brush, dab)
    :replace_tile(carving, seed) => {
      @history.record(replace(edit @tile, Tile(carving: carving, seed: seed)))
    }
    :remember => @history.record(@tile)
    :undo => @history.undo(edit @tile)
    :redo => @history.redo(edit @tile)
  }
}

pub fn Bench.can_undo(self) -> Bool { @history.can_undo() }

pub fn Bench.can_redo(self) -> Bool { @history.can_redo() }

pub fn Bench.advance(edit self, edit kiln: Kiln, plan: Curve) { @tile.advance(edit kiln, plan) }
