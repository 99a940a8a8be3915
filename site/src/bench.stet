// The tile that's being worked on, with the brush and the tile's other versions. These live on
// the GPU, and are lost with it, so the page keeps them apart from the rest of its state.
import extra/undo { History }
import ./brush { Brush, Dab }
import ./carving { Carving }
import ./curve { Curve }
import ./glazes { Glaze }
import ./kiln { Kiln }
import ./record { Record }
import ./snapshot { Snapshot }
import ./tile { Tile }

// Each version takes about 12 MB of the GPU's memory.
const versions_kept = 8

// A tile with its record, which goes wherever the tile does.
pub data Piece { tile: Tile, record: Record = Record() }

// Replacing the tile is always a step, so the old one is kept as it stood, even in mid-firing.
pub type Job =
  | paint(Dab)
  | light(Curve)
  | replace_tile(Carving, seed: u32)
  | take_down(Snapshot, Record)
  | turn
  | set_aside
  | remember
  | undo
  | redo

// `last_coat` is the stroke and the jar that were recorded last.
pub type Bench {
  pub readonly piece: Piece,
  brush: Brush,
  history: History<Piece>,
  last_coat: (i32, Glaze)? = none,
  copies: List<Piece> = [],
}

pub fn Bench.new() -> Bench {
  Bench {
    piece: Piece { tile: Tile() },
    brush: Brush(),
    history: History<Piece>.new(max_steps: versions_kept),
  }
}

// Only a turn waits.
pub fn Bench.carry_out(edit self, job: Job) {
  match job {
    :paint(dab) => @paint(dab)
    :light(plan) => @piece.record.add_firing(plan)
    :replace_tile(carving, seed) => @swap_for(Piece { tile: Tile(carving: carving, seed: seed) })
    :take_down(snapshot, record) => @swap_for(Piece { tile: Tile.of(snapshot), record })
    :turn => await @turn()
    :set_aside => @copies.push(@piece)
    :remember => @history.record(@piece)
    :undo => @history.undo(edit @piece)
    :redo => @history.redo(edit @piece)
  }
}

fn Bench.swap_for(edit self, take next: Piece) { @history.record(replace(edit @piece, next)) }

fn Bench.turn(edit self) {
  var next = Piece { tile: await @piece.tile.turned(), record: @piece.record }
  next.record.add_turn()
  @swap_for(next)
}

// A stroke is a coat once it gets to the tile, and another if its jar is changed on the way.
fn Bench.paint(edit self, dab: Dab) {
  @piece.tile.paint(edit @brush, dab)
  if @last_coat != (dab.stroke, dab.glaze) and dab.reaches_tile() {
    @last_coat = (dab.stroke, dab.glaze)
    @piece.record.add_coat(dab.glaze)
  }
}

// The copies that have been set aside since the last call.
pub fn Bench.take_copies(edit self) -> List<Piece> { replace(edit @copies, []) }

pub fn Bench.can_undo(self) -> Bool { @history.can_undo() }

pub fn Bench.can_redo(self) -> Bool { @history.can_redo() }

pub fn Bench.advance(edit self, edit kiln: Kiln, plan: Curve) {
  was = kiln.stage
  @piece.tile.advance(edit kiln, plan)
  @piece.record.follow(was, kiln, plan)
}
