// The tile and its shelf, with all that has been done to them.
import gpu
import graphics { Grid }
import shading { random }
import ./brush { Brush, Dab }
import ./carving { Carving, Relief }
import ./cell { Cell }
import ./crystals { Bloom }
import ./curve { Curve }
import ./film { Film }
import ./flow
import ./kiln { Kiln }
import ./layout { cell_count, columns, rows }
import ./ledger { Ledger, Plan }
import ./mixture { Degrees }
import ./rules
import ./snapshot { Snapshot }
import ./turning

// A turn takes the bead off the tile's foot, and it's back after this many ticks of heat.
const ticks_to_sag: F32 = 120

// `overhang` is how much of that bead is drawn, from 0 to 1.
pub type Tile {
  pub readonly carving: Carving,
  is_upside_down: Bool = false,
  pub readonly overhang: F32 = 1,
  pub readonly ledger: Ledger,
  pub readonly films: Grid<Film>,
  pub readonly blooms: Grid<Bloom>,
  spare_blooms: Grid<Bloom>,
  plans: gpu.Buffer<Plan>,
  grain: F32,
  ticks: u32,
} where plans.size == cell_count

// The seed decides where its crystals will start, and which lanes of its clay are slippery.
pub fn Tile.new(carving: Carving = :plain, seed: u32 = 0) -> Tile {
  claim rules.is_bare(result.cells())

  var films = Grid.filled(columns, rows, Film {})
  films.update((x, y, edit layer) => { layer.hollow = carving.hollow(layout.center_of(x, y)) })
  blooms = Grid.filled(columns, rows, Bloom {})
  Tile {
    carving,
    ledger: Ledger(),
    films,
    blooms,
    spare_blooms: blooms,
    plans: gpu.Buffer.filled_by(cell_count, _ => Plan {}),
    grain: F32(seed % 1000),
    ticks: seed,
  }
}

// The tile that a snapshot was made of. Its plans and spares are filled in before they're read.
pub fn Tile.of(snapshot: Snapshot) -> Tile {
  claim result.matches(snapshot)
  claim rules.is_bare_in_thin_air(result.cells())

  var films = Grid.filled(columns, rows, Film {}), blooms = Grid.filled(columns, rows, Bloom {})
  films.cells = gpu.Buffer.of(snapshot.films)
  blooms.cells = gpu.Buffer.of(snapshot.blooms)
  Tile {
    carving: snapshot.carving,
    is_upside_down: snapshot.is_upside_down,
    overhang: snapshot.overhang,
    ledger: Ledger.of(snapshot.cells),
    films,
    blooms,
    spare_blooms: blooms,
    plans: gpu.Buffer.filled_by(cell_count, _ => Plan {}),
    grain: snapshot.grain,
    ticks: snapshot.ticks,
  }
}

// Waits for the GPU.
pub fn Tile.snapshot(self) -> Snapshot {
  claim @matches(result)

  Snapshot {
    carving: @carving,
    is_upside_down: @is_upside_down,
    overhang: @overhang,
    cells: await @ledger.cells.read(),
    films: await @films.cells.read(),
    blooms: await @blooms.cells.read(),
    grain: @grain,
    ticks: @ticks,
  }
}

// The tile on its head, with its threads snapped off. It waits for the GPU.
pub fn Tile.turned(self) -> Tile {
  claim any before: Snapshot { @matches(before) and result.matches(turning.turned(before)) }

  Tile.of(turning.turned(await @snapshot()))
}

pub spec fn Tile.matches(self, snapshot: Snapshot) -> Bool {
  identical(@cells(), snapshot.cells[..])
    and identical(@films.cells.items(), snapshot.films[..])
    and identical(@blooms.cells.items(), snapshot.blooms[..])
    and identical((@carving, @grain, @ticks), (snapshot.carving, snapshot.grain, snapshot.ticks))
    and identical((@is_upside_down, @overhang), (snapshot.is_upside_down, snapshot.overhang))
}

pub spec fn Tile.cells(self) -> [Cell] { @ledger.cells.items() }

pub fn Tile.relief(self) -> Relief {
  Relief { carving: @carving, is_upside_down: @is_upside_down }
}

pub fn Tile.cell_at(self, x: Int, y: Int) -> Cell { @ledger.cells.items()[layout.index_of(x, y)] }

pub fn Tile.depth_at(self, x: Int, y: Int) -> F32 { @films.at(x, y).depth }

pub fn Tile.paint(edit self, edit bristles: Brush, dab: Dab) {
  claim bristles.tops_up(old bristles, dab)
  claim rules.avoids_thin_air((old self).cells(), @cells())

  // Each cell gets its coat, unless it's full, and no other ingredient comes or goes.
  claim every k, before in (old self).cells() {
    @cells()[k].crystal == before.crystal and every i in 0..mixture.ingredient_count {
      @cells()[k].glaze[i] == before.coated(bristles.coats.items()[k]).glaze[i]
    }
  }

  bristles.touch(dab, @relief())
  @films.cells.each(
    (k, edit layer) => layer.cover(@ledger.cells.items()[k], bristles.coats.items()[k])
  )
  @ledger.add(bristles.coats)
}

// Moves the kiln on by a tick, and fires the tile at the temperature that the kiln then shows.
pub fn Tile.advance(edit self, edit kiln: Kiln, curve: Curve) {
  claim rules.allow_tick((old self).cells(), @cells(), i32(kiln.temperature))
  claim kiln.stage == :idle or kiln.work_left() < (old kiln).work_left()

  // The ledger gets all of the kiln's heat, whenever that could melt anything.
  claim if kiln.temperature >= mixture.lowest_melting_point {
    ledger.follows(@plans.items(), (old self).cells(), @cells(), i32(kiln.temperature))
  }

  kiln.advance(curve)
  if kiln.can_melt() { @fire(i32(kiln.temperature)) }
}

// One tick in the kiln.
pub fn Tile.fire(edit self, temperature: Degrees) {
  claim rules.allow_tick((old self).cells(), @cells(), temperature)
  claim ledger.follows(@plans.items(), (old self).cells(), @cells(), temperature)

  @ticks = @ticks +% 1
  @overhang = min(@overhang + 1 / ticks_to_sag, 1)
  @films.cells.each((k, edit layer) => layer.heat(@ledger.cells.items()[k], temperature))
  @plans.each((k, edit plan) => {
    plan = flow.plan(@films, k % columns, k / columns, @grain)
    plan.rounding = rounding(k, @ticks)
  })

  if @ticks % crystals.ticks_per_turn == 0 { @plan_crystals(temperature) }
  @ledger.step(@plans, temperature)
}

// The golden ratio's fraction, in 32 bits.
const golden_step: u32 = 0x9E37_79B9

// How a cell's parcels are rounded in this tick. Steps of the golden ratio cover the range evenly,
// so the errors soon cancel. Random ones would add up, and change the mixture of a thin edge.
fn rounding(k: Int, tick: u32) -> i32 {
  start = u32((random(k) * cell.whole).to_int_clamped(0, cell.whole - 1))
  i32((start + ((tick *% golden_step) >> (32 - cell.whole_bits))) % cell.whole)
}

fn Tile.plan_crystals(edit self, temperature: Degrees) {
  seed = @ticks *% u32(cell_count)
  @spare_blooms.update((x, y, edit bloom) => {
    k = layout.index_of(x, y)
    here = @ledger.cells.items()[k]
    bloom = if crystals.can_grow(here, temperature) {
      vigor = crystals.vigor(here, @films.at(x, y), temperature)
      crystals.spread(@blooms, x, y, vigor, temperature, random(~seed +% u32.wrap(k)))
    } else if temperature > crystals.warmest and here.crystal == 0 {
      Bloom {}
    } else {
      @blooms.at(x, y)
    }
  })

  swap(edit @blooms, edit @spare_blooms)
  @plans.each((k, edit plan) => {
    (x, y) = (k % columns, k / columns)
    is_covered = @blooms.at(x, y).lead(layout.center_of(x, y)) >= 0
    plan.growth = crystals.growth(@ledger.cells.items()[k], is_covered, temperature)
  })
}
