// Turning a tile, cell by cell.
import gpu
import graphics { Grid }
import shading { vec2 }
import ./brush { Brush, Dab }
import ./carving { Carving }
import ./cell { Cell }
import ./glazes { Glaze }
import ./helpers { expect_rounded_puddle }
import ./layout { center_of, columns, index_of, shelf_row, tile_foot, tile_left, tile_right }
import ./tile { Tile }
import ./mixture

fn brush_band(edit tile: Tile, jars: [Glaze], y: F32, from: F32 = 4, to: F32 = 236) {
  var bristles = Brush()
  for stroke, glaze in jars {
    dab = Dab { glaze, stroke: i32(stroke), from: vec2(from, y), to: vec2(to, y), radius: 48 }
    tile.paint(edit bristles, dab)
  }
}

fn hold(edit tile: Tile, temperature: mixture.Degrees, ticks: Int) {
  for _ in 0..ticks { tile.fire(temperature) }
}

test "each spot gets the glaze, finish and crystal of the opposite one, and two turns undo that" {
  set_time_limit(10m)
  var tile = Tile(carving: :scales, seed: 4321)
  brush_band(edit tile, [:cobalt, :frost], 30, to: 150)
  hold(edit tile, 1200, 80)
  hold(edit tile, 1070, 520)
  brush_band(edit tile, [:garnet], 200, to: 60)
  after = await tile.turned()

  var in_crystals = 0
  for y in 0..tile_foot {
    for x in tile_left..tile_right {
      (was, bloom) = (tile.blooms.at(239 - x, 213 - y), after.blooms.at(x, y))
      expect after.cell_at(x, y) == tile.cell_at(239 - x, 213 - y)
      expect after.films.at(x, y) == tile.films.at(239 - x, 213 - y)

      // It's as far inside its crystal's rim as it was, so each disc keeps its size and shape.
      expect bloom.lead(center_of(x, y)) == was.lead(center_of(239 - x, 213 - y))
      expect (bloom.radius, bloom.formed_at) == (was.radius, was.formed_at)
      if after.cell_at(x, y).crystal > 0 { in_crystals += 1 }
    }
  }

  expect in_crystals > 100
  (start, again) = (await tile.snapshot(), turned(await after.snapshot()))
  expect again.cells == start.cells and again.blooms == start.blooms
  expect again.films[..gap_start] == start.films[..gap_start] and not again.is_upside_down
}

test "the carving that's drawn and brushed on a turned tile is the one that glaze pools in" {
  set_time_limit(5m)
  carving = each(Carving.ribs, :scales, :ripples, :lattice)
  upright = Tile(carving: carving)
  after = await upright.turned()
  for y in 0..tile_foot {
    for x in tile_left..tile_right {
      expect after.relief().hollow(center_of(x, y)) == after.films.at(x, y).hollow
    }
  }

  // Wet glaze gathers in the grooves, so the brush leaves more there than on a plain tile.
  var carved = copy after, plain = Tile()
  brush_band(edit carved, [:cobalt], 100)
  brush_band(edit plain, [:cobalt], 100)
  for x in tile_left..tile_right {
    gathered = plain.depth_at(x, 100) * after.films.at(x, 100).hollow * 0.7
    expect (carved.depth_at(x, 100) - plain.depth_at(x, 100) - gathered).abs() < 0.03
  }
}

// ## Threads

// How much of each ingredient these cells hold, and then how much crystal.
fn totals(cells: [Cell]) -> List<Int> {
  List.filled_by(mixture.ingredient_count, i => cells.sum(it => Int(it.glaze[i])))
    + [cells.sum(it => Int(it.crystal))]
}

fn hangs(cells: [Cell]) -> Bool { totals(cells[gap_start..shelf_start]).sum() > 0 }

test "threads snap off and land under their spouts as glass, and the rest of the shelf stays" {
  set_time_limit(10m)
  var tile = Tile()
  brush_band(edit tile, [:cobalt, :frost, :clear], 180, to: 80)
  hold(edit tile, 1280, 300)
  before = await tile.snapshot()
  after = turned(before)
  expect hangs(before.cells) and not hangs(after.cells)
  expect totals(after.cells[gap_start..]) == totals(before.cells[gap_start..])
  expect after.films[gap_start..shelf_start].all(film => film.depth == 0)

  for k in shelf_start..cell_count {
    (x, y, film) = (k % columns, k / columns, after.films[k])
    if after.cells[k] == before.cells[k] {
      expect film == before.films[k]
    } else {
      expect x < 130 and (x - layout.spout_near(x)).abs() < 6 and y < shelf_row + 6
      expect film.fused > 0.9
      expect (film.depth * brush.coat_bulk - F32(mixture.bulk(after.cells[k].glaze))).abs() < 1
    }
  }
}

// Deep Cobalt with some crystal in it, up to as much as a cell can hold.
type Batches = i32 where 0 <= it <= mixture.capacity / 66

fn cobalt(batches: Batches) -> Cell {
  var glaze = Glaze.cobalt.batch()
  for edit amount in glaze { amount *= batches }
  Cell(glaze, crystal: batches * 3)
}

const brimful = cobalt(mixture.capacity / 66)

fn hang(edit cells: [Cell], thread: Cell) {
  for k in gap_start..shelf_start {
    if not layout.is_thin_air(k) { cells[k] = thread }
  }
}

// The shelf is filled up to this many coats above the bottom of its sag.
fn with_puddle(depth: Batches, level: F32) -> List<Cell> {
  List.filled_by(cell_count, k => {
    is_wet = k >= shelf_start and layout.shelf_height(center_of(k % columns, k / columns)) < level
    cobalt(if is_wet { depth } else { 0 })
  })
}

fn expect_still_cobalt(cells: [Cell]) {
  for it in cells.filter(it => mixture.bulk(it.glaze) >= brush.coat_bulk / 10) {
    for ingredient in mixture.Ingredient.all {
      expect mixture.percent(it.glaze, ingredient) == mixture.percent(brimful.glaze, ingredient)
    }
  }
}

test "threads of any size land whole on a puddle of any depth, with their crystals, still mixed" (
  thread: Batches,
  depth: Batches,
) {
  set_time_limit(10m)
  var cells = with_puddle(depth, 4)
  hang(edit cells, cobalt(thread))
  before = totals(cells)
  threads.snap_off(edit cells)
  expect totals(cells) == before and not hangs(cells)
  expect_still_cobalt(cells[gap_start..])
}

fn films_of(cells: [Cell]) -> Grid<Film> {
  var films = Grid.filled(columns, layout.rows, Film {})
  depths = cells.map(it => F32(mixture.bulk(it.glaze)) / brush.coat_bulk)
  films.cells = gpu.Buffer.of(depths.map(depth => Film { depth }))
  films
}

test "the thickest threads widen a brimful puddle, which stays rounded, until there's no room" {
  set_time_limit(10m)
  var cells = with_puddle(mixture.capacity / 66, 1), turns = 0
  while not hangs(cells) {
    hang(edit cells, brimful)
    before = totals(cells)
    threads.snap_off(edit cells)
    expect totals(cells) == before
    expect_still_cobalt(cells[gap_start..])
    expect_rounded_puddle(films_of(cells))
    turns += 1
  }

  // That's about a hundred grams.
  expect turns > 3 and totals(cells[shelf_start..]).sum() > 85 * 20_000_000
}
