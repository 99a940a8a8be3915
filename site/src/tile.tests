import shading { vec2 }
import ./glazes { Glaze }
import ./mixture

fn band(glaze: Glaze, stroke: i32, y: F32) -> Dab {
  Dab { glaze, stroke, from: vec2(0, y), to: vec2(240, y), radius: 20 }
}

fn bulk_at(tile: Tile, x: Int, y: Int) -> i32 { mixture.bulk(tile.cell_at(x, y).glaze) }

test "a stroke leaves about one coat under the brush, and none beside the stroke or the tile" {
  var tile = Tile(), bristles = Brush()
  tile.paint(edit bristles, band(:cobalt, 1, 100))
  expect 13_000 < bulk_at(tile, 120, 100) < 28_000
  expect bulk_at(tile, 120, 75) == 0 and bulk_at(tile, 120, 125) == 0
  expect bulk_at(tile, 15, 100) == 0 and bulk_at(tile, 16, 100) > 0
  expect tile.cell_at(120, 100).melts_at == Glaze.cobalt.melting_point()
}

test "lingering adds nothing, but a second stroke adds a coat" {
  var tile = Tile(), bristles = Brush()
  tile.paint(edit bristles, band(:cobalt, 1, 100))
  first = bulk_at(tile, 120, 100)
  tile.paint(edit bristles, band(:cobalt, 1, 100))
  expect bulk_at(tile, 120, 100) == first
  tile.paint(edit bristles, band(:cobalt, 2, 100))
  expect bulk_at(tile, 120, 100) > first + 13_000
}

fn spot(glaze: Glaze, stroke: i32, x: F32, y: F32) -> Dab {
  Dab { glaze, stroke, from: vec2(x, y), to: vec2(x, y), radius: 16 }
}

fn painted(dabs: [Dab], seed: u32 = 0) -> Tile {
  var tile = Tile(seed: seed), bristles = Brush()
  for dab in dabs { tile.paint(edit bristles, dab) }
  tile
}

fn hold(edit tile: Tile, temperature: Degrees, ticks: Int) {
  for _ in 0..ticks { tile.fire(temperature) }
}

// The lowest row with much glaze in it, within twenty columns of x.
fn lowest_glaze(tile: Tile, x: Int) -> Int {
  for y in reverse 0..rows {
    for column in x - 20..x + 20 {
      if tile.depth_at(column, y) > 0.3 { return y }
    }
  }

  0
}

test "two stiff glazes stay put, even in two coats, but run where they overlap" {
  set_time_limit(10m)
  var tile = painted([
    spot(:cobalt, 1, 50, 40), spot(:cobalt, 2, 50, 40),
    spot(:oatmeal, 3, 120, 40), spot(:oatmeal, 4, 120, 40),
    spot(:cobalt, 5, 190, 40), spot(:oatmeal, 6, 190, 40),
  ])
  hold(edit tile, 1200, 600)
  expect lowest_glaze(tile, 50) < 60 and lowest_glaze(tile, 120) < 60
  expect lowest_glaze(tile, 190) > 68
}

test "brushing one corner of a hot tile leaves the streaks and the gloss of a run elsewhere" {
  set_time_limit(10m)
  var tile = painted([spot(:cobalt, 1, 190, 40), spot(:oatmeal, 2, 190, 40)]), bristles = Brush()
  hold(edit tile, 1300, 40)
  before = copy tile.films.cells.items()[..100 * columns]
  tile.paint(edit bristles, spot(:garnet, 3, 30, 190))
  expect tile.films.cells.items()[..100 * columns] == before
}

test "the thin edge of a fresh coat is powder, even on clay that has been fired" {
  set_time_limit(10m)
  var tile = Tile(), bristles = Brush()
  hold(edit tile, 1320, 40)
  tile.paint(edit bristles, band(:cobalt, 1, 100))
  expect tile.films.cells.items().count(film => film.depth > 0 and film.fused > 0) == 0
}

type Glow = Degrees where 1000 <= it <= curve.hottest
type Moment = Int where 1 <= it <= 8
data Turn { heat: Glow, ticks: Moment, glaze: Glaze, x: u8, y: u8 }

test "a dab makes no glass, and leaves alone each cell that it adds nothing to" (turns: [Turn; 3]) {
  set_time_limit(10m)
  var tile = painted([band(:cobalt, 1, 100), band(:oatmeal, 2, 100)]), bristles = Brush()
  for n, turn in turns {
    hold(edit tile, turn.heat, turn.ticks)
    before = copy tile
    tile.paint(edit bristles, spot(turn.glaze, i32(n), F32(turn.x), F32(turn.y)))
    for k, film in tile.films.cells.items() {
      (cell, was) = (before.ledger.cells.items()[k], before.films.cells.items()[k])
      if tile.ledger.cells.items()[k] == cell {
        expect film == was
      } else {
        had = F32(mixture.bulk(cell.glaze) + cell.crystal * 3) / brush.coat_bulk
        expect film.fused * film.depth <= was.fused * had + 0.0001
      }
    }
  }
}

// Leaves the kiln at this temperature, once it has had the time to get there.
fn soak(edit tile: Tile, heat: curve.Heat) {
  var oven = Kiln()
  oven.light()
  plan = Curve.through([(1, heat), (curve.last_point, heat)])
  for _ in 0..250 { tile.advance(edit oven, plan) }
  expect oven.temperature == heat
}

test "a tile in the kiln is untouched just below its melting point, and moves just above it" {
  set_time_limit(10m)
  glazed = painted([spot(:cobalt, 1, 120, 40)])
  var cooler = copy glazed, hotter = copy glazed
  soak(edit cooler, 1142)
  soak(edit hotter, 1146)
  expect cooler.ledger.cells.items() == glazed.ledger.cells.items()
  expect hotter.ledger.cells.items() != glazed.ledger.cells.items()

  // No claim covers the finish, which is what a person sees of melting.
  expect cooler.films.cells.items().all(film => film.fused == 0)
    and hotter.films.at(120, 40).fused > 0
}

// How much of each ingredient these rows hold.
fn totals(tile: Tile, from: Int, to: Int) -> List<Int> {
  cells = tile.ledger.cells.items()[from * columns..to * columns]
  List.filled_by(mixture.ingredient_count, i => {
    cells.sum(it => Int(it.glaze[i]) + Int(it.crystal) * cell.crystal_recipe[i])
  })
}

test "glaze that runs off the foot drips onto the shelf, and none of it is lost" {
  set_time_limit(10m)
  var tile =
    painted([spot(:lagoon, 1, 120, 198), spot(:ash, 2, 120, 198), spot(:clear, 3, 120, 198)])
  brushed = totals(tile, 0, rows)
  hold(edit tile, 1300, 500)
  expect totals(tile, 0, rows) == brushed
  expect totals(tile, layout.shelf_row, rows).sum() > brushed.sum() / 10
  for y in 0..rows {
    for x in 0..columns {
      expect layout.zone_of(x, y) != :nowhere or bulk_at(tile, x, y) == 0
    }
  }
}

test "a run dissolves the unmelted glaze that it crosses, which elsewhere stays as it was" {
  set_time_limit(10m)
  var tile = painted([
    band(:garnet, 1, 70), spot(:clear, 2, 120, 40), spot(:clear, 3, 120, 40),
    spot(:clear, 4, 120, 36),
  ])
  (aside, crossed) = (tile.cell_at(40, 66), tile.cell_at(120, 60))
  hold(edit tile, 1130, 700)
  expect not crossed.is_molten(1130) and tile.cell_at(120, 60).is_molten(1130)
  expect tile.cell_at(40, 66) == aside
}

fn crystal_in(tile: Tile, from: Int, to: Int) -> Int {
  tile.ledger.cells.items()[from * columns..to * columns].sum(it => Int(it.crystal))
}

// Rows 0 to 100 have Zinc Frost over Deep Cobalt. Below them, each is by itself.
fn frosted(seed: u32 = 0) -> Tile {
  painted(
    [
      band(:cobalt, 1, 20), band(:frost, 2, 20), band(:cobalt, 3, 62), band(:frost, 4, 62),
      band(:cobalt, 5, 130), band(:frost, 6, 180),
    ],
    seed: seed,
  )
}

test "slow cooling grows crystals from an overlap's zinc, and heat dissolves them again" {
  set_time_limit(10m)
  var tile = frosted()
  brushed = totals(tile, 0, rows)
  hold(edit tile, 1200, 80)
  expect crystal_in(tile, 0, rows) == 0

  hold(edit tile, 1070, 480)
  expect crystal_in(tile, 0, 100) > 100_000 and crystal_in(tile, 100, rows) == 0
  expect totals(tile, 0, rows) == brushed

  hold(edit tile, 1220, 280)
  expect crystal_in(tile, 0, rows) == 0
  expect tile.blooms.cells.items().all(bloom => bloom.radius == 0)
}

fn zinc_percent(tile: Tile, x: Int, y: Int) -> F64 {
  F64(mixture.amount(tile.cell_at(x, y).glaze, :zinc)) * 100 / F64(bulk_at(tile, x, y))
}

test "a crystal draws zinc from the glaze around it, and not just from under itself" {
  set_time_limit(10m)
  brushed = frosted()
  var tile = copy brushed
  hold(edit tile, 1070, 1000)

  // How many points of zinc each cell of clear glass has lost, in the first overlap.
  var beside = List<F64>(), elsewhere = List<F64>()
  for y in 6..34 {
    for x in 20..220 {
      if tile.cell_at(x, y).crystal > 0 { continue }
      lost = zinc_percent(brushed, x, y) - zinc_percent(tile, x, y)
      sides = [(x - 1, y), (x + 1, y), (x, y - 1), (x, y + 1)]
      if sides.any(it => tile.cell_at(it.0, it.1).crystal > 0) {
        beside.push(lost)
      } else {
        elsewhere.push(lost)
      }
    }
  }

  expect beside.size > 30 and beside.sum() / F64(beside.size) > 0.5
  expect (elsewhere.sum() / F64(elsewhere.size)).abs() < 0.1
}

test "fast cooling leaves next to no crystal" {
  set_time_limit(10m)
  var tile = frosted()
  hold(edit tile, 1200, 80)
  for drop in 0..80 { tile.fire(i32(1200 - drop * 4)) }
  expect crystal_in(tile, 0, rows) < 5000
}

test "runny glaze drains off the high ground, and pools in a groove" {
  set_time_limit(10m)
  var tile = Tile(carving: :ripples), bristles = Brush()
  tile.paint(edit bristles, band(:clear, 1, 130))

  // The rings are 9 and 27 cells from the middle, which is in row 107.
  (groove, ridge) = (tile.depth_at(120, 134), tile.depth_at(120, 125))
  hold(edit tile, 1300, 400)
  expect tile.depth_at(120, 134) > groove + 0.2
  expect tile.depth_at(120, 125) < min(ridge, 0.9)
}

test "tiles with different seeds grow their crystals in different places" {
  set_time_limit(10m)
  var first = frosted(seed: 1), second = frosted(seed: 500_000)
  hold(edit first, 1070, 200)
  hold(edit second, 1070, 200)
  expect crystal_in(first, 0, rows) > 0 and crystal_in(second, 0, rows) > 0
  expect first.blooms.cells.items() != second.blooms.cells.items()
}

type Place = Int where 0 <= it < columns * rows
type Share = i32 where 1 <= it <= cell.whole / 8
type Ticks = u32 where it <= curve.last_tick * 4

// A cell never gives over a quarter of an ingredient, so three units or fewer stay where they are.
type Movable = mixture.Amount where it >= 4

test "rounding doesn't add up, however long a melt gives the same share" (
  k: Place,
  first: u32,
  ticks: Ticks,
  silica: Movable,
  share: Share,
) {
  (from, bare) = (Cell([silica, 0, 0, 0, 0, 0, 0, 0, 0, 0, 0]), Cell(mixture.nothing))
  var given = 0
  for tick in 0..ticks {
    given += cell.parcel(from, bare, share, rounding(k, first +% tick), from.melts_at)[0]
  }

  // Ten units are half a point of a tenth of a coat.
  expect (given - Int(silica) * share * ticks / cell.whole).abs() <= 10
}
