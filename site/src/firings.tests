// Whole firings of whole tiles.
import shading { Rgb, vec2 }
import ./brush { Brush, Dab, coat_bulk }
import ./carving { Carving }
import ./cell { crystal_recipe }
import ./curve { Preset }
import ./designs { Design }
import ./glazes { Glaze }
import ./helpers { expect_rounded_puddle }
import ./kiln { Kiln }
import ./layout { columns, shelf_row }
import ./mixture { Ingredient, Mixture }
import ./optics
import ./tile { Tile }

// Brushes each glaze in turn across these rows, with the largest brush. The three rows make a coat.
fn brushed(
  jars: [Glaze],
  times: Int = 1,
  stroke_rows: [F32] = [30, 107, 184],
  carving: Carving = :plain,
) -> Tile {
  var tile = Tile(carving: carving), bristles = Brush(), stroke: i32 = 0
  for _ in 0..times {
    for glaze in jars {
      for y in stroke_rows {
        stroke += 1
        dab = Dab { glaze, stroke, from: vec2(4, y), to: vec2(236, y), radius: 48 }
        tile.paint(edit bristles, dab)
      }
    }
  }

  tile
}

fn fired(take tile: Tile, preset: Preset) -> Tile {
  var kiln = Kiln()
  kiln.light()
  curve = preset.curve()
  while kiln.stage != :idle { tile.advance(edit kiln, curve) }
  tile
}

// The glaze of each cell that has a tenth of a coat or more.
fn spots(tile: Tile) -> List<Mixture> {
  tile.ledger.cells.items().map(it => it.glaze).filter(it => mixture.bulk(it) >= coat_bulk / 10)
}

// The lowest and the highest percentage of an ingredient.
fn range_of(tile: Tile, ingredient: Ingredient) -> (F64, F64) {
  percents = spots(tile)
    .map(it => F64(mixture.amount(it, ingredient)) * 100 / F64(mixture.bulk(it)))
    .sorted()
  (percents[0], percents[percents.size - 1])
}

fn expect_reads(tile: Tile, ingredient: Ingredient, low: F64, high: F64) {
  (lowest, highest) = range_of(tile, ingredient)
  expect lowest >= low - 2 and highest <= high + 2
}

fn total(tile: Tile, ingredient: Ingredient) -> Int {
  in_crystal = mixture.amount(crystal_recipe, ingredient)
  tile.ledger.cells.items()
    .sum(it => Int(mixture.amount(it.glaze, ingredient)) + it.crystal * in_crystal)
}

// How much of an ingredient would be left if all of the zinc turned to crystal, and of all of them.
// Crystals can't change these, however they grow and dissolve. With no zinc, it's the whole glaze.
fn beyond_crystals(glaze: Mixture, ingredient: Ingredient) -> (F64, F64) {
  units = F64(mixture.amount(glaze, :zinc)) / 2
  (
    F64(mixture.amount(glaze, ingredient))
      - units * F64(mixture.amount(crystal_recipe, ingredient)),
    F64(mixture.bulk(glaze)) - units * F64(mixture.bulk(crystal_recipe)),
  )
}

// Nothing is lost, and apart from crystals, no reading is two points past all that was brushed on.
fn expect_only_mixed(before: Tile, after: Tile) {
  (brushed_on, found) = (spots(before), spots(after))
  for ingredient in Ingredient.all {
    expect total(after, ingredient) == total(before, ingredient)
    shares = brushed_on
      .map(it => beyond_crystals(it, ingredient))
      .map(((part, all)) => part / all)
      .sorted()
    for glaze in found {
      (part, all) = beyond_crystals(glaze, ingredient)
      two_points = F64(mixture.bulk(glaze)) * 0.02
      expect shares[0] * all - two_points <= part <= shares[shares.size - 1] * all + two_points
    }
  }
}

// Fires a tile that has no zinc, and so grows no crystals. It should only mix, and drip into a
// rounded puddle.
fn mixed(before: Tile, preset: Preset) -> Tile {
  after = fired(before, preset)
  expect_only_mixed(before, after)
  expect after.depth_at(123, 225) > 1 and after.depth_at(128, shelf_row + 10) > 1
  expect_rounded_puddle(after.films)
  after
}

fn color_of(glaze: Mixture) -> Rgb { optics.transmit(optics.look_of(glaze, 1).tint) }

// Blue and green glass stop the red light, and white glass doesn't.
fn is_blue_or_green(glaze: Mixture) -> Bool {
  color = color_of(glaze)
  color.r * 2 < max(color.g, color.b)
}

fn expect_lagoon_and_oat_milk(tile: Tile) {
  expect_reads(tile, :silica, 24, 68)
  expect_reads(tile, :soda, 15, 45)
  expect_reads(tile, :clay, 10, 11)
  expect spots(tile).all(is_blue_or_green)
}

fn expect_lagoon_and_honey_clear(tile: Tile) {
  expect_reads(tile, :silica, 45, 68)
  expect_reads(tile, :soda, 15, 18)
  expect_reads(tile, :clay, 10, 11)
  expect spots(tile).all(is_blue_or_green)
}

fn expect_deep_cobalt(tile: Tile) {
  expect_reads(tile, :silica, 66, 66)
  expect_reads(tile, :boron, 4, 4)
  expect_reads(tile, :soda, 14, 14)
  expect_reads(tile, :clay, 11, 11)
  expect_reads(tile, :cobalt, 5, 5)
}

test "a coat each of Lagoon and Oat Milk stays mixed as it drips and puddles" {
  set_time_limit(40m)
  tile = mixed(brushed([:lagoon, :oatmeal]), :hot)
  expect_lagoon_and_oat_milk(tile)
}

test "two coats each of Lagoon and Oat Milk pile up at the foot, and keep their color" {
  set_time_limit(40m)
  tile = mixed(brushed([:lagoon, :oatmeal], times: 2), :slow_cool)
  expect_lagoon_and_oat_milk(tile)
}

test "three coats each of Lagoon and Honey Clear leave no white band" {
  set_time_limit(40m)
  tile = mixed(brushed([:lagoon, :clear], times: 3), :hot)
  expect_lagoon_and_honey_clear(tile)
}

test "eight coats of Deep Cobalt are still Deep Cobalt everywhere" {
  set_time_limit(40m)
  tile = mixed(brushed([:cobalt], times: 8), :hot)
  expect_deep_cobalt(tile)
}

test "more Honey Clear and Lagoon than the tile can hold stays mixed while it waits" {
  set_time_limit(40m)
  tile = mixed(brushed([:clear, :lagoon], times: 12, stroke_rows: [165]), :hot)
  expect_lagoon_and_honey_clear(tile)
}

test "Winter Window ends with streaks, crystals, threads and a green puddle with rounded ends" {
  set_time_limit(40m)
  var glazed = Tile(), bristles = Brush()
  for i, stroke in Design.window.ground(0) + Design.window.strokes(0) {
    (glaze, radius) = (stroke.glaze, F32(stroke.radius))
    for piece in 0..8 {
      (from, to) = (stroke.at(F32(piece) / 8), stroke.at(F32(piece + 1) / 8))
      glazed.paint(edit bristles, Dab {
        glaze,
        stroke: i32(i),
        from,
        to,
        radius,
        is_held: piece < 7,
      })
    }
  }

  tile = fired(glazed, Design.window.preset)
  expect_only_mixed(glazed, tile)

  // The picture draws streaks wherever glaze has traveled this far.
  expect tile.films.at(120, 25).travel > 16
  expect tile.films.cells.items().count(film => film.solid > 0.1) > 1000
  expect tile.films.cells.items()[225 * columns..226 * columns].count(film => film.depth > 0.5) >= 6
  puddle = color_of(tile.cell_at(90, shelf_row + 8).glaze)
  expect puddle.g > puddle.r * 2 and puddle.g > puddle.b * 2
  expect_rounded_puddle(tile.films)
}

fn crystal_cells(tile: Tile) -> Int { tile.ledger.cells.items().count(it => it.crystal > 0) }

test "a carved tile with zinc stays mixed as its crystals grow, and when they dissolve again" {
  set_time_limit(40m)
  glazed = brushed([:cobalt, :frost], carving: :scales)
  frosted = fired(glazed, :rings)
  expect crystal_cells(frosted) > 1000
  expect_only_mixed(glazed, frosted)

  // With the crystals gone, the plain readings are back in range, zinc and all.
  var remelted = copy frosted
  for _ in 0..600 { remelted.fire(1235) }
  expect crystal_cells(remelted) == 0
  expect_only_mixed(glazed, remelted)
  for ingredient in Ingredient.all {
    (low, high) = range_of(glazed, ingredient)
    expect_reads(remelted, ingredient, low, high)
  }
}

// A barely molten edge trades less than a unit in a tick, so there rounding counts the most.
test "the thin edges of strokes keep their recipe through two firings' worth of bare melting" {
  set_time_limit(40m)
  var tile = Tile(), bristles = Brush()
  for y in 4..layout.tile_foot by 11 {
    (from, to) = (vec2(4, F32(y)), vec2(236, F32(y)))
    tile.paint(edit bristles, Dab { glaze: :cobalt, stroke: i32(y), from, to, radius: 4 })
  }

  for _ in 0..8000 { tile.fire(Glaze.cobalt.melting_point() + 4) }
  expect_deep_cobalt(tile)
}
