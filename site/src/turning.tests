// Turning a tile, cell by cell.
import shading { vec2 }
import ./brush { Brush, Dab }
import ./carving { Carving }
import ./glazes { Glaze }
import ./layout { center_of, index_of, tile_left, tile_right }
import ./tile { Tile }
import ./mixture

fn turn(tile: Tile) -> Tile { Tile.of(turned(await tile.snapshot())) }

fn brush_band(edit tile: Tile, jars: [Glaze], y: F32, from: F32 = 4, to: F32 = 236) {
  var bristles = Brush()
  for stroke, glaze in jars {
    dab = Dab { glaze, stroke: i32(stroke), from: vec2(from, y), to: vec2(to, y), radius: 48 }
    tile.paint(edit bristles, dab)
  }
}

fn hold(edit tile: Tile, temperature: mixture.Degrees, ticks: Int) {
  for _ in 0..ticks { tile.fire(temperature) }
}

test "each spot gets the glaze, finish and crystal of the opposite one, and two turns undo that" {
  set_time_limit(10m)
  var tile = Tile(carving: :scales, seed: 4321)
  brush_band(edit tile, [:cobalt, :frost], 30, to: 150)
  hold(edit tile, 1200, 80)
  hold(edit tile, 1070, 520)
  brush_band(edit tile, [:garnet], 200, to: 60)
  after = await turn(tile)

  var in_crystals = 0
  for y in 0..tile_foot {
    for x in tile_left..tile_right {
      (was, bloom) = (tile.blooms.at(239 - x, 213 - y), after.blooms.at(x, y))
      expect after.cell_at(x, y) == tile.cell_at(239 - x, 213 - y)
      expect after.films.at(x, y) == tile.films.at(239 - x, 213 - y)

      // It's as far inside its crystal's rim as it was, so each disc keeps its size and shape.
      expect bloom.lead(center_of(x, y)) == was.lead(center_of(239 - x, 213 - y))
      expect (bloom.radius, bloom.formed_at) == (was.radius, was.formed_at)
      if after.cell_at(x, y).crystal > 0 { in_crystals += 1 }
    }
  }

  expect in_crystals > 100
  (start, again) = (await tile.snapshot(), turned(await after.snapshot()))
  end = index_of(0, tile_foot)
  expect again.cells == start.cells and again.blooms == start.blooms
  expect again.films[..end] == start.films[..end] and not again.is_upside_down
}

test "the carving that's drawn and brushed on a turned tile is the one that glaze pools in" {
  set_time_limit(5m)
  carving = each(Carving.ribs, :scales, :ripples, :lattice)
  upright = Tile(carving: carving)
  after = await turn(upright)
  for y in 0..tile_foot {
    for x in tile_left..tile_right {
      expect after.relief().hollow(center_of(x, y)) == after.films.at(x, y).hollow
    }
  }

  // Wet glaze gathers in the grooves, so the brush leaves more there than on a plain tile.
  var carved = copy after, plain = Tile()
  brush_band(edit carved, [:cobalt], 100)
  brush_band(edit plain, [:cobalt], 100)
  for x in tile_left..tile_right {
    gathered = plain.depth_at(x, 100) * after.films.at(x, 100).hollow * 0.7
    expect (carved.depth_at(x, 100) - plain.depth_at(x, 100) - gathered).abs() < 0.03
  }
}
