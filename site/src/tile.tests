import shading { vec2 }
import ./glazes { Glaze }
import ./mixture

fn band(glaze: Glaze, stroke: i32, y: F32) -> Dab {
  Dab { glaze, stroke, from: vec2(0, y), to: vec2(240, y), radius: 20 }
}

fn bulk_at(tile: Tile, x: Int, y: Int) -> i32 { mixture.bulk(tile.cell_at(x, y).glaze) }

test "a stroke leaves about one coat under the brush, and none beside the stroke or the tile" {
  var tile = Tile(), bristles = Brush()
  tile.paint(edit bristles, band(:cobalt, 1, 100))
  expect 13_000 < bulk_at(tile, 120, 100) < 28_000
  expect bulk_at(tile, 120, 75) == 0 and bulk_at(tile, 120, 125) == 0
  expect bulk_at(tile, 15, 100) == 0 and bulk_at(tile, 16, 100) > 0
  expect tile.cell_at(120, 100).melts_at == Glaze.cobalt.melting_point()
}

test "lingering adds nothing, but a second stroke adds a coat" {
  var tile = Tile(), bristles = Brush()
  tile.paint(edit bristles, band(:cobalt, 1, 100))
  first = bulk_at(tile, 120, 100)
  tile.paint(edit bristles, band(:cobalt, 1, 100))
  expect bulk_at(tile, 120, 100) == first
  tile.paint(edit bristles, band(:cobalt, 2, 100))
  expect bulk_at(tile, 120, 100) > first + 13_000
}
