import shading { vec2 }
import ./brush { Brush, Dab }
import ./curve { Preset }
import ./glazes { Glaze }
import ./kiln { Kiln }
import ./layout { columns, tile_foot }

// A band of Zinc Frost over Deep Cobalt.
fn frosted() -> Tile {
  var tile = Tile(), bristles = Brush()
  for stroke, glaze in [Glaze.cobalt, :frost] {
    (from, to) = (vec2(4, 60), vec2(236, 60))
    tile.paint(edit bristles, Dab { glaze, stroke: i32(stroke), from, to, radius: 40 })
  }

  tile
}

// The middle of the crystal that has spread the furthest.
fn widest_crystal(tile: Tile) -> Vec2 {
  widest = tile.blooms.cells.items()[..tile_foot * columns].max_by(bloom => bloom.radius)
  widest?.center else panic("no cells")
}

// How pale that crystal is drawn on even blue glass, all the way around at each whole distance
// from its middle. It stops short of the rim.
fn profile(tile: Tile) -> List<F32> {
  center = widest_crystal(tile)
  light = Light(Vec2.zero(), 0.3, 20)
  glass = rgb(0.02, 0.05, 0.4)
  glaze = Sample {
    depth: 2,
    tint: rgb(4, 3, 0.7),
    veil: glass,
    haze: 0,
    slope: Vec2.zero(),
    fused: 1,
    travel: 0,
  }

  var shades = List<F32>()
  for distance in 0..99 {
    around = List
      .filled_by(200, n => center + shading.direction(F32(n) * 0.031416) * F32(distance))
      .filter(at => find(tile, at).center == center and find(tile, at).lead > 1.5)
    if around.size < 30 { break }
    shades.push(around.sum(at => add_crystals(glass, glaze, at, tile, light).g) / F32(around.size))
  }

  shades
}

type Band = pale | dark

// The crystal's bands from its middle outward. A shade between the two belongs to neither.
fn bands(tile: Tile) -> List<Band> {
  shades = profile(tile)
  expect shades.size >= 8
  var found = List<Band>()
  for shade in shades.filter(it => it < 0.35 or it > 0.47) {
    band: Band = if shade > 0.47 { :pale } else { :dark }
    if found.last() != band { found.push(band) }
  }

  found
}

test "the two dips of the Rings curve leave two pale rings around a crystal's middle" {
  set_time_limit(40m)
  var tile = frosted(), kiln = Kiln()
  kiln.light()
  curve = Preset.rings.curve()
  while kiln.stage != :idle { tile.advance(edit kiln, curve) }
  expect bands(tile) == [:pale, :dark, :pale, :dark, :pale]
}

test "a steady heat leaves no rings" {
  set_time_limit(20m)
  var tile = frosted()
  for _ in 0..1400 { tile.fire(1100) }
  expect bands(tile) == [:pale, :dark]
}
