// How each cell looks, kept in textures so that a shader can blend between cells.
import graphics { Frame, Output, Texture }
import shading { Rgb, Rgba, Vec2, floor, rgba, vec2 }
import ./layout { columns, rows }
import ./optics
import ./tile { Tile }

// All but the slope are stored multiplied by the depth, so a bare cell doesn't tinge its neighbors.
pub type Maps { tints: Texture, veils: Texture, shapes: Texture }

// The glaze at one point. Its tint and haze are for its whole depth.
pub data Sample {
  depth: F32,
  tint: Rgb,
  veil: Rgb,
  haze: F32,
  slope: Vec2,
  fused: F32,
  travel: F32,
}

pub fn Maps.of(tile: Tile, edit frame: Frame) -> Maps {
  formats: List<graphics.Format> = [:rgba16_float, :rgba16_float, :rgba16_float]
  drawn = frame.render_to_textures(columns, rows, formats, (edit pass) => {
    pass.fill_with_output(
      :replace,
      pixel => survey(tile, column_shown(pixel.column(), pixel.row()), pixel.row()),
    )
  })

  Maps { tints: drawn[0], veils: drawn[1], shapes: drawn[2] }
}

// A drip is just one cell wide, so the empty cells beside it show it too.
fn column_shown(x: Int, y: Int) -> Int {
  if layout.tile_foot <= y < layout.shelf_row { layout.spout_near(x) } else { x }
}

fn survey(tile: Tile, x: Int, y: Int) -> Output {
  layer = tile.films.at(x, y)
  look = optics.look_of(tile.cell_at(x, y).glaze, layer.fused)
  (above, below) = (
    if y == layout.shelf_row { y } else { y - 1 },
    if y + 1 == layout.tile_foot { y } else { y + 1 },
  )
  slope = vec2(
    tile.depth_at(x + 1, y) - tile.depth_at(x - 1, y),
    tile.depth_at(x, below) - tile.depth_at(x, above),
  ) / 2
  Output {
    color: look.tint.opaque() * layer.depth,
    second: look.veil.opaque() * (look.haze * layer.depth),
    third: rgba(slope.x, slope.y, layer.fused * layer.depth, min(layer.travel, 100) * layer.depth),
  }
}

pub fn Maps.depth_at(self, at: Vec2) -> F32 { max(@tints.sample(at / vec2(columns, rows)).a, 0) }

pub fn Maps.at(self, at: Vec2) -> Sample {
  (tint, veil, shape) = (smooth(@tints, at), smooth(@veils, at), smooth(@shapes, at))
  Sample {
    depth: tint.a,
    tint: tint.rgb(),
    veil: veil.rgb() / max(veil.a, 0.0001),
    haze: veil.a,
    slope: shape.rg(),
    fused: shape.b / max(tint.a, 0.0001),
    travel: shape.a / max(tint.a, 0.0001),
  }
}

// A cubic blend of the sixteen nearest cells, which hides the grid. It takes just four samples,
// since each of those blends four cells already.
fn smooth(map: Texture, at: Vec2) -> Rgba {
  corner = (at - 0.5).map(floor)
  t = at - 0.5 - corner
  (squared, cubed, rest) = (t * t, t * t * t, vec2(1, 1) - t)
  (first, second, last) = (rest * rest * rest / 6, (cubed * 3 - squared * 6 + 4) / 6, cubed / 6)
  far_weight = vec2(1, 1) - first - second
  near = (corner - 0.5 + second / (first + second)) / vec2(columns, rows)
  far = (corner + 1.5 + last / far_weight) / vec2(columns, rows)
  top = map.sample(near).mix(map.sample(vec2(far.x, near.y)), far_weight.x)
  bottom = map.sample(vec2(near.x, far.y)).mix(map.sample(far), far_weight.x)
  top.mix(bottom, far_weight.y)
}
