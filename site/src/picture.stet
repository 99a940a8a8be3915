// Draws the whole scene. A first pass works out how each cell looks, and a second one smooths that
// over the screen's pixels and lights it.
import browser
import graphics { Frame, Output, Texture }
import shading { Camera2d, Rgb, Rgba, Vec2, black, noise, rgb, rgba, smoothstep, tanh, vec2 }
import ./layout { columns, rows }
import ./light { Light, normal_of }
import ./optics
import ./room
import ./tile { Tile }

const grid_size = vec2(columns, rows)

pub fn draw(canvas: HTMLCanvasElement, tile: Tile, camera: Camera2d, lean: Vec2) {
  var frame = Frame.new(canvas)
  light = Light(lean, camera.size.y / F32(frame.height))
  maps = frame.render_to_textures(columns, rows, [:rgba16_float, :rgba16_float], (edit pass) => {
    pass.fill_with_output(:replace, pixel => survey(tile, pixel.column(), pixel.row()))
  })

  (colors, shapes) = (maps[0], maps[1])
  frame.render_to_screen(black, (edit pass) => {
    pass.camera = camera
    pass.fill(pixel => {
      at = pixel.position_2d()
      var color = room.add_pegs(room.color_at(at, light), at, light)
      outside = room.distance_to_tile(at)
      if outside < 1 {
        color = color.mix(face(at, colors, shapes, light), light.coverage(outside))
      }

      color.map(tanh)
    })
  })
}

fn survey(tile: Tile, x: Int, y: Int) -> Output {
  depth = tile.depth_at(x, y)
  slope = vec2(
    tile.depth_at(x + 1, y) - tile.depth_at(x - 1, y),
    tile.depth_at(x, y + 1) - tile.depth_at(x, y - 1),
  ) / 2
  Output {
    color: (optics.chalk_color(tile.cell_at(x, y).glaze) * depth).with_alpha(depth),
    second: rgba(slope.x, slope.y, 0, 0),
  }
}

fn face(at: Vec2, colors: Texture, shapes: Texture, light: Light) -> Rgb {
  (powder, shape) = (smooth_sample(colors, at), smooth_sample(shapes, at))
  body = rgb(0.62, 0.47, 0.33) * (0.92 + noise(at * 1.7) * 0.12)
  cover = smoothstep(0.05, 0.5, powder.a)
  light.on(body.mix(powder.rgb() / max(powder.a, 0.001), cover), normal_of(shape.rg() * 0.9))
}

// A cubic blend of the sixteen nearest cells, which hides the grid. It takes just four samples,
// since each of those blends four cells already.
fn smooth_sample(map: Texture, at: Vec2) -> Rgba {
  corner = (at - 0.5).map(shading.floor)
  t = at - 0.5 - corner
  (squared, cubed, rest) = (t * t, t * t * t, vec2(1, 1) - t)
  (first, last) = (rest * rest * rest / 6, cubed / 6)
  second = (cubed * 3 - squared * 6 + 4) / 6
  near_weight = first + second
  far_weight = vec2(1, 1) - near_weight
  near = (corner - 0.5 + second / near_weight) / grid_size
  far = (corner + 1.5 + last / far_weight) / grid_size
  top = map.sample(near).mix(map.sample(vec2(far.x, near.y)), far_weight.x)
  bottom = map.sample(vec2(near.x, far.y)).mix(map.sample(far), far_weight.x)
  top.mix(bottom, far_weight.y)
}
