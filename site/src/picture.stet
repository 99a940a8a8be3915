// Draws the whole scene, from the back of the kiln to the front.
import browser
import graphics { Frame }
import shading { Rgb, Vec2, abs, black, smoothstep, tanh, vec2, white }
import ./drips
import ./face
import ./layout
import ./light { Light }
import ./maps { Maps }
import ./room
import ./tile { Tile }

// The outline of the brush, or in its place a mark on the spot that's being read.
pub data Cursor { at: Vec2, radius: F32, is_mark: Bool = false, mark_scale: F32 = 1 }

const mark_radius: F32 = 3.5

pub fn draw(
  canvas: HTMLCanvasElement,
  tile: Tile,
  temperature: Int,
  cursor: Cursor?,
  seconds: F64,
) {
  var frame = Frame.new(canvas)
  camera = layout.camera(F32(frame.width) / F32(frame.height))
  ring = cursor else Cursor { at: Vec2.zero(), radius: 0 }

  // A gloss only shows when its highlights move, so the lamp drifts if there's no brush to follow.
  lean = if cursor is none {
    vec2(F32((seconds * 0.31).sin()), F32((seconds * 0.23).sin())) * 0.8
  } else {
    (ring.at - camera.top_left) / camera.size * 2 - 1
  }

  light = Light(lean, camera.size.y / F32(frame.height), F32(temperature))
  maps = Maps.of(tile, edit frame)
  frame.render_to_screen(black, (edit pass) => {
    pass.camera = camera
    pass.fill(pixel => {
      at = pixel.position_2d()
      add_ring(color_at(at, tile, maps, light).map(film_curve), at, ring, light)
    })
  })
}

fn color_at(at: Vec2, tile: Tile, maps: Maps, light: Light) -> Rgb {
  on_tile = light.coverage(room.distance_to_tile(at))
  var color = black
  if on_tile < 1 {
    color = drips.add_puddles(room.color_at(at, light), at, tile, maps, light)
    color = room.add_pegs(color, at, light)
  }

  if on_tile > 0 {
    color = color.mix(face.color_at(at, tile, maps, light), on_tile)
  }

  drips.add_threads(color, at, tile, maps, light)
}

// Bright colors fade gently to white.
fn film_curve(amount: F32) -> F32 { tanh(amount * 1.2) }

// A pale line with a dark edge, so that it shows on any glaze.
fn add_ring(behind: Rgb, at: Vec2, ring: Cursor, light: Light) -> Rgb {
  if ring.radius == 0 { return behind }
  if ring.is_mark {
    return add_mark(behind, (at - ring.at).length() / ring.mark_scale, light)
  }

  distance = abs((at - ring.at).length() - ring.radius) / light.pixel
  (behind * (1 - smoothstep(3, 1, distance) * 0.35)).mix(
    white,
    smoothstep(1.4, 0.3, distance) * 0.6,
  )
}

// A dot in a small circle. It's measured in cells, so a phone's fine pixels don't thin its lines.
fn add_mark(behind: Rgb, from_spot: F32, light: Light) -> Rgb {
  distance = min(from_spot - 0.7, abs(from_spot - mark_radius) - 0.4)
  (behind * (1 - light.coverage(distance - 0.6) * 0.8)).mix(white, light.coverage(distance))
}
