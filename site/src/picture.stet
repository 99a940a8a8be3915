// Draws the whole scene, from the back of the kiln to the front.
import browser
import graphics { Frame }
import shading { Camera2d, Rgb, Vec2, black, tanh }
import ./drips
import ./face
import ./light { Light }
import ./maps { Maps }
import ./room
import ./tile { Tile }

pub fn draw(canvas: HTMLCanvasElement, tile: Tile, camera: Camera2d, lean: Vec2, temperature: Int) {
  var frame = Frame.new(canvas)
  light = Light(lean, camera.size.y / F32(frame.height), F32(temperature))
  maps = Maps.of(tile, edit frame)
  frame.render_to_screen(black, (edit pass) => {
    pass.camera = camera
    pass.fill(pixel => color_at(pixel.position_2d(), tile, maps, light).map(film_curve))
  })
}

// Bright colors fade gently to white.
fn film_curve(amount: F32) -> F32 { tanh(amount * 1.2) }

fn color_at(at: Vec2, tile: Tile, maps: Maps, light: Light) -> Rgb {
  on_tile = light.coverage(room.distance_to_tile(at))
  var color = black
  if on_tile < 1 {
    color =
      room.add_pegs(drips.add_puddles(room.color_at(at, light), at, tile, maps, light), at, light)
  }

  if on_tile > 0 {
    color = color.mix(face.color_at(at, tile, maps, light), on_tile)
  }

  drips.add_threads(color, at, maps, light)
}
