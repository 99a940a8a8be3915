// The page's state, and the loop that moves and draws the tile.
import browser
import gpu
import graphics
import shading { Vec2, vec2 }
import ./brush { Brush, Dab }
import ./glazes { Glaze }
import ./layout
import ./picture
import ./tile { Tile }

pub var has_gpu: Bool? = none
pub var glaze = Glaze.cobalt
pub var brush_radius = 22

var screen: HTMLCanvasElement? = none

// Where the pointer is, and whether it's in the middle of a stroke.
var pointer: Vec2? = none
var is_brushing = false
var stroke: i32 = 0

// The dabs that the tile hasn't been given yet.
var dabs: List<Dab> = []

pub fn show_on(canvas: HTMLCanvasElement) { @screen = canvas }

pub fn choose_glaze(chosen: Glaze) { @glaze = chosen }

pub fn choose_radius(radius: Int) { @brush_radius = radius }

pub fn press(event: PointerEvent) {
  @stroke += 1
  @is_brushing = true
  @pointer = none
  move(event)
}

pub fn move(event: PointerEvent) {
  (width, height) = (F32(max(event.width, 1.0)), F32(max(event.height, 1.0)))
  camera = layout.camera(width / height)
  at = camera.top_left + vec2(F32(event.x) / width, F32(event.y) / height) * camera.size
  if @is_brushing {
    radius = F32(@brush_radius)
    @dabs.push(Dab { glaze: @glaze, stroke: @stroke, from: @pointer else at, to: at, radius })
  }

  @pointer = at
}

pub fn lift() { @is_brushing = false }

// A browser may take its GPU away, as after a long sleep, and then have none for a while.
task find_gpu {
  loop {
    @has_gpu = await gpu.start()
    if @has_gpu == true {
      await gpu.lost()
      @has_gpu = none
    }

    await sleep(2s)
  }
}

task play {
  run while @has_gpu == true and @screen is some(canvas)

  var tile = Tile(), bristles = Brush()
  loop {
    _ = await Window.next_frame()
    for dab in replace(edit @dabs, []) { tile.paint(edit bristles, dab) }
    graphics.resize_to_display(canvas)
    camera = layout.camera(F32(canvas.width) / F32(max(canvas.height, 1)))
    picture.draw(canvas, tile, camera, Vec2.zero())
  }
}
