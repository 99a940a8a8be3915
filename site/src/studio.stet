// The page's state, and the loop that moves and draws the tile.
import browser
import gpu
import graphics
import shading { Vec2, vec2 }
import ./brush { Brush, Dab }
import ./carving { Carving }
import ./curve { Curve, Heat, Point, Preset }
import ./glazes { Glaze }
import ./kiln { Kiln }
import ./layout
import ./picture
import ./tile { Tile }

const ticks_per_second = 120.0

pub var has_gpu: Bool? = none
pub var glaze = Glaze.cobalt
pub var brush_radius = 22
pub var plan = Preset.slow_cool.curve()
pub var kiln = Kiln()

pub live is_cold = @kiln.stage == :idle

var screen: HTMLCanvasElement? = none

// Where the pointer is, and whether it's in the middle of a stroke.
var pointer: Vec2? = none
var is_brushing = false
var stroke: i32 = 0

// The tile lives on the GPU, so only `play` has it. Handlers leave these for it to do.
type Job = paint(Dab) | replace_tile(Carving)

var jobs: List<Job> = []

pub fn show_on(canvas: HTMLCanvasElement) { @screen = canvas }

pub fn choose_glaze(chosen: Glaze) { @glaze = chosen }

pub fn choose_radius(radius: Int) { @brush_radius = radius }

pub fn choose_curve(chosen: Curve) { @plan = chosen }

pub fn redraw_curve(from: (Point, Heat), to: (Point, Heat)) { @plan.draw_line(from, to) }

pub fn take_tile(carving: Carving) {
  @kiln = Kiln()
  @jobs.push(:replace_tile(carving))
}

pub fn fire() { @kiln.light() }

pub fn switch_off() { @kiln.switch_off() }

pub fn press(event: PointerEvent) {
  @stroke += 1
  @is_brushing = true
  @pointer = none
  move(event)
}

pub fn move(event: PointerEvent) {
  (width, height) = (F32(max(event.width, 1.0)), F32(max(event.height, 1.0)))
  camera = layout.camera(width / height)
  at = camera.top_left + vec2(F32(event.x) / width, F32(event.y) / height) * camera.size
  if @is_brushing and @is_cold {
    radius = F32(@brush_radius)
    @jobs.push(:paint(Dab {
      glaze: @glaze,
      stroke: @stroke,
      from: @pointer else at,
      to: at,
      radius,
    }))
  }

  @pointer = at
}

pub fn lift() { @is_brushing = false }

// A browser may take its GPU away, as after a long sleep, and then have none for a while.
task find_gpu {
  loop {
    @has_gpu = await gpu.start()
    if @has_gpu == true {
      await gpu.lost()
      @has_gpu = none
    }

    await sleep(2s)
  }
}

task play {
  run while @has_gpu == true and @screen is some(canvas)

  var tile = Tile(), bristles = Brush()
  var last_frame = await Window.next_frame(), ticks_due = 0.0
  loop {
    now = await Window.next_frame()

    // A hidden tab gets no frames, so the gap is limited.
    ticks_due += min(now - last_frame, 100.0) / 1000.0 * ticks_per_second
    last_frame = now
    for job in replace(edit @jobs, []) {
      match job {
        :paint(dab) => tile.paint(edit bristles, dab)
        :replace_tile(carving) => tile = Tile(carving: carving)
      }
    }

    while ticks_due >= 1.0 {
      ticks_due -= 1.0
      @kiln.advance(@plan)
      if @kiln.can_melt() { tile.fire(i32(@kiln.temperature)) }
    }

    graphics.resize_to_display(canvas)
    camera = layout.camera(F32(canvas.width) / F32(max(canvas.height, 1)))
    lean = if @pointer is some(at) {
      (at - camera.top_left) / camera.size * 2 - 1
    } else {
      Vec2.zero()
    }

    picture.draw(canvas, tile, camera, lean, @kiln.temperature)
  }
}
