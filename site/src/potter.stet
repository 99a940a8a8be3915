// An unseen potter, who glazes and fires one design after another until a person takes over.
import ./designs { Design, Stroke }
import ./studio

// How fast the potter's brush moves, in cells a second, and how long a fired tile is left on show.
const brush_speed: F32 = 260
const time_on_show = 9s

var is_working = true

// How many tiles the potter has begun before this one.
var turn: Size = 0

// The potter takes back these steps before the next design, so that a long show doesn't push a
// person's tile out of Undo's reach. The next tile is taken at once, so Redo never offers them.
// Once a person takes over, the steps are theirs.
var own_steps = 0

pub live design: Design? = if @is_working { Design.all[@turn % Design.all.size] } else { none }

pub fn stop() {
  if @is_working { studio.hover(none) }
  (@is_working, @own_steps) = (false, 0)
}

pub fn show_another() {
  studio.stop_looking()
  studio.stop_comparing()
  (@is_working, @turn) = (true, @turn + 1)
}

task work {
  run while studio.has_gpu == true and @design is some(current)
  restart on @turn

  claim never uses Storage

  round = @turn / Design.all.size
  for _ in 0..@own_steps { studio.undo() }
  studio.take_tile(current.carving)
  @own_steps = 1
  studio.choose_curve(current.preset.curve())
  for stroke in current.ground(round) { dip(stroke) }
  for stroke in current.strokes(round) { await brush(stroke) }

  studio.hover(none)
  await sleep(700ms)
  studio.fire()
  @own_steps = 2
  while not studio.is_cold { await sleep(200ms) }
  await sleep(time_on_show)
  @turn += 1
}

fn pick_up(stroke: Stroke) {
  studio.choose_glaze(stroke.glaze)
  studio.choose_radius(stroke.radius)
  studio.load_brush(is_step: false)
}

fn dip(stroke: Stroke) {
  pick_up(stroke)
  for piece in 0..8 {
    studio.brush(stroke.at(F32(piece) / 8), stroke.at(F32(piece + 1) / 8))
  }

  studio.lift_brush(stroke.at(1))
}

fn brush(stroke: Stroke) {
  pick_up(stroke)
  seconds = 0.25 + (stroke.to - stroke.from).length() / brush_speed
  start = await Window.next_frame()
  var done: F32 = 0
  while done < 1 {
    progress = min(F32(await Window.next_frame() - start) / 1000 / seconds, 1)
    studio.brush(stroke.at(done), stroke.at(progress))
    studio.hover(stroke.at(progress))
    done = progress
  }

  studio.lift_brush(stroke.at(1))
}
