// The page's state, what a person can do to it, and the loop that moves and draws the tile.
import browser
import gpu
import graphics
import shading { Vec2 }
import ./assay { Pending, Weights }
import ./bench { Bench, Job, Piece }
import ./brush { Dab }
import ./carving { Carving }
import ./cell { Cell }
import ./curve { Curve, Heat, Point, Preset, room_temperature }
import ./glazes { Glaze }
import ./keepsake { Keepsake }
import ./kiln { Kiln }
import ./packing
import ./picture { Cursor }
import ./record { Record }
import ./snapshot { Snapshot }
import ./tile { Tile }

const ticks_per_second = 120.0

// A person's own tile, or the kept one that's being compared with it.
pub type Side = own | kept

data Compared { number: Int, snapshot: Snapshot }

pub var has_gpu: Bool? = none
pub var glaze = Glaze.cobalt
pub var brush_radius = 22
pub var is_looking = false
pub var plan = Preset.slow_cool.curve()
pub var own_curve: Curve? = none
pub var kiln = Kiln()
pub var is_just_fired = false
pub var can_undo = false
pub var can_redo = false
pub var weights = Weights {}
pub var sample: Cell? = none

// The number of the kept tile that `sample` is from, or none if it's from the person's own.
pub var sampled_number: Int? = none

// Where the brush or the mark is, if it's anywhere in either picture.
var pointer: Vec2? = none
var pointed_side = Side.own

// This isn't on the GPU, so a comparison outlasts a lost one.
var compared: Compared? = none

pub live compared_number = @compared?.number
pub live is_cold = @kiln.stage == :idle

// Whether the tile can be picked up, to keep it or to turn it.
pub live can_lift = @is_cold and @has_gpu == true

var screen: HTMLCanvasElement? = none
var kept_screen: HTMLCanvasElement? = none
var stroke: i32 = 0

// A stroke ends when its tile is taken away, or the rest of it would have no step for Undo.
var is_brushing = false

// Only a stroke leaves glaze, so looking never changes the tile.
tested claim not (@is_looking and @is_brushing)

// A person's stroke makes its step when it gets to the tile, so one that misses it makes none.
var needs_step = false

// Only `play` has the bench, so everything else leaves it these to do.
var jobs: List<Job> = []

// The kiln may be lit while a turn is waiting, but it mustn't begin to heat.
tested claim if @jobs.any(job => job is :turn) { @kiln.temperature == room_temperature }

pub fn show_on(canvas: HTMLCanvasElement, side: Side) {
  if side == :own { @screen = canvas } else { @kept_screen = canvas }
}

// ## The tile

pub fn take_tile(carving: Carving) {
  take_out()
  @jobs.push(:replace_tile(carving, u32(Random.below(1_000_000))))
}

pub fn take_down(take snapshot: Snapshot, take record: Record) {
  take_out()
  if record.last_curve() is some(last) { choose_curve(last) }
  @jobs.push(:take_down(snapshot, record))
}

pub fn turn() {
  claim old @kiln.stage == :idle or identical((@jobs, @kiln), (old @jobs, old @kiln))

  if not @can_lift { return }
  take_out()
  @jobs.push(:turn)
}

// The tile is about to be swapped for another, which ends its firing and its stroke.
fn take_out() {
  (@kiln, @is_brushing, @is_just_fired) = (Kiln(), false, false)
}

// Makes a step for Undo. A firing is one step, however much is brushed on while it lasts.
fn remember() {
  if @is_cold { @jobs.push(:remember) }
  @is_just_fired = false
}

pub fn undo() {
  take_out()
  @jobs.push(:undo)
}

// A firing, or a stroke that has got to the tile, is a step and leaves nothing to redo. So this
// needn't stop either one, and a stray key mustn't.
pub fn redo() { @jobs.push(:redo) }

// ## The brush

pub fn choose_glaze(chosen: Glaze) {
  @glaze = chosen
  stop_looking()
}

pub fn choose_radius(radius: Int) { @brush_radius = radius }

pub fn start_looking() { (@is_looking, @is_brushing) = (true, false) }

pub fn stop_looking() {
  if @is_looking { (@is_looking, @pointer) = (false, none) }
}

// The mark stays when the pointer goes, or a finger would take the reading with it.
pub fn hover(at: Vec2?, side: Side = :own) {
  if at is not none or not @is_looking { (@pointer, @pointed_side) = (at, side) }
}

// Begins a new stroke, whose coat goes on top of the last one's.
pub fn load_brush(is_step: Bool = true) {
  if @is_looking { return }
  (@stroke, @is_brushing, @needs_step) = (@stroke + 1, true, is_step)
}

pub fn brush(from: Vec2, to: Vec2) { paint(from, to, true) }

// Ends the stroke, which combs the last of its coat.
pub fn lift_brush(at: Vec2) { paint(at, at, false) }

fn paint(from: Vec2, to: Vec2, is_held: Bool) {
  if not @is_brushing { return }
  @is_brushing = is_held
  dab = Dab { glaze: @glaze, stroke: @stroke, from, to, radius: F32(@brush_radius), is_held }
  if @needs_step and dab.may_reach_tile() {
    remember()
    @needs_step = false
  }

  @jobs.push(:paint(dab))
}

// ## The kiln

pub fn choose_curve(chosen: Curve) { @plan = chosen }

// What a person draws is kept, since the potter or a ready-made curve may take its place.
pub fn redraw_curve(from: (Point, Heat), to: (Point, Heat)) {
  @plan.draw_line(from, to)
  @own_curve = @plan
}

pub fn fire() {
  if @has_gpu != true or not @is_cold { return }
  remember()
  @jobs.push(:light(@plan))
  @kiln.light()
}

pub fn switch_off() { @kiln.switch_off() }

// ## Comparing

pub fn compare(number: Int, take snapshot: Snapshot) { @compared = Compared { number, snapshot } }

// The picture grows again, so a stroke that went on would jump.
pub fn stop_comparing() {
  if @compared is none { return }
  (@compared, @is_brushing) = (none, false)
  if @pointed_side == :kept { (@pointer, @pointed_side) = (none, :own) }
}

// ## Copies for the rack

// These have come off the GPU, oldest first.
var copies: List<Keepsake> = []

pub fn ask_for_copy() { @jobs.push(:set_aside) }

// Waits for the oldest copy that was asked for. It's none if that was lost with the GPU.
pub fn next_copy() -> Keepsake? {
  await until not @copies.is_empty() or not (pack.running or @jobs.any(job => job is :set_aside))
  if @copies.is_empty() { none } else { @copies.remove(0) }
}

action pack(piece: Piece) {
  queue if running

  if await packing.pack(piece) is some(packed) { @copies.push(packed) }
}

// ## Running

// A browser may take its GPU away, as after a long sleep, and then have none for a while.
task find_gpu {
  loop {
    is_found = await gpu.start()
    (@has_gpu, @jobs) = (is_found, [])
    if is_found {
      await gpu.lost()
      take_readings.stop()
      pack.stop()
      take_out()
      (@has_gpu, @can_undo, @can_redo) = (none, false, false)
    }

    await sleep(2s)
  }
}

// The answer takes a moment to come back, and drawing mustn't wait for it.
action take_readings(pending: Pending, number: Int?) {
  skip if running

  assay = await pending.read()
  (@weights, @sample, @sampled_number) = (assay.weights, assay.sample, number)
  await sleep(80ms)
}

task play {
  run while @has_gpu == true and @screen is some(canvas)

  claim never uses Storage

  var bench = Bench(), beside: (Int, Tile)? = none
  var last_frame = await Window.next_frame(), ticks_due = 0.0
  loop {
    now = await Window.next_frame()

    // More jobs may come while a turn waits. They're all done before the kiln moves on, so one
    // that's lit meanwhile is still cold when the turn ends.
    while not @jobs.is_empty() {
      job = @jobs.remove(0)
      await bench.carry_out(job)
      for piece in bench.take_copies() { pack(piece) }
    }

    (@can_undo, @can_redo) = (bench.can_undo(), bench.can_redo())

    // A hidden tab gets no frames, so the gap is limited.
    ticks_due += min(now - last_frame, 100.0) / 1000.0 * ticks_per_second
    last_frame = now
    was_cold = @is_cold
    while ticks_due >= 1.0 {
      ticks_due -= 1.0
      bench.advance(edit @kiln, @plan)
    }

    if @is_cold and not was_cold { @is_just_fired = true }
    if beside.map(it => it.0) != @compared_number {
      beside = @compared.map(it => (it.number, Tile.of(it.snapshot)))
    }

    if not take_readings.running {
      at = @pointer else Vec2.zero()
      if @pointed_side == :kept and beside is some((number, kept)) {
        take_readings(Pending.of(bench.piece.tile, kept, at), number)
      } else {
        take_readings(Pending.of(bench.piece.tile, bench.piece.tile, at), none)
      }
    }

    draw(canvas, :own, bench.piece.tile, @kiln.temperature, now / 1000.0)
    if beside is some((_, kept)) and @kept_screen is some(other) {
      draw(other, :kept, kept, room_temperature, 0.0)
    }
  }
}

// Two tiles are drawn about half as wide as one, so they share the pixels and the mark is enlarged.
fn draw(canvas: HTMLCanvasElement, side: Side, tile: Tile, temperature: Int, seconds: F64) {
  shown = if @compared is none { 1 } else { 2 }
  graphics.resize_to_display(canvas, most_pixels: 2_500_000 / shown)
  place = if side == @pointed_side { @pointer } else { none }
  is_mark = @is_looking or side == :kept
  cursor =
    place.map(at => Cursor { at, radius: F32(@brush_radius), is_mark, mark_scale: F32(shown) })
  picture.draw(canvas, tile, temperature, cursor, seconds)
}
