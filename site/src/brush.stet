// The brush, which leaves one coat for each stroke, ridged by its bristles.
import gpu
import shading { Vec2, noise, random, saturate, smoothstep, vec2 }
import ./carving { Relief }
import ./glazes { Glaze, Recipe }
import ./layout { cell_count, center_of, columns, tile_foot, tile_left, tile_right }
import ./mixture { Ingredient, Mixture }

// The bulk of one ordinary coat, in the ledger's units. Depths are measured in coats.
pub const coat_bulk = 20_000

// Glaze goes on in whole batches of its recipe, which keeps that exact.
const batches_per_coat = coat_bulk / 100

// One stroke is thickest where a wet bristle crosses a groove, and there it leaves 2.4 coats.
const most_batches = 480
type Batches = i32 where 0 <= it <= most_batches

// Iron and rutile are ground coarsely, so each cell gets its own share of them, in thousandths.
// Those grains are what a running glaze draws out into streaks.
const least_grain = 800
const most_grain = 2800
type Grain = i32 where least_grain <= it <= most_grain

// A short, straight piece of a stroke. The dabs of one stroke have the same number for `stroke`,
// and the brush is held to the tile after all but the last.
pub data Dab { glaze: Glaze, stroke: i32, from: Vec2, to: Vec2, radius: F32, is_held: Bool = false }

// The bristles trail this many cells behind the pointer, which steadies a shaky hand.
const bristle_length: F32 = 6

// The line along which the bristles are dragged during one dab.
data Drag { from: Vec2, to: Vec2 }

// Even the wettest bristle leaves nothing this far outside the rim.
const untouched: F32 = -1.5

// The rim is ragged. It's at least this much of the radius, and at most this much more.
const least_rim: F32 = 0.9
const raggedness: F32 = 0.16

// How the latest stroke has crossed a cell. `inside` is the furthest that the cell has been inside
// the brush's rim, and `ridge` is how wet the bristle was that combed it, from 0 to 1.
data Trace { inside: F32 = untouched, is_combed: Bool = false, ridge: F32 = 0 }

// What it asks to leave there. A proof can't follow a loop that reads floats, so from here on it's
// all in whole numbers.
data Mark { batches: Batches = 0, grain: Grain = 1000 }

// What it has left there, and what it had left before its latest dab.
data Layer { has: Batches = 0, had: Batches = 0 } where had <= has

pub type Brush {
  stroke: i32?,
  tips: Vec2,
  traces: gpu.Buffer<Trace>,
  marks: gpu.Buffer<Mark>,
  layers: gpu.Buffer<Layer>,
  pub readonly coats: gpu.Buffer<Mixture>,
} where traces.size == marks.size == layers.size == coats.size == cell_count

pub fn Brush.new() -> Brush {
  Brush {
    stroke: none,
    tips: Vec2.zero(),
    traces: gpu.Buffer.filled_by(cell_count, _ => Trace {}),
    marks: gpu.Buffer.filled_by(cell_count, _ => Mark {}),
    layers: gpu.Buffer.filled_by(cell_count, _ => Layer {}),
    coats: gpu.Buffer.filled_by(cell_count, _ => mixture.nothing),
  }
}

// Fills `coats` with what the dab leaves. A stroke only tops up its own coat, so it's the same
// however slowly the pointer moves.
pub fn Brush.touch(edit self, dab: Dab, relief: Relief) {
  claim @tops_up(old self, dab)

  is_new = @stroke != dab.stroke
  drag = dab.drag(if is_new { dab.from } else { @tips })
  (@stroke, @tips) = (dab.stroke, drag.to)
  @traces.each((k, edit crossed) => {
    if is_new { crossed = Trace {} }
    crossed.extend(center_of(k % columns, k / columns), dab, drag)
  })

  @marks.each((k, edit mark) => {
    batches = @traces.items()[k].batches(center_of(k % columns, k / columns), dab, relief)
    mark = Mark { batches, grain: grain_of(random(k +% Int(dab.stroke) *% 100_003)) }
  })

  @layers.each((k, edit layer) => {
    had: Batches = if is_new { 0 } else { layer.has }
    asked = if layout.is_on_tile(k % columns, k / columns) { @marks.items()[k].batches } else { 0 }
    layer = Layer { has: max(had, asked), had }
  })

  recipe = glazes.recipe(dab.glaze)
  @coats.each((k, edit coat) => {
    coat = coat_of(recipe, @layers.items()[k], @marks.items()[k].grain)
  })
}

// Whether each of `coats` is just what brings its cell's layer up to the mark, and is nothing off
// the tile. So all of a stroke's dabs together leave a cell no more than `most_batches`.
pub spec fn Brush.tops_up(self, before: Brush, dab: Dab) -> Bool {
  @stroke == dab.stroke and every k in 0..cell_count {
    had = if before.stroke == dab.stroke { before.layers.items()[k].has } else { 0 }
    lacks = max(@marks.items()[k].batches - had, 0)
    added = if layout.is_on_tile(k % columns, k / columns) { lacks } else { 0 }
    @layers.items()[k].has == had + added
      and is_made_of(@coats.items()[k], glazes.recipe(dab.glaze), added)
  }
}

spec fn is_made_of(coat: Mixture, recipe: Recipe, batches: Int) -> Bool {
  every i in 0..mixture.ingredient_count {
    exact = recipe[i] * batches
    if i == Int(Ingredient.iron) or i == Int(Ingredient.rutile) {
      exact * least_grain - 1000 < coat[i] * 1000 < exact * most_grain + 1000
    } else {
      coat[i] == exact
    }
  }
}

fn Dab.drag(self, tips: Vec2) -> Drag {
  slack = if @is_held { min((@to - tips).length(), bristle_length) } else { 0 }
  Drag { from: tips, to: @to - (@to - tips).normalize_or_zero() * slack }
}

// A cell is combed just once, when the bristles have passed it or the brush is lifted. If every dab
// combed it, a shaky stroke would bring each cell the wettest of many bristles.
fn Trace.extend(edit self, at: Vec2, dab: Dab, drag: Drag) {
  @inside = max(@inside, dab.inside_rim(at))
  if @inside <= untouched or @is_combed or (dab.is_held and not drag.has_passed(at)) { return }

  // Each bristle keeps its place across the stroke, and runs a little wetter or drier as it goes.
  @ridge = noise(vec2(drag.across(at) * 0.55 + dab.seed(), (at.x + at.y) * 0.02))
  @is_combed = true
}

fn Trace.batches(self, at: Vec2, dab: Dab, relief: Relief) -> Batches {
  if @inside <= untouched { return 0 }
  load = noise(at * 0.045 + vec2(dab.seed(), 0))
  depth = smoothstep(untouched, 2, @inside + @ridge - 1) * (0.66 + @ridge * 0.34 + load * 0.4)

  // Wet glaze gathers in the grooves.
  batches = depth * (1 + relief.hollow(at) * 0.7) * batches_per_coat
  i32(batches.round().to_int_clamped(0, most_batches))
}

// This is false only if the dab can't leave any glaze. One that starts off the tile has to get near
// its edge.
pub fn Dab.may_reach_tile(self) -> Bool {
  for x in tile_left..tile_right {
    if @may_reach(x, 0) or @may_reach(x, tile_foot - 1) { return true }
  }

  for y in 0..tile_foot {
    if @may_reach(tile_left, y) or @may_reach(tile_right - 1, y) { return true }
  }

  tile_left <= @from.x < tile_right and 0 <= @from.y < tile_foot
}

fn Dab.may_reach(self, x: Int, y: Int) -> Bool {
  @radius * (least_rim + raggedness) - @distance_to(center_of(x, y)) > untouched
}

// This goes by the ragged rim itself, so it's slower, but it's right to within about a cell.
pub fn Dab.reaches_tile(self) -> Bool {
  if not @may_reach_tile() { return false }
  for y in 0..tile_foot {
    for x in tile_left..tile_right {
      if @may_reach(x, y) and @inside_rim(center_of(x, y)) > untouched { return true }
    }
  }

  false
}

fn Dab.inside_rim(self, at: Vec2) -> F32 {
  @radius * (least_rim + raggedness * noise(at * 0.13 + vec2(0, @seed()))) - @distance_to(at)
}

fn Dab.seed(self) -> F32 { F32(@stroke % 1000) * 7.3 }

fn Dab.distance_to(self, at: Vec2) -> F32 {
  path = @to - @from
  along = saturate((at - @from).dot(path) / max(path.length_squared(), 0.001))
  (at - @from - path * along).length()
}

// Anything shorter has no direction to speak of.
fn Drag.is_moving(self) -> Bool { (@to - @from).length() > 0.1 }

fn Drag.has_passed(self, at: Vec2) -> Bool { @is_moving() and (at - @to).dot(@to - @from) <= 0 }

// A brush that's only pressed down leaves rings.
fn Drag.across(self, at: Vec2) -> F32 {
  if @is_moving() {
    (@to - @from).normalize_or_zero().cross(at - @from)
  } else {
    (at - @from).length()
  }
}

// `luck` is a random number from 0 to 1. Most cells get a little less than the recipe has.
fn grain_of(luck: F32) -> Grain {
  i32((least_grain + luck.powi(9) * 2000).round().to_int_clamped(least_grain, most_grain))
}

// Both amounts are rounded and not their difference, so many small dabs come to one large one.
fn coat_of(recipe: Recipe, layer: Layer, grain: Grain) -> Mixture {
  claim is_made_of(result, recipe, layer.has - layer.had)

  var coat = mixture.nothing
  for i in 0..mixture.ingredient_count {
    is_coarse = i == Int(Ingredient.iron) or i == Int(Ingredient.rutile)
    per_thousand = recipe[i] * if is_coarse { grain } else { 1000 }
    coat[i] = (per_thousand * layer.has + 500) / 1000 - (per_thousand * layer.had + 500) / 1000
  }

  coat
}
