// The brush, which leaves one coat for each stroke, ridged by its bristles.
import gpu
import shading { Vec2, noise, random, saturate, smoothstep, vec2 }
import ./carving { Carving }
import ./glazes { Glaze, Recipe }
import ./layout { cell_count, columns }
import ./mixture { Ingredient, Mixture }

// The bulk of one ordinary coat, in the ledger's units. Depths are measured in coats.
pub const coat_bulk = 20_000

// Glaze goes on in whole batches of its recipe, which keeps that exact.
const batches_per_coat = coat_bulk / 100

// One stroke is thickest where a wet bristle crosses a groove, and there it leaves 2.4 coats.
const most_batches = 480
type Batches = i32 where 0 <= it <= most_batches

// Iron and rutile are ground coarsely, so each cell gets its own share of them, in thousandths.
// Those grains are what a running glaze draws out into streaks.
const least_grain = 800
const most_grain = 2800
type Grain = i32 where least_grain <= it <= most_grain

// A short, straight piece of a stroke. The dabs of one stroke have the same number for `stroke`.
pub data Dab { glaze: Glaze, stroke: i32, from: Vec2, to: Vec2, radius: F32 }

// What the latest stroke asks to leave in a cell. This is worked out in floats.
data Mark { batches: Batches = 0, grain: Grain = 1000 }

// What it has left there, and what it had left before its latest dab.
data Layer { has: Batches = 0, had: Batches = 0 } where had <= has

pub type Brush {
  stroke: i32?,
  marks: gpu.Buffer<Mark>,
  layers: gpu.Buffer<Layer>,
  pub readonly coats: gpu.Buffer<Mixture>,
} where marks.size == cell_count and layers.size == cell_count and coats.size == cell_count

pub fn Brush.new() -> Brush {
  Brush {
    stroke: none,
    marks: gpu.Buffer.filled_by(cell_count, _ => Mark {}),
    layers: gpu.Buffer.filled_by(cell_count, _ => Layer {}),
    coats: gpu.Buffer.filled_by(cell_count, _ => mixture.nothing),
  }
}

// Fills `coats` with what the dab leaves. A stroke only tops up its own coat, so it's the same
// however slowly the pointer moves.
pub fn Brush.touch(edit self, dab: Dab, carving: Carving) {
  claim @tops_up(old self, dab)

  is_new = @stroke != dab.stroke
  @stroke = dab.stroke
  @marks.each((k, edit mark) => {
    grain = grain_of(random(k +% Int(dab.stroke) *% 100_003))
    mark = Mark { batches: dab.batches_at(k % columns, k / columns, carving), grain }
  })

  @layers.each((k, edit layer) => {
    had: Batches = if is_new { 0 } else { layer.has }
    asked = if layout.is_on_tile(k % columns, k / columns) { @marks.items()[k].batches } else { 0 }
    layer = Layer { has: max(had, asked), had }
  })

  recipe = glazes.recipe(dab.glaze)
  @coats.each((k, edit coat) => {
    coat = coat_of(recipe, @layers.items()[k], @marks.items()[k].grain)
  })
}

// Whether each of `coats` is just what brings its cell's layer up to the mark, and is nothing off
// the tile. So all of a stroke's dabs together leave a cell no more than `most_batches`.
pub spec fn Brush.tops_up(self, before: Brush, dab: Dab) -> Bool {
  @stroke == dab.stroke and every k in 0..cell_count {
    had = if before.stroke == dab.stroke { before.layers.items()[k].has } else { 0 }
    lacks = max(@marks.items()[k].batches - had, 0)
    added = if layout.is_on_tile(k % columns, k / columns) { lacks } else { 0 }
    @layers.items()[k].has == had + added
      and is_made_of(@coats.items()[k], glazes.recipe(dab.glaze), added)
  }
}

spec fn is_made_of(coat: Mixture, recipe: Recipe, batches: Int) -> Bool {
  every i in 0..mixture.ingredient_count {
    exact = recipe[i] * batches
    if i == Int(Ingredient.iron) or i == Int(Ingredient.rutile) {
      exact * least_grain - 1000 < coat[i] * 1000 < exact * most_grain + 1000
    } else {
      coat[i] == exact
    }
  }
}

// Wet glaze gathers in the grooves.
fn Dab.batches_at(self, x: Int, y: Int, carving: Carving) -> Batches {
  at = layout.center_of(x, y)
  depth = @depth_at(at) * (1 + carving.hollow(at) * 0.7)
  i32((depth * batches_per_coat).round().to_int_clamped(0, most_batches))
}

fn Dab.depth_at(self, at: Vec2) -> F32 {
  path = @to - @from
  along = saturate((at - @from).dot(path) / max(path.length_squared(), 0.001))
  distance = (at - @from - path * along).length()

  // Each bristle keeps its place across the stroke, and runs a little wetter or drier as it goes.
  across = if path.length() > 0.1 { path.normalize_or_zero().cross(at - @from) } else { distance }
  seed = F32(@stroke % 1000) * 7.3
  bristles = noise(vec2(across * 0.55 + seed, (at.x + at.y) * 0.02))
  load = noise(at * 0.045 + vec2(seed, 0))
  edge = @radius * (0.9 + 0.16 * noise(at * 0.13 + vec2(0, seed))) + bristles - 0.5
  smoothstep(edge + 1, edge - 2.5, distance) * (0.66 + bristles * 0.34 + load * 0.4)
}

// `luck` is a random number from 0 to 1. Most cells get a little less than the recipe has.
fn grain_of(luck: F32) -> Grain {
  i32((least_grain + luck.powi(9) * 2000).round().to_int_clamped(least_grain, most_grain))
}

// Both amounts are rounded and not their difference, so many small dabs come to one large one.
fn coat_of(recipe: Recipe, layer: Layer, grain: Grain) -> Mixture {
  claim is_made_of(result, recipe, layer.has - layer.had)

  var coat = mixture.nothing
  for i in 0..mixture.ingredient_count {
    is_coarse = i == Int(Ingredient.iron) or i == Int(Ingredient.rutile)
    per_thousand = recipe[i] * if is_coarse { grain } else { 1000 }
    coat[i] = (per_thousand * layer.has + 500) / 1000 - (per_thousand * layer.had + 500) / 1000
  }

  coat
}
