// The brush, which leaves one coat for each stroke, ridged by its bristles.
import gpu
import graphics { Grid }
import shading { Vec2, noise, random, saturate, smoothstep, vec2 }
import ./carving { Carving }
import ./glazes { Glaze }
import ./layout
import ./mixture { Ingredient, Mixture }

// The bulk of one ordinary coat, in the ledger's units. Depths are measured in coats.
pub const coat_bulk = 20_000

// A short, straight piece of a stroke. The dabs of one stroke have the same number for `stroke`.
pub data Dab { glaze: Glaze, stroke: i32, from: Vec2, to: Vec2, radius: F32 }

// How deep a coat the latest stroke to reach a cell has left there, and how much of that came from
// the latest dab.
data Mark { stroke: i32 = -1, depth: F32 = 0, added: F32 = 0 }

pub type Brush { marks: Grid<Mark>, pub readonly coats: gpu.Buffer<Mixture> }

pub fn Brush.new() -> Brush {
  Brush {
    marks: Grid.filled(layout.columns, layout.rows, Mark {}),
    coats: gpu.Buffer.filled_by(layout.columns * layout.rows, _ => mixture.nothing),
  }
}

// Fills `coats` with what the dab leaves. A stroke only tops up its own coat, so it's the same
// however slowly the pointer moves.
pub fn Brush.touch(edit self, dab: Dab, carving: Carving) {
  @marks.update((x, y, edit mark) => {
    before = if mark.stroke == dab.stroke { mark.depth } else { 0 }
    at = layout.center_of(x, y)

    // Wet glaze gathers in the grooves.
    depth = if layout.is_on_tile(x, y) {
      dab.depth_at(at) * (1 + carving.hollow(at) * 0.7)
    } else {
      0
    }

    mark = Mark { stroke: dab.stroke, depth: max(before, depth), added: max(depth - before, 0) }
  })

  (recipe, stroke) = (glazes.recipe(dab.glaze), dab.stroke)
  @coats.each((k, edit coat) => {
    coat = coat_of(recipe, @marks.cells.items()[k].added, random(k +% Int(stroke) *% 100_003))
  })
}

fn Dab.depth_at(self, at: Vec2) -> F32 {
  path = @to - @from
  along = saturate((at - @from).dot(path) / max(path.length_squared(), 0.001))
  distance = (at - @from - path * along).length()

  // Each bristle keeps its place across the stroke, and runs a little wetter or drier as it goes.
  across = if path.length() > 0.1 { path.normalize_or_zero().cross(at - @from) } else { distance }
  seed = F32(@stroke % 1000) * 7.3
  bristles = noise(vec2(across * 0.55 + seed, (at.x + at.y) * 0.02))
  load = noise(at * 0.045 + vec2(seed, 0))
  edge = @radius * (0.9 + 0.16 * noise(at * 0.13 + vec2(0, seed))) + bristles - 0.5
  smoothstep(edge + 1, edge - 2.5, distance) * (0.66 + bristles * 0.34 + load * 0.4)
}

// Iron and rutile are ground coarsely, so each cell gets more or less of them by its `luck`. Those
// grains are what a running glaze draws out into streaks.
fn coat_of(recipe: Mixture, depth: F32, luck: F32) -> Mixture {
  // Whole batches keep the recipe exact.
  batches = (depth * (coat_bulk / 100)).round()
  var coat = mixture.nothing
  for i in 0..mixture.ingredient_count {
    is_coarse = i == Int(Ingredient.iron) or i == Int(Ingredient.rutile)
    grain = if is_coarse { 0.8 + luck.powi(9) * 2 } else { 1 }
    units = F32(recipe[i]) * batches * grain
    coat[i] = i32(units.round().to_int_clamped(0, mixture.capacity))
  }

  coat
}
