// The glaze in one cell, seen as a thin layer of liquid. None of this is a substance, so it can be
// in floats.
import shading { exp, mix, saturate, smoothstep }
import ./brush { coat_bulk }
import ./cell { Cell, crystal_recipe }
import ./mixture { Degrees, Mixture }

// `depth` is in coats, and `fluidity` is 0 unless the cell is molten. `fused` goes from 0 for a
// powder to 1 for a glass. `travel` is about how many cells' worth of glaze has slid through, and
// `solid` is the part of the depth that has turned to crystal. `hollow` is how far the clay under
// it is cut away, from 0 to 1.
pub data Film {
  depth: F32 = 0,
  fluidity: F32 = 0,
  fused: F32 = 0,
  travel: F32 = 0,
  solid: F32 = 0,
  hollow: F32 = 0,
}

// A melt is e times as fluid for each this many degrees above its melting point.
const degrees_to_thin: F32 = 55

// This much glaze clings to the clay, and never slides. A groove holds more.
const clinging_depth: F32 = 0.6
const pooling_depth: F32 = 2.1

// In cells a tick: the speed of one free coat at a fluidity of 1, and the most that any can reach.
const base_speed: F32 = 0.0003
const fastest_slide: F32 = 0.16

fn crystal_depth(cell: Cell) -> F32 {
  F32(cell.crystal) * F32(mixture.bulk(crystal_recipe)) / coat_bulk
}

fn depth_of(cell: Cell) -> F32 {
  F32(mixture.bulk(cell.glaze)) / coat_bulk + crystal_depth(cell)
}

pub fn Film.heat(edit self, cell: Cell, temperature: Degrees) {
  excess = F32(temperature) - F32(cell.melts_at)
  @depth = depth_of(cell)
  @solid = crystal_depth(cell) / max(@depth, 0.01)
  @fluidity = smoothstep(0, 40, excess) * exp(excess / degrees_to_thin)
  @fused = saturate(@fused + @fluidity * 0.006)
  @travel += @speed()
}

// Fresh powder hides the glass that's under it, if there's any. This goes by the cell, since the
// film's own depth is from before the last tick's flow.
pub fn Film.cover(edit self, cell: Cell, coat: Mixture) {
  covered = cell.coated(coat)
  if mixture.bulk(covered.glaze) == mixture.bulk(cell.glaze) { return }
  (under, depth) = (depth_of(cell), depth_of(covered))
  bare = min(saturate(1 - (depth - under) * 3), under / depth)
  (@depth, @fused, @travel) = (depth, @fused * bare, @travel * bare)
}

// Some of a snapped thread has landed on the cell, and that's glass.
pub fn Film.catch_thread(edit self, before: Cell, after: Cell) {
  @depth = depth_of(after)
  @solid = crystal_depth(after) / max(@depth, 0.01)
  @fused = mix(1, @fused, depth_of(before) / @depth)
}

// How far the layer slides in a tick, in cells. As with any film on a wall, twice the depth runs
// four times as fast. A crystal holds it back.
pub fn Film.speed(self) -> F32 {
  free = max(@depth - mix(clinging_depth, pooling_depth, @hollow), 0)
  speed = @fluidity * free * free * base_speed / (1 + @solid * 60)
  speed / (1 + speed / fastest_slide)
}
