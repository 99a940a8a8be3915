// Works out how much of its glaze each cell should give to each neighbor. The ledger then moves it.
import graphics { Grid }
import shading { noise, smoothstep, vec2 }
import ./cell
import ./film { Film }
import ./layout
import ./ledger { Plan }

// How hard a difference in level, and one in curvature, push on the glaze, compared with gravity.
const leveling: F32 = 0.3
const tension: F32 = 0.7

// Those two would overshoot and ring if they moved glaze any faster than this.
const calmest_mobility: F32 = 0.03

pub fn plan(films: Grid<Film>, x: Int, y: Int) -> Plan {
  if films.at(x, y).fluidity == 0 or films.at(x, y).depth == 0 { return Plan {} }
  here = pressure(films, x, y)
  Plan {
    left: share(films, x, y, -1, 0, here),
    right: share(films, x, y, 1, 0, here),
    up: share(films, x, y, 0, -1, here),
    down: share(films, x, y, 0, 1, here),
  }
}

// Surface tension squeezes a bump and fills a dent, which rounds the tip of each run.
fn pressure(films: Grid<Film>, x: Int, y: Int) -> F32 {
  depth = films.at(x, y).depth
  around = depth_or(films, x - 1, y, depth)
    + depth_or(films, x + 1, y, depth)
    + depth_or(films, x, y - 1, depth)
    + depth_or(films, x, y + 1, depth)
  depth * leveling + (depth * 4 - around) * tension
}

fn depth_or(films: Grid<Film>, x: Int, y: Int, past_edge: F32) -> F32 {
  if layout.is_on_tile(x, y) { films.at(x, y).depth } else { past_edge }
}

// The share for the neighbor that's `dx` to the right and `dy` down.
fn share(films: Grid<Film>, x: Int, y: Int, dx: Int, dy: Int, own_pressure: F32) -> i32 {
  if not layout.is_on_tile(x + dx, y + dy) { return 0 }
  (from, to) = (films.at(x, y), films.at(x + dx, y + dy))
  mobility = from.speed() * from.depth * slipperiness(x, y)
  push = own_pressure - pressure(films, x + dx, y + dy)
  slid = max(mobility * F32(dy) + min(mobility, calmest_mobility) * push, 0)
  to_share((slid * wetting(from, to, x, y) + traded(from, to)) / from.depth)
}

fn to_share(fraction: F32) -> i32 {
  i32((fraction * cell.whole).round().to_int_clamped(0, cell.whole))
}

// The clay has a faint upright grain, so some lanes run faster than others.
fn slipperiness(x: Int, y: Int) -> F32 {
  0.2 + noise(layout.center_of(x, y) * vec2(0.27, 0.012)).powi(2) * 2.6
}

// Glaze slides freely onto a melt, but has to build up a bead before it moves onto anything dry. So
// a wide front breaks into runs, each of which drains the glaze beside it.
fn wetting(from: Film, to: Film, x: Int, y: Int) -> F32 {
  bead = 1.3 + noise(layout.center_of(x, y) * vec2(0.11, 0.03)) * 1.8
  is_wet = smoothstep(0.2, 0.9, to.depth) * smoothstep(0, 2, to.fluidity)
  max(is_wet, smoothstep(bead, bead + 0.8, from.depth))
}

// Two melts send each other equal amounts, which mingles them and leaves their depths alone. An
// unmelted neighbor sends nothing back, so the melt soaks into it until it dissolves.
fn traded(from: Film, to: Film) -> F32 {
  min((from.fluidity + to.fluidity).sqrt() * 0.00022, 0.004) * min(from.depth, to.depth)
}
