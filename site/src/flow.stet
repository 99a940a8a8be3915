// Works out how much of its glaze each cell should give to each neighbor. The ledger then moves it.
import graphics { Grid }
import shading { Vec2, noise, sign, smoothstep, vec2 }
import ./cell
import ./film { Film }
import ./layout { Zone, center_of, tile_foot, zone_of }
import ./ledger { Plan }

// How hard a difference in level, and one in curvature, push on the glaze, compared with gravity.
// Glaze lies on top of the shelf, so there all of gravity goes into leveling.
const leveling: F32 = 0.3
const tension: F32 = 0.7
const shelf_leveling: F32 = 5

// How hard a groove pulls glaze in, and so steers it.
const grooving: F32 = 1.6

// Those would overshoot and ring if they moved glaze any faster than this.
const calmest_mobility: F32 = 0.03

// A molten cell, with what its four sides all need to know. `bead` is the depth that it has to
// reach before it moves onto anything dry.
data Source { x: Int, y: Int, zone: Zone, film: Film, mobility: F32, pressure: F32, bead: F32 }

// `grain` is different for each tile, so that no two run in the same lanes.
pub fn plan(films: Grid<Film>, x: Int, y: Int, grain: F32) -> Plan {
  film = films.at(x, y)
  if film.fluidity == 0 or film.depth == 0 { return Plan {} }
  zone = zone_of(x, y)
  in_clay = center_of(x, y) + vec2(grain, 0)
  source = Source {
    x,
    y,
    zone,
    film,
    mobility: film.speed() * film.depth * slipperiness(zone, in_clay),
    pressure: pressure(films, zone, x, y),
    bead: bead_depth(zone, in_clay),
  }

  Plan {
    left: source.share(films, -1, 0),
    right: source.share(films, 1, 0),
    up: source.share(films, 0, -1),
    down: source.share(films, 0, 1),
  }
}

// The share for the neighbor that's `dx` to the right and `dy` down.
fn Source.share(self, films: Grid<Film>, dx: Int, dy: Int) -> i32 {
  (x, y) = (@x + dx, @y + dy)
  zone = zone_of(x, y)
  if zone == :nowhere or (zone != @zone and dy < 0) { return 0 }

  neighbor = films.at(x, y)
  pull = @downhill().dot(vec2(F32(dx), F32(dy)))
  push = if zone == @zone { @pressure - pressure(films, zone, x, y) } else { 0 }
  slid = max(@mobility * pull + min(@mobility, calmest_mobility) * push, 0)
  fraction = (slid * @wetting(neighbor, zone) + traded(@film, neighbor)) / @film.depth
  i32((fraction * cell.whole).round().to_int_clamped(0, cell.whole))
}

fn Source.downhill(self) -> Vec2 {
  if @zone == :shelf { return Vec2.zero() }
  near_foot = smoothstep(tile_foot - 6, tile_foot - 1, F32(@y))
  vec2(sign(F32(layout.spout_near(@x) - @x)) * near_foot * 0.6, 1)
}

// Glaze slides freely onto a melt, but has to build up a bead before it moves onto anything dry. So
// a wide front breaks into runs, each of which drains the glaze beside it.
fn Source.wetting(self, to: Film, zone: Zone) -> F32 {
  if zone == :drip {
    return max(smoothstep(1, 5, to.depth), smoothstep(4, 6, @film.depth))
  }

  is_wet = smoothstep(0.3, 0.9, to.depth) * smoothstep(0, 3, to.fluidity)
  max(is_wet, smoothstep(@bead, @bead + 0.8, @film.depth))
}

fn bead_depth(zone: Zone, at: Vec2) -> F32 {
  if zone == :tile { 1.2 + noise(at * vec2(0.11, 0.03)) * 1.8 } else { 0.7 + noise(at * 0.2) * 0.5 }
}

// Surface tension squeezes a bump and fills a dent, which rounds the tip of each run.
fn pressure(films: Grid<Film>, zone: Zone, x: Int, y: Int) -> F32 {
  depth = films.at(x, y).depth
  if zone == :drip { return 0 }
  if zone == :shelf {
    return (depth + layout.shelf_height(center_of(x, y))) * shelf_leveling
  }

  around = depth_or(films, x - 1, y, depth)
    + depth_or(films, x + 1, y, depth)
    + depth_or(films, x, y - 1, depth)
    + depth_or(films, x, y + 1, depth)
  depth * leveling - films.at(x, y).hollow * grooving + (depth * 4 - around) * tension
}

fn depth_or(films: Grid<Film>, x: Int, y: Int, past_edge: F32) -> F32 {
  if layout.is_on_tile(x, y) { films.at(x, y).depth } else { past_edge }
}

// The clay has a faint upright grain, so some lanes run faster than others.
fn slipperiness(zone: Zone, at: Vec2) -> F32 {
  if zone == :tile { 0.2 + noise(at * vec2(0.27, 0.012)).powi(2) * 2.6 } else { 1.5 }
}

// Two melts send each other equal amounts, which mingles them and leaves their depths alone. An
// unmelted neighbor sends nothing back, so the melt soaks into it until it dissolves. A growing
// crystal draws on the glaze around it, so there the trade is brisker.
fn traded(from: Film, to: Film) -> F32 {
  rate = min((from.fluidity + to.fluidity).sqrt() * 0.00022, 0.004)
  rate * (1 + smoothstep(0, 0.05, from.solid + to.solid) * 5) * min(from.depth, to.depth)
}
