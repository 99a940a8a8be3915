// Where things are. Every place and length is measured in cells, with y running down.
//
// The tile stands on two pegs, above the shelf. One grid covers them all: the tile's rows come
// first, then those of the gap that drips fall through, and then the shelf's.
import shading { Camera2d, Vec2, abs, sin, vec2 }

pub const columns = 240
pub const rows = 264

// The shelf is wider than the tile, so that puddles can spread past its sides.
pub const tile_left = 16
pub const tile_right = 224
pub const tile_foot = 214
pub const shelf_row = 240

pub fn is_on_tile(x: Int, y: Int) -> Bool { tile_left <= x < tile_right and 0 <= y < tile_foot }

// Glaze that reaches the tile's foot runs along it to the nearest low point, and drips from there.
// This is that point's column.
pub fn spout_near(x: Int) -> Int {
  lane = i32(x.clamp(32, 207) - 32) / 16
  36 + lane * 16 + lane * 5 % 9
}

// Glaze can't enter a cell that's `nowhere`.
pub type Zone = tile | drip | shelf | nowhere

pub fn zone_of(x: Int, y: Int) -> Zone {
  if is_on_tile(x, y) { return :tile }
  if tile_foot <= y < shelf_row and x == spout_near(x) { return :drip }
  if shelf_row <= y < rows and 0 <= x < columns { :shelf } else { :nowhere }
}

// Cells are numbered in rows from the top.
pub const cell_count = columns * rows
pub const gap_start = tile_foot * columns
pub const shelf_start = shelf_row * columns
pub type Index = Int where 0 <= it < cell_count

pub fn is_thin_air(k: Index) -> Bool { zone_of(k % columns, k / columns) == :nowhere }

pub fn index_of(x: Int, y: Int) -> Size { y.clamp(0, rows - 1) * columns + x.clamp(0, columns - 1) }

pub fn center_of(x: Int, y: Int) -> Vec2 { vec2(F32(x) + 0.5, F32(y) + 0.5) }

// Where half a turn of the tile takes a point.
pub fn opposite(at: Vec2) -> Vec2 { vec2(tile_left + tile_right, tile_foot) - at }

// How far the bottom of the shelf's sag runs, to each side of the middle.
const flat_reach = 78

// The shelf sags under the drips. This is its height in coats, which is 0 where they land, and
// rises ever more steeply to a rounded, wavy rim. So a puddle of any depth finds its own edge
// before it gets to the last cells, which would cut it off straight.
pub fn shelf_height(at: Vec2) -> F32 {
  along = max(abs(at.x - columns / 2) - flat_reach, 0) / (columns / 2 - 1 - flat_reach)
  waves = 0.885 + sin(at.x * 0.09) * 0.08 + sin(at.x * 0.21) * 0.035
  to_rim = vec2(along, (at.y - shelf_row) / ((rows - shelf_row - 1) * waves)).length()
  to_rim.powi(3) * 0.5 / max(1 - to_rim, 0.001)
}

// Whether a cell is in the sag, where a puddle can lie. The shelf is 500 coats high at the rim.
pub fn is_inside_rim(k: Index) -> Bool {
  k >= shelf_start and shelf_height(center_of(k % columns, k / columns)) < 500
}

// The shelf is seen from a low angle, so its rows look this tall. They count outward from the line
// where drips land, and each is drawn both in front of that line and behind it.
const foreshortening: F32 = 0.42

pub fn shelf_row_at(y: F32) -> F32 { shelf_row + abs(y - shelf_row) / foreshortening }

// The cell that lies at a point of the picture. Where there's none, it's a corner that never has
// any glaze.
pub fn cell_shown_at(at: Vec2) -> (Int, Int) {
  is_past_shelf = at.y > shelf_row and shelf_row_at(at.y) >= rows
  row = if shelf_row_at(at.y) < rows { shelf_row_at(at.y) } else { at.y }
  (x, y) = (at.x.floor().to_int_clamped(-1, columns), row.floor().to_int_clamped(-1, rows))
  if zone_of(x, y) == :nowhere or is_past_shelf { (0, 0) } else { (x, y) }
}

// The smallest view that has the tile and the shelf in it. `aspect` is its width over its height.
pub fn camera(aspect: F32) -> Camera2d {
  height = max(300, 256 / aspect)
  size = vec2(height * aspect, height)
  Camera2d { top_left: vec2(columns / 2, 130) - size / 2, size }
}
