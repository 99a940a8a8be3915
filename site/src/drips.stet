// Draws the glaze that has left the face of the tile: the bead along its foot, the threads that
// hang from that, and the puddles on the shelf.
import shading { Rgb, Vec2, abs, noise, saturate, smoothstep, vec2 }
import ./face
import ./frost
import ./layout { shelf_row, tile_foot, tile_left, tile_right }
import ./light { Light, normal_of }
import ./maps { Maps, Sample }
import ./tile { Tile }

pub fn add_puddles(behind: Rgb, at: Vec2, tile: Tile, maps: Maps, light: Light) -> Rgb {
  row = layout.shelf_row_at(at.y)
  if row > layout.rows or not (0 < at.x < layout.columns) { return behind }
  place = vec2(at.x + noise(at * vec2(0.1, 0.2)) * 2 - 1, max(row, shelf_row + 2))
  glaze = maps.at(place)
  rim = smoothstep(0.9, 0.2, glaze.depth) * 0.25
  side = ((at.y - shelf_row) * 0.8).clamp(-1, 1)
  lumps = vec2(noise(at * vec2(0.09, 0.4)), noise(at * vec2(0.07, 0.5) + 5)) * 0.36 - 0.18
  normal =
    normal_of((glaze.slope - vec2(0, rim)) * vec2(2.2, side * 2.2) + lumps + vec2(0.05, 0.16))
  body = frost.add_crystals(plain_color(glaze), glaze, place, tile, light)
  color = light.on(body * 0.8, normal) + light.reflection(normal, at) + light.radiance(glaze.depth)
  stain = 1 - smoothstep(0, 0.25, glaze.depth) * 0.45
  (behind * stain).mix(color, smoothstep(0.18, 0.32, glaze.depth))
}

pub fn add_threads(behind: Rgb, at: Vec2, tile: Tile, maps: Maps, light: Light) -> Rgb {
  if not (tile_foot - 4 < at.y < shelf_row + 3 and tile_left < at.x < tile_right) { return behind }
  distance = outline(at, tile, maps)
  if distance > 1 { return behind }

  // The glass is round, so it turns away from the viewer toward its outline.
  outward =
    vec2(outline(at + vec2(0.2, 0), tile, maps), outline(at + vec2(0, 0.2), tile, maps)) - distance
  normal = normal_of(outward * (-9 * smoothstep(-2.2, 0.2, distance).powi(2)))
  thread = maps.at(vec2(at.x, (at.y - 3).clamp(tile_foot + 0.5, shelf_row - 2)))
  in_thread = smoothstep(tile_foot, tile_foot + 6, at.y) * smoothstep(0.5, 1, thread.depth)
  body = plain_color(maps.at(vec2(at.x, tile_foot - 2))).mix(plain_color(thread), in_thread)
  color = light.on(body, normal) + light.reflection(normal, at) + light.radiance(4)
  behind.mix(color, light.coverage(distance) * smoothstep(tile_foot - 4, tile_foot - 0.5, at.y))
}

// Away from the face, glaze is too deep or too narrow to show any streaks.
fn plain_color(glaze: Sample) -> Rgb { face.body_color(Sample { ..glaze, travel: 0 }, Vec2.zero()) }

// The distance to the hanging glass, which is negative inside it.
fn outline(at: Vec2, tile: Tile, maps: Maps) -> F32 {
  bead = at.y - tile_foot - sag(at.x, maps.depth_at(vec2(at.x, tile_foot - 1.5)) * tile.overhang)

  // A thread is a string of balls, each as large as the glaze in its row.
  var thread: F32 = 9
  for k in -4..=4 {
    center = vec2(spout_at(at.x), (at.y + F32(k) * 0.6).clamp(tile_foot + 0.5, shelf_row - 0.5))
    radius = thread_radius(maps.depth_at(center))
    thread = min(thread, (at - center).length() - radius + smoothstep(0, -0.3, radius) * 9)
  }

  // They flow into each other with no corner.
  min(bead, thread) - saturate(1 - abs(bead - thread) / 4).powi(2)
}

// How far the bead hangs below the foot, where the glaze above it is this deep.
fn sag(x: F32, depth: F32) -> F32 {
  from_corner = min(x - tile_left, tile_right - x)
  min(depth, 6) * 0.7 * smoothstep(0, 14, from_corner) - 1 - smoothstep(1.8, 0.8, depth) * 5
}

fn thread_radius(depth: F32) -> F32 { min(depth, 8).sqrt() * 1.4 - 0.95 }

// The cell whose glaze is drawn at a point. The threads and the bead are wider than their cells,
// and are in front of the shelf. Their outline is rounded off, so this allows a little for that.
pub fn cell_in_front(at: Vec2, tile: Tile) -> (Int, Int) {
  (x, y) =
    (at.x.floor().to_int_clamped(-1, layout.columns), at.y.floor().to_int_clamped(-1, layout.rows))
  if tile_foot <= y < shelf_row and tile_left <= x < tile_right {
    spout = layout.spout_near(x)
    for offset in [0, -1, 1, -2, 2, -3] {
      row = (y + offset).clamp(tile_foot, shelf_row - 1)
      radius = thread_radius(tile.depth_at(spout, row))
      if radius > 0 and (at - layout.center_of(spout, row)).length() < radius + 1 {
        return (spout, row)
      }
    }

    if at.y - tile_foot < sag(at.x, tile.depth_at(x, tile_foot - 2) * tile.overhang) + 1.5 {
      return (x, tile_foot - 1)
    }
  }

  layout.cell_shown_at(at)
}

fn spout_at(x: F32) -> F32 {
  F32(layout.spout_near(x.to_int_clamped(0, layout.columns))) + 0.5
}
