// The inside of the kiln: its brick wall, the shelf, and the pegs that the tile stands on.
import shading { Rgb, Vec2, abs, floor, fract, gray, noise, rgb, smoothstep, vec2, vec3 }
import ./layout { shelf_row, tile_foot, tile_left, tile_right }
import ./light { Light, normal_of }

const brick_size = vec2(104, 58)
const shelf_back: F32 = 226
const shelf_front: F32 = 257
const shelf_bottom: F32 = 265
const middle: F32 = layout.columns / 2

pub fn color_at(at: Vec2, light: Light) -> Rgb {
  // The shelf widens toward the viewer.
  beyond_side = abs(at.x - middle) - 132 - (min(at.y, shelf_front) - shelf_back) * 0.7
  off_shelf = max(beyond_side, max(shelf_back - at.y, at.y - shelf_bottom))
  wall(at, light).mix(shelf(at, light), light.coverage(off_shelf))
}

// The distance to the tile's edge, which is negative inside it.
pub fn distance_to_tile(at: Vec2) -> F32 {
  half = vec2(tile_right - tile_left, tile_foot) / 2
  corner = (at - vec2(tile_left, 0) - half).abs() - half + vec2(3, 3)
  corner.max(Vec2.zero()).length() + min(max(corner.x, corner.y), 0) - 3
}

fn wall(at: Vec2, light: Light) -> Rgb {
  course = floor(at.y / brick_size.y + 0.3)
  place = at / brick_size + vec2(course * 0.5 + 0.2, 0.3)
  inside = (vec2(0.5, 0.5) - (place.map(fract) - 0.5).abs()) * brick_size
  joint = smoothstep(0.2, 1.6, min(inside.x, inside.y) + noise(at * 0.3) * 0.6 - 0.3)
  pores = smoothstep(0.72, 0.9, noise(at * 0.9)) * noise(at * 0.11)
  tone = 0.72 + noise(place.map(floor) * 17) * 0.3 + noise(at * 0.06) * 0.16 - pores * 0.45
  brick = rgb(0.2, 0.15, 0.11) * (tone * (0.45 + joint * 0.55))

  // The lamp is aimed at the tile, which throws its shadow away from it.
  spot = 1 / (1 + (at - vec2(middle - 30, 70)).length_squared() / 26_000).powi(2)
  shadow = smoothstep(-12, 18, distance_to_tile(at + light.lamp.xy() * 22))
  under_shelf = smoothstep(shelf_bottom + 4, shelf_back, at.y)
  lit = light.on(brick, vec3(0, 0, 1)) * (spot * (0.3 + shadow * 0.7) * (0.35 + under_shelf * 0.65))
  add_coils(lit * (1 - light.heat * 0.6), at, light, spot * shadow)
}

// A heating coil lies in a channel along each course of bricks.
fn add_coils(brick: Rgb, at: Vec2, light: Light, lamplight: F32) -> Rgb {
  from_axis = (fract(at.y / brick_size.y + 0.3) - 0.5) * brick_size.y
  channel = smoothstep(5.2, 4.2, abs(from_axis))
  across = from_axis / 3.2
  turn = abs(fract(at.x / 2.6 + across * 0.3 + noise(at * vec2(0.05, 0.02)) * 1.5) - 0.5)
  wire =
    light.coverage((turn - 0.24) * 2.6) * light.coverage(abs(from_axis) - 3.2 + turn * turn * 6)
  metal = gray(0.07) * (lamplight * (1 - across) + 0.08) * (1 - turn * 2.5)
  flicker = (0.7 + noise(at * 0.04) * 0.6) / (1 + ((at.x - middle) / 190).powi(4))
  spill = light.glow * (flicker * 0.36 / (1 + (from_axis / 4.5).powi(2)))
  (brick * (1 - channel * 0.8) + spill * light.heat).mix(
    metal + light.glow * (flicker * (2.2 - turn * 4)),
    wire,
  )
}

// The shelf is dark, with a coat of white wash on top to catch the drips.
fn shelf(at: Vec2, light: Light) -> Rgb {
  grit = noise(at * vec2(0.9, 2.2)) * 0.12 + noise(at * vec2(0.03, 0.5)) * 0.16
  wash = rgb(0.6, 0.56, 0.5) * (0.75 + grit) * smoothstep(shelf_back - 22, shelf_row + 8, at.y)
  under_tile = smoothstep(118, 96, abs(at.x - middle - 8)) * smoothstep(shelf_row, shelf_back, at.y)
  top = light.on(wash, vec3(0, -0.5, 0.85)) * (1 - under_tile * 0.6)
  edge = light.on(gray(0.045) * (0.7 + noise(at * 1.1) * 0.6), vec3(0, 0, 1))
  falloff = 1 / (1 + ((at.x - middle + 15) / 150).powi(2))
  top.mix(edge, light.coverage(shelf_front - at.y + noise(at * 0.2) * 0.8)) * falloff
}

// Draws the two tapering pegs over what's `behind` them.
pub fn add_pegs(behind: Rgb, at: Vec2, light: Light) -> Rgb {
  from_axis = at.x - if at.x < middle { F32(tile_left + 9) } else { F32(tile_right - 9) }
  radius = 2.5 + (at.y - tile_foot) * 0.16
  across = from_axis / max(radius, 1)
  base = shelf_row - 1 + max(1 - across * across, 0).sqrt() * 2.4
  outside = max(abs(from_axis) - radius, max(tile_foot - 2 - at.y, at.y - base))
  clay = rgb(0.5, 0.42, 0.33) * (0.85 + noise(at * 1.3) * 0.2)
  peg = light.on(clay, normal_of(vec2(-across * 1.4, 0.2)))
    * smoothstep(tile_foot - 8, tile_foot + 14, at.y)
  shadow = smoothstep(12, 4, vec2(from_axis - 3, (at.y - shelf_row + 1) * 3).length())
  (behind * (1 - shadow * 0.5)).mix(peg, light.coverage(outside))
}
