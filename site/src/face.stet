// Shades the face of the tile: bare clay, powder and glass.
import shading { Rgb, Vec2, exp, floor, mix, noise, random, rgb, saturate, smoothstep, vec2 }
import ./frost
import ./layout
import ./light { Light, normal_of }
import ./maps { Maps, Sample }
import ./optics { transmit }
import ./room
import ./tile { Tile }

pub fn color_at(at: Vec2, tile: Tile, maps: Maps, light: Light) -> Rgb {
  // The rows below the foot are for drips, and mustn't be blended in.
  glaze = maps.at(vec2(at.x, min(at.y, layout.tile_foot - 2)))
  grit = noise(at * 1.7)
  cover = smoothstep(0.08, mix(0.5, 0.2, glaze.fused), glaze.depth + (grit - 0.5) * 0.06)
  glass =
    frost.add_crystals(body_color(glaze, at) * crazing(glaze, at, light), glaze, at, tile, light)
  color = clay_color(glaze, grit).mix(glass, cover) * (1 - tile.relief().hollow(at) * 0.22)

  // Powder is rough and dull. Glass is smooth, and less of its light comes from its surface.
  shine = cover * glaze.fused.powi(2)
  roughness = (vec2(grit, noise(at * 1.9 + 9)) - 0.5) * (0.22 * (1 - shine))
  slope = glaze.slope * 0.8 + tile.relief().slope(at) * 1.15 + edge_slope(at) + roughness
  light.on(color, normal_of(slope * (1 - shine * 0.4)))
    + light.reflection(normal_of(slope + ripples(at)), at) * shine
    + light.radiance(glaze.depth) * shine
}

// Vapor from a melt toasts the clay just beyond its edge.
fn clay_color(glaze: Sample, grit: F32) -> Rgb {
  toast = smoothstep(0, 0.1, glaze.depth) * glaze.fused
  rgb(0.52, 0.36, 0.23).mix(rgb(0.36, 0.14, 0.05), toast) * (0.93 + grit * 0.12)
}

// The color of the glaze itself, without its shine.
pub fn body_color(glaze: Sample, at: Vec2) -> Rgb {
  // Where the glaze has run, its veil is combed into threads that are finer than the cells.
  combed = smoothstep(2, 16, glaze.travel)
  threads = fur(at, glaze.depth)
  haze = glaze.haze * mix(1, smoothstep(0.3, 0.85, threads) * 2.4 + 0.1, combed)

  // Deep glass would look black if it darkened as fast as a real one does.
  mottle = mix(0.86 + noise(at * 0.8) * 0.14 + noise(at * 0.17) * 0.14, 1.3 - threads * 0.6, combed)
  glass = rgb(0.8, 0.76, 0.68) * transmit(glaze.tint * (mottle * 3.2 / (2.6 + glaze.depth)))
  glass.mix(glaze.veil, 1 - exp(-haze))
}

// Glass shrinks more than clay, so a net of fine cracks opens in it as the kiln grows cold.
fn crazing(glaze: Sample, at: Vec2, light: Light) -> F32 {
  if light.heat > 0.02 or glaze.fused == 0 { return 1 }
  place = at / 9 + ripples(at) * 2
  var nearest: F32 = 9, second: F32 = 9
  for i in 0..9 {
    square = place.map(floor) + vec2(F32(i % 3 - 1), F32(i / 3 - 1))
    seed = (square.x + square.y * 64).to_int_clamped(-999, 9999) * 2
    distance = (square + vec2(random(seed), random(seed + 1)) - place).length()
    (nearest, second) = (min(nearest, distance), min(second, max(nearest, distance)))
  }

  1 - smoothstep(0.05, 0, second - nearest) * glaze.fused * smoothstep(0.02, 0, light.heat) * 0.3
}

// The threads bend where the depth changes, so they seem to follow each run.
fn fur(at: Vec2, depth: F32) -> F32 {
  lane = at.x + depth * 0.9 + noise(at * vec2(0.08, 0.05)) * 2.5
  saturate(
    noise(vec2(lane * 0.7, at.y * 0.045)) * 0.55 + noise(vec2(lane * 2.1, at.y * 0.11)) * 0.45
  )
}

// No glaze is quite flat, so a reflection wavers.
fn ripples(at: Vec2) -> Vec2 { vec2(noise(at * 0.16), noise(at * 0.16 + 40)) * 0.06 - 0.03 }

// The tile's edges are rounded off.
fn edge_slope(at: Vec2) -> Vec2 {
  distance = room.distance_to_tile(at)
  outward = vec2(room.distance_to_tile(at + vec2(0.5, 0)), room.distance_to_tile(at + vec2(0, 0.5)))
    - distance
  outward * (smoothstep(-4, 1, distance).powi(2) * -3)
}
