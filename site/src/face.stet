// Shades the face of the tile: bare clay, powder and glass.
import shading { Rgb, Vec2, exp, mix, noise, rgb, saturate, smoothstep, vec2 }
import ./frost
import ./layout
import ./light { Light, normal_of }
import ./maps { Maps, Sample }
import ./optics { transmit }
import ./room
import ./tile { Tile }

pub fn color_at(at: Vec2, tile: Tile, maps: Maps, light: Light) -> Rgb {
  glaze = maps.at(vec2(at.x, min(at.y, layout.tile_foot - 2)))
  grit = noise(at * 1.7)
  clay = rgb(0.56, 0.39, 0.25) * (0.93 + grit * 0.12)
  cover = smoothstep(0.08, mix(0.5, 0.2, glaze.fused), glaze.depth + (grit - 0.5) * 0.06)

  // Vapor from a melt toasts the clay just beyond its edge.
  toasted =
    clay * rgb(1, 1, 1).mix(rgb(0.8, 0.5, 0.3), smoothstep(0, 0.1, glaze.depth) * glaze.fused)
  color = toasted.mix(frost.add_crystals(body_color(glaze, at), glaze, at, tile, light), cover)

  slope = glaze.slope * 0.8 + tile.carving.slope(at) * 1.15 + edge_slope(at) + ripples(at) * 0.035
  normal = normal_of(slope)
  shine = cover * glaze.fused.powi(2)
  light.on(color, normal_of(slope * (1 - shine * 0.5))) + light.reflection(normal, at) * shine
}

// The color of the glaze itself, without its shine.
pub fn body_color(glaze: Sample, at: Vec2) -> Rgb {
  // Where the glaze has run, its veil is combed into threads that are finer than the cells.
  combed = smoothstep(2, 16, glaze.travel)
  threads = fur(at, glaze.depth)
  haze = glaze.haze * mix(1, smoothstep(0.3, 0.8, threads) * 2.4 + 0.12, combed)

  // Deep glass would look black if it darkened as fast as a real one does, and thin glass washy.
  darkness = mix(1, 1.25 - threads * 0.5, combed) * 1.9 / (0.8 + glaze.depth)
  glass = rgb(0.82, 0.78, 0.7) * transmit(glaze.tint * darkness)
  glass.mix(glaze.veil, 1 - exp(-haze))
}

// The threads bend where the depth changes, so they seem to follow each run.
fn fur(at: Vec2, depth: F32) -> F32 {
  lane = at.x + depth * 0.9 + noise(at * vec2(0.08, 0.05)) * 2.5
  saturate(
    noise(vec2(lane * 0.7, at.y * 0.045)) * 0.55 + noise(vec2(lane * 2.1, at.y * 0.11)) * 0.45
  )
}

// No glaze is quite flat, so a reflection wavers.
fn ripples(at: Vec2) -> Vec2 { vec2(noise(at * 0.16), noise(at * 0.16 + 40)) * 2 - 1 }

// The tile's edges are rounded off.
fn edge_slope(at: Vec2) -> Vec2 {
  distance = room.distance_to_tile(at)
  outward = vec2(room.distance_to_tile(at + vec2(0.5, 0)), room.distance_to_tile(at + vec2(0, 0.5)))
    - distance
  outward * (smoothstep(-4, 1, distance).powi(2) * -3)
}
