// Draws crystals, as pale discs of fine needles.
import shading { Rgb, Vec2, abs, floor, mix, noise, rgb, saturate, smoothstep }
import ./crystals { Bloom }
import ./light { Light }
import ./maps { Sample }
import ./optics { transmit }
import ./tile { Tile }

// The crystal at a point, blended from the four cells around it. `solid` is how much of the glaze
// there has turned to crystal.
data Found { center: Vec2, lead: F32, formed_at: F32, solid: F32 }

pub fn add_crystals(glass: Rgb, glaze: Sample, at: Vec2, tile: Tile, light: Light) -> Rgb {
  found = find(tile, at)
  if found.solid == 0 { return glass }

  offset = at - found.center
  (outward, distance) = (offset.normalize_or_zero(), offset.length())
  seed = found.center * 3.7
  fans = noise(outward * 3.5 + seed)
  needles = noise(outward * (11 + distance * 0.05) + seed) * 0.5
    + noise(outward * (30 + distance * 0.12) - seed) * 0.5
  inside = found.lead - fans * 0.5 - needles * 0.7 + 0.3

  // Needles that lie across the lamp's light catch it, which gives each disc a bow tie of sheen.
  sheen = abs(outward.cross(light.lamp.xy().normalize_or_zero())).powi(3)
  coolness = smoothstep(1100, 1025, found.formed_at)
  rim = smoothstep(1.6, 0.2, inside)
  density = 0.2
    + needles * 0.5
    + fans * 0.14
    + coolness * 0.3
    + rim * 0.3
    + smoothstep(2, 0, distance) * 0.4
  stain = glaze.tint / max(glaze.depth, 0.1) * mix(0.3, 0.07, saturate(coolness * 0.7 + rim * 0.5))
  pale = rgb(0.92, 0.9, 0.82) * transmit(stain) * (0.72 + sheen * needles * 0.8 + rim * 0.15)
  glass.mix(
    pale,
    saturate(density) * glaze.fused * light.coverage(-inside) * smoothstep(0, 0.02, found.solid),
  )
}

fn find(tile: Tile, at: Vec2) -> Found {
  corner = (at - 0.5).map(floor)
  t = at - 0.5 - corner
  (x, y) = (corner.x.to_int_clamped(-1, 999), corner.y.to_int_clamped(-1, 999))
  weights = [(1 - t.x) * (1 - t.y), t.x * (1 - t.y), (1 - t.x) * t.y, t.x * t.y]
  var blooms = [Bloom {}; 4], solid: F32 = 0
  for i in 0..4 {
    blooms[i] = tile.blooms.at(x + i % 2, y + i / 2)
    solid = max(solid, tile.films.at(x + i % 2, y + i / 2).solid)
  }

  // Where two crystals meet, the point goes to the one whose cells weigh more.
  var found = Found { center: at, lead: 0, formed_at: 0, solid }, most: F32 = 0, known: F32 = 0.0001
  for i in 0..4 {
    found.lead += blooms[i].lead(at) * weights[i]
    if blooms[i].radius == 0 { continue }
    found.formed_at += blooms[i].formed_at * weights[i]
    known += weights[i]
    var votes: F32 = 0
    for j in 0..4 {
      if blooms[j].center == blooms[i].center { votes += weights[j] }
    }

    if votes > most { (most, found.center) = (votes, blooms[i].center) }
  }

  Found { ..found, formed_at: found.formed_at / known }
}
