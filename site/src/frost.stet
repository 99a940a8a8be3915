// Draws crystals, as pale discs of fine needles.
import shading { Rgb, Vec2, abs, floor, mix, noise, rgb, saturate, smoothstep }
import ./crystals { Bloom }
import ./layout { center_of }
import ./light { Light }
import ./maps { Sample }
import ./optics { transmit }
import ./tile { Tile }

// The crystal at a point, blended from the four cells around it. `solid` is how much of the glaze
// there has turned to crystal.
data Found { center: Vec2 = Vec2.zero(), lead: F32 = 0, formed_at: F32 = 0, solid: F32 = 0 }

pub fn add_crystals(glass: Rgb, glaze: Sample, at: Vec2, tile: Tile, light: Light) -> Rgb {
  found = find(tile, at)
  if found.solid == 0 { return glass }

  offset = at - found.center
  (outward, distance) = (offset.normalize_or_zero(), offset.length())
  seed = found.center * 3.7
  fans = noise(outward * 3.5 + seed)
  needles = noise(outward * (11 + distance * 0.05) + seed) * 0.5
    + noise(outward * (30 + distance * 0.12) - seed) * 0.5
  inside = found.lead - fans * 0.5 - needles * 0.7 + 0.3

  // Needles that lie across the lamp's light catch it, which gives each disc a bow tie of sheen.
  sheen = abs(outward.cross(light.lamp.xy().normalize_or_zero())).powi(4) * needles

  // Needles that grew in a cooler kiln are finer and paler, and so are the last to grow.
  pallor = smoothstep(1100, 1020, found.formed_at) * 0.55
    + smoothstep(1.3, 0.2, inside) * 0.4
    + smoothstep(2, 0, distance) * 0.6
  stain = glaze.tint / max(glaze.depth, 0.1) * mix(0.25, 0.06, saturate(pallor + sheen * 0.6))
  color = rgb(0.86, 0.84, 0.76) * transmit(stain) * (0.72 + sheen * 0.9 + fans * 0.2)
  density = saturate(0.18 + smoothstep(0.2, 0.75, needles) * 0.42 + fans * 0.2 + pallor * 0.6)

  // The disc lies a little below the surface, and has a thin shadow around it.
  presence = glaze.fused * smoothstep(0.01, 0.1, found.solid)
  shaded = glass * (1 - smoothstep(-0.8, 0, inside) * presence * 0.3)
  shaded.mix(color, density * presence * light.coverage(-inside))
}

fn find(tile: Tile, at: Vec2) -> Found {
  corner = (at - 0.5).map(floor)
  t = at - 0.5 - corner
  (left, top) = (corner.x.to_int_clamped(-1, 999), corner.y.to_int_clamped(-1, 999))
  weights = [(1 - t.x) * (1 - t.y), t.x * (1 - t.y), (1 - t.x) * t.y, t.x * t.y]
  var blooms = [Bloom {}; 4], found = Found {}, covered: F32 = 0.0001
  for i in 0..4 {
    (x, y) = (left + i % 2, top + i / 2)
    blooms[i] = tile.blooms.at(x, y)
    found.lead += blooms[i].lead(at) * weights[i]
    if blooms[i].lead(center_of(x, y)) < 0 { continue }
    found.formed_at += blooms[i].formed_at * weights[i]
    found.solid += tile.films.at(x, y).solid * weights[i]
    covered += weights[i]
  }

  Found {
    center: likeliest_center(blooms, weights),
    lead: found.lead,
    formed_at: found.formed_at / covered,
    solid: found.solid / covered,
  }
}

// Where two crystals meet, a point goes to the one whose cells weigh more.
fn likeliest_center(blooms: [Bloom; 4], weights: [F32; 4]) -> Vec2 {
  var center = Vec2.zero(), most: F32 = 0
  for i in 0..4 {
    var votes: F32 = 0
    for j in 0..4 {
      if blooms[j].radius > 0 and blooms[j].center == blooms[i].center { votes += weights[j] }
    }

    if votes > most { (most, center) = (votes, blooms[i].center) }
  }

  center
}
