// The patterns that can be cut into a tile, for glaze to pool in.
import shading { Vec2, abs, floor, fract, sin, smoothstep, vec2 }
import ./layout

pub table Carving | label: Str {
  plain           | "Plain"
  ribs            | "Ribs"
  scales          | "Scales"
  ripples         | "Ripples"
  lattice         | "Lattice"
}

// The deepest cut, in coats.
pub const deepest: F32 = 1.3

// How far the clay is cut away at this point of a tile that's the right way up, from 0 to 1.
pub fn Carving.hollow(self, at: Vec2) -> F32 {
  from_middle = at - vec2(layout.columns, layout.tile_foot) / 2
  to_groove = match self {
    :plain => 99
    :ribs => to_nearest(at.y + sin(at.x * 0.05 + at.y * 0.02) * 5, 21)
    :scales => to_scale_edge(from_middle)
    :ripples => to_nearest(from_middle.length() + 9, 18)
    :lattice => min(
      to_nearest(from_middle.dot(vec2(0.83, 0.56)), 34),
      to_nearest(from_middle.dot(vec2(0.83, -0.56)), 34),
    )
  }

  // The cuts fade out before the foot, so that they don't dam the drips.
  smoothstep(4.2, 0, to_groove) * smoothstep(layout.tile_foot - 3, layout.tile_foot - 12, at.y)
}

// A carving as it now stands.
pub data Relief { carving: Carving, is_upside_down: Bool = false }

pub fn Relief.hollow(self, at: Vec2) -> F32 {
  @carving.hollow(if @is_upside_down { layout.opposite(at) } else { at })
}

// How fast the clay rises toward the viewer, to the right and downward.
pub fn Relief.slope(self, at: Vec2) -> Vec2 {
  beside = vec2(@hollow(at + vec2(0.25, 0)), @hollow(at + vec2(0, 0.25)))
  (beside - @hollow(at)) * (deepest * -4)
}

// The distance to the nearest multiple of `spacing`.
fn to_nearest(place: F32, spacing: F32) -> F32 { abs(fract(place / spacing + 0.5) - 0.5) * spacing }

// Each row of scales is a row of half circles, which hang from the gaps in the row above.
fn to_scale_edge(at: Vec2) -> F32 {
  radius: F32 = 21
  row = floor(at.y / radius)
  var nearest: F32 = 99
  for offset in -1..=1 {
    top = (row + F32(offset)) * radius
    from_center = vec2(to_nearest(at.x + top, radius * 2), at.y - top)
    to_arc = if from_center.y > 0 {
      abs(from_center.length() - radius)
    } else {
      (from_center - vec2(radius, 0)).length()
    }

    nearest = min(nearest, to_arc)
  }

  nearest
}
