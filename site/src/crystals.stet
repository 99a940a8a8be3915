// Where crystals start and how they spread. This only asks for them. The ledger makes them, out of
// the zinc and silica that the glaze has.
import graphics { Grid }
import shading { Vec2, smoothstep }
import ./cell { Cell }
import ./film { Film }
import ./layout { center_of }
import ./mixture { Degrees }

// Crystals grow between these temperatures, and dissolve above them.
pub const coolest = 970
pub const warmest = 1140

// They change slowly, so they're only moved on once in this many ticks.
pub const ticks_per_turn = 4

// How many cells a crystal's edge moves in a turn, and the chance that a cell starts one, at best.
const best_speed: F32 = 0.031
const best_chance: F32 = 0.0000042

// What a cell knows of the crystal that covers it, or that's about to. Crystals are discs, and each
// cell keeps its own `radius`, so one spreads unevenly where the mixture is uneven. `formed_at` is
// the temperature at which its edge passed.
pub data Bloom { center: Vec2 = Vec2.zero(), radius: F32 = 0, formed_at: F32 = 0 }

// How far the crystal's edge is past this point.
pub fn Bloom.lead(self, at: Vec2) -> F32 {
  if @radius == 0 { -2 } else { @radius - (at - @center).length() }
}

// The same bloom on a tile that has had half a turn.
pub fn Bloom.turned(self) -> Bloom {
  if @radius == 0 { self } else { Bloom { ..self, center: layout.opposite(@center) } }
}

pub fn can_grow(cell: Cell, temperature: Degrees) -> Bool {
  coolest <= temperature <= warmest and cell.is_molten(temperature)
}

// How well crystals grow here, from 0 to 1. They need a well-melted glass that's rich in zinc.
pub fn vigor(cell: Cell, film: Film, temperature: Degrees) -> F32 {
  zinc = F32(mixture.amount(cell.glaze, :zinc)) / F32(max(mixture.bulk(cell.glaze), 1))
  heat = F32(temperature)
  smoothstep(coolest, coolest + 70, heat) * smoothstep(warmest, warmest - 30, heat)
    * smoothstep(0.06, 0.2, zinc) * smoothstep(0, 0.5, film.fluidity)
    * smoothstep(0.8, 1, film.fused) * smoothstep(0.25, 0.5, film.depth)
}

// A molten cell's bloom after one more turn. `luck` is a random number from 0 to 1.
pub fn spread(
  blooms: Grid<Bloom>,
  x: Int,
  y: Int,
  vigor: F32,
  temperature: Degrees,
  luck: F32,
) -> Bloom {
  at = center_of(x, y)
  var bloom = blooms.at(x, y)
  if bloom.lead(at) < 0 {
    bloom = Bloom { ..nearest_arrival(blooms, x, y), formed_at: F32(temperature) }
  }

  if bloom.radius == 0 and luck >= best_chance * vigor { return Bloom {} }
  if bloom.radius == 0 { bloom.center = at }
  if bloom.lead(at) < 2 { bloom.radius += best_speed * vigor }
  bloom
}

// Of the crystals that have covered a neighbor, the one that's closest to covering this cell.
fn nearest_arrival(blooms: Grid<Bloom>, x: Int, y: Int) -> Bloom {
  at = center_of(x, y)
  var nearest = blooms.at(x, y)
  for dy in -1..=1 {
    for dx in -1..=1 {
      other = blooms.at(x + dx, y + dy)
      if other.lead(center_of(x + dx, y + dy)) >= 0 and other.lead(at) > nearest.lead(at) {
        nearest = other
      }
    }
  }

  nearest
}

// How many units of crystal to ask for in one turn. A covered cell gives up about half of its zinc.
pub fn growth(cell: Cell, is_covered: Bool, temperature: Degrees) -> i32 {
  if temperature > warmest { return -(cell.crystal / 16 + 8) }
  if not (is_covered and can_grow(cell, temperature)) { return 0 }
  max(mixture.amount(cell.glaze, :zinc) / 2 - cell.crystal, 0) / 48
}
