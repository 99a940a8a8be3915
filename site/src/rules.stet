// What a tick in the kiln, or a turn, may do to the glaze. These only compare the cells before it
// with the cells after it, and know nothing of how glaze is moved. The code that moves it claims
// them.
import ./cell { Cell, crystal_recipe }
import ./layout { cell_count, columns, rows }
import ./mixture { Degrees, Limit, Mixture, ingredient_count }

pub spec fn allow_tick(before: [Cell], after: [Cell], temperature: Degrees) -> Bool {
  conserves(before, after)
    and only_mixes(before, after)
    and avoids_thin_air(before, after)
    and spares_the_unmelted(before, after, temperature)
    and comes_from_molten_neighbors(before, after, temperature)
    and crystallizes_only_melts(before, after, temperature)
}

// ## Every ingredient is conserved

pub spec fn conserves(before: [Cell], after: [Cell]) -> Bool {
  every i in 0..ingredient_count { total(after, i) == total(before, i) }
}

// How much of an ingredient there is in all the cells, as glaze or as crystal.
pub spec fn total(cells: [Cell], i: Int) -> Int {
  require 0 <= i < ingredient_count

  cells.sum(cell => cell.holds(i))
}

// ## Melts mingle, and never sort themselves

// How far rounding can take a parcel past a limit, in hundredths of a unit. A cell gives four and
// gets four, which comes to 1/250 of a coat.
pub const parcel_error = 1000
pub const step_error = 8 * parcel_error

// Whether every limit that all the cells were within still holds of them all, but for rounding.
pub spec fn only_mixes(before: [Cell], after: [Cell]) -> Bool {
  after.size == before.size and every limit: Limit {
    if are_within(before, limit) {
      every k, cell in after { excess_after(before[k], cell, limit) <= step_error }
    }
  }
}

pub spec fn are_within(cells: [Cell], limit: Limit) -> Bool {
  cells.all(cell => limit.excess(cell.glaze) <= 0)
}

// A cell's excess, apart from what its crystal has just taken or given back.
pub spec fn excess_after(before: Cell, after: Cell, limit: Limit) -> Int {
  limit.excess(after.glaze) + (after.crystal - before.crystal) * limit.excess(crystal_recipe)
}

// ## Glaze stays out of thin air
// A new tile is bare, and one that's taken down is bare off the tile, the drips and the shelf.
// Nothing that's done to either adds to a cell there.

pub spec fn is_bare(cells: [Cell]) -> Bool {
  every cell in cells {
    every i in 0..ingredient_count { cell.holds(i) == 0 }
  }
}

pub spec fn is_bare_in_thin_air(cells: [Cell]) -> Bool {
  cells.size == cell_count and every k in 0..cell_count {
    if layout.is_thin_air(k) {
      every i in 0..ingredient_count { cells[k].holds(i) == 0 }
    }
  }
}

pub spec fn avoids_thin_air(before: [Cell], after: [Cell]) -> Bool {
  before.size == after.size == cell_count and every k in 0..cell_count {
    if layout.is_thin_air(k) {
      every i in 0..ingredient_count { after[k].holds(i) == before[k].holds(i) }
    }
  }
}

// ## An unmelted cell passes nothing along

// Whether each cell that's too cool to melt still has all of its glaze.
pub spec fn spares_the_unmelted(before: [Cell], after: [Cell], temperature: Degrees) -> Bool {
  after.size == before.size and every k, cell in before {
    if temperature < mixture.melting_point(cell.glaze) {
      every i in 0..ingredient_count { after[k].glaze[i] >= cell.glaze[i] }
    }
  }
}

// Whether no cell has gained more of an ingredient than a quarter of what its four neighbors had,
// counting just those that were molten. So glaze never jumps, and never comes from an unmelted
// cell.
pub spec fn comes_from_molten_neighbors(
  before: [Cell],
  after: [Cell],
  temperature: Degrees,
) -> Bool {
  before.size == after.size == cell_count and every k in 0..cell_count {
    every i in 0..ingredient_count {
      4 * (after[k].holds(i) - before[k].holds(i)) <= melt_around(before, k, i, temperature)
    }
  }
}

pub spec fn melt_around(cells: [Cell], k: layout.Index, i: Int, temperature: Degrees) -> Int {
  require cells.size == cell_count, 0 <= i < ingredient_count

  (x, y) = (k % columns, k / columns)
  (if x > 0 { melt_in(cells[k - 1], i, temperature) } else { 0 })
    + (if x < columns - 1 { melt_in(cells[k + 1], i, temperature) } else { 0 })
    + (if y > 0 { melt_in(cells[k - columns], i, temperature) } else { 0 })
    + (if y < rows - 1 { melt_in(cells[k + columns], i, temperature) } else { 0 })
}

spec fn melt_in(cell: Cell, i: Int, temperature: Degrees) -> Int {
  require 0 <= i < ingredient_count

  if temperature >= mixture.melting_point(cell.glaze) { cell.glaze[i] } else { 0 }
}

// ## Crystals change only in a melt

// Whether each cell whose crystal grew or dissolved was molten, both when the tick began and with
// the mixture that it had once it had traded with its neighbors.
pub spec fn crystallizes_only_melts(before: [Cell], after: [Cell], temperature: Degrees) -> Bool {
  after.size == before.size and every k, cell in before {
    after[k].crystal == cell.crystal or stayed_molten(cell, after[k], temperature)
  }
}

pub spec fn stayed_molten(before: Cell, after: Cell, temperature: Degrees) -> Bool {
  temperature >= mixture.melting_point(before.glaze) and any traded: Mixture {
    temperature >= mixture.melting_point(traded) and every i in 0..ingredient_count {
      traded[i] + before.crystal * crystal_recipe[i] == after.holds(i)
    }
  }
}

// ## Snapped threads land on the shelf

// Whether the tile's face is as it was, and no glaze or crystal has gone anywhere but from a thread
// to the shelf's sag.
pub spec fn only_falls(before: [Cell], after: [Cell]) -> Bool {
  before.size == after.size == cell_count
    and conserves(before, after)
    and every k in 0..cell_count {
      if layout.is_inside_rim(k) {
        has_all_of(after[k], before[k])
      } else if layout.zone_of(k % columns, k / columns) == :drip {
        has_all_of(before[k], after[k])
      } else {
        identical(after[k], before[k])
      }
    }
}

pub spec fn has_all_of(cell: Cell, other: Cell) -> Bool {
  cell.crystal >= other.crystal
    and every i in 0..ingredient_count { cell.glaze[i] >= other.glaze[i] }
}

pub spec fn has_threads(cells: [Cell]) -> Bool {
  cells.size == cell_count
    and any k in layout.gap_start..layout.shelf_start { not cells[k].is_bare() }
}

pub spec fn fills_the_shelf(cells: [Cell]) -> Bool {
  cells.size == cell_count and every k in 0..cell_count {
    if layout.is_inside_rim(k) { cells[k].is_nearly_full() }
  }
}
