// The glaze in every cell of the tile and the shelf. Other modules say how they'd like it to flow,
// in floats if they please, but only this one moves it in the kiln. So its rules hold whatever they
// ask for.
import gpu
import ./cell { Cell, crystal_recipe, is_share_of, parcel, whole }
import ./layout { Index, cell_count, columns, is_thin_air, rows }
import ./mixture { Degrees, Limit, Mixture, ingredient_count }
import ./rules { are_within, excess_after, only_mixes, parcel_error, step_error, total }

// What one cell is asked to do in one step: give a share of its glaze to each side, and then grow
// this much crystal.
pub data Plan {
  left: i32 = 0,
  right: i32 = 0,
  up: i32 = 0,
  down: i32 = 0,
  rounding: i32 = 0,
  growth: i32 = 0,
}

// Each step works out the new cells from the old, so the two buffers take turns.
pub type Ledger { pub readonly cells: gpu.Buffer<Cell>, spare: gpu.Buffer<Cell> }
  where cells.size == cell_count and spare.size == cell_count

pub fn Ledger.new() -> Ledger {
  claim rules.is_bare(result.cells.items())

  bare = gpu.Buffer.filled_by(cell_count, _ => Cell(mixture.nothing))
  Ledger { cells: bare, spare: bare }
}

// Starts again from the cells that another ledger had.
pub fn Ledger.of(cells: [Cell]) -> Ledger {
  require cells.size == cell_count
  claim identical(result.cells.items(), cells)

  laid = gpu.Buffer.of(cells)
  Ledger { cells: laid, spare: laid }
}

// Brushes one coat on each cell.
pub fn Ledger.add(edit self, coats: gpu.Buffer<Mixture>) {
  require coats.size == cell_count
  claim every k, cell in (old @cells).items() {
    identical(@cells.items()[k], if is_thin_air(k) { cell } else { cell.coated(coats.items()[k]) })
  }

  @cells.each((k, edit cell) => {
    if not is_thin_air(k) { cell = cell.coated(coats.items()[k]) }
  })
}

// Carries out as much of every cell's plan as the rules allow.
pub fn Ledger.step(edit self, plans: gpu.Buffer<Plan>, temperature: Degrees) {
  require plans.size == cell_count
  claim rules.conserves((old @cells).items(), @cells.items())
  claim only_mixes((old @cells).items(), @cells.items())
  claim rules.avoids_thin_air((old @cells).items(), @cells.items())
  claim rules.spares_the_unmelted((old @cells).items(), @cells.items(), temperature)
  claim rules.comes_from_molten_neighbors((old @cells).items(), @cells.items(), temperature)
  claim rules.crystallizes_only_melts((old @cells).items(), @cells.items(), temperature)
  claim follows(plans.items(), (old @cells).items(), @cells.items(), temperature)

  @spare.each((k, edit next) => {
    next = Step { cells: @cells.items(), plans: plans.items(), temperature }.cell_after(k)
  })

  spec step = Step { cells: @cells.items(), plans: plans.items(), temperature }
  prove every i in 0..ingredient_count { total(@spare.items(), i) == total(@cells.items(), i) } by {
    keeps_total(step, @spare.items(), i)
  }

  proof mixes(step, @spare.items())
  swap(edit @cells, edit @spare)
}

// Whether each cell has traded one parcel each way with each of its neighbors, of the share that
// was planned, and has gained or lost nothing else.
pub spec fn follows(plans: [Plan], before: [Cell], after: [Cell], temperature: Degrees) -> Bool {
  plans.size == before.size == after.size == cell_count and every k in 0..cell_count {
    every i in 0..ingredient_count {
      after[k].holds(i) - before[k].holds(i)
        == Step { cells: before, plans, temperature }.planned_gain(k, i)
    }
  }
}

spec fn Step.planned_gain(self, k: Index, i: Int) -> Int {
  require 0 <= i < ingredient_count

  (x, y, all) = (k % columns, k / columns, @plans)
  (if x > 0 { @trade(k, k - 1, all[k].left, all[k - 1].right, i) } else { 0 })
    + (if x < columns - 1 { @trade(k, k + 1, all[k].right, all[k + 1].left, i) } else { 0 })
    + (if y > 0 { @trade(k, k - columns, all[k].up, all[k - columns].down, i) } else { 0 })
    + (if y < rows - 1 { @trade(k, k + columns, all[k].down, all[k + columns].up, i) } else { 0 })
}

// What a cell gains by giving one share to a neighbor, and getting another back.
spec fn Step.trade(self, k: Index, other: Index, given: i32, gotten: i32, i: Int) -> Int {
  require 0 <= i < ingredient_count

  if is_thin_air(k) or is_thin_air(other) { return 0 }
  rounding = @plans[min(k, other)].rounding
  parcel(@cells[other], @cells[k], gotten, rounding, @temperature)[i]
    - parcel(@cells[k], @cells[other], given, rounding, @temperature)[i]
}

// ## One step

data Step { cells: [Cell], plans: [Plan], temperature: Degrees }
  where cells.size == cell_count and plans.size == cell_count

type Axis = across | down

// The two parcels that cross the edge between a cell and the one to its right or below it.
data Crossing { forward: Mixture = mixture.nothing, back: Mixture = mixture.nothing }

fn Axis.stride(self) -> Int {
  if self == :across { 1 } else { columns }
}

// Whether glaze can cross the edge after a cell. The end of one row doesn't touch the next row.
fn is_open(first: Int, axis: Axis) -> Bool {
  if first < 0 or first >= cell_count - axis.stride() { return false }
  if axis == :across and first % columns == columns - 1 { return false }
  not is_thin_air(first) and not is_thin_air(first + axis.stride())
}

// The cells on both sides of an edge call this, so what one gives is just what the other gets.
fn Step.crossing(self, first: Int, axis: Axis) -> Crossing {
  if not is_open(first, axis) { return Crossing {} }
  second = first + axis.stride()
  (forward, back) = match axis {
    :across => (@plans[first].right, @plans[second].left)
    :down => (@plans[first].down, @plans[second].up)
  }

  rounding = @plans[first].rounding
  Crossing {
    forward: parcel(@cells[first], @cells[second], forward, rounding, @temperature),
    back: parcel(@cells[second], @cells[first], back, rounding, @temperature),
  }
}

fn Step.cell_after(self, k: Index) -> Cell {
  claim if is_thin_air(k) {
    every i in 0..ingredient_count { result.holds(i) == @cells[k].holds(i) }
  }

  claim every i in 0..ingredient_count {
    result.holds(i) == @cells[k].holds(i) + @gain(k, :across, i) + @gain(k, :down, i)
  }

  claim if not @cells[k].is_molten(@temperature) {
    every i in 0..ingredient_count { result.glaze[i] >= @cells[k].glaze[i] }
  }

  claim result.crystal == @cells[k].crystal or rules.stayed_molten(@cells[k], result, @temperature)

  (left, right) = (@crossing(k - 1, :across), @crossing(k, :across))
  (above, below) = (@crossing(k - columns, :down), @crossing(k, :down))
  var glaze = @cells[k].glaze
  for i in 0..ingredient_count {
    given = left.back[i] + right.forward[i] + above.back[i] + below.forward[i]
    received = left.forward[i] + right.back[i] + above.forward[i] + below.back[i]
    glaze[i] = @cells[k].glaze[i] - given + received
  }

  growth = if @cells[k].is_molten(@temperature) { @plans[k].growth } else { 0 }
  Cell(glaze, crystal: @cells[k].crystal).crystallized(growth, @temperature)
}

// ## Why a step conserves every ingredient
// A cell gains what crosses the edge before it, and loses what crosses the edge after it. So in a
// sum over all the cells, every edge is counted once each way.

spec fn Crossing.net(self, i: Int) -> Int {
  require 0 <= i < ingredient_count

  @forward[i] - @back[i]
}

spec fn Step.flow(self, first: Int, axis: Axis, i: Int) -> Int {
  require 0 <= i < ingredient_count

  @crossing(first, axis).net(i)
}

spec fn Step.gain(self, k: Size, axis: Axis, i: Int) -> Int {
  require 0 <= i < ingredient_count

  @flow(k - axis.stride(), axis, i) - @flow(k, axis, i)
}

// All that flows on from the first `count` cells.
spec fn Step.outflow(self, count: Int, axis: Axis, i: Int) -> Int {
  require 0 <= i < ingredient_count
  decreases count

  if count <= 0 { 0 } else { @outflow(count - 1, axis, i) + @flow(count - 1, axis, i) }
}

proof fn nothing_leaves_the_end(step: Step, count: Int, axis: Axis, i: Int) {
  require 0 <= i < ingredient_count, count >= step.cells.size - axis.stride()
  claim step.outflow(count, axis, i) == step.outflow(step.cells.size - axis.stride(), axis, i)
  decreases count - step.cells.size + axis.stride()

  if count > step.cells.size - axis.stride() { nothing_leaves_the_end(step, count - 1, axis, i) }
}

proof fn keeps_total(step: Step, after: [Cell], i: Int) {
  require 0 <= i < ingredient_count, after.size == step.cells.size
  require every k in 0..after.size { identical(after[k], step.cell_after(k)) }

  claim total(after, i) == total(step.cells, i)

  prove every k, cell in after {
    cell.holds(i) == step.cells[k].holds(i) + step.gain(k, :across, i) + step.gain(k, :down, i)
  }

  prove every n in 0..=after.size {
    total(after[..n], i)
      == total(step.cells[..n], i)
        + step.outflow(n - 1, :across, i)
        - step.outflow(n, :across, i)
        + step.outflow(n - columns, :down, i)
        - step.outflow(n, :down, i)
  }

  nothing_leaves_the_end(step, after.size, :across, i)
  nothing_leaves_the_end(step, after.size, :down, i)
}

// ## Why a step only mixes
// A share of a mixture that's within a limit is within it too. So is what's left when four shares
// of a quarter or less have gone. A cell ends with what's left of its own, and the shares it gets.

// Whether `part` is within the limit, and takes at most a quarter of the glaze's margin with it.
spec fn is_fair(part: Mixture, glaze: Mixture, limit: Limit) -> Bool {
  limit.excess(glaze) - 4 * parcel_error <= 4 * limit.excess(part) <= 4 * parcel_error
}

proof fn share_is_fair(part: Mixture, glaze: Mixture, share: Int, limit: Limit) {
  require is_share_of(part, glaze, share), 0 <= share <= whole / 4, limit.excess(glaze) <= 0
  claim is_fair(part, glaze, limit)

  // These are the roundings of the limit's own ingredient, and of the other ten.
  i = Int(limit.ingredient)
  own = Int(part[i]) * whole - Int(glaze[i]) * share
  others = part.sum() * whole - glaze.sum() * share - own
  prove -whole <= own <= whole
  prove -10 * whole <= others <= 10 * whole
  error = own * (100 - limit.percent) - others * limit.percent
  prove -parcel_error * whole <= error <= parcel_error * whole

  // Those roundings are all that separates the part's excess from its share of the glaze's.
  prove limit.excess(part) * whole - limit.excess(glaze) * share
    == if limit.is_upper { error } else { -error }
}

proof fn crossing_is_fair(step: Step, first: Int, axis: Axis, limit: Limit) {
  require are_within(step.cells, limit)

  spec crossing = step.crossing(first, axis)
  spec second = first + axis.stride()
  claim if is_open(first, axis) {
    is_fair(crossing.forward, step.cells[first].glaze, limit)
      and is_fair(crossing.back, step.cells[second].glaze, limit)
  } else {
    limit.excess(crossing.forward) == 0 and limit.excess(crossing.back) == 0
  }

  if is_open(first, axis) {
    any_share_is_fair(crossing.forward, step.cells[first].glaze, limit)

    // And the same in the other direction.
    any_share_is_fair(crossing.back, step.cells[second].glaze, limit)
  }
}

proof fn any_share_is_fair(part: Mixture, glaze: Mixture, limit: Limit) {
  require limit.excess(glaze) <= 0, any share in 0..=whole / 4 { is_share_of(part, glaze, share) }
  claim is_fair(part, glaze, limit)

  prove every share in 0..=whole / 4 {
    if is_share_of(part, glaze, share) { is_fair(part, glaze, limit) }
  } by {
    share_is_fair(part, glaze, share, limit)
  }
}

spec fn Crossing.bulk(self) -> Int { @forward.sum() - @back.sum() }

spec fn Crossing.excess(self, limit: Limit) -> Int { limit.excess(@forward) - limit.excess(@back) }

proof fn excess_adds_up(
  before: Cell,
  after: Cell,
  left: Crossing,
  right: Crossing,
  above: Crossing,
  below: Crossing,
  limit: Limit,
) {
  require every i in 0..ingredient_count {
    after.holds(i) == before.holds(i) + left.net(i) - right.net(i) + above.net(i) - below.net(i)
  }

  claim excess_after(before, after, limit)
    == limit.excess(before.glaze)
      + left.excess(limit)
      - right.excess(limit)
      + above.excess(limit)
      - below.excess(limit)

  i = Int(limit.ingredient)
  prove after.holds(i) == before.holds(i) + left.net(i) - right.net(i) + above.net(i) - below.net(i)
  prove after.glaze.sum() + (after.crystal - before.crystal) * crystal_recipe.sum()
    == before.glaze.sum() + left.bulk() - right.bulk() + above.bulk() - below.bulk()
}

proof fn cell_stays_within(step: Step, k: Index, limit: Limit) {
  require are_within(step.cells, limit)
  claim excess_after(step.cells[k], step.cell_after(k), limit) <= step_error

  excess_adds_up(
    step.cells[k],
    step.cell_after(k),
    step.crossing(k - 1, :across),
    step.crossing(k, :across),
    step.crossing(k - columns, :down),
    step.crossing(k, :down),
    limit,
  )

  crossing_is_fair(step, k - 1, :across, limit)
  crossing_is_fair(step, k, :across, limit)
  crossing_is_fair(step, k - columns, :down, limit)
  crossing_is_fair(step, k, :down, limit)
}

proof fn mixes(step: Step, after: [Cell]) {
  require after.size == step.cells.size
  require every k in 0..after.size { identical(after[k], step.cell_after(k)) }
  claim only_mixes(step.cells, after)

  prove every limit: Limit {
    every k, cell in after {
      if are_within(step.cells, limit) { excess_after(step.cells[k], cell, limit) <= step_error }
    }
  } by {
    cell_stays_within(step, k, limit)
  }
}
