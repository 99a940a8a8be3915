// One cell's glaze, and the few ways in which that can change.
import bytes { Bytes }
import ./mixture { Amount, Degrees, Ingredient, Mixture, capacity, ingredient_count }

// One unit of crystal is two of zinc and one of silica.
pub const crystal_recipe: Mixture = [1, 0, 0, 0, 2, 0, 0, 0, 0, 0, 0]

// Each of a cell's neighbors asks for its melting point at every step, so it's kept here.
pub type Cell {
  pub readonly glaze: Mixture,
  pub readonly crystal: Amount,
  pub readonly melts_at: Degrees,
} where melts_at == mixture.melting_point(glaze)

pub Cell is Bytes

pub fn Cell.new(glaze: Mixture, crystal: Amount = 0) -> Cell {
  Cell { glaze, crystal, melts_at: mixture.melting_point(glaze) }
}

pub fn Cell.is_molten(self, temperature: Degrees) -> Bool {
  claim result == (temperature >= mixture.melting_point(@glaze))

  temperature >= @melts_at
}

// How much of an ingredient the cell has, in its glaze and its crystal together.
pub spec fn Cell.holds(self, i: Int) -> Int {
  require 0 <= i < ingredient_count

  Int(@glaze[i]) + Int(@crystal) * crystal_recipe[i]
}

// The cell with more glaze brushed on. One that has no room for all of it takes none, so that the
// recipe isn't changed.
pub fn Cell.coated(self, coat: Mixture) -> Cell {
  spec has_room = every i in 0..ingredient_count { @glaze[i] + coat[i] <= capacity }

  claim result.crystal == @crystal
  claim every i in 0..ingredient_count {
    result.holds(i) == @holds(i) + (if has_room { coat[i] } else { 0 })
  }

  var glaze = @glaze
  for i in 0..ingredient_count {
    if @glaze[i] > capacity - coat[i] { return self }
    glaze[i] = @glaze[i] + coat[i]
  }

  Cell(glaze, crystal: @crystal)
}

pub fn Cell.is_bare(self) -> Bool { @glaze == mixture.nothing and @crystal == 0 }

// It has less than 1/32 of its room left, for one of its ingredients or for crystal.
pub fn Cell.is_nearly_full(self) -> Bool {
  brim = capacity - capacity / 32
  @crystal > brim or @glaze.any(amount => amount > brim)
}

// A share of a cell's glaze is counted in parts of `whole`.
pub const whole_bits = 14
pub const whole = 1 << whole_bits

// Whether each amount in `part` is within a unit of that share of the glaze.
pub spec fn is_share_of(part: Mixture, glaze: Mixture, share: Int) -> Bool {
  every i in 0..ingredient_count {
    -whole < Int(part[i]) * whole - Int(glaze[i]) * share < whole
  }
}

// What `from` gives to a neighbor when it's asked for a share of its glaze. It's never more than a
// quarter of what one has or of what the other has room for, so all four sides can give and take at
// once. `rounding` is from 0 up to `whole`, and varies so that even a trace can move.
pub fn parcel(from: Cell, to: Cell, share: i32, rounding: i32, temperature: Degrees) -> Mixture {
  claim every i in 0..ingredient_count {
    4 * result[i] <= from.glaze[i] and 4 * result[i] <= capacity - to.glaze[i]
  }

  claim if not from.is_molten(temperature) { result == mixture.nothing }

  // It's the same share of every ingredient, and no more than was asked for.
  spec asked = share.clamp(0, whole / 4)
  claim any sent in 0..=asked { is_share_of(result, from.glaze, sent) }

  // A molten cell doesn't hold back. It gives the share that it's asked for, or else enough to fill
  // the room for one of its ingredients, to within a few units.
  claim if from.is_molten(temperature) {
    (every i in 0..ingredient_count { result[i] >= Int(from.glaze[i]) * asked / whole })
      or any i in 0..ingredient_count {
        from.glaze[i] > 0 and result[i] + 16 >= (capacity - to.glaze[i]) / 4
      }
  }

  var given = mixture.nothing
  if share <= 0 or not from.is_molten(temperature) { return given }
  sent = share_that_fits(from.glaze, to.glaze, min(share, whole / 4))
  for i in 0..ingredient_count {
    rounded = (from.glaze[i] * sent + rounding.clamp(0, whole - 1)) >> whole_bits
    given[i] = min(rounded, from.glaze[i] >> 2)
  }

  prove is_share_of(given, from.glaze, sent)
  given
}

type Share = i32 where 0 <= it <= whole / 4

// The ingredient that runs out of room first holds back all the others, so what waits stays mixed.
fn share_that_fits(from: Mixture, to: Mixture, asked: Share) -> Share {
  claim result <= asked
  claim every i in 0..ingredient_count { Int(from[i]) * result <= (capacity - to[i]) / 4 * whole }
  claim result == asked
    or any i in 0..ingredient_count { Int(from[i]) * (result + 1) > (capacity - to[i]) / 4 * whole }

  var share = asked
  for i in 0..ingredient_count {
    room = (capacity - to[i]) >> 2
    if from[i] * share > room * whole { share = room * whole / from[i] }
  }

  share
}

// Both cells, once `from` has given `to` as large a share of its glaze and crystal as will fit.
pub fn poured(from: Cell, to: Cell) -> (Cell, Cell) {
  claim every i in 0..ingredient_count {
    result.0.glaze[i] + result.1.glaze[i] == from.glaze[i] + to.glaze[i]
      and result.1.glaze[i] >= to.glaze[i]
  }

  claim result.0.crystal + result.1.crystal == from.crystal + to.crystal
  claim result.1.crystal >= to.crystal
  claim result.0.is_bare() or result.1.is_nearly_full()

  var share = share_with_room(from.crystal, to.crystal)
  for i in 0..ingredient_count {
    share = min(share, share_with_room(from.glaze[i], to.glaze[i]))
  }

  var left = from.glaze, filled = to.glaze
  for i in 0..ingredient_count {
    moved = part_of(from.glaze[i], share)
    (left[i], filled[i]) = (from.glaze[i] - moved, to.glaze[i] + moved)
  }

  crystal = part_of(from.crystal, share)
  (Cell(left, crystal: from.crystal - crystal), Cell(filled, crystal: to.crystal + crystal))
}

fn share_with_room(amount: Amount, held: Amount) -> Int {
  if amount <= capacity - held { whole } else { Int(capacity - held) * whole / amount }
}

fn part_of(amount: Amount, share: Int) -> Amount { i32(amount * share / whole) }

// Turns glaze into up to `units` of crystal, or dissolves crystal if that's negative.
pub fn Cell.crystallized(self, units: i32, temperature: Degrees) -> Cell {
  claim every i in 0..ingredient_count { result.holds(i) == @holds(i) }
  claim if not @is_molten(temperature) { identical(result, self) }
  claim min(units, 0) <= result.crystal - @crystal <= max(units, 0)

  // A molten cell does all that it's asked, unless it runs out of material or of room.
  spec zinc_left = mixture.amount(result.glaze, :zinc)
  spec silica_left = mixture.amount(result.glaze, :silica)
  claim if @is_molten(temperature) and result.crystal - @crystal != units {
    if units > 0 {
      zinc_left < 2 or silica_left == 0 or result.crystal == capacity
    } else {
      result.crystal == 0 or zinc_left > capacity - 2 or silica_left == capacity
    }
  }

  if units == 0 or not @is_molten(temperature) { return self }
  (zinc, silica) = (@glaze[Int(Ingredient.zinc)], @glaze[Int(Ingredient.silica)])
  most_grown = min(capacity - @crystal, min(zinc / 2, silica))
  most_dissolved = min(@crystal, min((capacity - zinc) / 2, capacity - silica))
  grown = units.clamp(-most_dissolved, most_grown)

  var glaze = @glaze
  glaze[Int(Ingredient.zinc)] = zinc - 2 * grown
  glaze[Int(Ingredient.silica)] = silica - grown
  Cell(glaze, crystal: @crystal + grown)
}
