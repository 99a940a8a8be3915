// What glaze is made of, and how hot it has to be to melt. It's all in whole numbers, so that no
// rounding can make or lose an ingredient.

pub table Role | label: Str {
  former       | "A glass former"
  melter       | "A melting agent"
  stiffener    | "A stiffener"
  colorant     | "A colorant"
}

pub table Ingredient | role: Role {
  silica             | :former
  boron              | :former
  soda               | :melter
  lime               | :melter
  zinc               | :melter
  clay               | :stiffener
  iron               | :colorant
  copper             | :colorant
  cobalt             | :colorant
  chrome             | :colorant
  rutile             | :colorant
}

pub const ingredient_count = 11

// The most of one ingredient that a cell can hold. It keeps every product within the 32 bits that a
// GPU has.
pub const capacity = 250_000

pub type Amount = i32 where 0 <= it <= capacity

// One amount for each ingredient, in the table's order.
pub type Mixture = [Amount; ingredient_count]

pub const nothing: Mixture = [0; ingredient_count]

// Temperatures are in degrees Celsius.
pub type Degrees = i32

pub const lowest_melting_point = 850
pub const highest_melting_point = 1500

pub fn bulk(mixture: Mixture) -> i32 {
  claim result == mixture.sum()

  var sum: i32 = 0
  for i in 0..ingredient_count { sum += mixture[i] }
  sum
}

pub type Percent = Int where 0 <= it <= 100

// How much of a mixture one ingredient is, to the nearest point.
pub fn percent(mixture: Mixture, ingredient: Ingredient) -> Int {
  spec error = result * mixture.sum() - Int(amount(mixture, ingredient)) * 100
  claim if mixture.sum() == 0 { result == 0 } else { -mixture.sum() < 2 * error <= mixture.sum() }

  (amount(mixture, ingredient) * 200 / max(bulk(mixture), 1) + 1) / 2
}

// A bound on one ingredient, such as "at most 68% silica" or "at least 10% clay".
pub data Limit { ingredient: Ingredient, percent: Percent, is_upper: Bool }

// How far past the limit a mixture is, in hundredths of a unit. It's 0 or less for one within it.
pub spec fn Limit.excess(self, mixture: Mixture) -> Int {
  over = Int(amount(mixture, @ingredient)) * 100 - mixture.sum() * @percent
  if @is_upper { over } else { -over }
}

// Glass melts best when this many thousandths of its formers and melting agents are melting agents.
const best_balance = 350

// A mixture melts most easily when it's balanced, and when it has several melting agents and not
// just one. So two glazes that miss the balance on opposite sides melt lower together than apart.
pub fn melting_point(mixture: Mixture) -> Degrees {
  claim lowest_melting_point <= result <= highest_melting_point

  (soda, lime, zinc) = (amount(mixture, :soda), amount(mixture, :lime), amount(mixture, :zinc))
  formers = amount(mixture, :silica) + amount(mixture, :boron)
  melters = soda + lime + zinc
  all = bulk(mixture)

  balance = thousandths(melters, formers + melters)
  imbalance = max(balance - best_balance, best_balance - balance)
  variety = thousandths(melters - max(soda, max(lime, zinc)), melters)
  stiffness = thousandths(amount(mixture, :clay), all)
  softness = thousandths(amount(mixture, :boron), all)
  degrees = 960 + imbalance * 3 / 4 - variety / 6 + stiffness / 2 - softness / 4
  degrees.clamp(lowest_melting_point, highest_melting_point)
}

pub fn amount(mixture: Mixture, ingredient: Ingredient) -> Amount { mixture[Int(ingredient)] }

inline fn thousandths(part: i32, whole: i32) -> i32 { part * 1000 / max(whole, 1) }
