// The jars on the bench. The recipes are invented.
import ./mixture { Degrees, Mixture }

// The first four have too little melting agent to run, and the next three have too much.
pub table Glaze | label: Str    | swatch: Literal | note: Str {
  tenmoku       | "Night Iron"  | "#4a2612"       | "A stiff brown-black that turns amber where it's thin."
  cobalt        | "Deep Cobalt" | "#1f3596"       | "A stiff, inky blue."
  lagoon        | "Lagoon"      | "#17a0a8"       | "A stiff turquoise. Lime turns it green."
  garnet        | "Garnet"      | "#a01c38"       | "A stiff red. Zinc turns it to gold."
  oatmeal       | "Oat Milk"    | "#e6d3a8"       | "A dry cream that breaks into streaks over other glazes."
  ash           | "Moss Ash"    | "#8a9450"       | "A dry green that sets stiff glazes running."
  frost         | "Zinc Frost"  | "#e4e9ee"       | "A dry white that grows crystals over other glazes."
  clear         | "Honey Clear" | "#e2b45e"       | "The only one that runs by itself."
}

type Parts = i32 where 0 <= it <= 100
pub type Recipe = [Parts; mixture.ingredient_count]

// Each recipe is in parts of a hundred, in the order of the ingredients: silica, boron, soda, lime,
// zinc, clay, iron, copper, cobalt, chrome and rutile.
pub table recipe(glaze: Glaze) -> Recipe {
  :tenmoku => [63, 0, 0, 14, 0, 12, 11, 0, 0, 0, 0]
  :cobalt  => [66, 4, 14, 0, 0, 11, 0, 0, 5, 0, 0]
  :lagoon  => [68, 0, 15, 0, 0, 10, 0, 7, 0, 0, 0]
  :garnet  => [65, 4, 0, 14, 0, 11, 0, 0, 0, 6, 0]
  :oatmeal => [24, 10, 45, 0, 0, 11, 0, 0, 0, 0, 10]
  :ash     => [33, 0, 5, 44, 0, 11, 3, 3, 0, 0, 1]
  :frost   => [37, 0, 0, 0, 56, 6, 0, 0, 0, 0, 1]
  :clear   => [45, 16, 18, 8, 0, 11, 2, 0, 0, 0, 0]
}

// One unit for each part of the recipe.
pub fn Glaze.batch(self) -> Mixture {
  var batch = mixture.nothing
  for i, parts in recipe(self) { batch[i] = parts }
  batch
}

pub fn Glaze.melting_point(self) -> Degrees { mixture.melting_point(@batch()) }

// Where equal coats of the two overlap.
pub fn Glaze.melting_point_with(self, other: Glaze) -> Degrees {
  var both = @batch()
  for i in 0..mixture.ingredient_count { both[i] += recipe(other)[i] }
  mixture.melting_point(both)
}
