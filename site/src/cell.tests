const white_hot = 1500

fn zinc_glass(silica: Amount, zinc: Amount) -> Mixture { [silica, 0, 0, 0, zinc, 0, 0, 0, 0, 0, 0] }

test "a molten cell gives the same share of each ingredient" {
  from = Cell(zinc_glass(6000, 4000))
  expect parcel(from, Cell(mixture.nothing), whole / 8, 0, white_hot) == zinc_glass(750, 500)
}

test "a neighbor that's short of room for one ingredient gets less of them all" {
  from = Cell(zinc_glass(8192, 4096))
  (crowded, full) = (Cell(zinc_glass(capacity - 400, 0)), Cell(zinc_glass(capacity, 0)))
  expect parcel(from, crowded, whole / 8, 0, white_hot) == zinc_glass(100, 50)
  expect parcel(from, full, whole / 8, whole - 1, white_hot) == mixture.nothing
}

test "a neighbor that's full of an ingredient still takes glaze that has none of it" {
  (from, full) = (Cell(zinc_glass(6000, 0)), Cell(zinc_glass(0, capacity)))
  expect parcel(from, full, whole / 8, 0, white_hot) == zinc_glass(750, 0)
}

test "a cell gives nothing one degree below its melting point" {
  from = Cell(zinc_glass(6000, 4000))
  expect parcel(from, from, whole / 8, 0, from.melts_at - 1) == mixture.nothing
  expect parcel(from, from, whole / 8, 0, from.melts_at) != mixture.nothing
}

test "a trace moves now and then, as the rounding varies" {
  from = Cell(zinc_glass(6000, 4))
  expect parcel(from, from, whole / 8, 0, white_hot) == zinc_glass(750, 0)
  expect parcel(from, from, whole / 8, whole / 2, white_hot) == zinc_glass(750, 1)
}

test "a crystal grows until the zinc runs out, and dissolves back into the same glaze" {
  glass = Cell(zinc_glass(6000, 4001))
  grown = glass.crystallized(5000, white_hot)
  expect grown.crystal == 2000 and grown.glaze == zinc_glass(4000, 1)
  expect grown.crystallized(-5000, white_hot) == glass
}

test "a cell that's full of one ingredient takes no more of a coat" {
  full = Cell(zinc_glass(capacity, 0))
  expect full.coated(zinc_glass(1, 1)) == full
  expect full.coated(zinc_glass(0, 1)).glaze == zinc_glass(capacity, 1)
}
