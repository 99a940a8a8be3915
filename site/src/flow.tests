fn even_layer(fluidity: F32) -> Grid<Film> {
  Grid.filled(layout.columns, layout.rows, Film { depth: 1.5, fluidity })
}

test "an even melt trades with every neighbor, and gives most to the one below" {
  shares = plan(even_layer(20), 100, 100, 0)
  expect shares.up > 0 and shares.left == shares.up and shares.right == shares.up
  expect shares.down > shares.up
}

test "an unmelted layer asks to give nothing" { expect plan(even_layer(0), 100, 100, 0) == Plan {} }

// In the ledger, the cell after the end of one row is the start of the next.
test "a puddle doesn't wrap around from one end of the shelf to the other" {
  melt = even_layer(20)
  expect plan(melt, 0, 250, 0).left == 0 and plan(melt, 0, 250, 0).right > 0
  expect plan(melt, layout.columns - 1, 250, 0).right == 0
}
