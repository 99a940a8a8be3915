import ./helpers { expect_rounded_puddle }

fn even_layer(fluidity: F32) -> Grid<Film> {
  Grid.filled(layout.columns, layout.rows, Film { depth: 1.5, fluidity })
}

test "an even melt trades with every neighbor, and gives most to the one below" {
  shares = plan(even_layer(20), 100, 100, 0)
  expect shares.up > 0 and shares.left == shares.up and shares.right == shares.up
  expect shares.down > shares.up
}

test "an unmelted layer asks to give nothing" { expect plan(even_layer(0), 100, 100, 0) == Plan {} }

// In the ledger, the cell after the end of one row is the start of the next.
test "a puddle doesn't wrap around from one end of the shelf to the other" {
  melt = even_layer(20)
  expect plan(melt, 0, 250, 0).left == 0 and plan(melt, 0, 250, 0).right > 0
  expect plan(melt, layout.columns - 1, 250, 0).right == 0
}

type Column = Int where layout.tile_left <= it < layout.tile_right
type Coats = Int where 2 <= it <= 45
type Ticks = Int where 50 <= it <= 1500

// This moves depths alone, and only on the shelf, which is far quicker than firing a tile. The
// deepest that a cell can be filled is about 45 coats.
test "a puddle is rounded, wherever the drips land and however much they bring" (
  drips: List<Column>,
  first: Column,
  coats: Coats,
  ticks: Ticks,
  grain: u8,
) {
  set_time_limit(20m)
  var films = Grid.filled(layout.columns, layout.rows, Film { fluidity: 300 })
  for _ in 0..ticks {
    films.cells.edit_items((edit all) => {
      for x in drips + [first] {
        all[layout.index_of(layout.spout_near(x), layout.shelf_row)].depth = F32(coats)
      }
    })

    level_shelf(edit films, F32(grain))
  }

  expect_rounded_puddle(films)
}

fn level_shelf(edit films: Grid<Film>, grain: F32) {
  var moves = List<(Size, Size, F32)>()
  for y in layout.shelf_row..layout.rows {
    for x in 0..layout.columns {
      shares = plan(films, x, y, grain)
      for (dx, dy, share) in [
        (-1, 0, shares.left),
        (1, 0, shares.right),
        (0, -1, shares.up),
        (0, 1, shares.down),
      ] {
        depth = films.at(x, y).depth * min(F32(share) / cell.whole, 0.25)
        if depth > 0 {
          moves.push((layout.index_of(x, y), layout.index_of(x + dx, y + dy), depth))
        }
      }
    }
  }

  films.cells.edit_items((edit all) => {
    for (from, to, depth) in moves {
      all[from].depth -= depth
      all[to].depth += depth
    }
  })
}
