const white_hot = 1500
const eighth = cell.whole / 8

fn sand(silica: mixture.Amount) -> Mixture { [silica, 0, 0, 0, 0, 0, 0, 0, 0, 0, 0] }

// The tests look at three cells by three, around this one.
const middle = layout.index_of(100, 100)

fn add_at(edit ledger: Ledger, place: Int, glaze: Mixture) {
  ledger.add(gpu.Buffer.filled_by(cell_count, k => if k == place {
    glaze
  } else {
    mixture.nothing
  }))
}

fn spot_of(glaze: Mixture, place: Int = middle) -> Ledger {
  var ledger = Ledger()
  add_at(edit ledger, place, glaze)
  ledger
}

fn for_all(plan: Plan) -> gpu.Buffer<Plan> { gpu.Buffer.filled_by(cell_count, _ => plan) }

fn around(ledger: Ledger, place: Int = middle) -> List<Cell> {
  List.filled_by(9, n => ledger.cells.items()[place + (n / 3 - 1) * columns + n % 3 - 1])
}

fn silica_in(ledger: Ledger, place: Int = middle) -> List<i32> {
  around(ledger, place: place).map(it => it.glaze[0])
}

const every_way = Plan { left: eighth, right: eighth, up: eighth, down: eighth }

test "each share goes to the side that it's planned for" {
  var ledger = spot_of(sand(16_384))
  ledger.step(for_all(Plan { left: 1, right: 20, up: 300, down: 4000 }), white_hot)
  expect silica_in(ledger) == [0, 300, 0, 1, 12_063, 20, 0, 4000, 0]
}

test "nothing moves in a kiln that's too cool" {
  var ledger = spot_of(sand(8000))
  ledger.step(for_all(every_way), 1000)
  expect silica_in(ledger) == [0, 0, 0, 0, 8000, 0, 0, 0, 0]
}

test "glaze that's told to run forever stops at the last row" {
  set_time_limit(5m)
  place = layout.index_of(100, layout.rows - 2)
  var ledger = spot_of(sand(8000), place: place)
  for _ in 0..100 { ledger.step(for_all(Plan { down: cell.whole }), white_hot) }
  expect silica_in(ledger, place: place) == [0, 0, 0, 0, 3, 0, 0, 7997, 0]
}

test "glaze doesn't leave the tile's corner for the air, even if it's asked to" {
  corner = layout.index_of(layout.tile_left, layout.tile_foot - 1)
  var ledger = spot_of(sand(8000), place: corner)
  ledger.step(for_all(every_way), white_hot)
  expect silica_in(ledger, place: corner) == [0, 1000, 0, 0, 6000, 1000, 0, 0, 0]
}

// The cell after the end of one row is the start of the next.
test "glaze doesn't pass between the shelf's two ends, even if it's asked to" {
  (right_end, left_end) = (layout.index_of(columns - 1, 250), layout.index_of(0, 250))
  var on_right = spot_of(sand(8000), place: right_end)
  var on_left = spot_of(sand(8000), place: left_end)
  on_right.step(for_all(every_way), white_hot)
  on_left.step(for_all(every_way), white_hot)
  expect silica_in(on_right, place: right_end) == [0, 1000, 0, 1000, 5000, 0, 0, 1000, 0]
  expect silica_in(on_left, place: left_end) == [0, 1000, 0, 0, 5000, 1000, 0, 1000, 0]
}

test "a crystal grows out of the glaze in its own cell" {
  var ledger = spot_of([500, 0, 0, 0, 300, 0, 0, 0, 0, 0, 0])
  ledger.step(for_all(Plan { growth: 100 }), white_hot)
  expect around(ledger).map(it => it.crystal) == [0, 0, 0, 0, 100, 0, 0, 0, 0]
  expect around(ledger)[4].glaze == [400, 0, 0, 0, 100, 0, 0, 0, 0, 0, 0]
}

test "a cell that a run has just dissolved grows no crystal until the next step" {
  var ledger = spot_of([500, 0, 0, 0, 20, 0, 0, 0, 0, 0, 0])
  runny: Mixture = [45_000, 16_000, 18_000, 8000, 0, 0, 0, 0, 0, 0, 0]
  add_at(edit ledger, middle - columns, runny)
  expect not around(ledger)[4].is_molten(1050)

  ledger.step(for_all(Plan { down: eighth, growth: 5 }), 1050)
  expect around(ledger)[4].is_molten(1050) and around(ledger)[4].crystal == 0
  ledger.step(for_all(Plan { growth: 5 }), 1050)
  expect around(ledger)[4].crystal == 5
}
