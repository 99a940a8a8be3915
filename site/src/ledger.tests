const white_hot = 1500
const eighth = cell.whole / 8

fn sand(silica: mixture.Amount) -> Mixture { [silica, 0, 0, 0, 0, 0, 0, 0, 0, 0, 0] }

// Three cells by three, with glaze in the middle one alone.
fn spot_of(glaze: Mixture) -> Ledger {
  var ledger = Ledger(3, 3)
  ledger.add(gpu.Buffer.filled_by(9, k => if k == 4 { glaze } else { mixture.nothing }))
  ledger
}

fn for_all(plan: Plan) -> gpu.Buffer<Plan> { gpu.Buffer.filled_by(9, _ => plan) }

fn silica_in(ledger: Ledger) -> List<i32> { ledger.cells.items().map(it => it.glaze[0]) }

test "each share goes to the side that it's planned for" {
  var ledger = spot_of(sand(16_384))
  ledger.step(for_all(Plan { left: 1, right: 20, up: 300, down: 4000 }), white_hot)
  expect silica_in(ledger) == [0, 300, 0, 1, 12_063, 20, 0, 4000, 0]
}

test "nothing moves in a kiln that's too cool" {
  var ledger = spot_of(sand(8000))
  ledger.step(for_all(Plan { left: eighth, right: eighth, up: eighth, down: eighth }), 1000)
  expect silica_in(ledger) == [0, 0, 0, 0, 8000, 0, 0, 0, 0]
}

test "glaze that's told to run forever stops at the last row" {
  var ledger = spot_of(sand(8000))
  for _ in 0..100 { ledger.step(for_all(Plan { down: cell.whole }), white_hot) }
  expect silica_in(ledger) == [0, 0, 0, 0, 3, 0, 0, 7997, 0]
}

test "a crystal grows out of the glaze in its own cell" {
  var ledger = spot_of([500, 0, 0, 0, 300, 0, 0, 0, 0, 0, 0])
  ledger.step(for_all(Plan { growth: 100 }), white_hot)
  expect ledger.cells.items().map(it => it.crystal) == [0, 0, 0, 0, 100, 0, 0, 0, 0]
  expect ledger.cells.items()[4].glaze == [400, 0, 0, 0, 100, 0, 0, 0, 0, 0, 0]
}

test "a cell that a run has just dissolved grows no crystal until the next step" {
  var ledger = spot_of([500, 0, 0, 0, 20, 0, 0, 0, 0, 0, 0])
  runny: Mixture = [45_000, 16_000, 18_000, 8000, 0, 0, 0, 0, 0, 0, 0]
  ledger.add(gpu.Buffer.filled_by(9, k => if k == 1 { runny } else { mixture.nothing }))
  expect not ledger.cells.items()[4].is_molten(1050)

  ledger.step(for_all(Plan { down: eighth, growth: 5 }), 1050)
  expect ledger.cells.items()[4].is_molten(1050) and ledger.cells.items()[4].crystal == 0
  ledger.step(for_all(Plan { growth: 5 }), 1050)
  expect ledger.cells.items()[4].crystal == 5
}
