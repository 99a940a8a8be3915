import ./curve { Preset }

fn sample() -> Keepsake {
  var record = Record()
  record.add_coat(:frost)
  record.add_firing(Preset.rings.curve())
  weights = Weights { on_tile: 196, dripped: 408, total: 604, crystal: 24 }
  Keepsake { label: Label { carving: :ribs, record, weights, picture: [1, 2] }, packed: [3, 4, 5] }
}

test "a file reads back whole, and not at all if it's cut short, added to or changed anywhere" {
  file = seal(sample())
  expect unseal(file) == sample() and unseal(file + [0]) is none
  for at in 0..file.size {
    var damaged = copy file
    damaged[at] ^= 1
    expect unseal(file[..at]) is none and unseal(damaged) is none
  }
}
