import ./curve { Preset }

// The temperature at each tick, until the kiln is idle again.
fn finish(edit kiln: Kiln, plan: Curve) -> List<Heat> {
  var seen = List<Heat>()
  while kiln.stage != :idle {
    kiln.advance(plan)
    seen.push(kiln.temperature)
  }

  seen
}

test "each preset's firing reaches the peak of its curve, and ends cold" {
  for preset in Preset.all {
    plan = preset.curve()
    var kiln = Kiln()
    kiln.light()
    seen = finish(edit kiln, plan)
    expect seen.max() == plan.points.max() and seen.last() == room_temperature
  }
}

test "a curve that ends hot still cools, and gradually" {
  var kiln = Kiln()
  kiln.light()
  seen = finish(edit kiln, Curve.through([(1, 1320), (48, 1320)]))
  expect seen.max() == 1320 and seen.last() == room_temperature
  for i in 1..seen.size { expect (seen[i] - seen[i - 1]).abs() <= 8 }
}

test "a kiln that's switched off only cools" {
  plan = Curve.through([(10, 1320), (48, 1320)])
  var kiln = Kiln()
  kiln.light()
  while kiln.temperature < 1000 { kiln.advance(plan) }
  kiln.switch_off()
  expect finish(edit kiln, plan).all(degrees => degrees < 1000)
}
