fn words(record: Record) -> List<Text> { record.entries.map(entry => entry.words()) }

fn light(edit record: Record, plan: Curve) -> Kiln {
  var kiln = Kiln()
  kiln.light()
  record.add_firing(plan)
  kiln
}

fn run(edit record: Record, edit kiln: Kiln, plan: Curve, ticks: Int = 9000) {
  for _ in 0..ticks {
    was = kiln.stage
    kiln.advance(plan)
    record.follow(was, kiln, plan)
  }
}

test "coats in a row from one jar are counted, and no others" {
  var record = Record()
  for glaze in [Glaze.cobalt, :cobalt, :cobalt, :garnet, :cobalt] { record.add_coat(glaze) }
  expect words(record) == ["Deep Cobalt ×3", "Garnet", "Deep Cobalt"]
  expect record.last_curve() is none
}

test "turns in a row are counted, and part the coats on either side of them" {
  var record = Record()
  record.add_turn()
  record.add_coat(:cobalt)
  for _ in 0..3 { record.add_turn() }
  record.add_coat(:cobalt)
  var kiln = light(edit record, Preset.quick.curve())
  run(edit record, edit kiln, Preset.quick.curve())
  record.add_turn()
  expect words(record)
    == ["Turned", "Deep Cobalt", "Turned ×3", "Deep Cobalt", "Quick to 1235°", "Turned"]
  expect record.last_curve() == Preset.quick.curve()
}

test "a whole firing on a ready-made curve has that curve's name and peak" {
  var record = Record()
  for preset in Preset.all {
    var kiln = light(edit record, preset.curve())
    run(edit record, edit kiln, preset.curve())
    expect record.last_curve() == preset.curve()
  }

  expect words(record)
    == ["Slow cool to 1225°", "Quick to 1235°", "Long and hot to 1290°", "Rings to 1230°"]
}

test "a firing gives the heat that the kiln got to, and not the heat that was drawn" {
  spike = Curve.through([(1, 1320), (2, 20)])
  var record = Record()
  var kiln = light(edit record, spike), hottest = 0
  while kiln.stage != :idle {
    run(edit record, edit kiln, spike, ticks: 1)
    hottest = max(hottest, kiln.temperature)
  }

  expect 400 < hottest < 900 and words(record) == ["Own curve to {hottest}°"]
}

test "a change of curve makes it an own curve, even if it's changed back" {
  (slow, quick) = (Preset.slow_cool.curve(), Preset.quick.curve())
  (last, peak) = each((slow, 1225), (quick, 1235))
  var record = Record()
  var kiln = light(edit record, slow)
  run(edit record, edit kiln, slow, ticks: 100)
  run(edit record, edit kiln, quick, ticks: 100)
  run(edit record, edit kiln, last)
  expect words(record) == ["Own curve to {peak}°"] and record.last_curve() == last
}

test "a firing that's switched off is cut short, and isn't changed by a curve that comes after" {
  slow = Preset.slow_cool.curve()
  var record = Record()
  record.add_coat(:cobalt)
  var kiln = light(edit record, slow)
  run(edit record, edit kiln, slow, ticks: 110)
  record.add_coat(:cobalt)
  kiln.switch_off()
  run(edit record, edit kiln, Preset.quick.curve())
  expect words(record) == ["Deep Cobalt", "Slow cool to 372°, cut short", "Deep Cobalt"]
  expect record.last_curve() == slow

  // The same kiln's next firing is whole.
  kiln.light()
  record.add_firing(slow)
  run(edit record, edit kiln, slow)
  expect words(record)[1..] == ["Slow cool to 372°, cut short", "Deep Cobalt", "Slow cool to 1225°"]
}

test "a tile that's taken out at any tick before the kiln is cold was cut short" {
  ends_hot = Curve.through([(1, 1320), (48, 1320)])
  var record = Record()
  var kiln = light(edit record, ends_hot)
  while kiln.stage != :idle {
    expect words(record)[0].ends_with(", cut short")
    run(edit record, edit kiln, ends_hot, ticks: 1)
  }

  expect words(record) == ["Own curve to 1320°"]
}
