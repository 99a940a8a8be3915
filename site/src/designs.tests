test "every design has two different glazes, however often it comes round" (round: u16) {
  for design in Design.all {
    strokes = design.ground(round) + design.strokes(round)
    expect strokes.any(stroke => stroke.glaze != strokes[0].glaze)
  }
}

test "a design's glazes change from one round to the next" {
  expect Design.window.ground(0)[0].glaze == :cobalt and Design.window.ground(1)[0].glaze == :lagoon
}
