test "pointing where a point of the curve is drawn picks that point and its temperature" {
  for (point, degrees) in [(0, 20), (7, 500), (20, 900), (33, 1111), (48, 1320)] {
    // The graph is shown at twice its own size.
    (x, y) = (x_of(F64(point)) * 2.0, y_of(degrees) * 2.0)
    picked = place_of(PointerEvent { x, y, width: width * 2.0, height: height * 2.0 })
    expect picked.0 == point and picked.1 == degrees
  }
}

test "a drag that leaves the graph stays within the kiln's limits" {
  expect place_of(PointerEvent { x: 999.0, y: -999.0, width, height }) == (48, 1320)
  expect place_of(PointerEvent { x: -999.0, y: 999.0, width, height }) == (0, 20)
}

test "the arrows take the pen in short steps above 900°, in long ones below, and no further than the limits" {
  expect nudged((5, 900), 0, -1) == (5, 910) and nudged((5, 910), 0, 1) == (5, 900)
  expect nudged((5, 900), 0, 1) == (5, 790) and nudged((5, 790), 0, -1) == (5, 900)
  expect nudged((0, 20), -1, 1) == (0, 20) and nudged((48, 1320), 1, -1) == (48, 1320)
}
