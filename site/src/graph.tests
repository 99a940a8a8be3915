test "pointing where a point of the curve is drawn picks that point and its temperature" {
  for (point, degrees) in [(0, 20), (7, 500), (20, 900), (33, 1111), (48, 1320)] {
    // The graph is shown at twice its own size.
    (x, y) = (x_of(F64(point)) * 2.0, y_of(degrees) * 2.0)
    picked = place_of(PointerEvent { x, y, width: width * 2.0, height: height * 2.0 })
    expect picked.0 == point and picked.1 == degrees
  }
}

test "a drag that leaves the graph stays within the kiln's limits" {
  expect place_of(PointerEvent { x: 999.0, y: -999.0, width, height }) == (48, 1320)
  expect place_of(PointerEvent { x: -999.0, y: 999.0, width, height }) == (0, 20)
}
