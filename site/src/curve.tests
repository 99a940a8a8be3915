test "a line that's drawn in either direction changes just the points that it passes" {
  var forward = Curve.through([]), backward = Curve.through([])
  forward.draw_line((2, 100), (5, 400))
  backward.draw_line((5, 400), (2, 100))
  expect forward.points[..7] == [20, 20, 100, 200, 300, 400, 20] and backward == forward
}

test "the temperature goes straight from one point to the next" {
  ramp = Curve.through([(1, 1020), (48, 80)])
  expect ramp.at(0) == 20 and ramp.at(ticks_per_point / 2) == 520 and ramp.at(last_tick) == 80
}

test "a curve is over once the rest of it is cold" {
  spike = Curve.through([(5, 20), (6, 1200), (7, 20)])
  expect not spike.is_over(0) and not spike.is_over(7 * ticks_per_point - 1)
  expect spike.is_over(7 * ticks_per_point)
}
