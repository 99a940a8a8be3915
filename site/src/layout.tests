test "a point shows the tile's cell, a drip's, or a shelf cell from either side of the line" {
  expect cell_shown_at(vec2(100.7, 50.2)) == (100, 50)
  expect cell_shown_at(vec2(123.5, 220.5)) == (123, 220)
  expect cell_shown_at(vec2(60.5, 244.5)) == (60, 250)
    and cell_shown_at(vec2(60.5, 235.5)) == (60, 250)
}

test "a point on the wall or below the shelf shows a cell that glaze can't reach" {
  for at in [vec2(5, 50), vec2(100, -9), vec2(129.5, 220), vec2(100, 255), vec2(300, 240)] {
    (x, y) = cell_shown_at(at)
    expect zone_of(x, y) == :nowhere
  }
}

// The claims about thin air take these places from the layout, so they're written out again here.
test "all is thin air but the tile, eleven drips and the shelf" {
  drips = [36, 57, 69, 90, 102, 123, 135, 156, 168, 180, 201]
  for y in 0..264 {
    for x in 0..240 {
      has_support = if y < 214 { 16 <= x < 224 } else { y >= 240 or drips.has(x) }
      expect is_thin_air(y * 240 + x) != has_support
    }
  }
}
