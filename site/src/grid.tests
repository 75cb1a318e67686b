test "any place at all belongs to a cell, and can be sampled" (x: F32, y: F32) {
  if not x.is_finite() or not y.is_finite() { return }
  expect 0 <= cell_at(vec2(x, y)) < cell_count
  expect sample(List.filled(cell_count, F32(2)), vec2(x, y)).is_near(2.0, 0.001)
}

test "a ramp is sampled exactly, and has its own slope" {
  ramp = List.filled_by(cell_count, cell => center(cell).x * 2.0 - center(cell).y)
  expect sample(ramp, vec2(10.25, 3.75)) == 16.75
  expect slope(ramp, vec2(10.25, 3.75)) == vec2(2, -1)
}

test "the cells near a line are those along it, and stop at the edge of the map" {
  expect cells_near(vec2(-5, 1.5), vec2(2.5, 1.5), 0.6) == [160, 161, 162]
}
