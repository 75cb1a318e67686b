test "any place at all belongs to a cell, and can be sampled" (x: F32, y: F32) {
  if not x.is_finite() or not y.is_finite() { return }
  expect 0 <= cell_at(vec2(x, y)) < cell_count
  expect sample(List.filled(cell_count, F32(2)), vec2(x, y)).is_near(2.0, 0.001)
}

test "a ramp is sampled exactly, and has its own slope" {
  ramp = List.filled_by(cell_count, cell => center(cell).x * 2.0 - center(cell).y)
  expect sample(ramp, vec2(10.25, 3.75)) == 16.75
  expect slope(ramp, vec2(10.25, 3.75)) == vec2(2, -1)
}

test "the cells near a line are those along it, and stop at the edge of the map" {
  expect cells_near(vec2(-5, 1.5), vec2(2.5, 1.5), 0.6) == [160, 161, 162]
}

// The claims on eels, walls and rungs all go by these two.
test "a place is in the cell whose square holds it" (x: u16, y: u16) {
  (across, down) = (Int(x) % (width * 8), Int(y) % (height * 8))
  expect cell_at(vec2(F32(across), F32(down)) / 8.0) == down / 8 * 160 + across / 8
}

test "the distance to a line is to its nearest part, which may be an end" {
  (from, to) = (vec2(1, 1), vec2(5, 1))
  expect distance_to_line(vec2(3, 4), from, to) == 3.0
  expect distance_to_line(vec2(8, 5), from, to) == 5.0
  expect distance_to_line(vec2(-2, -3), from, to) == 5.0
  expect distance_to_line(vec2(4, 5), from, from) == 5.0
}
