test "the map covers any window, and isn't stretched" (width: u16, height: u16) {
  var lens = Lens()
  (across, down) = (F64(width) + 200.0, F64(height) + 200.0)
  lens.resize(across, down)
  Camera2d { top_left, size } = lens.camera()
  expect top_left.x > -0.01 and top_left.y > -0.01
  expect top_left.x + size.x < 160.01 and top_left.y + size.y < 100.01
  expect F64(size.y / size.x).is_near(min(across, down) / max(across, down), 0.001)
}
