test "the map covers any window, and isn't stretched" (width: u16, height: u16) {
  var lens = Lens()
  (across, down) = (F64(width) + 200.0, F64(height) + 200.0)
  lens.resize(across, down)
  Camera2d { top_left, size } = lens.camera()
  expect top_left.x > -0.01 and top_left.y > -0.01
  expect top_left.x + size.x < 160.01 and top_left.y + size.y < 100.01
  expect F64(size.y / size.x).is_near(min(across, down) / max(across, down), 0.001)
}

test "what's under a finger stays under it, in a wide window or a tall one" {
  var lens = Lens()
  (width, height) = each((900.0, 500.0), (400.0, 800.0))
  lens.resize(width, height)
  held = lens.place_at(150.0, 300.0)
  lens.follow(Motion { x: 150.0, y: 300.0, scale: 3.0 })
  lens.follow(Motion { x: 190.0, y: 270.0, dx: 40.0, dy: -30.0 })
  (x, y) = lens.pixel_of(held)
  expect x.is_near(190.0, 0.1) and y.is_near(270.0, 0.1)
}

test "a tall window has the sea at the bottom" {
  var lens = Lens()
  lens.resize(400.0, 800.0)
  expect lens.place_at(200.0, 800.0).x < 0.1 and lens.place_at(200.0, 0.0).x > 159.9
}
