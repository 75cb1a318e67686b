// The cross cut runs from north to south here, and is about three cells wide.
const in_the_cut: Vec2 = vec2(92.6, 27)

test "a rung goes from bank to bank, whichever way the eel was facing" {
  var ladder = Ladder()
  ladder.mark(in_the_cut + vec2(0, 2), vec2(1, 0), Land())
  span = (ladder.rungs[0].to - ladder.rungs[0].from).abs()
  expect 2.5 < span.x < 4.0 and span.y < 1.0
}

test "eels that rest side by side share a rung, and one farther on starts another" {
  ground = Land()
  var ladder = Ladder()
  for offset in [vec2(0, 1), vec2(0.7, 1.3), vec2(0, 5)] {
    ladder.mark(in_the_cut + offset, vec2(0, -1), ground)
  }

  expect ladder.rungs.map(rung => rung.wear) == [2.0, 1.0]
}

test "a rest anywhere on the map has a rung beside it" (places: List<(u8, u8)>) {
  ground = Land()
  var ladder = Ladder()
  for (x, y) in places {
    at = vec2(F32(x), F32(y)) * grid.size / 256.0
    ladder.mark(at, direction(F32(x)), ground)
    expect ladder.rungs.any(rung => grid.distance_to_line(at, rung.from, rung.to) <= reach)
  }
}

test "a rest leaves more than a dot, even at the water's edge or if the eel has no course" {
  ground = Land()
  course = each(Vec2.zero(), vec2(1, 0))
  for cell in 0..grid.cell_count by 3 {
    var ladder = Ladder()
    ladder.mark(grid.center(cell), course, ground)
    rung = ladder.rungs[0]
    expect (rung.to - rung.from).length() > 0.99
    expect grid.distance_to_line(grid.center(cell), rung.from, rung.to) < 0.01
  }
}

test "a single rest's mark outlasts several tides, and then goes" {
  var ladder = Ladder()
  ladder.mark(in_the_cut, vec2(0, -1), Land())
  ladder.fade(100.0)
  expect ladder.rungs.size == 1
  ladder.fade(20.0)
  expect ladder.rungs.is_empty()
}

test "a bank covers the part of a rung that's under it, and leaves other rungs as they were" {
  var ground = Land()
  (crossed, covered, clear) = (
    Rung { from: vec2(20, 35), to: vec2(30, 35), wear: 3.0 },
    Rung { from: vec2(24, 36), to: vec2(26, 36), wear: 1.0 },
    Rung { from: vec2(20, 37), to: vec2(21.7, 37), wear: 2.0 },
  )
  var ladder = Ladder { rungs: [crossed, covered, clear] }
  ground.fill(vec2(25, 30), vec2(25, 40))
  ladder.cover(ground)
  expect ladder.rungs
    == [Rung { ..crossed, to: vec2(21.5, 35) }, Rung { ..crossed, from: vec2(28, 35) }, clear]
}
