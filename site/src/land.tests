import shading

test "every channel is under water along its whole course, even at low tide" {
  land = Land()
  for channel in chart.channels {
    expect channel.course().filter(at => at.x < 158.0).all(at => land.height_at(at) < -1.2)
  }
}

test "every outlet reaches deep water" {
  land = Land()
  for outlet in chart.outlets {
    expect land.height_at(outlet.course().last() else panic("no course")) < -2.5
  }
}

test "Heron Pool has marsh all around it" {
  land = Land()
  for k in 0..60 {
    around = chart.pool(:heron_pool) + shading.direction(F32(k) * 0.105) * 12.0
    expect land.height_at(around) > marsh_height
  }
}

test "a bank is as wide as a cut and as high as the marsh, and the spade goes through it" {
  (first, from, to) = (Land(), vec2(110, 6), vec2(140, 8))
  expect not first.bed.any(is_bank)
  var land = copy first
  land.dig(from, to)
  land.fill(from, to)
  expect List
    .filled_by(grid.cell_count, cell => cell)
    .all(cell => land.can_flood(cell) == first.can_flood(cell))

  land.fill(vec2(20.5, 30), vec2(20.5, 40))
  across = List.filled_by(10, k => land.bed[grid.cell_at(vec2(F32(k) + 16.0, 35))])
  expect across.map(is_bank) == [false, true, true, true, true, true, true, true, false, false]

  land.dig(vec2(15, 35), vec2(26, 35))
  expect List.filled_by(10, k => land.height_at(vec2(F32(k) + 16.0, 35))).all(bed => bed < -1.5)
}

test "filling the whole map lowers nothing, and leaves just the sea, the pools and the piers" {
  first = Land()
  var land = copy first
  for y in 0..=100 by 4 { land.fill(vec2(0, F32(y)), vec2(160, F32(y))) }

  walls = Set.of(sluices.Gates(Sluice.all).walls())
  for cell, height in land.bed {
    at = grid.center(cell)
    is_by_pool = Headwater.all.any(home => (at - chart.pool(home)).length() < 8.0)
    if walls.has(cell) or chart.region(at) != :delta or not first.can_flood(cell) {
      expect height == first.bed[cell]
    } else if not is_by_pool or first.bed[cell] > -0.2 {
      expect height == marsh_height
    }
  }
}

test spared_at {
  vec2(5, 50)     => :open_sea
  vec2(141, 47)   => :pool(:heron_pool)
  vec2(141, 52.5) => :pool(:heron_pool)
  vec2(107, 25)   => :sluice(:north)
  vec2(114.5, 72) => :sluice(:mere)
  vec2(129, 31)   => none
  vec2(25, 40)    => none
}
