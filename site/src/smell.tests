import shading { Vec2 }
import ./delta { Delta }
import ./sluices
import ./testing/checks { cells_beside, seaways, smells_sea }
import ./testing/scenes { dug_about }

test "the smell stops at shut sluices, and follows them and new cuts at once" {
  var world = Delta.at_dusk(1)
  (outlet, trunk, leat, heron_pool) = (vec2(57, 16), vec2(126, 31), vec2(118, 66), vec2(141, 47))
  places = [outlet, trunk, leat, heron_pool]
  expect places.map(at => smells_sea(world, at)) == [true, true, false, false]

  for sluice in [sluices.Sluice.north, :south, :mere] { world.toggle(sluice) }
  expect places.map(at => smells_sea(world, at)) == [true, false, true, false]

  world.dig(leat, heron_pool)
  expect places.map(at => smells_sea(world, at)) == [true, false, true, true]
}

test "the smell crosses a lip that every tide covers, and climbs a higher one but stops there" {
  var low = Delta.at_dusk(1), high = Delta.at_dusk(1)
  low.dig(vec2(57.5, 5), vec2(57.5, 10.3))
  high.dig(vec2(57.5, 5), vec2(57.5, 9.8))
  (hollow, lip) = (vec2(57.5, 5), vec2(57.5, 12.5))
  expect 0.0 < low.land.bed[grid.cell_at(lip)] < 0.25 < high.land.bed[grid.cell_at(lip)]
  expect smells_sea(low, hollow) and smells_sea(high, lip) and not smells_sea(high, hollow)
}

test "the smell is the same at every stage of the tide" {
  var world = Delta.at_dusk(1)
  first = copy world.water.smell
  for _ in 0..24 {
    world.run_for(1)
    expect world.water.smell == first
  }
}

// The cells beside this one that the smell points toward.
fn leads_to(smell: Smell, cell: Int) -> List<Int> {
  way = smell.whiff_in(cell)?.seaward else return []
  cells_beside(cell).filter(next => (grid.center(next) - grid.center(cell)).dot(way) > 0.0)
}

test "whatever is dug, the smell leads on along every way out, and is never past a wall" {
  set_time_limit(2m)
  world = dug_about(each(0..24))
  smell = world.water.smell
  (ways_out, waters) = (seaways(world, highest: 0.0), seaways(world))
  for cell in 0..grid.cell_count {
    if smell.reaches(cell) { expect waters.has(cell) }
    if not ways_out.has(cell) or is_sea(cell) { continue }
    onward = leads_to(smell, cell)
    expect onward.size > 0
    expect onward.all(next => ways_out.has(next) and smell.gain(cell, next) > 0)
  }
}

test "the smell leads round a headwater's pool, and not through it" {
  world = Delta.at_dusk(1)
  var cell = grid.cell_at(vec2(157, 20))
  while not is_sea(cell) {
    expect chart.region(grid.center(cell)) == :delta
    cell = leads_to(world.water.smell, cell)[0]
  }
}
