import shading { Vec2, vec2 }
import ./chart
import ./delta { Delta }

fn dam_trunk(edit world: Delta) { world.fill(vec2(126, 24), vec2(132, 38)) }

fn dig_to_heron_pool(edit world: Delta) { world.dig(vec2(115, 42), vec2(138, 47)) }

fn is_inside(world: Delta, one: Eel) -> Bool {
  one.is_in_delta() and world.water.is_staked[grid.cell_at(one.at)]
}

fn eels_inside(world: Delta) -> List<Eel> { world.shoal.eels.filter(one => is_inside(world, one)) }

fn smells_sea(world: Delta, at: Vec2) -> Bool { world.senses_at(at).sea_smell is not none }

// Runs the world, and checks that no ground rises under an eel, and that none gets in.
fn run_watching_stakes(edit world: Delta, seconds: Int) {
  for _ in 0..seconds * 30 {
    if world.water.stakes.is_empty() {
      world.advance()
      continue
    }

    inside = Set.of(eels_inside(world).map(one => one.number))
    bed = copy world.land.bed
    world.advance()
    for one in world.shoal.eels.filter(one => one.is_in_delta()) {
      cell = grid.cell_at(one.at)
      expect world.land.bed[cell] == bed[cell]
      if is_inside(world, one) { expect inside.has(one.number) }
    }
  }
}

test "a dam across the trunk waits for the eels in its way, and then stops the rest" {
  set_time_limit(5m)
  var world = Delta.at_dusk(1)
  before = copy world
  dam_trunk(edit world)
  expect world.shoal == before.shoal and eels_inside(world).size > 5
  expect eels_inside(world).all(one => smells_sea(world, one.at))

  // Most of it has risen, and is dry. The rest is as it was.
  marked = List
    .filled_by(grid.cell_count, cell => cell)
    .filter(cell => world.plan.bed[cell] != before.land.bed[cell])
  expect 0 < world.water.stakes.size < marked.size / 2
  for cell in marked {
    now = (world.land.bed[cell], world.water.depth[cell])
    was = (before.land.bed[cell], before.water.depth[cell])
    expect now == if world.water.is_staked[cell] { was } else { (land.marsh_height, 0.0) }
  }

  run_watching_stakes(edit world, 2 * 60)
  expect not smells_sea(world, chart.pool(:river))
  run_watching_stakes(edit world, 10 * 60)
  expect world.water.stakes.is_empty() and world.land == world.plan
  world.run_for(12 * 60)
  expect world.shoal.arrived_at(:river) <= 20 and world.shoal.census().entered >= 4500
}

test "with the trunk dammed, a cut takes the eels to Heron Pool" {
  set_time_limit(5m)
  var world = Delta.at_dusk(1)
  dig_to_heron_pool(edit world)
  dam_trunk(edit world)
  world.run_for(24 * 60)
  expect world.shoal.arrived_at(:heron_pool) >= 1200
}

// ## Taking work back

test "an undone cut lets its eels out and no others in, and is back at once when it's redone" {
  set_time_limit(5m)
  var world = Delta.at_dusk(1)
  first = world.works()
  dig_to_heron_pool(edit world)
  cut = world.works()
  world.run_for(6 * 60)

  before = copy world
  world.restore(first)
  expect world.shoal == before.shoal and world.time == before.time
  expect 15 < eels_inside(world).size < 60

  run_watching_stakes(edit world, 12 * 60)
  expect world.land == Land() and world.water.stakes.is_empty()
  expect world.shoal.arrived_at(:heron_pool) <= before.shoal.arrived_at(:heron_pool) + 30
  world.run_for(12 * 60)
  expect delta.older_than(world, 15.0) <= 10

  world.restore(cut)
  expect world.land == before.land
}

test "a long lake that's undone row by row drains its eels, and leaves no trace" {
  set_time_limit(10m)
  var world = Delta.at_dusk(1)
  var steps: List<delta.Works> = [world.works()]
  world.dig(vec2(57, 16), vec2(57, 4))
  for y in 2..=12 by 2 {
    steps.push(world.works())
    world.dig(vec2(57, F32(y)), vec2(157, F32(y)))
  }

  world.run_for(12 * 60)
  for step in reverse steps { world.restore(step) }
  expect eels_inside(world).size > 10
  run_watching_stakes(edit world, 12 * 60)
  expect world.land == Land() and world.water.stakes.is_empty()
  world.run_for(12 * 60)
  expect delta.older_than(world, 15.0) <= 10
}
