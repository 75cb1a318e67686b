import ./sky
import ./ticks { tick, ticks_in, ticks_per_second }

const north_arm: Vec2 = vec2(88, 22)

// Runs for some seconds from low water, and returns the current and the salt at a place, once a
// second.
fn watch(edit water: Water, ground: Land, at: Vec2, seconds: Int) -> List<(F32, F32)> {
  cell = grid.cell_at(at)
  var readings = List<(F32, F32)>()
  for k in 0..ticks_in(seconds) {
    water.step(ground, sky.at(F64(k) / F64(ticks_per_second)).sea_level, tick)
    if k % ticks_per_second == 0 {
      readings.push((water.current_at(grid.center(cell)).x, water.salt[cell]))
    }
  }

  readings
}

test "far up the delta, the flood runs in and gets saltier, and the ebb runs out for longer" {
  ground = Land()
  var water = Water(ground)
  tide = watch(edit water, ground, north_arm, 72)[48..]
  (flood, ebb) =
    (tide.filter(((speed, _)) => speed > 1.0), tide.filter(((speed, _)) => speed < -1.0))
  expect 5 <= flood.size < ebb.size
  expect flood[flood.size - 1].1 > flood[0].1 * 1.2
  expect water.toward_fresh(grid.cell_at(north_arm)).x > 0.0
}

test "flowing neither makes nor loses water, however it sloshes" {
  ground = Land()
  var water = Water(ground)
  for cell in grid.cells_near(vec2(30, 40), vec2(60, 33), 5.0) { water.depth[cell] += 2.0 }

  before = water.depth.sum(depth => F64(depth))
  for _ in 0..ticks_in(10) { water.flow(ground.bed, tick) }
  expect water.depth.sum(depth => F64(depth)).is_near(before, 0.01)
  expect water.salt.all(salt => 0.0 <= salt <= 1.0)
}

test "a wall across a channel stills the water behind it" {
  ground = Land()
  var open = Water(ground), walled = Water(ground)
  walled.reshape(ground, grid.cells_near(vec2(110, 63), vec2(111, 75), 1.0))
  leat = vec2(118, 66)
  expect watch(edit open, ground, leat, 24)[16..].any(((speed, _)) => speed.abs() > 1.0)
  expect watch(edit walled, ground, leat, 24)[16..].all(((speed, _)) => speed.abs() < 0.1)
  expect not walled.can_swim_at(vec2(110.5, 69)) and open.can_swim_at(vec2(110.5, 69))
}

test "there's no way past the corner where two walls touch, or over one, however short the move" {
  ground = Land()
  (here, east, south) = (vec2(20.99, 50.99), vec2(21.01, 50.99), vec2(20.99, 51.01))
  beyond = vec2(21.01, 51.01)
  one_wall = Water(ground, [grid.cell_at(each(east, south))])
  expect one_wall.room(here, beyond) > 1.0 and one_wall.room(beyond, here) > 1.0

  both = Water(ground, [grid.cell_at(east), grid.cell_at(south)])
  expect both.room(here, beyond) == 0.0 and both.room(beyond, here) == 0.0
  expect both.room(here, east) == 0.0 and both.room(here, east + vec2(1, 0)) == 0.0
  expect both.room(here, here) > 1.0 and both.room(east, here) > 1.0
}

test "stakes let an eel out and along, but not in, nor across their corner" {
  ground = Land()
  (here, east, south) = (vec2(20.99, 50.99), vec2(21.01, 50.99), vec2(20.99, 51.01))
  var water = Water(ground)
  water.reshape(ground, [], [grid.cell_at(east), grid.cell_at(south)])
  expect water.room(here, east) == 0.0 and water.room(here, vec2(21.01, 51.01)) == 0.0
  expect water.room(east, here) > 1.0 and water.room(east, south) > 1.0
  expect water.can_swim_at(here) and not water.can_swim_at(east)
}

test "the tide passes stakes as if they weren't there, and the smell passes in but not out" {
  ground = Land()
  (fence, leat) = (grid.cells_near(vec2(110, 63), vec2(111, 75), 1.0), vec2(118, 66))
  var open = Water(ground), staked = Water(ground)
  staked.reshape(ground, [], fence)
  expect watch(edit staked, ground, leat, 24) == watch(edit open, ground, leat, 24)
  expect staked.smell.reaches(grid.cell_at(vec2(110.5, 69)))
  expect open.smell.reaches(grid.cell_at(leat)) and not staked.smell.reaches(grid.cell_at(leat))
}

test "the smell leads round stakes, and never into them" {
  ground = Land()
  var water = Water(ground)
  fence = grid.cells_near(north_arm, north_arm, 1.2)
  water.reshape(ground, [], fence)
  for cell in grid.cells_near(north_arm, north_arm, 2.5).filter(cell => not fence.has(cell)) {
    way = water.smell.whiff_in(cell)?.seaward else panic("there's no smell")
    sides = [
      cell + Int(way.x.sign().to_int_clamped()),
      cell + way.y.sign().to_int_clamped() * width,
    ]
    expect way.length() > 0.9 and not sides.any(side => fence.has(side))
  }
}
