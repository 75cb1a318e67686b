import random
import shading { Vec2, direction, vec2 }
import ./chart
import ./delta { Delta }
import ./sluices
import ./testing/checks { cells_beside, expect_calm, older_than, seaways, smells_sea }
import ./testing/scenes {
  crowd, dam_trunk, dig_to_heron_pool, dug_about, fill_and_finish_stroke, fill_without_finishing,
}
import ./ticks { ticks_in }

fn every_cell() -> List<Int> { List.filled_by(grid.cell_count, cell => cell) }

fn is_inside(world: Delta, one: Eel) -> Bool {
  one.is_in_delta() and world.water.is_staked[grid.cell_at(one.at)]
}

fn eels_inside(world: Delta) -> List<Eel> { world.shoal.eels.filter(one => is_inside(world, one)) }

// Runs the world, and checks that no ground rises under an eel, and that none gets in.
fn run_watching_stakes(edit world: Delta, seconds: Int) {
  for _ in 0..ticks_in(seconds) {
    if world.water.stakes.is_empty() {
      world.advance()
      continue
    }

    inside = Set.of(eels_inside(world).map(one => one.number))
    bed = copy world.land.bed
    world.advance()
    for one in world.shoal.eels.filter(one => one.is_in_delta()) {
      cell = grid.cell_at(one.at)
      expect world.land.bed[cell] == bed[cell]
      if is_inside(world, one) { expect inside.has(one.number) }
    }
  }
}

test "a dam across the trunk waits for the eels in its way, and then stops the rest" {
  set_time_limit(5m)
  var world = Delta.at_dusk(1)
  before = copy world
  dam_trunk(edit world)
  expect world.shoal == before.shoal and eels_inside(world).size > 5
  expect eels_inside(world).all(one => smells_sea(world, one.at))

  // Most of it has risen, and is dry. The rest is as it was.
  marked = every_cell().filter(cell => world.plan.bed[cell] != before.land.bed[cell])
  expect 0 < world.water.stakes.size < marked.size / 2
  for cell in marked {
    now = (world.land.bed[cell], world.water.depth[cell])
    was = (before.land.bed[cell], before.water.depth[cell])
    expect now == if world.water.is_staked[cell] { was } else { (land.marsh_height, 0.0) }
  }

  run_watching_stakes(edit world, 2 * 60)
  expect not smells_sea(world, chart.pool(:river))
  run_watching_stakes(edit world, 10 * 60)
  expect world.water.stakes.is_empty() and world.land == world.plan
  world.run_for(12 * 60)
  expect world.shoal.arrived_at(:river) <= 20 and world.shoal.census().entered >= 4500
}

test "with the trunk dammed, a cut takes the eels to Heron Pool" {
  set_time_limit(5m)
  var world = Delta.at_dusk(1)
  dig_to_heron_pool(edit world)
  dam_trunk(edit world)
  world.run_for(24 * 60)
  expect world.shoal.arrived_at(:heron_pool) >= 1200
}

// ## Taking work back

test "an undone cut lets its eels out and no others in, and is back at once when it's redone" {
  set_time_limit(5m)
  var world = Delta.at_dusk(1)
  first = world.works()
  dig_to_heron_pool(edit world)
  cut = world.works()
  world.run_for(6 * 60)

  before = copy world
  world.restore(first)
  expect world.shoal == before.shoal and world.time == before.time
  expect 15 < eels_inside(world).size < 60

  run_watching_stakes(edit world, 12 * 60)
  expect world.land == Land() and world.water.stakes.is_empty()
  expect world.shoal.arrived_at(:heron_pool) <= before.shoal.arrived_at(:heron_pool) + 30
  world.run_for(12 * 60)
  expect older_than(world, 15.0) <= 10

  world.restore(cut)
  expect world.land == before.land
}

test "a long lake that's undone row by row drains its eels, and leaves no trace" {
  set_time_limit(10m)
  var world = Delta.at_dusk(1)
  var steps: List<delta.Works> = [world.works()]
  world.dig(vec2(57, 16), vec2(57, 4))
  for y in 2..=12 by 2 {
    steps.push(world.works())
    world.dig(vec2(57, F32(y)), vec2(157, F32(y)))
  }

  world.run_for(12 * 60)
  for step in reverse steps { world.restore(step) }
  expect eels_inside(world).size > 10
  run_watching_stakes(edit world, 12 * 60)
  expect world.land == Land() and world.water.stakes.is_empty()
  world.run_for(12 * 60)
  expect older_than(world, 15.0) <= 10
}

// ## Ways off

test "a bank that's dragged through a crowd leaves each eel its way to the sea, as one stroke does" {
  set_time_limit(5m)
  var running = Delta.at_dusk(1), chance = random.new(1), mended = 0
  running.run_for(60)
  for _ in 0..60 {
    running.run_for(1)
    eels = running.shoal.eels.filter(one => one.is_in_delta())
    middle = eels[chance.below(eels.size)].at
    half = direction(F32(chance.float()) * 6.3) * 10.0
    var dragged = copy running, struck = copy running
    struck.fill(middle - half, middle + half)
    fill_without_finishing(edit dragged, middle - half, middle + half)
    if find_ways_off(dragged).cut_off > 0 { mended += 1 }

    dragged.finish_stroke(running.plan)
    expect find_ways_off(dragged).cut_off == 0 and find_ways_off(struck).cut_off == 0
    expect dragged.plan == struck.plan and dragged.shoal == running.shoal
    expect every_cell().all(cell => dragged.land.bed[cell] >= running.land.bed[cell])
  }

  expect mended > 1
}

// A delta with one eel in it, which is spent.
fn with_eel_at(world: Delta, at: Vec2) -> Delta {
  delta.with_only(world, [eel.spent_at(1, at, world.senses_at(at))])
}

test "an eel at the back of a dam keeps a narrow way to the front, which closes behind it" {
  var world = with_eel_at(Delta.at_dusk(1), vec2(130.5, 29.5))
  dam_trunk(edit world)
  way = world.water.stakes.map(grid.center)
  expect 5 <= way.size <= 9 and way.all(at => at.x < 131.0) and way.any(at => at.x < 127.0)

  for _ in 0..ticks_in(120) {
    if eels_inside(world).is_empty() { break }
    world.advance()
  }

  expect world.shoal.eels[0].at.x < 127.0
  world.run_for(1)
  expect world.water.stakes.is_empty() and world.land == world.plan
}

test "an eel that can't smell the sea keeps a way to the nearest open water" {
  (x, low, high): (F32, F32, F32) = each((123.5, 121.0, 124.0), (126.5, 126.0, 129.0))
  var world = with_eel_at(Delta.at_dusk(1), vec2(x, 69.9))
  world.fill(vec2(125, 62), vec2(125, 78))
  expect not smells_sea(world, vec2(x, 69.9)) and 2 <= world.water.stakes.size <= 3
  expect world.water.stakes.all(cell => low < grid.center(cell).x < high)
}

test "where there's no other water, just the eel's own cell waits, until it's dug a way out" {
  set_time_limit(2m)
  var world = Delta.at_dusk(1)
  (first, pond) = (world.works(), vec2(57.5, 5.5))
  world.dig(pond, pond)
  world = with_eel_at(world, pond)
  world.restore(first)
  world.run_for(10)
  expect world.water.stakes == [grid.cell_at(pond)]

  world.dig(pond + vec2(0, 1), vec2(57, 16))
  expect world.water.stakes == [grid.cell_at(pond)]
  world.run_for(90)
  expect world.water.stakes.is_empty()
  expect not world.shoal.eels.any(one => one.number == 1 and one.is_in_delta())
}

test "an eel's way doesn't lead into a gateway that the same stroke walls up" {
  above = vec2(108.5, 26.5)
  var world = with_eel_at(Delta.at_dusk(1), above)
  world.fill(vec2(103.6, 30.4), vec2(110.4, 20))
  expect eels_inside(world).size == 1 and smells_sea(world, above)
}

test "an eel that's caught under shut gates keeps a way off from beside them" {
  var world = Delta.at_dusk(1)
  (gates, edge) = (sluices.Sluice.mere, vec2(111.5, 65.5))
  world.fill(gates.middle() - gates.half_wall(), gates.middle() + gates.half_wall())
  walled_in = world.works()
  world.dig(vec2(106, 67), vec2(117, 64.5))
  world = with_eel_at(world, edge)
  world.restore(walled_in)
  expect not world.water.is_open[grid.cell_at(edge)] and eels_inside(world).size == 1
  expect smells_sea(world, edge - vec2(1, 0))
}

// ## Dams at sluices

fn eels_under(world: Delta, from: Vec2, to: Vec2) -> List<Eel> {
  stroke = Set.of(grid.cells_near(from, to, 3.0))
  world.shoal.eels.filter(one => one.is_in_delta() and stroke.has(grid.cell_at(one.at)))
}

test "a dam along an open sluice stakes every eel under it, and each has a way to the sea" {
  (from, to) = (vec2(108, 38), vec2(112, 50))
  var world = Delta.at_dusk(1)
  world.run_for(20)
  before = copy world.shoal
  fill_and_finish_stroke(edit world, [from, to])
  expect world.shoal == before and eels_under(world, from, to).size == 33
  expect eels_inside(world).size == 33 and eels_inside(world).all(one => smells_sea(world, one.at))
}

test "a dam along an open sluice ends as earth with no eel in it, and Undo takes it all back" {
  set_time_limit(20m)
  (sluice, from, to) = each(
    (sluices.Sluice.south, vec2(108, 38), vec2(112, 50)),
    (sluices.Sluice.north, vec2(110, 20), vec2(104, 30)),
  )
  var world = Delta.at_dusk(1)
  first = world.works()
  world.run_for(each(20, 45, 90, 200))
  fill_and_finish_stroke(edit world, [from, to])
  run_watching_stakes(edit world, 12 * 60)
  expect world.water.stakes.is_empty() and eels_under(world, from, to).size == 0
  half_span = sluice.half_wall().normalize_or_zero() * sluice.half_span
  between_piers = grid.cells_near(sluice.middle() - half_span, sluice.middle() + half_span, 0.5)
  expect between_piers.all(cell => land.is_bank(world.land.bed[cell]))

  world.restore(first)
  expect world.land == Land() and world.water.stakes.is_empty()
}

test "a dam aslant a sluice doesn't leak, and once it's dug through the gates work as before" {
  set_time_limit(5m)
  var built = Delta.at_dusk(1)
  built.toggle(:north)
  fill_and_finish_stroke(edit built, [vec2(115, 31), vec2(105, 57)])

  var world = Delta.at_dusk(1, built.works())
  expect not smells_sea(world, chart.pool(:river))
  world.run_for(12 * 60)
  expect world.shoal.arrived_at(:river) == 0

  world.dig(vec2(115, 42), vec2(104, 46))
  world.run_for(12 * 60)
  expect world.shoal.arrived_at(:river) >= 800 and smells_sea(world, chart.pool(:river))
  world.toggle(:south)
  expect not smells_sea(world, chart.pool(:river))
}

test "an eel whose way off leads through a sluice still has it after the gates have been shut" {
  above = vec2(111.5, 43.5)
  var world = with_eel_at(Delta.at_dusk(1), above)
  world.toggle(:north)
  world.fill(vec2(108, 38), vec2(112, 50))
  expect smells_sea(world, above)

  world.toggle(:south)
  expect eels_inside(world).size == 1 and not smells_sea(world, above)
  world.toggle(:south)
  expect smells_sea(world, above)
  world.run_for(120)
  expect world.water.stakes.is_empty()
}

test "a bank that's dragged up to shut gates leaves the eel behind them its way back upstream" {
  above = vec2(111.5, 43.5)
  var world = with_eel_at(Delta.at_dusk(1), above)
  for sluice in [sluices.Sluice.north, :south] { world.toggle(sluice) }
  before = copy world.plan
  for k in 0..6 {
    shift = vec2(F32(5 - k), 0)
    fill_without_finishing(edit world, vec2(108, 38) + shift, vec2(112, 50) + shift)
  }

  world.finish_stroke(before)
  expect has_way_off(world, world.plan, grid.cell_at(above), 0.25)
}

fn with_sluices(world: Delta, open: List<sluices.Sluice>) -> Delta {
  var after = copy world
  after.restore(delta.Works { ..world.works(), open_sluices: open })
  after
}

// Each eel that had a way off what's now to rise still has one. Returns how many that is.
fn expect_ways_kept(before: Delta, after: Delta) -> Int {
  cells = eels_inside(after).map(one => grid.cell_at(one.at))
  had_way = cells.filter(cell => has_way_off(before, after.plan, cell, 0.25))
  expect had_way.filter(cell => not has_way_off(after, after.plan, cell, land.marsh_height)) == []
  had_way.size
}

test "however a bank is drawn at a sluice, and its gates are worked, each eel keeps a way off" {
  set_time_limit(10m)
  sluice = each(sluices.Sluice.all)
  var running = with_sluices(Delta.at_dusk(1), sluices.Sluice.all), chance = random.new(Int(sluice))
  running.run_for(24)
  var kept = 0
  for _ in 0..40 {
    // The gates may shut on the eels.
    eels = crowd(running, sluice.middle(), 5.0, 4 + chance.below(30))
    crowded = delta.with_only(running, eels)
    before = with_sluices(crowded, sluices.Sluice.all.filter(_ => chance.chance(0.4)))
    bends = List.filled_by(2 + chance.below(3), _ => {
      sluice.middle() + direction(F32(chance.float()) * 6.3) * F32(chance.float() * 10.0)
    })

    var world = copy before
    for k in 1..bends.size { fill_without_finishing(edit world, bends[k - 1], bends[k]) }
    world.finish_stroke(before.plan)
    for k in 1..bends.size {
      expect eels_under(world, bends[k - 1], bends[k]).all(one => is_inside(world, one))
    }

    expect world.shoal == before.shoal
    for cell in eels.map(one => grid.cell_at(one.at)) {
      expect world.land.bed[cell] == before.land.bed[cell]
    }

    // An eel that's under shut gates waits for them to open.
    clear = eels.filter(one => before.water.is_open[grid.cell_at(one.at)])
    kept += expect_ways_kept(before, delta.with_only(world, clear))
    kept += expect_ways_kept(crowded, with_sluices(with_sluices(world, []), sluices.Sluice.all))
  }

  expect kept > 100
}

// ## Whatever the viewer does

// Whether an eel could get from a cell to water that a plan doesn't raise, without crossing ground
// that's as high as `highest`.
fn has_way_off(world: Delta, plan: Land, start: Int, highest: F32) -> Bool {
  var frontier: List<Int> = [start], seen = Set.of([start])
  while frontier.pop() is some(cell) {
    for next in cells_beside(cell) {
      if seen.has(next) or not world.water.is_open[next] { continue }
      if world.land.bed[next] >= highest { continue }
      if world.land.bed[next] >= plan.bed[next] { return true }
      seen.add(next)
      frontier.push(next)
    }
  }

  false
}

// Does one thing in a delta with eels and in one with none, near where the eels are.
fn meddle(edit worlds: List<Delta>, edit chance: random.Rng, near: Vec2, past: [delta.Works]) {
  from = near + direction(F32(chance.float()) * 6.3) * F32(chance.float() * 9.0)
  to = from + direction(F32(chance.float()) * 6.3) * F32(chance.float() * 16.0)
  (kind, sluice, works) = (chance.below(10), chance.below(4), past[chance.below(past.size)])
  for edit world in worlds {
    match kind {
      0..=2 => world.dig(from, to)
      3..=5 => world.fill(from, to)
      6 => world.toggle(sluices.Sluice.all[sluice])
      else => world.restore(works)
    }
  }
}

test "whatever is dug, filled or undone, eels keep their ground and a way off, and leave no trace" {
  set_time_limit(10m)
  seed = each(0..12)
  var worlds: List<Delta> = [Delta.at_dusk(seed), Delta(seed)], chance = random.new(seed)
  worlds[0].run_for(45)
  near = copy worlds[0].shoal.eels[chance.below(300)].at
  var past: List<delta.Works> = [worlds[0].works()], waited = 0
  for _ in 0..30 {
    before = copy worlds[0]
    meddle(edit worlds, edit chance, near, past)
    (world, empty) = (worlds[0], worlds[1])
    expect world.shoal == before.shoal and world.works() == empty.works()
    expect empty.water.stakes.is_empty()
    for cell, bed in world.land.bed {
      expect if world.water.is_staked[cell] {
        bed < empty.land.bed[cell] and bed == before.land.bed[cell]
      } else {
        bed == empty.land.bed[cell]
      }

      if bed >= land.marsh_height { expect world.water.depth[cell] == 0.0 }
    }

    for cell in Set.of(world.shoal.eels.filter(Eel.is_in_delta).map(one => grid.cell_at(one.at))) {
      expect world.land.bed[cell] <= before.land.bed[cell]
      if not world.water.is_staked[cell] or world.gates.walls() != before.gates.walls() { continue }
      waited += 1
      if has_way_off(before, world.plan, cell, 0.25) {
        expect has_way_off(world, world.plan, cell, land.marsh_height)
      }
    }

    // The quick way of shutting filled cells leaves the water just as the slow way would.
    var reshaped = copy world.water
    reshaped.reshape(world.land, world.gates.walls(), world.water.stakes)
    expect reshaped.is_open == world.water.is_open and reshaped.is_staked == world.water.is_staked
    expect every_cell()
      .all(cell => reshaped.smell.whiff_in(cell) == world.water.smell.whiff_in(cell))

    past.push(world.works())
    run_watching_stakes(edit worlds[0], chance.below(4))
    expect_calm(worlds[0])
  }

  expect waited > 20
}

test "spent eels find their way off any bank, and then its stakes go" {
  set_time_limit(10m)
  seed = each(0..12)
  var world = dug_about(seed), chance = random.new(seed)
  world.run_for(48)
  places = chart.channels.flat_map(channel => channel.course()).filter(at => at.x < 135.0)
  ways = seaways(world, highest: -0.5)
  reached = places.filter(at => ways.has(grid.cell_at(at)) and chart.inland(at) > 10.0)
  middle = reached[chance.below(reached.size)]
  half = direction(F32(chance.float()) * 6.3) * 12.0
  cells = grid.cells_near(middle - half, middle + half, 3.0).filter(cell => ways.has(cell))
  world = delta.with_only(
    world,
    cells.map(cell => eel.spent_at(cell, grid.center(cell), world.senses_at(grid.center(cell)))),
  )

  world.fill(middle - half, middle + half)
  expect eels_inside(world).size > 10
  for _ in 0..10 * 6 {
    if world.water.stakes.is_empty() { break }
    run_watching_stakes(edit world, 10)
  }

  expect eels_inside(world).map(one => one.at) == [] and world.land == world.plan
}
