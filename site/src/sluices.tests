import ./chart
import ./delta { Delta }
import ./land { Land }
import ./testing/checks { cells_beside }
import ./testing/scenes { crowd }
import ./ticks { ticks_in }

// Every cell that an eel could get to from a place at any tide, even by cutting corners.
fn reachable(from: Vec2, gates: Gates) -> Set<Int> {
  (ground, walls) = (Land(), gates.walls())
  var seen = Set.of([grid.cell_at(from)]), frontier: List<Int> = [grid.cell_at(from)]
  while frontier.pop() is some(cell) {
    for next in grid.cells_near(grid.center(cell), grid.center(cell), 1.5) {
      if seen.has(next) or walls.has(next) or not ground.can_flood(next) { continue }
      if chart.inland(grid.center(next)) < 25.0 { continue }
      seen.add(next)
      frontier.push(next)
    }
  }

  seen
}

test "a shut sluice leaves no way round, and an open one lets eels through" {
  sluice = each(Sluice.all)
  var gates = Gates { all: Sluice.all.map(one => Gate { sluice: one, is_open: false, swing: 0.0 }) }
  along = sluice.half_wall().perpendicular().normalize_or_zero() * 3.0
  (below, above) = (sluice.middle() + along, sluice.middle() - along)

  // The two sides of the cross cut also meet at sea, so that's left out of the search.
  expect not reachable(below, gates).has(grid.cell_at(above))
  gates.toggle(sluice)
  expect reachable(below, gates).has(grid.cell_at(above))
}

// ## In a running delta

fn set_gate(edit world: Delta, sluice: Sluice, is_open: Bool) {
  if world.gates.all[Int(sluice)].is_open != is_open { world.toggle(sluice) }
}

// How far a place is along the channel from the line of the gates. The two sides differ in sign.
fn past(sluice: Sluice, at: Vec2) -> F32 {
  (at - sluice.middle()).dot(sluice.half_wall().perpendicular().normalize_or_zero())
}

// Runs for some seconds, and counts the times that an eel crosses the line of the wall.
fn run_counting_crossings(edit world: Delta, sluice: Sluice, seconds: Int) -> Int {
  var crossings = 0
  for _ in 0..ticks_in(seconds) {
    before = copy world.shoal.eels
    world.step()
    for k, one in before {
      is_near = (one.at - sluice.middle()).length() < sluice.half_wall().length()
      has_crossed = past(sluice, one.at) * past(sluice, world.shoal.eels[k].at) < 0.0
      if one.is_in_delta() and is_near and has_crossed { crossings += 1 }
    }
  }

  crossings
}

test "gates that shut on a passing pulse let no eel through, on the flood or on the ebb" {
  set_time_limit(5m)
  sluice = each(Sluice.all)
  var world = Delta.at_dusk(1)
  set_gate(edit world, sluice, true)
  world.run_for(24)

  // They shut at every third second of a tide, on a crowd that's in and around the gateway.
  var would_have_crossed = 0, caught = 0
  for _ in 0..8 {
    var open = delta.with_only(world, crowd(world, sluice.middle(), 5.0, 600))
    open.run_for(1)
    var shut = copy open
    shut.toggle(sluice)
    caught += shut.shoal.eels.count(one => {
      one.stage == :traveling and not shut.water.can_swim_at(one.at)
    })

    expect run_counting_crossings(edit shut, sluice, 26) == 0
    would_have_crossed += run_counting_crossings(edit open, sluice, 3)
    world.run_for(3)
  }

  expect caught > 100 and would_have_crossed > 100
}

// The cells near a sluice that water could run to from one side of its gates, at any tide.
fn pound(world: Delta, sluice: Sluice, side: F32) -> Set<Int> {
  walls = Set.of(world.gates.walls())
  var frontier: List<Int> = [grid.cell_at(beside(sluice, side))]
  var seen = Set.of(frontier)
  while frontier.pop() is some(cell) {
    for next in cells_beside(cell) {
      if seen.has(next) or walls.has(next) or not world.land.can_flood(next) { continue }
      if (grid.center(next) - sluice.middle()).length() > 12.0 { continue }
      seen.add(next)
      frontier.push(next)
    }
  }

  seen
}

fn beside(sluice: Sluice, side: F32) -> Vec2 {
  sluice.middle() + sluice.half_wall().perpendicular().normalize_or_zero() * (3.0 * side)
}

// Shuts a sluice, and digs from each side of its gates to a place near the end of its wall.
fn cut_beside(sluice: Sluice, one_end: Vec2, other_end: Vec2) -> Delta {
  var world = Delta.at_dusk(1)
  set_gate(edit world, sluice, false)
  world.dig(beside(sluice, 1.0), one_end)
  world.dig(beside(sluice, -1.0), other_end)
  world
}

// Puts a crowd at a place at each third second of two tides, and counts those that change sides.
fn eels_that_get_round(take world: Delta, sluice: Sluice, at: Vec2) -> Int {
  (below, above) = (pound(world, sluice, 1.0), pound(world, sluice, -1.0))
  var count = 0
  for _ in 0..16 {
    eels = crowd(world, at, 1.0, 1000)
    world = delta.with_only(world, eels)
    world.run_for(3)
    for k, one in eels {
      (from, to) = (grid.cell_at(one.at), grid.cell_at(world.shoal.eels[k].at))
      if (below.has(from) and above.has(to)) or (above.has(from) and below.has(to)) { count += 1 }
    }
  }

  count
}

// Each pair of cuts ends in two cells that only touch at a corner, between the wall and the marsh.
test "no eel slips between two cuts that all but meet round the end of a shut sluice" {
  set_time_limit(5m)
  (sluice, one_end, other_end, corner) = each(
    (Sluice.north, vec2(102.5, 28.5), vec2(105.5, 31.5), vec2(103, 31)),
    (Sluice.north, vec2(108.75, 20), vec2(112, 21.5), vec2(111, 19)),
    (Sluice.south, vec2(110, 48.5), vec2(113.5, 51.75), vec2(111, 51)),
    (Sluice.south, vec2(106.5, 38.5), vec2(110, 40.5), vec2(109, 38)),
    (Sluice.cross, vec2(90.25, 43.75), vec2(94.25, 39), vec2(92, 41)),
    (Sluice.mere, vec2(109.25, 64.5), vec2(111.75, 59.25), vec2(110, 62)),
  )
  world = cut_beside(sluice, one_end, other_end)
  expect not pound(world, sluice, 1.0).has(grid.cell_at(beside(sluice, -1.0)))
  expect eels_that_get_round(world, sluice, corner) == 0
}

test "two cuts that do meet take eels round a shut sluice" {
  sluice = each(Sluice.all)
  end = sluice.middle() + sluice.half_wall() * 1.5
  var world = cut_beside(sluice, end, end)
  world.run_for(24)

  eels = crowd(world, end, 3.0, 200)
  world = delta.with_only(world, eels)
  world.run_for(48)
  expect List
      .filled_by(eels.size, k => past(sluice, eels[k].at) * past(sluice, world.shoal.eels[k].at))
      .count(product => product < 0.0)
    > 20
}
