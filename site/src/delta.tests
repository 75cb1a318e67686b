import shading { fract, vec2 }
import ./places { Headwater }
import ./testing/checks { expect_calm, older_than, seaways }
import ./testing/scenes { dig_to_heron_pool, dug_about, fill_and_finish_stroke, laid_out }
import ./ticks { ticks_per_second }

fn mean_inland(delta: Delta, first: Int) -> F32 {
  delta.shoal.eels[..first].sum(one => chart.inland(one.at)) / F32(first)
}

test "the first pulse climbs on each night tide, though the river runs the other way" {
  var delta = Delta(1)
  delta.run_for(24)
  (pulse, start) = (delta.shoal.eels.size, mean_inland(delta, delta.shoal.eels.size))
  expect pulse > 80

  delta.run_for(24)
  second = mean_inland(delta, pulse)
  delta.run_for(24)
  expect second > start + 10.0 and mean_inland(delta, pulse) > second + 8.0
}

test "eels in the lower delta are up on a night flood, and down on its ebb" {
  var delta = Delta(1)
  delta.run_for(37)
  lower = delta.shoal.eels.filter(one => 10.0 < chart.inland(one.at) < 35.0)
  expect lower.count(one => one.stage == :traveling) > lower.size * 8 / 10 > 20

  delta.run_for(12)
  later = delta.shoal.eels.filter(one => 10.0 < chart.inland(one.at) < 35.0)
  expect later.count(one => one.stage == :resting) > later.size * 9 / 10 > 20
}

test "every eel that's resting has a rung beside it" {
  var delta = Delta.at_dusk(1)
  delta.run_for(15)
  resting = delta.shoal.eels.filter(one => one.stage == :resting)
  expect resting.size > 300
  for one in resting {
    expect delta.ladder.rungs.any(rung => grid.distance_to_line(one.at, rung.from, rung.to) <= 1.5)
  }
}

test "no eel reaches Alder Mere until its sluice is opened, and then many do" {
  set_time_limit(2m)
  var delta = Delta.at_dusk(1)
  delta.run_for(110)
  expect delta.shoal.arrived_at(:river) > 50
  expect not delta.shoal.eels.any(one => one.at.x > 114.0 and one.at.y > 60.0)

  delta.toggle(:mere)
  delta.run_for(75)
  expect delta.shoal.arrived_at(:alder_mere) > 10
}

test "lamps across the north arm hold its eels back, until they're taken down" {
  set_time_limit(2m)
  var dark = Delta.at_dusk(1)
  var lit = copy dark
  banks = [vec2(84, 19), vec2(85, 28)]
  for at in banks { expect lit.toggle_lamp(at) == :hung }

  dark.run_for(55)
  lit.run_for(55)
  held = waiting_below_lamps(lit)
  expect held > waiting_below_lamps(dark) * 2 and held > 100

  for at in banks { expect lit.toggle_lamp(at) == :taken_down }
  lit.run_for(80)
  expect waiting_below_lamps(lit) < held / 3
}

fn is_below_lamps(one: eel.Eel) -> Bool {
  one.is_in_delta() and 70.0 < one.at.x < 86.0 and one.at.y < 34.0
}

fn waiting_below_lamps(delta: Delta) -> Int { delta.shoal.eels[..600].count(is_below_lamps) }

test "a channel cut to Heron Pool brings the tide there, and eels with it" {
  set_time_limit(2m)
  var delta = Delta.at_dusk(1)
  dig_to_heron_pool(edit delta)
  delta.run_for(120)
  expect delta.shoal.arrived_at(:heron_pool) > 10
}

type Meddling = toggle(Sluice) | dig(u8, u8, u8, u8) | lamp(u8, u8) | wait
type Meddlings = List<Meddling> where it.size <= 8

// Some of these are off the map.
fn place(x: u8, y: u8) -> Vec2 { vec2(F32(x) * 0.7 - 10.0, F32(y) * 0.47 - 10.0) }

// A rung that's too short to make out isn't a mark.
fn has_fresh_mark(delta: Delta, at: Vec2) -> Bool {
  delta.ladder.rungs.any(rung => {
    is_fresh = rung.age == 0.0 and rung.wear >= 1.0
    is_long_enough = (rung.to - rung.from).length() > 0.99
    is_fresh and is_long_enough and grid.distance_to_line(at, rung.from, rung.to) <= 1.5
  })
}

// Runs for a second, and checks the spec's rules after each tick.
fn run_by_the_rules(edit delta: Delta) {
  for _ in 0..ticks_per_second {
    (before, old_salt) = (copy delta.shoal.eels, copy delta.water.salt)
    delta.step()
    expect before.size <= delta.shoal.eels.size
    for k, one in before {
      (after, cell) = (delta.shoal.eels[k], grid.cell_at(one.at))
      if one.stage == :resting { expect after.at == one.at }
      if one.stage != :resting and after.stage == :resting {
        expect has_fresh_mark(delta, after.at)
      }

      if one.stage == :resting and after.stage == :traveling and not one.is_spent() {
        expect delta.water.salt[cell] > old_salt[cell]
      }
    }

    now = delta.shoal.census()
    expect now.entered == now.traveling + now.resting + now.arrived + now.carried_out
  }

  expect_calm(delta)

  // Nothing is filled here, so even an eel whose journey is over was last in water.
  expect delta.shoal.eels.all(one => delta.land.can_flood(grid.cell_at(one.at)))
}

test "the rules hold, and the water stays calm, whatever the viewer does" (meddlings: Meddlings) {
  set_time_limit(10m)
  var delta = Delta.at_dusk(meddlings.size)
  for meddling in meddlings {
    match meddling {
      :toggle(sluice) => delta.toggle(sluice)
      :dig(x, y, to_x, to_y) => delta.dig(place(x, y), place(to_x, to_y))
      :lamp(x, y) => _ = delta.toggle_lamp(place(x, y))
      :wait => run_by_the_rules(edit delta)
    }

    run_by_the_rules(edit delta)
  }
}

test "every rest leaves a mark, through ten minutes in which the viewer digs and works the sluices" {
  set_time_limit(5m)
  seed = each(1, 2)
  var delta = Delta.at_dusk(seed), chance = random.new(seed), fresh_rests = 0
  for second in 0..10 * 60 {
    // The viewer goes where the eels are.
    swimmers = delta.shoal.eels.filter(one => one.stage == :traveling)
    if second % 7 == 0 { delta.toggle(Sluice.all[chance.below(4)]) }
    if second % 11 == 0 and swimmers.size > 0 {
      from = copy swimmers[chance.below(swimmers.size)].at
      delta.dig(from, from + direction(F32(chance.float() * tau)) * 9.0)
    }

    run_by_the_rules(edit delta)
    fresh_rests += delta.shoal.eels.count(one => {
      one.stage == :resting and one.seconds_in_stage < 1.0
    })
  }

  expect fresh_rests > 10_000
}

test "the sea can flood a delta that has been dug away entirely" {
  set_time_limit(2m)
  var delta = Delta.at_dusk(1)
  for y in 0..100 by 2 { delta.dig(vec2(0, F32(y)), vec2(160, F32(y))) }
  for _ in 0..40 { run_by_the_rules(edit delta) }
}

test "most eels sit out a flood that comes by day" {
  set_time_limit(2m)
  var delta = Delta.at_dusk(1)
  delta.run_for(74)
  lower = delta.shoal.eels.filter(one => one.is_in_delta() and 10.0 < chart.inland(one.at) < 35.0)
  expect lower.count(one => one.doubt(delta.senses_at(one.at)) == :too_bright) > lower.size / 2
  expect lower.count(one => one.stage == :traveling) < lower.size / 4 and lower.size > 100
}

// ## Keeping the delta moving

// Runs on to minute 24 of the page, from `minute`. By then the old eels should have gone, and new
// ones should have taken their places.
fn expect_to_keep_moving(edit delta: Delta, minute: Int = 0) {
  delta.run_for((12 - minute) * 60)
  halfway = delta.shoal.census().entered
  delta.run_for(12 * 60)
  expect delta.shoal.eels.count(one => one.is_in_delta() and one.age > 12.0 * 60.0) <= 160
  expect delta.shoal.census().entered - halfway >= 1200
}

test "left alone, the delta keeps moving, and thousands arrive" {
  set_time_limit(30m)
  var delta = Delta.at_dusk(1)
  expect_to_keep_moving(edit delta)
  expect delta.shoal.census().arrived == 5789 and delta.shoal.census().entered == 8451
  expect_to_drain(edit delta, minute: 24)
}

test "a lamp on the trunk holds most eels back, and the delta keeps moving" {
  set_time_limit(10m)
  var delta = Delta.at_dusk(1)
  expect delta.toggle_lamp(vec2(128, 27)) == :hung

  // With no lamp, nearly 700 have arrived by now.
  delta.run_for(5 * 60)
  expect delta.shoal.arrived_at(:river) <= 167
  expect_to_keep_moving(edit delta, minute: 5)
}

test "a lamp on each bank of the trunk lets no eel by, and the delta keeps moving" {
  set_time_limit(5m)
  var delta = Delta.at_dusk(1)
  for at in [vec2(128, 27), vec2(130, 36)] { expect delta.toggle_lamp(at) == :hung }
  delta.run_for(5 * 60)
  expect delta.shoal.arrived_at(:river) == 0
  expect_to_keep_moving(edit delta, minute: 5)
}

test "with the North sluice shut, or the South, or both, the delta keeps moving" {
  set_time_limit(40m)
  shut: List<Sluice> = each([:north], [:south], [:north, :south])
  var delta = Delta.at_dusk(1)
  for sluice in shut { delta.toggle(sluice) }
  expect_to_keep_moving(edit delta)
}

// Runs on to minute 60 of the page, from `minute`.
fn expect_to_drain(edit delta: Delta, minute: Int = 0) {
  delta.run_for((48 - minute) * 60)
  earlier = delta.shoal.census().entered
  delta.run_for(12 * 60)
  expect older_than(delta, 30.0) <= 20
  expect delta.shoal.census().entered - earlier >= 2200
}

test "the delta drains with a long lake dug off its northmost outlet" {
  set_time_limit(45m)
  rows: List<F32> = each([4.0, 7.0, 10.0], [2.0, 4.0, 6.0, 8.0, 10.0, 12.0])
  var delta = Delta.at_dusk(1)
  delta.dig(vec2(57, 16), vec2(57, 4))
  for y in rows { delta.dig(vec2(57, y), vec2(157, y)) }
  expect_to_drain(edit delta)
}

test "the delta drains by a narrow way round a shut sluice" {
  set_time_limit(30m)
  var delta = Delta.at_dusk(1)
  delta.toggle(:north)
  delta.toggle(:south)
  delta.dig(vec2(116, 7), vec2(106, 29))
  delta.dig(vec2(108, 17), vec2(112, 33))
  expect_to_drain(edit delta)
}

test "eels that the flood has washed into a hollow leave once a sluice gives them a way out" {
  set_time_limit(10m)
  var delta = Delta.at_dusk(1)
  delta.toggle(:north)
  delta.toggle(:south)
  delta.dig(vec2(103, 52), vec2(109, 38))
  delta.run_for(24 * 60)
  expect delta.shoal.eels.any(one => one.is_spent() and (one.at - vec2(107, 37)).length() < 2.0)

  delta.toggle(:south)
  delta.run_for(12 * 60)
  expect older_than(delta, 20.0) == 0
}

// A spent eel in every fifth cell that's below the mean sea. That leaves out the headwaters and
// their shores, from which the way to the sea may lead through a pool.
fn strew_spent_eels(delta: Delta) -> List<eel.Eel> {
  var eels = List<eel.Eel>()
  for cell in 0..grid.cell_count by 5 {
    at = grid.center(cell + cell / grid.width % 5)
    is_by_pool = at.x > 149.0 or Headwater.all.any(home => (at - chart.pool(home)).length() < 9.0)
    is_under_water = delta.land.height_at(at) < 0.0 and grid.is_inner(grid.cell_at(at))
    if is_under_water and chart.region(at) == :delta and not is_by_pool {
      eels.push(eel.spent_at(cell, at, delta.senses_at(at)))
    }
  }

  eels
}

// Runs the delta with some more eels in it. None may move faster than the water and its own tail.
fn run_with(edit delta: Delta, edit eels: List<eel.Eel>, seconds: Int) {
  for _ in 0..ticks_in(seconds) {
    delta.step()
    for edit one in eels {
      if not one.is_in_delta() { continue }
      from = copy one.at
      one.step(delta.senses_at(from), tick, delta.water)
      expect (one.at - from).length() < 0.31
    }
  }
}

test "from anywhere, a spent eel takes any way to the sea, and if there's none it waits for one" {
  set_time_limit(40m)
  layout = each(0..16)
  var delta = laid_out(layout)
  delta.run_for(60 + layout * 4)

  var eels = strew_spent_eels(delta)
  ways = seaways(delta)
  has_way = eels.map(one => ways.has(grid.cell_at(one.at)))
  expect has_way.count(it => it) > 400
  run_with(edit delta, edit eels, 5 * 60)
  for k, one in eels {
    expect if has_way[k] { one.stage == :carried_out } else { one.is_in_delta() }
  }

  for gate in copy delta.gates.all {
    if not gate.is_open { delta.toggle(gate.sluice) }
  }

  run_with(edit delta, edit eels, 5 * 60)
  expect eels.all(one => one.stage == :carried_out)
}

test "a spent eel gets out of the nook that a cut leaves beside the Cross sluice" {
  var delta = Delta.at_dusk(1)
  delta.dig(vec2(107, 70), vec2(77, 13))
  delta.run_for(24)
  nook = vec2(88.9, 38.1)
  var eels = List.filled_by(20, number => eel.spent_at(number, nook, delta.senses_at(nook)))
  run_with(edit delta, edit eels, 3 * 60)
  expect eels.count(one => one.stage == :carried_out) == 20
}

test "however the ground is cut round a sluice, no spent eel with a way out is pinned to one spot" {
  set_time_limit(10m)
  seed = each(0..32)
  sluice = Sluice.all[seed % 4]
  var delta = with_only(laid_out(seed / 2), []), chance = random.new(seed)
  for _ in 0..2 {
    through = sluice.middle() + sluice.half_wall() * F32(chance.float() * 2.0 - 1.0)
    along = direction(F32(chance.float() * tau)) * 12.0
    delta.dig(through - along, through + along)
  }

  delta.run_for(24)
  ways = seaways(delta, highest: -0.2)
  var eels = grid.cells_near(sluice.middle(), sluice.middle(), 9.0)
    .filter(cell => ways.has(cell))
    .map(cell => eel.spent_at(cell, grid.center(cell), delta.senses_at(grid.center(cell))))
  expect eels.size > 20

  // They have two tides in which to get stuck, and four in which to get a cell away.
  run_with(edit delta, edit eels, 48)
  eels.retain(one => one.is_in_delta())
  spots = Map.of(eels, one => (one.number, one.at))
  for _ in 0..96 {
    if eels.is_empty() { break }
    run_with(edit delta, edit eels, 1)
    eels.retain(one => one.is_in_delta() and (one.at - spots[one.number]).length() < 1.0)
  }

  expect eels.map(one => one.at) == []
}

// Strews spent eels wherever there's a way out, and gives them a quarter of an hour to take it.
// That may lead through a headwater's pool, and the flood may wash a few over a lip and shut them
// in.
fn expect_ways_out_to_be_taken(take delta: Delta) {
  delta.run_for(48)
  ways = seaways(delta, highest: 0.0)
  var eels = strew_spent_eels(delta).filter(one => ways.has(grid.cell_at(one.at)))
  strewn = eels.size
  expect strewn > 400

  var carried_out = 0, arrived = 0
  for _ in 0..15 * 6 {
    if eels.is_empty() { break }
    run_with(edit delta, edit eels, 10)
    carried_out += eels.count(one => one.stage == :carried_out)
    arrived += eels.count(one => one.stage is :arrived(_))
    eels.retain(one => one.is_in_delta())
  }

  expect eels.map(one => one.at).filter(at => ways.has(grid.cell_at(at))) == []
  expect carried_out > (strewn - arrived) * 9 / 10 and carried_out > arrived
}

test "whatever is dug, and however the lamps and sluices are left, spent eels take any way out" {
  set_time_limit(20m)
  expect_ways_out_to_be_taken(dug_about(each(0..24)))
}

test "spent eels squeeze out by a way that's barely under water" {
  set_time_limit(2m)
  var delta = Delta.at_dusk(1)
  delta.toggle(:south)
  delta.dig(vec2(114.9, 77.5), vec2(114.1, 67))
  expect -0.02 < delta.land.bed[grid.cell_at(vec2(112, 72))] < 0.0
  expect_ways_out_to_be_taken(delta)
}

// The river stands higher than Heron Pool, so it pours down this cut faster than an eel can swim.
test "spent eels don't swim for good against a stream, where their only way out is up it" {
  set_time_limit(3m)
  var delta = Delta.at_dusk(1)
  for sluice in [Sluice.north, :south] { delta.toggle(sluice) }
  bends: List<Vec2> = [vec2(141, 47), vec2(158, 36.2), vec2(158, 2), vec2(20, 50)]
  for k in 1..bends.size { delta.dig(bends[k - 1], bends[k]) }
  delta.run_for(48)

  stream = vec2(152, 40)
  expect seaways(delta, highest: 0.0).has(grid.cell_at(stream))
  var eels = List.filled_by(20, number => eel.spent_at(number, stream, delta.senses_at(stream)))
  run_with(edit delta, edit eels, 6 * 60)
  expect eels.count(one => one.is_in_delta()) == 0
}

test "lamps that drive eels up the banks leave none there for good" {
  set_time_limit(5m)
  var delta = Delta.at_dusk(1)
  for at in [vec2(84, 19), vec2(85, 28), vec2(85, 50), vec2(95, 60)] {
    expect delta.toggle_lamp(at) == :hung
  }

  delta.run_for(24 * 60)
  expect delta.shoal.eels.count(one => one.is_in_delta() and one.age > 18.0 * 60.0) == 0
}

test "wherever the highest tides leave an eel, even the lowest bring it water to rise into" {
  set_time_limit(20m)
  var delta = laid_out(3 * each(0..=5))
  ways = seaways(delta)

  // The tides are highest at 500 seconds, and lowest at 750.
  delta.run_for(540)
  var dry = delta.shoal.eels.filter(one => one.is_in_delta() and ways.has(grid.cell_at(one.at)))
  expect dry.size > 500
  delta.run_for(190)
  for _ in 0..ticks_in(24) {
    delta.step()
    dry.retain(one => delta.senses_at(one.at).depth < eel.least_depth)
  }

  expect dry.map(one => one.at) == []
}

// ## Entering from the sea

const sea_wall: List<Vec2> = [vec2(22, 0), vec2(19, 28), vec2(29, 58), vec2(48, 79), vec2(86, 99)]

fn behind_sea_wall() -> Delta {
  var delta = Delta.at_dusk(1)
  fill_and_finish_stroke(edit delta, sea_wall)
  delta
}

test "no new eel appears behind a sea wall, and they come again once it's undone" {
  set_time_limit(5m)
  var delta = behind_sea_wall()
  (earlier, seaward) = (delta.shoal.census().entered, seaways(Delta(1, delta.works())))
  for _ in 0..6 * 60 {
    delta.run_for(1)
    newcomers = delta.shoal.eels.filter(one => one.number > earlier)
    expect newcomers.map(one => one.at).filter(at => not seaward.has(grid.cell_at(at))) == []
  }

  expect earlier < delta.shoal.census().entered <= 750
  delta.restore(Works.at_first())
  delta.run_for(18 * 60)
  expect delta.shoal.arrived_at(:river) >= 3000
}

test "a sea wall that's kept has earlier tides' eels behind it, but the delta never fills" {
  set_time_limit(5m)
  var delta = Delta.at_dusk(1, behind_sea_wall().works())
  at_first = delta.shoal.census().entered
  expect delta.shoal.eels.count(one => chart.inland(one.at) > 20.0) > 300
  for _ in 0..12 * 60 {
    delta.run_for(1)
    expect not delta.shoal.census().is_full()
  }

  expect delta.shoal.census().entered - at_first <= 300
}

test "a cut through a sea wall lets eels enter again" {
  set_time_limit(5m)
  var delta = behind_sea_wall()
  delta.run_for(6 * 60)
  delta.dig(vec2(14, 15), vec2(33, 16))
  delta.run_for(18 * 60)
  expect delta.shoal.census().entered >= 2500
}

// ## Tides that keep to no schedule

fn wild_tide(time: F32) -> F32 { (time * 0.33 + (time * 0.11).sin() * 2.0).sin() * 0.45 }

fn night(sea_level: F32, is_flooding: Bool) -> Sky {
  Sky { sea_level, is_flooding, sun: 3.0, daylight: 0.0 }
}

// Runs a delta through one long night, under any tide at all.
fn run_under(edit delta: Delta, seconds: Int, tide: fn(F32) -> F32) {
  for k in 0..ticks_in(seconds) {
    (sea_level, next) =
      (tide(F32(k) / F32(ticks_per_second)), tide(F32(k + 1) / F32(ticks_per_second)))
    delta.step_under(night(sea_level, next > sea_level))
  }
}

// How far the eels in the outlets get under a tide, on average.
fn climb_under(tide: fn(F32) -> F32) -> F32 {
  var delta = Delta(1)
  for channel in chart.outlets {
    for at in channel.course().filter(at => 12.0 < chart.inland(at) < 25.0) {
      delta.admit_near(at, 0.0)
    }
  }

  (pulse, start) = (delta.shoal.eels.size, mean_inland(delta, delta.shoal.eels.size))
  run_under(edit delta, 70, tide)
  mean_inland(delta, pulse) - start
}

test "eels climb on a tide that keeps to no schedule, and get nowhere without one" {
  expect climb_under(wild_tide) > 25.0
  expect climb_under(_ => 0.0) < 3.0
}

// Spent eels wherever there's a way to the sea, and after them the climbers that were there at
// dusk.
fn strewn_delta() -> Delta {
  delta = Delta.at_dusk(1)
  ways = seaways(delta)
  spent = strew_spent_eels(delta).filter(one => ways.has(grid.cell_at(one.at)))
  with_only(delta, spent + delta.shoal.eels)
}

test "spent eels leave on a tide that keeps to no schedule, rising as the water over them falls" {
  set_time_limit(2m)
  var delta = strewn_delta()
  spent = delta.shoal.eels.count(one => one.is_spent())
  expect spent > 400

  var rises = 0
  for k in 0..ticks_in(4 * 60) {
    (before, old_depth) = (copy delta.shoal.eels, copy delta.water.depth)

    // With no flood to bring them, no newcomers take the places of those that leave.
    delta.step_under(night(wild_tide(F32(k) / F32(ticks_per_second)), false))
    for slot, one in before {
      if not one.is_spent() or one.stage != :resting { continue }
      cell = grid.cell_at(one.at)
      (depth, has_risen) = (delta.water.depth[cell], delta.shoal.eels[slot].stage == :traveling)
      if has_risen { rises += 1 }
      if depth > old_depth[cell] + 0.0002 { expect not has_risen }
      if 0.12 <= depth < min(old_depth[cell] - 0.0002, 0.6) { expect has_risen }
    }
  }

  expect rises > 1000
  expect delta.shoal.eels[..spent].all(one => one.stage == :carried_out)
}

test "under the same tide and light, every eel does the same whatever the clock says" {
  var delta = strewn_delta()
  var later = Delta { ..delta, time: delta.time + each(6.0, 12.0, 52.0, 250.0) }
  run_under(edit delta, 40, wild_tide)
  run_under(edit later, 40, wild_tide)
  expect later.shoal == delta.shoal and delta.shoal.census().arrived > 0
}

// ## How eels lie

// The largest share of the numbers that are within a tenth of a cell of each other.
fn thickest_stripe(numbers: [F32]) -> F32 {
  counts = numbers.map(from => numbers.count(number => from <= number < from + 0.1))
  F32(counts.max() else 0) / F32(numbers.size)
}

test "the eels that a lamp holds lie scattered round the edge of its light" {
  set_time_limit(2m)
  var delta = Delta.at_dusk(1)
  expect delta.toggle_lamp(vec2(128, 27)) == :hung
  delta.run_for(5 * 60)

  lantern = delta.lamps.all[0].lantern
  buried = delta.shoal.eels.filter(one => one.stage == :resting).map(one => one.at - lantern)
  held = buried.filter(offset => offset.length() < lamps.reach)
  expect held.count(offset => 4.0 < offset.length() < 7.5) > held.size * 8 / 10 > 400
  expect thickest_stripe(held.map(offset => offset.x)) < 0.08
  expect thickest_stripe(held.map(offset => offset.y)) < 0.08
}

test "whatever stops them, buried eels show no trace of the map's cells" {
  set_time_limit(10m)
  var delta = laid_out(each(0..16))
  delta.run_for(3 * 60)

  // If all the cells were laid on one, each tenth of it should have about a tenth of the eels.
  buried = delta.shoal.eels.filter(one => one.stage == :resting)
  expect buried.size > 400
  expect thickest_stripe(buried.map(one => fract(one.at.x + 0.05))) < 0.16
  expect thickest_stripe(buried.map(one => fract(one.at.y + 0.05))) < 0.16
}
