import shading { vec2 }

fn mean_inland(delta: Delta, first: Int) -> F32 {
  delta.shoal.eels[..first].sum(one => chart.inland(one.at)) / F32(first)
}

test "the first pulse climbs on each night tide, though the river runs the other way" {
  var delta = Delta(1)
  delta.run_for(24)
  (pulse, start) = (delta.shoal.eels.size, mean_inland(delta, delta.shoal.eels.size))
  expect pulse > 80

  delta.run_for(24)
  second = mean_inland(delta, pulse)
  delta.run_for(24)
  expect second > start + 10.0 and mean_inland(delta, pulse) > second + 8.0
}

test "eels in the lower delta are up on a night flood, and down on its ebb" {
  var delta = Delta(1)
  delta.run_for(37)
  lower = delta.shoal.eels.filter(one => 10.0 < chart.inland(one.at) < 35.0)
  expect lower.count(one => one.stage == :traveling) > lower.size * 8 / 10 > 20

  delta.run_for(12)
  later = delta.shoal.eels.filter(one => 10.0 < chart.inland(one.at) < 35.0)
  expect later.count(one => one.stage == :resting) > later.size * 9 / 10 > 20
}

test "every eel that's resting has a rung beside it" {
  var delta = Delta.at_dusk(1)
  delta.run_for(15)
  resting = delta.shoal.eels.filter(one => one.stage == :resting)
  expect resting.size > 300
  for one in resting {
    expect delta.ladder.rungs.any(rung => grid.distance_to_line(one.at, rung.from, rung.to) <= 1.5)
  }
}

test "no eel reaches Alder Mere until its sluice is opened, and then many do" {
  set_time_limit(2m)
  var delta = Delta.at_dusk(1)
  delta.run_for(110)
  expect delta.shoal.arrived_at(:river) > 50
  expect not delta.shoal.eels.any(one => one.at.x > 114.0 and one.at.y > 60.0)

  delta.toggle(:mere)
  delta.run_for(75)
  expect delta.shoal.arrived_at(:alder_mere) > 10
}

test "lamps across the north arm hold its eels back, until they're taken down" {
  set_time_limit(2m)
  var dark = Delta.at_dusk(1)
  var lit = copy dark
  banks = [vec2(84, 19), vec2(85, 28)]
  for at in banks { expect lit.toggle_lamp(at) == :hung }

  dark.run_for(55)
  lit.run_for(55)
  held = waiting_below_lamps(lit)
  expect held > waiting_below_lamps(dark) * 2 and held > 100

  for at in banks { expect lit.toggle_lamp(at) == :taken_down }
  lit.run_for(80)
  expect waiting_below_lamps(lit) < held / 3
}

fn is_below_lamps(one: eel.Eel) -> Bool {
  one.is_in_delta() and 70.0 < one.at.x < 86.0 and one.at.y < 34.0
}

fn waiting_below_lamps(delta: Delta) -> Int { delta.shoal.eels[..600].count(is_below_lamps) }
