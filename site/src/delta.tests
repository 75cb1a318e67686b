fn mean_inland(delta: Delta, first: Int) -> F32 {
  delta.shoal.eels[..first].sum(one => chart.inland(one.at)) / F32(first)
}

test "the first pulse climbs on each night tide, though the river runs the other way" {
  var delta = Delta(1)
  delta.run_for(24)
  (pulse, start) = (delta.shoal.eels.size, mean_inland(delta, delta.shoal.eels.size))
  expect pulse > 80

  delta.run_for(24)
  second = mean_inland(delta, pulse)
  delta.run_for(24)
  expect second > start + 10.0 and mean_inland(delta, pulse) > second + 8.0
}

test "eels in the lower delta are up on a night flood, and down on its ebb" {
  var delta = Delta(1)
  delta.run_for(37)
  lower = delta.shoal.eels.filter(one => 10.0 < chart.inland(one.at) < 35.0)
  expect lower.count(one => one.stage == :traveling) > lower.size * 8 / 10 > 20

  delta.run_for(12)
  later = delta.shoal.eels.filter(one => 10.0 < chart.inland(one.at) < 35.0)
  expect later.count(one => one.stage == :resting) > later.size * 9 / 10 > 20
}

test "every eel that's resting has a rung beside it" {
  var delta = Delta.at_dusk(1)
  delta.run_for(15)
  resting = delta.shoal.eels.filter(one => one.stage == :resting)
  expect resting.size > 300
  for one in resting {
    expect delta.ladder.rungs.any(rung => grid.distance_to_line(one.at, rung.from, rung.to) <= 1.5)
  }
}

test "no eel reaches Alder Mere until its sluice is opened, and then many do" {
  set_time_limit(2m)
  var delta = Delta.at_dusk(1)
  delta.run_for(110)
  expect delta.shoal.arrived_at(:river) > 50
  expect not delta.shoal.eels.any(one => one.at.x > 114.0 and one.at.y > 60.0)

  delta.toggle(:mere)
  delta.run_for(75)
  expect delta.shoal.arrived_at(:alder_mere) > 10
}
