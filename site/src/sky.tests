test "the sea rises for as long as it's said to be flooding" {
  for k in 0..1000 {
    time = F64(k) * 1.5 + 0.7
    expect at(time).is_flooding == (at(time + 0.1).sea_level > at(time).sea_level)
  }
}

test "it's dark for more than half of each day, even after a year" {
  start = each(0.0, 31_536_000.0)
  hours = List.filled_by(104, second => at(start + F64(second)).light())
  expect 52 < hours.count(light => light < 0.2) < 70
  expect hours.count(light => light > 0.65) > 15
}

test "the hours are named in their order" {
  expect [1.0, 13.0, 30.0, 76.0].map(time => at(time).description()) == [
    "Day, tide rising at the coast",
    "Dusk, tide falling at the coast",
    "Night, tide rising at the coast",
    "Dawn, tide rising at the coast",
  ]
}

// The daylight is the one part of the sky that an eel senses.
test "the daylight is the same from one day to the next, whatever the tide is doing" {
  time = F64(each(0..104))
  (today, tomorrow) = (at(time), at(time + day_seconds))
  expect today.daylight.is_near(tomorrow.daylight, 0.0001)
  expect today.is_flooding != tomorrow.is_flooding or today.sea_level != tomorrow.sea_level
}
