test "the sea rises for as long as it's said to be flooding" {
  for k in 0..1000 {
    time = F64(k) * 1.5 + 0.7
    expect at(time).is_flooding == (at(time + 0.1).sea_level > at(time).sea_level)
  }
}

test "it's dark for more than half of each day, even after a year" {
  start = each(0.0, 31_536_000.0)
  hours = List.filled_by(104, second => at(start + F64(second)).light())
  expect 52 < hours.count(light => light < 0.2) < 70
  expect hours.count(light => light > 0.65) > 15
}

test "the hours are named in their order" {
  expect [1.0, 13.0, 30.0, 76.0].map(time => at(time).description()) == [
    "Day, tide rising at the coast",
    "Dusk, tide falling at the coast",
    "Night, tide rising at the coast",
    "Dawn, tide rising at the coast",
  ]
}
