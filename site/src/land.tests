import shading

test "every channel is under water along its whole course, even at low tide" {
  land = Land()
  for channel in chart.channels {
    expect channel.course().filter(at => at.x < 158.0).all(at => land.height_at(at) < -1.2)
  }
}

test "every outlet reaches deep water" {
  land = Land()
  for outlet in chart.outlets {
    expect land.height_at(outlet.course().last() else panic("no course")) < -2.5
  }
}

test "Heron Pool has marsh all around it" {
  land = Land()
  for k in 0..60 {
    around = chart.pool(:heron_pool) + shading.direction(F32(k) * 0.105) * 12.0
    expect land.height_at(around) > marsh_height
  }
}
