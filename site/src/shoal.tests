import shading { vec2 }
import ./ticks { tick, ticks_in }

// Each row of this little world has its own fate.
fn sense(at: Vec2) -> Senses {
  stream = Senses { salt: 0.5, current: vec2(2, 0), depth: 1.5, light: 0.0 }
  match (at.y / 100.0).to_int_clamped() {
    0 => stream
    1 => Senses { ..stream, current: Vec2.zero() }
    2 => Senses { ..stream, region: :headwater(:alder_mere) }
    else => Senses { ..stream, region: :open_sea }
  }
}

fn admit_to_row(edit shoal: Shoal, row: Int, count: Int) {
  at = vec2(0, F32(row) * 100.0 + 50.0)
  for _ in 0..count { shoal.admit(at, sense(at)) }
}

test "the census tells the four fates apart, and each rest is reported once" {
  var shoal = Shoal(), rests = 0
  for row in 0..4 { admit_to_row(edit shoal, row, row + 1) }
  for _ in 0..ticks_in(2) { rests += shoal.step(tick, sense, eel.OpenWater {}).size }

  expect shoal.census()
    == Census { entered: 10, traveling: 1, resting: 2, arrived: 3, carried_out: 4 }
  expect Headwater.all.map(home => shoal.arrived_at(home)) == [0, 3, 0]
  expect rests == 2
}

test "a full delta turns eels away uncounted, until some have left" {
  var shoal = Shoal()
  admit_to_row(edit shoal, 3, 2)
  admit_to_row(edit shoal, 0, capacity)
  expect shoal.census().entered == capacity and shoal.census().is_full()

  _ = shoal.step(tick, sense, eel.OpenWater {})
  expect not shoal.census().is_full()
  admit_to_row(edit shoal, 0, 5)
  expect shoal.census()
    == Census { entered: capacity + 2, traveling: capacity, resting: 0, arrived: 0, carried_out: 2 }
}
