import ./delta { Delta }
import ./grid
import ./ticks { ticks_in, ticks_per_second }

test "the card says that the salt is falling when it falls fastest over an eel that can't taste it" {
  var world = Delta.at_dusk(1), fastest: F32 = 0.0, reading = ""
  for _ in 0..ticks_in(24) {
    before = copy world.water.salt
    world.step()
    for one in world.shoal.eels.filter(one => one.is_in_delta()) {
      senses = world.senses_at(one.at)
      (fall, trend) = (before[grid.cell_at(one.at)] - senses.salt, one.salt_trend(senses.salt))
      if trend >= 0.0 and fall > fastest { (fastest, reading) = (fall, salt_reading(senses)) }
    }
  }

  expect fastest * sea_salt * F32(ticks_per_second) > 1.0
  expect reading.cut_text(", ").1 == "falling"
}

test "every eel's card says what the salt in its cell has just done, even under shut gates" {
  var world = Delta.at_dusk(1), told = Set<Text>()
  world.toggle(:north)
  world.toggle(:south)
  for _ in 0..ticks_in(24) {
    before = copy world.water.salt
    world.step()
    for one in world.shoal.eels.filter(one => one.is_in_delta()) {
      (senses, cell) = (world.senses_at(one.at), grid.cell_at(one.at))
      (was, now) = (before[cell], world.water.salt[cell])
      word = if now > was { "rising" } else if now < was { "falling" } else { "steady" }
      expect salt_reading(senses).cut_text(", ").1 == word
      told.add(word)
    }
  }

  expect told.size == 3
}
