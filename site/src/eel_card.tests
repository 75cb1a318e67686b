import ./delta { Delta }
import ./grid

test "the card says that the salt is falling when it falls fastest over an eel that can't taste it" {
  var world = Delta.at_dusk(1), fastest: F32 = 0.0, reading = ""
  for _ in 0..24 * 30 {
    before = copy world.water.salt
    world.step()
    for one in world.shoal.eels.filter(one => one.is_in_delta()) {
      senses = world.senses_at(one.at)
      (fall, trend) = (before[grid.cell_at(one.at)] - senses.salt, one.salt_trend(senses.salt))
      if trend >= 0.0 and fall > fastest {
        (fastest, reading) = (fall, salt_reading(senses, trend))
      }
    }
  }

  expect fastest * sea_salt * 30.0 > 1.0
  expect reading.cut_text(", ").1 == "falling"
}
