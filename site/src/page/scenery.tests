// What the picture shows of a delta that's left alone.
import shading { vec2 }
import test_tabs { wait }
import ../picture/egrets
import ./viewer { color_of, open_delta, refresh_picture, twin }

with test_tabs

test "by day the sea is blue, fresh water is green, and the tide covers and bares the flats" {
  set_time_limit(48m)
  tab = open_delta()
  wait(73s)
  refresh_picture(tab)
  (sea, pool) = (color_of(tab, vec2(8, 6)), color_of(tab, vec2(141, 47)))
  covered = color_of(tab, vec2(39, 50))
  expect sea.b > sea.g > sea.r and pool.g > pool.b > pool.r and covered.b > covered.r

  wait(12s)
  refresh_picture(tab)
  bare = color_of(tab, vec2(39, 50))
  expect bare.r > bare.g > bare.b
}

test "a pulse of eels shows silver, against the dark water ahead of it" {
  set_time_limit(3m)
  swimmers = twin().shoal.eels.filter(one => one.stage == :traveling).map(one => one.at)
  thickest = swimmers.max_by(at => swimmers.count(other => (other - at).length() < 1.5))
    else panic("no eels are swimming")
  spots = List.filled_by(5, k => thickest + vec2(0, F32(k) * 0.25 - 0.5))
  tab = open_delta()
  refresh_picture(tab)
  expect spots.map(at => color_of(tab, at)).any(color => color.b > color.r > 130)
  expect color_of(tab, vec2(92, 30)).r < 70
}

test "the most worn rung shows gold" {
  set_time_limit(3m)
  rung = twin().ladder.rungs.max_by(rung => if rung.from.x > 95.0 { rung.wear } else { 0.0 })
    else panic("no eel has rested")
  tab = open_delta()
  refresh_picture(tab)
  along = List.filled_by(5, k => rung.from.mix(rung.to, 0.3 + F32(k) * 0.1))
  expect along.map(at => color_of(tab, at)).count(color => color.r > color.b + 15) >= 2
}

test "egrets fly over at dusk" {
  set_time_limit(3m)

  // This pauses before the first frame, while the clock is still the twin's.
  tab = open_delta()
  tab.press("p")
  refresh_picture(tab)
  birds = egrets.flocks(F32(twin().time))
  expect birds.count(bird => color_of(tab, bird.at).r > 170) >= 7
}
