// The page as a whole: its pace, starting over, and its GPU. The rest of its tests are in page/.
import shading { Vec2, direction, vec2 }
import test_tabs { BrowserTab, TestColor, becomes_true, css, open_tab, wait }
import ./chart
import ./page/viewer {
  color_of, counted_for, headwater_counts, large_window, ledger, open_delta, open_paused,
  refresh_picture, reload_paused, stakes_notice, tap,
}

with test_tabs

test "README.md's example brings eels to Heron Pool" {
  set_time_limit(12m)
  tab = open_paused(window: large_window)
  expect headwater_counts(tab)[2] == "No eels yet"

  tab.press("2")
  tab.point_at(css("canvas"), 690.0, 252.0)
  tab.pointer_down()
  tab.point_at(css("canvas"), 828.0, 282.0)
  tab.pointer_up()
  tab.press("p")
  expect becomes_true(1m, () => tab.is_visible("The first eel has reached Heron Pool."))
  expect headwater_counts(tab)[2] != "No eels yet" and not tab.is_visible(stakes_notice)

  tab.press("ctrl+z")
  expect tab.is_visible(stakes_notice) and tab.is_disabled("Undo")
}

test "the world can be paused, hurried and started over" {
  set_time_limit(3m)
  tab = open_delta()
  wait(400ms)
  tab.press("p")
  paused = ledger(tab)
  wait(5s)
  expect ledger(tab) == paused and tab.is_visible("Dusk, tide rising at the coast")

  tab.set_frame_rate(20)
  tab.click("Hurry")
  wait(2s)
  expect tab.is_visible("Night, tide falling at the coast")

  tab.click("Start over")
  tab.click("Yes, start over")
  expect tab.is_visible("Dusk, tide rising at the coast")
}

test "a key that's held down switches its control on once, and not on and off" {
  set_time_limit(3m)
  (key, control) = each(("p", "Pause"), ("h", "Hurry"), ("f", "Follow an eel"))
  tab = open_delta()
  wait(400ms)
  tab.key_down(key)
  for _ in 0..3 {
    tab.key_repeat(key)
    expect tab.attribute(control, "aria-pressed") == "true"
  }

  tab.key_up(key)
  tab.press(key)
  expect tab.attribute(control, "aria-pressed") == "false"
}

// Colors from the top of the delta, which no eel has reached at first: all round the Upper River's
// pool, and down from there past Heron Pool to the Mere sluice.
fn upland_colors(tab: BrowserTab) -> List<TestColor> {
  pool = List.filled_by(12, k => chart.pool(:river) + direction(F32(k) * 0.52) * 3.0)
  below: List<Vec2> = [vec2(146, 31), vec2(144, 36), vec2(141, 47), vec2(112.5, 68.6)]
  (pool + below).map(at => color_of(tab, at))
}

test "starting over leaves no trace of wakes, cuts, lamps or sluices, even while paused" {
  set_time_limit(20m)

  // This pauses before the first frame, which is when a delta that's started over is seen too.
  tab = open_delta()
  tab.press("p")
  refresh_picture(tab)
  found = upland_colors(tab)

  tab.press("p")
  wait(25s)
  tab.click("Mere sluice")
  tab.press("3")
  tap(tab, vec2(146, 31))
  tab.press("2")
  tap(tab, vec2(144, 36))
  refresh_picture(tab)
  expect upland_colors(tab) != found

  tab.press("p")
  tab.click("Start over")

  // A real browser draws every frame, and that includes the new world's first.
  tab.set_gpu_drawing(true)
  tab.click("Yes, start over")
  refresh_picture(tab)
  expect upland_colors(tab) == found
}

test "Cancel, when asked whether to start over, leaves the work, its Undo and what's kept" {
  set_time_limit(3m)
  tab = open_paused(window: large_window)
  tab.click("Mere sluice")
  tab.click("Start over")
  tab.click("Cancel")
  expect tab.attribute("Mere sluice", "aria-pressed") == "true" and tab.is_enabled("Undo")
  reload_paused(tab)
  expect tab.attribute("Mere sluice", "aria-pressed") == "true"
}

test "a page that's started over while it's paused stays paused" {
  set_time_limit(3m)
  tab = open_paused(window: large_window)
  tab.click("Mere sluice")
  tab.click("Start over")
  tab.click("Yes, start over")
  expect tab.attribute("Mere sluice", "aria-pressed") == "false" and tab.is_disabled("Undo")
  expect tab.attribute("Pause", "aria-pressed") == "true"

  counts = ledger(tab)
  wait(5s)
  expect ledger(tab) == counts and counted_for(tab) == "Counted for 0:00"
}

test "the world goes on from where it was when a lost GPU comes back" {
  set_time_limit(3m)
  tab = open_delta()
  wait(400ms)
  tab.click("Cross sluice")
  tab.lose_gpu(1s)
  wait(4s)
  refresh_picture(tab)
  sea = color_of(tab, vec2(8, 6))
  expect sea.b > sea.r + 10 and tab.texts(css(".sluice")) == ["Open", "Open", "Open", "Shut"]
}

test "a browser that has no GPU is told so" {
  tab = open_tab("/")
  wait(1s)
  expect tab.is_visible("This page needs WebGPU.")
}
