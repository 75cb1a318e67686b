// Undo and Redo, and what counts as a step.
import shading { vec2 }
import test_tabs { css }
import ../delta { Works }
import ./viewer {
  color_of, drag, is_flame, kept_by, lantern_for, large_window, ledger, open_paused, press_times,
  refresh_picture, tap, undo_all,
}

with test_tabs

test "Undo takes back a sluice, a lamp and a whole drag in turn, and Redo lasts until new work" {
  set_time_limit(5m)

  // (128, 27) is a corner of four cells, from which rounding could pick either of two banks.
  bank = vec2(128.25, 27)
  (along_cut, lantern) = ([vec2(111, 6), vec2(125, 7), vec2(139, 8)], lantern_for(bank))
  tab = open_paused()
  refresh_picture(tab)
  (counts, field) = (ledger(tab), along_cut.map(at => color_of(tab, at)))
  expect tab.is_disabled("Undo") and tab.is_disabled("Redo")

  tab.press("2")
  drag(tab, vec2(110, 6), vec2(140, 8), moves: 30)
  tab.press("3")
  tap(tab, bank)
  tab.click("North sluice")
  expect tab.texts(css(".sluice")) == ["Shut", "Open", "Shut", "Shut"] and tab.is_disabled("Redo")

  tab.click("Undo")
  refresh_picture(tab)
  expect tab.texts(css(".sluice")) == ["Open", "Open", "Shut", "Shut"]
  expect is_flame(color_of(tab, lantern))

  tab.click("Undo")
  refresh_picture(tab)
  cut = along_cut.map(at => color_of(tab, at))
  expect not is_flame(color_of(tab, lantern)) and cut.all(color => not field.has(color))

  tab.click("Undo")
  refresh_picture(tab)
  expect along_cut.map(at => color_of(tab, at)) == field and tab.is_disabled("Undo")

  // The keys still work, though the button that had the focus is disabled.
  tab.press("ctrl+shift+z")
  refresh_picture(tab)
  expect along_cut.map(at => color_of(tab, at)) == cut
  tab.press("ctrl+y")
  refresh_picture(tab)
  expect is_flame(color_of(tab, lantern)) and not tab.is_disabled("Redo")

  tab.click("Mere sluice")
  expect tab.is_disabled("Redo") and tab.texts(css(".sluice")) == ["Open", "Open", "Shut", "Open"]
  expect ledger(tab) == counts
}

test "sixty steps are undone and redone exactly, latest first, and what's kept follows them" {
  set_time_limit(10m)
  tab = open_paused()
  tab.click("Cross sluice")
  tab.click("Undo")
  var works: List<Works> = [kept_by(tab)]
  for k in 0..60 {
    (x, tool) = (F32(k / 4) * 2.0 + 42.0, ["2", "3", "4", "1"][k % 4])
    tab.press(tool)
    match tool {
      "1" => tab.click("South sluice")
      "3" => tap(tab, vec2(84, 19))
      else => drag(tab, vec2(x, 10), vec2(x + 3.0, 40), moves: 2)
    }

    works.push(kept_by(tab))
    expect works[k + 1] != works[k]
  }

  for k in reverse 0..60 {
    tab.press("ctrl+z")
    expect kept_by(tab) == works[k]
  }

  // The page's arithmetic is the same as this test's, to the last bit.
  expect tab.is_disabled("Undo") and kept_by(tab) == Works.at_first()
  for _ in 0..60 { tab.press("ctrl+y") }
  expect tab.is_disabled("Redo") and kept_by(tab) == works[60]
}

test "what changes nothing isn't a step, and doesn't clear Redo" {
  set_time_limit(3m)
  tab = open_paused()
  tab.click("Mere sluice")
  tab.click("Undo")
  tab.press("4")
  for at in [vec2(80, 5), vec2(141, 47), vec2(5, 8)] { tap(tab, at) }
  drag(tab, vec2(3, 5), vec2(8, 20), moves: 3)
  tab.press("2")
  drag(tab, vec2(3, 5), vec2(8, 20), moves: 3)
  tab.press("3")
  tap(tab, vec2(8, 6))
  expect tab.is_disabled("Undo") and not tab.is_disabled("Redo")
}

test "each drag, tap, and run of arrows with Shift held is one step" {
  set_time_limit(3m)
  tab = open_paused()
  tab.press(each("2", "4"))
  drag(tab, vec2(57, 10), vec2(57, 22), moves: 8)
  drag(tab, vec2(47, 12), vec2(47, 26), moves: 8)
  tap(tab, vec2(66, 31))
  expect undo_all(tab) == 3

  for _ in 0..2 {
    tab.key_down("shift")
    press_times(tab, "right", 4)
    tab.key_up("shift")
  }

  expect undo_all(tab) == 2
}

test "Undo in the middle of a drag takes back what there is of it, and the rest is another step" {
  set_time_limit(3m)
  tab = open_paused()
  tab.press("2")
  tab.finger_down(css("canvas"), 440.0, 24.0)
  tab.finger_move(css("canvas"), 480.0, 24.0)
  tab.press("meta+z")
  expect tab.is_disabled("Undo") and not tab.is_disabled("Redo")
  for x in [520.0, 560.0] { tab.finger_move(css("canvas"), x, 24.0) }
  tab.finger_up()
  expect tab.is_disabled("Redo") and undo_all(tab) == 1
}

test "Pause, Follow and Hurry in the middle of a drag don't end its step" {
  set_time_limit(3m)
  tab = open_paused()
  tab.press("2")
  tab.finger_down(css("canvas"), 440.0, 24.0)
  for k, key in ["p", "f", "h"] {
    tab.finger_move(css("canvas"), 470.0 + F64(k) * 30.0, 24.0)
    tab.press(key)
  }

  tab.finger_move(css("canvas"), 560.0, 24.0)
  tab.finger_up()
  expect undo_all(tab) == 1
}

test "a change of tool in the middle of a drag ends its step, and the rest is another" {
  set_time_limit(3m)
  (tab, map) = (open_paused(window: large_window), css("canvas"))
  tab.click("Dig")
  tab.point_at(map, 660.0, 36.0)
  tab.pointer_down()
  tab.point_at(map, 720.0, 36.0)
  tab.press("4")
  tab.point_at(map, 660.0, 36.0)
  tab.pointer_up()
  expect undo_all(tab) == 2
}

test "a touch that the browser cancels is one step if it has moved, and digs nothing if it hasn't" {
  set_time_limit(3m)
  (tab, map) = (open_paused(window: large_window, has_touch: true), css("canvas"))
  tab.tap("Dig")
  tab.finger_down(map, 660.0, 36.0)
  tab.cancel_touch()
  expect tab.is_disabled("Undo") and tab.stored_keys(:local) == []

  tab.finger_down(map, 660.0, 36.0)
  tab.finger_move(map, 720.0, 36.0)
  tab.cancel_touch()
  expect kept_by(tab) != Works.at_first() and undo_all(tab) == 1
}
