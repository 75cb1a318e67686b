// Sluices, Lamp, Dig and Fill, by the pointer and by the keys.
import shading { Vec2, vec2 }
import test_tabs { TestColor, becomes_true, css, wait }
import ../grid
import ../picture/posts
import ../testing/scenes
import ./viewer {
  color_of, dam_trunk, drag, is_earth, is_flame, is_water, lantern_for, large_window, ledger,
  open_delta, open_paused, press_times, refresh_picture, reload_paused, stakes_notice, tap,
  tap_pixel, twin, undo_all,
}

with test_tabs

// ## Sluices, Lamp and Dig

test "a sluice's button swings its red gates out of the channel" {
  set_time_limit(3m)
  tab = open_delta()
  refresh_picture(tab)
  leaf = vec2(112.5, 68.6)
  shut = color_of(tab, leaf)
  expect shut.r > shut.b and tab.attribute("Mere sluice", "aria-pressed") == "false"
  expect tab.texts(css(".sluice")) == ["Open", "Open", "Shut", "Shut"]

  tab.click("Mere sluice")
  wait(600ms)
  refresh_picture(tab)
  open = color_of(tab, leaf)
  expect open.r < open.b and tab.texts(css(".sluice")) == ["Open", "Open", "Shut", "Open"]

  // A tap on the gates themselves does the same.
  tap(tab, vec2(107, 25))
  expect tab.texts(css(".sluice")) == ["Shut", "Open", "Shut", "Open"]
}

test "a tap hangs a lamp that warms the night, and another takes it down" {
  set_time_limit(12m)
  (bank, nearby) = (vec2(128, 26), vec2(131, 23))
  lantern = lantern_for(bank)
  tab = open_delta()
  wait(8s)
  tab.click("Lamp")
  tap(tab, bank)
  refresh_picture(tab)
  (flame, lit) = (color_of(tab, lantern), color_of(tab, nearby))
  expect is_flame(flame) and lit.r > lit.b

  tap(tab, bank)
  refresh_picture(tab)
  unlit = color_of(tab, nearby)
  expect color_of(tab, lantern).r < 120 and unlit.r < unlit.b

  tap(tab, vec2(8, 6))
  expect tab.is_visible("A lamp needs a bank to stand on. Try nearer to a channel.")
}

test "the 25th lamp is refused, with a reason, and isn't a step" {
  set_time_limit(3m)
  refusal = "Every lamp is in use. Tap one to take it down."
  tab = open_paused(window: large_window)
  tab.click("Lamp")
  for (count, y) in [(15, 121.5), (10, 325.5)] {
    for k in 0..count {
      expect not tab.is_visible(refusal)
      tap_pixel(tab, 253.5 + 36.0 * F64(k), y)
    }
  }

  expect tab.is_visible(refusal) and undo_all(tab) == 24
}

test "a drag with the spade cuts through a field, and water runs in" {
  set_time_limit(3m)
  tab = open_delta()
  refresh_picture(tab)
  field = color_of(tab, vec2(125, 44))
  expect field.r > field.b

  tab.press("2")
  drag(tab, vec2(117.5, 40), vec2(132.5, 48))
  wait(3s)
  refresh_picture(tab)
  (channel, beside) = (color_of(tab, vec2(125, 44)), color_of(tab, vec2(125, 52)))
  expect channel.g > channel.r * 2 and beside.g < beside.r * 2
}

// ## Fill

test "a drag of Fill raises fresh earth at once, with stakes round the eels, and says what they mean" {
  set_time_limit(20m)
  tab = open_paused()
  refresh_picture(tab)
  (counts, bank) = (ledger(tab), vec2(130, 34))
  expect is_water(color_of(tab, bank)) and not tab.is_visible(stakes_notice)

  dam_trunk(tab)
  refresh_picture(tab)
  expect is_earth(color_of(tab, bank)) and tab.is_visible(stakes_notice) and ledger(tab) == counts

  var world = twin()
  scenes.dam_trunk(edit world)
  stakes = posts.places(world.water).map(at => color_of(tab, at))
  expect stakes.size > 10 and stakes.all(color => color.r > 170 and color.r > color.b)
}

test "the stakes and their notice go once the eels have left, and the dam is whole" {
  set_time_limit(40m)
  tab = open_delta()
  tab.set_frame_rate(4)
  wait(250ms)
  dam_trunk(tab)
  expect tab.is_visible(stakes_notice)
  expect becomes_true(12m, () => not tab.is_visible(stakes_notice))
  expect becomes_true(2m, () => tab.texts(css(".conditions"))[0].starts_with("Day"))
  refresh_picture(tab)
  expect [vec2(128, 29), vec2(129, 31), vec2(130, 33)].all(at => is_earth(color_of(tab, at)))
}

test "no rung shows on a bank" {
  set_time_limit(3m)
  rung = twin().ladder.rungs.max_by(rung => if rung.from.x > 95.0 { rung.wear } else { 0.0 })
    else panic("no eel has rested")
  var world = twin()
  world.fill(rung.from, rung.to)
  banked = List
    .filled_by(21, k => rung.from.mix(rung.to, F32(k) / 20.0))
    .filter(at => world.water.stakes.all(cell => (grid.center(cell) - at).length() > 1.5))

  tab = open_paused()
  tab.press("4")
  drag(tab, rung.from, rung.to)
  refresh_picture(tab)
  expect banked.size > 0 and banked.all(at => is_earth(color_of(tab, at)))
}

test "a tap of Fill on the open sea, a pool or a sluice says why nothing happened" {
  set_time_limit(3m)
  tab = open_paused()
  tab.click("Fill")
  taps: List<(Vec2, Text)> = [
    (vec2(5, 8), "The open sea can't be filled."),
    (vec2(141, 47), "Heron Pool is a headwater, and its pool can't be filled."),
    (vec2(107, 25), "North sluice stands here, and its piers and gates can't be filled."),
  ]
  for (at, why) in taps {
    tap(tab, at)
    expect tab.is_visible(why)
    wait(6s)
  }

  expect tab.is_disabled("Undo")
}

test "a sluice still opens and shuts after a stroke of Fill over it" {
  set_time_limit(3m)
  tab = open_paused()
  tab.press("4")
  drag(tab, vec2(110.4, 20), vec2(103.6, 30.4))
  tab.press("1")
  tap(tab, vec2(107, 25))
  wait(600ms)
  refresh_picture(tab)
  leaf = color_of(tab, vec2(106.6, 26))
  expect tab.texts(css(".sluice"))[0] == "Shut" and leaf.r > leaf.b
  tab.click("North sluice")
  expect tab.texts(css(".sluice"))[0] == "Open" and undo_all(tab) == 3
}

test "a dam over a sluice shows as earth between its piers, and the gates swing over that" {
  set_time_limit(12m)
  (pier, leaf) = (vec2(111.3, 47.9), vec2(110.5, 45.7))
  tab = open_paused()
  refresh_picture(tab)
  stone = color_of(tab, pier)
  expect is_water(color_of(tab, leaf))

  tab.press("4")
  drag(tab, vec2(115, 31), vec2(105, 57))
  reload_paused(tab)
  refresh_picture(tab)
  earth = color_of(tab, leaf)
  expect is_earth(earth) and (color_of(tab, pier).b - stone.b).abs() < 8

  tab.click("South sluice")
  wait(600ms)
  refresh_picture(tab)
  expect tab.texts(css(".sluice"))[1] == "Shut" and color_of(tab, leaf).r > earth.r + 15
  tab.click("South sluice")
  wait(600ms)
  refresh_picture(tab)
  expect tab.texts(css(".sluice"))[1] == "Open" and color_of(tab, leaf) == earth
}

// ## Keys

// The ring starts in the middle of the window, at (80, 50), and here each arrow moves it two cells.
test "with keys alone, the viewer cuts a channel through a field" {
  set_time_limit(3m)
  tab = open_delta()
  wait(200ms)
  tab.press("2")
  press_times(tab, "down", 3)
  press_times(tab, "right", 19)
  press_times(tab, "up", 7)
  press_times(tab, "shift+right", 6)
  wait(3s)
  refresh_picture(tab)
  (channel, passed_over) = (color_of(tab, vec2(125, 42)), color_of(tab, vec2(110, 56)))
  expect channel.g > channel.r * 2 and passed_over.g < passed_over.r * 2
}

test "with keys alone, the viewer dams a channel, by Shift or by Enter" {
  set_time_limit(3m)
  tab = open_paused()
  tab.press("4")
  press_times(tab, "right", 22)
  press_times(tab, "down", 6)
  press_times(tab, "shift+down", 7)
  press_times(tab, "left", 3)
  press_times(tab, "up", 5)
  tab.press("enter")
  refresh_picture(tab)
  expect is_earth(color_of(tab, vec2(124, 69))) and is_earth(color_of(tab, vec2(118, 66)))
  expect is_water(color_of(tab, vec2(130, 70.5)))
}

test "each tool does the same by Enter as by a tap, in a wide window or a tall one" {
  set_time_limit(10m)
  tool = each("Dig", "Lamp")

  // Either way, the keys and the pixel lead to a bank of the north arm.
  (width, height, lefts, rights, ups) = each((640, 400, 0, 9, 12), (400, 640, 12, 0, 9))
  (x, y) = (F64(width / 2 + (rights - lefts) * 8), F64(height / 2 - ups * 8))
  var colors = List<TestColor>()
  for way in ["neither", "pointer", "keys"] {
    tab = open_paused(browser: way, window: (width, height))
    tab.press_in(tool, "enter")
    if way == "pointer" { tap_pixel(tab, x, y) }
    if way == "keys" {
      press_times(tab, "left", lefts)
      press_times(tab, "right", rights)
      press_times(tab, "up", ups)
      tab.press("enter")
    }

    // This puts the ring away.
    tab.press("1")
    refresh_picture(tab)
    colors.push(tab.color_at(css("canvas"), x, y))
    tab.close()
  }

  expect colors[1] != colors[0] and colors[2] == colors[1]
}

test "the ring shows before Enter does anything, pushes the map at the edge, and goes at a tap" {
  set_time_limit(3m)
  tab = open_delta()
  wait(400ms)
  tab.press("+")
  tab.press("3")
  expect tab.count(css(".ring")) == 0
  tab.press("enter")
  expect tab.count(css(".ring")) == 1

  before = tab.bounding_box("Mere sluice")
  press_times(tab, "right", 39)
  expect tab.bounding_box("Mere sluice").x.is_near(before.x, 0.5)
  press_times(tab, "right", 3)
  ring = tab.bounding_box(css(".ring"))
  expect (ring.x + ring.width / 2.0).is_near(632.0, 0.5)
  expect tab.bounding_box("Mere sluice").x.is_near(before.x - 24.0, 0.5)

  tap(tab, vec2(8, 6))
  expect tab.count(css(".ring")) == 0
}
