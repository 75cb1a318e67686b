import random
import shading { Vec2, direction, vec2 }
import test_tabs {
  BoundingBox, BrowserTab, TestColor, becomes_true, css, open_blank_tab, open_tab, wait,
}
import ./chart
import ./delta { Delta, Works }
import ./grid
import ./journey { Journey }
import ./page/viewer {
  color_of, counted_for, dam_trunk, dig_to_heron_pool, drag, elvers_seen, full_notice,
  headwater_counts, is_earth, is_flame, is_water, kept_by, lantern_for, large_window, ledger,
  ledger_of, open_delta, open_paused, press_times, refresh_picture, reload_paused, resize,
  stakes_notice, tap, tap_pixel, twin, undo_all,
}
import ./picture/egrets
import ./picture/posts
import ./places { Headwater }

with test_tabs

test "by day the sea is blue, fresh water is green, and the tide covers and bares the flats" {
  set_time_limit(48m)
  tab = open_delta()
  wait(73s)
  refresh_picture(tab)
  (sea, pool) = (color_of(tab, vec2(8, 6)), color_of(tab, vec2(141, 47)))
  covered = color_of(tab, vec2(39, 50))
  expect sea.b > sea.g > sea.r and pool.g > pool.b > pool.r and covered.b > covered.r

  wait(12s)
  refresh_picture(tab)
  bare = color_of(tab, vec2(39, 50))
  expect bare.r > bare.g > bare.b
}

test "a pulse of eels shows silver, against the dark water ahead of it" {
  set_time_limit(3m)
  swimmers = twin().shoal.eels.filter(one => one.stage == :traveling).map(one => one.at)
  thickest = swimmers.max_by(at => swimmers.count(other => (other - at).length() < 1.5))
    else panic("no eels are swimming")
  spots = List.filled_by(5, k => thickest + vec2(0, F32(k) * 0.25 - 0.5))
  tab = open_delta()
  refresh_picture(tab)
  expect spots.map(at => color_of(tab, at)).any(color => color.b > color.r > 130)
  expect color_of(tab, vec2(92, 30)).r < 70
}

test "the most worn rung shows gold" {
  set_time_limit(3m)
  rung = twin().ladder.rungs.max_by(rung => if rung.from.x > 95.0 { rung.wear } else { 0.0 })
    else panic("no eel has rested")
  tab = open_delta()
  refresh_picture(tab)
  along = List.filled_by(5, k => rung.from.mix(rung.to, 0.3 + F32(k) * 0.1))
  expect along.map(at => color_of(tab, at)).count(color => color.r > color.b + 15) >= 2
}

test "a sluice's button swings its red gates out of the channel" {
  set_time_limit(3m)
  tab = open_delta()
  refresh_picture(tab)
  leaf = vec2(112.5, 68.6)
  shut = color_of(tab, leaf)
  expect shut.r > shut.b and tab.attribute("Mere sluice", "aria-pressed") == "false"
  expect tab.texts(css(".sluice")) == ["Open", "Open", "Shut", "Shut"]

  tab.click("Mere sluice")
  wait(600ms)
  refresh_picture(tab)
  open = color_of(tab, leaf)
  expect open.r < open.b and tab.texts(css(".sluice")) == ["Open", "Open", "Shut", "Open"]

  // A tap on the gates themselves does the same.
  tap(tab, vec2(107, 25))
  expect tab.texts(css(".sluice")) == ["Shut", "Open", "Shut", "Open"]
}

test "the ledger shows the census, and the tide's state is given in words" {
  set_time_limit(20m)
  tab = open_delta()
  wait(23s)
  expect tab.texts(css(".ledger dt"))
    == ["Traveling", "Resting", "Arrived upstream", "Carried to sea", "Entered"]
  expect tab.is_visible("Night, tide rising at the coast")

  // The page's clock starts a few frames late, so it's at one of these steps.
  var world = twin(), candidates = List<List<Text>>()
  world.run_for(22)
  for _ in 0..=30 {
    candidates.push(ledger_of(world))
    world.step()
  }

  expect candidates.has(ledger(tab))
}

test "with two sluices shut, the panel tells when the delta is full, and a card who is spent" {
  set_time_limit(60m)
  tab = open_delta()
  tab.set_frame_rate(4)
  wait(250ms)
  tab.click("North sluice")
  tab.click("South sluice")
  wait(1m)
  expect tab.texts(css(".full")) == [""] and eels_in_delta(tab) < 1600

  wait(5m)
  expect tab.is_visible(full_notice) and eels_in_delta(tab) == 1600

  // The eels in the trunk have been shut in from the start.
  tap(tab, vec2(126, 31))
  expect tab.texts(css(".story"))
    == ["Spent, and buried. It can't smell the sea. It's waiting for the water to fall."]

  // The others are on their way out.
  wait(2m)
  expect tab.texts(css(".full")) == [""] and eels_in_delta(tab) < 1600

  // Following the eel has moved the map, so this goes by the keys.
  tab.press_in("North sluice", "enter")
  wait(250ms)
  expect tab.texts(css(".story"))[0].contains("It can smell the sea.")
}

fn eels_in_delta(tab: BrowserTab) -> Int {
  ledger(tab)[..2].sum(count => count.replace(",", "").to_int() else panic("it isn't a count"))
}

test "the world can be paused, hurried and started over" {
  set_time_limit(3m)
  tab = open_delta()
  wait(400ms)
  tab.press("p")
  paused = ledger(tab)
  wait(5s)
  expect ledger(tab) == paused and tab.is_visible("Dusk, tide rising at the coast")

  tab.set_frame_rate(20)
  tab.click("Hurry")
  wait(2s)
  expect tab.is_visible("Night, tide falling at the coast")

  tab.click("Start over")
  tab.click("Yes, start over")
  expect tab.is_visible("Dusk, tide rising at the coast")
}

// Colors from the top of the delta, which no eel has reached at first: all round the Upper River's
// pool, and down from there past Heron Pool to the Mere sluice.
fn upland_colors(tab: BrowserTab) -> List<TestColor> {
  pool = List.filled_by(12, k => chart.pool(:river) + direction(F32(k) * 0.52) * 3.0)
  below: List<Vec2> = [vec2(146, 31), vec2(144, 36), vec2(141, 47), vec2(112.5, 68.6)]
  (pool + below).map(at => color_of(tab, at))
}

test "starting over leaves no trace of wakes, cuts, lamps or sluices, even while paused" {
  set_time_limit(20m)

  // This pauses before the first frame, which is when a delta that's started over is seen too.
  tab = open_delta()
  tab.press("p")
  refresh_picture(tab)
  found = upland_colors(tab)

  tab.press("p")
  wait(25s)
  tab.click("Mere sluice")
  tab.press("3")
  tap(tab, vec2(146, 31))
  tab.press("2")
  tap(tab, vec2(144, 36))
  refresh_picture(tab)
  expect upland_colors(tab) != found

  tab.press("p")
  tab.click("Start over")

  // A real browser draws every frame, and that includes the new world's first.
  tab.set_gpu_drawing(true)
  tab.click("Yes, start over")
  refresh_picture(tab)
  expect upland_colors(tab) == found
}

test "zooming and dragging move the picture and its buttons together" {
  set_time_limit(3m)
  tab = open_delta()
  wait(400ms)
  before = tab.bounding_box("Mere sluice")
  tab.click("Zoom in")
  tab.point_at(css("canvas"), 500.0, 200.0)
  tab.pointer_down()
  tab.point_at(css("canvas"), 400.0, 100.0)
  tab.pointer_up()
  refresh_picture(tab)

  // The shut gate was at the pixel (450, 274), and the zoom is about (320, 200).
  leaf = tab.color_at(css("canvas"), 428.0, 219.0)
  after = tab.bounding_box("Mere sluice")
  expect leaf.r > leaf.b
  expect (after.x + after.width / 2.0).is_near((before.x + before.width / 2.0) * 1.6 - 292.0, 1.0)
}

test "a tap hangs a lamp that warms the night, and another takes it down" {
  set_time_limit(12m)
  (bank, nearby) = (vec2(128, 26), vec2(131, 23))
  lantern = lantern_for(bank)
  tab = open_delta()
  wait(8s)
  tab.click("Lamp")
  tap(tab, bank)
  refresh_picture(tab)
  (flame, lit) = (color_of(tab, lantern), color_of(tab, nearby))
  expect is_flame(flame) and lit.r > lit.b

  tap(tab, bank)
  refresh_picture(tab)
  unlit = color_of(tab, nearby)
  expect color_of(tab, lantern).r < 120 and unlit.r < unlit.b

  tap(tab, vec2(8, 6))
  expect tab.is_visible("A lamp needs a bank to stand on. Try nearer to a channel.")
}

test "a drag with the spade cuts through a field, and water runs in" {
  set_time_limit(3m)
  tab = open_delta()
  refresh_picture(tab)
  field = color_of(tab, vec2(125, 44))
  expect field.r > field.b

  tab.press("2")
  drag(tab, vec2(117.5, 40), vec2(132.5, 48))
  wait(3s)
  refresh_picture(tab)
  (channel, beside) = (color_of(tab, vec2(125, 44)), color_of(tab, vec2(125, 52)))
  expect channel.g > channel.r * 2 and beside.g < beside.r * 2
}

test "a pinch with the spade in hand digs nothing, though one finger lifts before the other" {
  set_time_limit(12m)
  (tab, map) = (open_paused(), css("canvas"))
  tab.press("2")
  tab.finger_down(map, 200.0, 100.0, finger: 1)
  tab.finger_down(map, 260.0, 100.0, finger: 2)
  tab.finger_move(map, 280.0, 100.0, finger: 2)
  tab.finger_up(finger: 2)
  tab.finger_move(map, 199.0, 101.0, finger: 1)
  tab.finger_up(finger: 1)
  tab.press("0")
  refresh_picture(tab)
  after = color_of(tab, vec2(50, 25))

  untouched = open_paused(browser: "untouched")
  refresh_picture(untouched)
  expect after == color_of(untouched, vec2(50, 25))
}

fn followed_eel(tab: BrowserTab) -> List<Text> { tab.texts(css(".eel-card h2")) }

fn sluices_apart(tab: BrowserTab) -> F64 {
  tab.bounding_box("Mere sluice").y - tab.bounding_box("North sluice").y
}

test "a pinch keeps the followed eel though the last finger slides, and a drag lets it go" {
  set_time_limit(3m)
  (tab, map) = (open_paused(), css("canvas"))
  tab.press("f")
  (followed, apart) = (followed_eel(tab), sluices_apart(tab))
  tab.finger_down(map, 300.0, 120.0, finger: 1)
  tab.finger_down(map, 340.0, 120.0, finger: 2)
  tab.finger_move(map, 380.0, 120.0, finger: 2)
  tab.finger_up(finger: 2)
  tab.finger_move(map, 300.0, 120.0 + each(1.0, 40.0), finger: 1)
  tab.finger_up(finger: 1)
  expect followed.size == 1 and followed_eel(tab) == followed and sluices_apart(tab) > apart * 1.9

  // The eel comes back to the middle of the window, in the ring at the head of its trail.
  wait(4s)
  refresh_picture(tab)
  ring = List.filled_by(12, k => tab.color_at(map, 326.0 + F64(k), 200.0))
  expect ring.any(color => color.r > 180 and color.r > color.g + 20)

  tab.finger_down(map, 300.0, 120.0)
  tab.finger_move(map, 340.0, 120.0)
  tab.finger_up()
  expect followed_eel(tab) == []
}

test "from a second finger's landing to the last one's lifting, nothing lets the eel go" {
  set_time_limit(40m)
  (tab, map) = (open_paused(), css("canvas"))
  tab.press("f")
  followed = followed_eel(tab)
  var chance = random.new(1)
  for round in 0..8 {
    tab.press("{round % 4 + 1}")
    var down: List<Int> = [1, 2]
    for finger in down {
      tab.finger_down(map, 300.0 + F64(finger) * 40.0, 30.0, finger: finger)
    }

    while not down.is_empty() {
      finger = 1 + chance.below(3)
      x = 300.0 + F64(finger) * 40.0
      if not down.has(finger) {
        tab.finger_down(map, x, 30.0, finger: finger)
        down.push(finger)
      } else if chance.chance(0.4) {
        tab.finger_move(map, x + F64(chance.below(9)), 30.0 + F64(chance.below(30)), finger: finger)
      } else {
        tab.finger_up(finger: finger)
        down.retain(other => other != finger)
      }

      expect followed.size == 1 and followed_eel(tab) == followed
    }
  }

  expect tab.is_disabled("Undo")
}

test "a tap on an eel rings it, goes close and tells what it senses" {
  set_time_limit(3m)
  buried = twin().shoal.eels.filter(one => one.stage == :resting and one.seconds_in_stage > 2.0)
  chosen = buried.min_by(one => (one.at - vec2(126, 31)).length()) else panic("none is buried")
  tab = open_paused()
  tap(tab, chosen.at)
  wait(4s)
  refresh_picture(tab)
  expect tab.texts(css(".eel-card h2")) == ["Eel {chosen.number}"]
  expect tab.texts(css(".story"))[0].starts_with("Buried. The water")
  expect tab.texts(css(".eel-card dt")) == ["Salt", "Current", "Light"]

  // The eel is in the middle of the window, where a cell is now 14 pixels across.
  ring = [334.5, 335.5].map(x => tab.color_at(css("canvas"), x, 200.0))
  expect ring.any(color => color.r > 180 and color.r > color.g + 20)

  tab.click("Stop following")
  expect tab.count(css(".eel-card")) == 0

  // Without the ring, its head still shows above the mud, just behind its snout.
  refresh_picture(tab)
  around = List.filled_by(8, k => vec2(320, 200) + direction(F32(k) * 0.785) * 2.0)
  blues = around.map(at => tab.color_at(css("canvas"), F64(at.x), F64(at.y)).b)
  expect (blues.max() else 0) > (blues.min() else 0) + 25
}

test "through two tides, a card tells its own eel's story, and its salt never belies that" {
  set_time_limit(12m)
  var world = twin()
  buried = world.shoal.eels.filter(one => one.stage == :resting and one.seconds_in_stage > 2.0)
  start =
    copy (buried.min_by(one => (one.at - vec2(88, 22)).length()) else panic("none is buried")).at
  var followed = Journey.nearest(world.shoal, start, 0.1) else panic("no eel is there")

  // The counts tell which step the page has got to.
  var moments = List<(List<Text>, Text)>()
  for _ in 0..50 * 30 {
    world.step()
    followed.keep_up(world.shoal)
    moments.push((ledger_of(world), followed.story(world.senses_at(followed.swimmer.at))))
  }

  tab = open_delta()
  wait(200ms)
  tap(tab, start)
  expect tab.texts(css(".eel-card h2")) == ["Eel {followed.swimmer.number}"]

  var told = Set<Text>()
  for _ in 0..48 * 5 {
    wait(200ms)
    (story, salt) = (tab.texts(css(".story"))[0], tab.texts(css(".eel-card dd"))[0])
    expect moments.has((ledger(tab), story))
    if story.contains("isn't getting saltier") { expect not salt.ends_with("rising") }
    if story.contains("is getting saltier") { expect salt.ends_with("rising") }
    told.add(story)
  }

  expect told.size >= 4
}

test "the first arrival is announced, and elvers gather in the pool that they've reached" {
  set_time_limit(5m)
  tab = open_delta()
  wait(1s)
  expect headwater_counts(tab) == ["No eels yet", "No eels yet", "No eels yet"]
  expect becomes_true(30s, () => tab.is_visible("The first eel has reached Upper River."))

  wait(8s)
  refresh_picture(tab)
  arrived = ledger(tab)[2]
  expect headwater_counts(tab) == ["{arrived} eels", "No eels yet", "No eels yet"]
  expect elvers_seen(tab, :river) > 0 and elvers_seen(tab, :alder_mere) == 0
}

test "egrets fly over at dusk" {
  set_time_limit(3m)

  // This pauses before the first frame, while the clock is still the twin's.
  tab = open_delta()
  tab.press("p")
  refresh_picture(tab)
  birds = egrets.flocks(F32(twin().time))
  expect birds.count(bird => color_of(tab, bird.at).r > 170) >= 7
}

test "the arrow keys move the map" {
  set_time_limit(3m)
  tab = open_delta()
  wait(400ms)
  tab.press("+")
  before = tab.bounding_box("Mere sluice")
  tab.press("right")
  expect tab.bounding_box("Mere sluice").x.is_near(before.x - 64.0, 1.0)
}

// The ring starts in the middle of the window, at (80, 50), and here each arrow moves it two cells.
test "with keys alone, the viewer cuts a channel through a field" {
  set_time_limit(3m)
  tab = open_delta()
  wait(200ms)
  tab.press("2")
  press_times(tab, "down", 3)
  press_times(tab, "right", 19)
  press_times(tab, "up", 7)
  press_times(tab, "shift+right", 6)
  wait(3s)
  refresh_picture(tab)
  (channel, passed_over) = (color_of(tab, vec2(125, 42)), color_of(tab, vec2(110, 56)))
  expect channel.g > channel.r * 2 and passed_over.g < passed_over.r * 2
}

test "each tool does the same by Enter as by a tap, in a wide window or a tall one" {
  set_time_limit(10m)
  tool = each("Dig", "Lamp")

  // Either way, the keys and the pixel lead to a bank of the north arm.
  (width, height, lefts, rights, ups) = each((640, 400, 0, 9, 12), (400, 640, 12, 0, 9))
  (x, y) = (F64(width / 2 + (rights - lefts) * 8), F64(height / 2 - ups * 8))
  var colors = List<TestColor>()
  for way in ["neither", "pointer", "keys"] {
    tab = open_paused(browser: way, window: (width, height))
    tab.press_in(tool, "enter")
    if way == "pointer" { tap_pixel(tab, x, y) }
    if way == "keys" {
      press_times(tab, "left", lefts)
      press_times(tab, "right", rights)
      press_times(tab, "up", ups)
      tab.press("enter")
    }

    // This puts the ring away.
    tab.press("1")
    refresh_picture(tab)
    colors.push(tab.color_at(css("canvas"), x, y))
    tab.close()
  }

  expect colors[1] != colors[0] and colors[2] == colors[1]
}

test "the ring shows before Enter does anything, pushes the map at the edge, and goes at a tap" {
  set_time_limit(3m)
  tab = open_delta()
  wait(400ms)
  tab.press("+")
  tab.press("3")
  expect tab.count(css(".ring")) == 0
  tab.press("enter")
  expect tab.count(css(".ring")) == 1

  before = tab.bounding_box("Mere sluice")
  press_times(tab, "right", 39)
  expect tab.bounding_box("Mere sluice").x.is_near(before.x, 0.5)
  press_times(tab, "right", 3)
  ring = tab.bounding_box(css(".ring"))
  expect (ring.x + ring.width / 2.0).is_near(632.0, 0.5)
  expect tab.bounding_box("Mere sluice").x.is_near(before.x - 24.0, 0.5)

  tap(tab, vec2(8, 6))
  expect tab.count(css(".ring")) == 0
}

test "a key that's held down switches its control on once, and not on and off" {
  set_time_limit(3m)
  (key, control) = each(("p", "Pause"), ("h", "Hurry"), ("f", "Follow an eel"))
  tab = open_delta()
  wait(400ms)
  tab.key_down(key)
  for _ in 0..3 {
    tab.key_repeat(key)
    expect tab.attribute(control, "aria-pressed") == "true"
  }

  tab.key_up(key)
  tab.press(key)
  expect tab.attribute(control, "aria-pressed") == "false"
}

test "on a phone the river is at the top, and the panels fit" {
  set_time_limit(3m)
  tab = open_delta(window: (400, 640))
  refresh_picture(tab)

  // Heron Pool is at (141, 47) on the map, and the bottom left corner is at sea.
  (pool, sea) = (tab.color_at(css("canvas"), 188.0, 76.0), tab.color_at(css("canvas"), 3.0, 636.0))
  expect pool.g > pool.r + 20 and pool.g - pool.b > sea.g - sea.b + 20
  (counts, bar) = (tab.bounding_box(css(".readouts")), tab.bounding_box(css(".controls")))
  expect not counts.overlaps(bar) and not tab.overflows_horizontally(css(".controls"))
}

test "every button is in view, and no panel covers another, with stakes up and an eel's card out" {
  set_time_limit(5m)
  tab = open_paused()
  dam_trunk(tab)
  labels = [
    "Look", "Dig", "Lamp", "Fill", "Undo", "Redo", "Follow an eel", "Pause", "Hurry", "Zoom in",
    "Zoom out", "Start over", "Stop following", "Count afresh",
  ]
  sizes = [
    (390, 760), (960, 600), (320, 640), (701, 600), (844, 390), (881, 600), (881, 500), (667, 375),
  ]
  tab.press("f")
  for (width, height) in sizes {
    resize(tab, width, height)
    for tool in ["1", "2", "3", "4"] {
      tab.press(tool)
      [counts, bar, card] = [".readouts", ".controls", ".eel-card"].map(
        name => tab.bounding_box(css(name))
      ) else panic("there are three")
      expect not counts.overlaps(bar) and not card.overlaps(bar) and not card.overlaps(counts)
    }

    expect tab.is_visible(stakes_notice) and not tab.overflows_horizontally(css(".controls"))
    for label in labels {
      box = tab.bounding_box(label)
      expect 0.0 <= box.x <= F64(width) - box.width and 0.0 <= box.y <= F64(height) - box.height
      expect box.width >= if width < 390 { 22.0 } else { 24.0 }
    }
  }
}

test "no panel covers a sluice's button, on a phone or in a small window" {
  set_time_limit(3m)
  tab = open_paused()
  dam_trunk(tab)
  (width, height) = each((390, 760), (960, 600))
  resize(tab, width, height)
  for name in ["North sluice", "South sluice", "Cross sluice", "Mere sluice"] {
    box = tab.bounding_box(name)
    expect 0.0 <= box.x <= F64(width) - box.width and 0.0 <= box.y <= F64(height) - box.height
    expect [".readouts", ".controls"].all(panel => not tab.bounding_box(css(panel)).overlaps(box))
  }
}

test "the world goes on from where it was when a lost GPU comes back" {
  set_time_limit(3m)
  tab = open_delta()
  wait(400ms)
  tab.click("Cross sluice")
  tab.lose_gpu(1s)
  wait(4s)
  refresh_picture(tab)
  sea = color_of(tab, vec2(8, 6))
  expect sea.b > sea.r + 10 and tab.texts(css(".sluice")) == ["Open", "Open", "Open", "Shut"]
}

test "a browser that has no GPU is told so" {
  tab = open_tab("/")
  wait(1s)
  expect tab.is_visible("This page needs WebGPU.")
}

// ## Filling

test "a drag of Fill raises fresh earth at once, with stakes round the eels, and says what they mean" {
  set_time_limit(20m)
  tab = open_paused()
  refresh_picture(tab)
  (counts, bank) = (ledger(tab), vec2(130, 34))
  expect is_water(color_of(tab, bank)) and not tab.is_visible(stakes_notice)

  dam_trunk(tab)
  refresh_picture(tab)
  expect is_earth(color_of(tab, bank)) and tab.is_visible(stakes_notice) and ledger(tab) == counts

  var world = twin()
  world.fill(vec2(126, 24), vec2(132, 38))
  stakes = posts.places(world.water).map(at => color_of(tab, at))
  expect stakes.size > 10 and stakes.all(color => color.r > 170 and color.r > color.b)
}

test "the stakes and their notice go once the eels have left, and the dam is whole" {
  set_time_limit(40m)
  tab = open_delta()
  tab.set_frame_rate(4)
  wait(250ms)
  dam_trunk(tab)
  expect tab.is_visible(stakes_notice)
  expect becomes_true(12m, () => not tab.is_visible(stakes_notice))
  expect becomes_true(2m, () => tab.texts(css(".conditions"))[0].starts_with("Day"))
  refresh_picture(tab)
  expect [vec2(128, 29), vec2(129, 31), vec2(130, 33)].all(at => is_earth(color_of(tab, at)))
}

test "no rung shows on a bank" {
  set_time_limit(3m)
  rung = twin().ladder.rungs.max_by(rung => if rung.from.x > 95.0 { rung.wear } else { 0.0 })
    else panic("no eel has rested")
  var world = twin()
  world.fill(rung.from, rung.to)
  banked = List
    .filled_by(21, k => rung.from.mix(rung.to, F32(k) / 20.0))
    .filter(at => world.water.stakes.all(cell => (grid.center(cell) - at).length() > 1.5))

  tab = open_paused()
  tab.press("4")
  drag(tab, rung.from, rung.to)
  refresh_picture(tab)
  expect banked.size > 0 and banked.all(at => is_earth(color_of(tab, at)))
}

test "a tap of Fill on the open sea, a pool or a sluice says why nothing happened" {
  set_time_limit(3m)
  tab = open_paused()
  tab.click("Fill")
  taps: List<(Vec2, Text)> = [
    (vec2(5, 8), "The open sea can't be filled."),
    (vec2(141, 47), "Heron Pool is a headwater, and its pool can't be filled."),
    (vec2(107, 25), "North sluice stands here, and its piers and gates can't be filled."),
  ]
  for (at, why) in taps {
    tap(tab, at)
    expect tab.is_visible(why)
    wait(6s)
  }

  expect tab.is_disabled("Undo")
}

test "with keys alone, the viewer dams a channel, by Shift or by Enter" {
  set_time_limit(3m)
  tab = open_paused()
  tab.press("4")
  press_times(tab, "right", 22)
  press_times(tab, "down", 6)
  press_times(tab, "shift+down", 7)
  press_times(tab, "left", 3)
  press_times(tab, "up", 5)
  tab.press("enter")
  refresh_picture(tab)
  expect is_earth(color_of(tab, vec2(124, 69))) and is_earth(color_of(tab, vec2(118, 66)))
  expect is_water(color_of(tab, vec2(130, 70.5)))
}

// ## Undoing

test "Undo takes back a sluice, a lamp and a whole drag in turn, and Redo lasts until new work" {
  set_time_limit(5m)

  // (128, 27) is a corner of four cells, from which rounding could pick either of two banks.
  bank = vec2(128.25, 27)
  (along_cut, lantern) = ([vec2(111, 6), vec2(125, 7), vec2(139, 8)], lantern_for(bank))
  tab = open_paused()
  refresh_picture(tab)
  (counts, field) = (ledger(tab), along_cut.map(at => color_of(tab, at)))
  expect tab.is_disabled("Undo") and tab.is_disabled("Redo")

  tab.press("2")
  drag(tab, vec2(110, 6), vec2(140, 8), moves: 30)
  tab.press("3")
  tap(tab, bank)
  tab.click("North sluice")
  expect tab.texts(css(".sluice")) == ["Shut", "Open", "Shut", "Shut"] and tab.is_disabled("Redo")

  tab.click("Undo")
  refresh_picture(tab)
  expect tab.texts(css(".sluice")) == ["Open", "Open", "Shut", "Shut"]
  expect is_flame(color_of(tab, lantern))

  tab.click("Undo")
  refresh_picture(tab)
  cut = along_cut.map(at => color_of(tab, at))
  expect not is_flame(color_of(tab, lantern)) and cut.all(color => not field.has(color))

  tab.click("Undo")
  refresh_picture(tab)
  expect along_cut.map(at => color_of(tab, at)) == field and tab.is_disabled("Undo")

  // The keys still work, though the button that had the focus is disabled.
  tab.press("ctrl+shift+z")
  refresh_picture(tab)
  expect along_cut.map(at => color_of(tab, at)) == cut
  tab.press("ctrl+y")
  refresh_picture(tab)
  expect is_flame(color_of(tab, lantern)) and not tab.is_disabled("Redo")

  tab.click("Mere sluice")
  expect tab.is_disabled("Redo") and tab.texts(css(".sluice")) == ["Open", "Open", "Shut", "Open"]
  expect ledger(tab) == counts
}

test "what changes nothing isn't a step, and doesn't clear Redo" {
  set_time_limit(3m)
  tab = open_paused()
  tab.click("Mere sluice")
  tab.click("Undo")
  tab.press("4")
  for at in [vec2(80, 5), vec2(141, 47), vec2(5, 8)] { tap(tab, at) }
  drag(tab, vec2(3, 5), vec2(8, 20), moves: 3)
  tab.press("2")
  drag(tab, vec2(3, 5), vec2(8, 20), moves: 3)
  tab.press("3")
  tap(tab, vec2(8, 6))
  expect tab.is_disabled("Undo") and not tab.is_disabled("Redo")
}

test "each drag, tap, and run of arrows with Shift held is one step" {
  set_time_limit(3m)
  tab = open_paused()
  tab.press(each("2", "4"))
  drag(tab, vec2(57, 10), vec2(57, 22), moves: 8)
  drag(tab, vec2(47, 12), vec2(47, 26), moves: 8)
  tap(tab, vec2(66, 31))
  expect undo_all(tab) == 3

  for _ in 0..2 {
    tab.key_down("shift")
    press_times(tab, "right", 4)
    tab.key_up("shift")
  }

  expect undo_all(tab) == 2
}

test "Undo in the middle of a drag takes back what there is of it, and the rest is another step" {
  set_time_limit(3m)
  tab = open_paused()
  tab.press("2")
  tab.finger_down(css("canvas"), 440.0, 24.0)
  tab.finger_move(css("canvas"), 480.0, 24.0)
  tab.press("meta+z")
  expect tab.is_disabled("Undo") and not tab.is_disabled("Redo")
  for x in [520.0, 560.0] { tab.finger_move(css("canvas"), x, 24.0) }
  tab.finger_up()
  expect tab.is_disabled("Redo") and undo_all(tab) == 1
}

test "Pause, Follow and Hurry in the middle of a drag don't end its step" {
  set_time_limit(3m)
  tab = open_paused()
  tab.press("2")
  tab.finger_down(css("canvas"), 440.0, 24.0)
  for k, key in ["p", "f", "h"] {
    tab.finger_move(css("canvas"), 470.0 + F64(k) * 30.0, 24.0)
    tab.press(key)
  }

  tab.finger_move(css("canvas"), 560.0, 24.0)
  tab.finger_up()
  expect undo_all(tab) == 1
}

test "a sluice still opens and shuts after a stroke of Fill over it" {
  set_time_limit(3m)
  tab = open_paused()
  tab.press("4")
  drag(tab, vec2(110.4, 20), vec2(103.6, 30.4))
  tab.press("1")
  tap(tab, vec2(107, 25))
  wait(600ms)
  refresh_picture(tab)
  leaf = color_of(tab, vec2(106.6, 26))
  expect tab.texts(css(".sluice"))[0] == "Shut" and leaf.r > leaf.b
  tab.click("North sluice")
  expect tab.texts(css(".sluice"))[0] == "Open" and undo_all(tab) == 3
}

test "a dam over a sluice shows as earth between its piers, and the gates swing over that" {
  set_time_limit(12m)
  (pier, leaf) = (vec2(111.3, 47.9), vec2(110.5, 45.7))
  tab = open_paused()
  refresh_picture(tab)
  stone = color_of(tab, pier)
  expect is_water(color_of(tab, leaf))

  tab.press("4")
  drag(tab, vec2(115, 31), vec2(105, 57))
  reload_paused(tab)
  refresh_picture(tab)
  earth = color_of(tab, leaf)
  expect is_earth(earth) and (color_of(tab, pier).b - stone.b).abs() < 8

  tab.click("South sluice")
  wait(600ms)
  refresh_picture(tab)
  expect tab.texts(css(".sluice"))[1] == "Shut" and color_of(tab, leaf).r > earth.r + 15
  tab.click("South sluice")
  wait(600ms)
  refresh_picture(tab)
  expect tab.texts(css(".sluice"))[1] == "Open" and color_of(tab, leaf) == earth
}

// ## Keeping

test "a reload finds the cut, the lamp, the sluice and the whole dam, and Start over clears them" {
  set_time_limit(20m)
  (cut, bank) = (vec2(126, 44.5), vec2(84.25, 19.25))
  dam: List<Vec2> = [vec2(128, 29), vec2(129, 31), vec2(130, 33)]
  tab = open_paused()
  refresh_picture(tab)
  (counts, first) = (ledger(tab), (dam + [cut]).map(at => color_of(tab, at)))

  dig_to_heron_pool(tab)
  dam_trunk(tab)
  tab.press("3")
  tap(tab, bank)
  tab.click("Mere sluice")
  tab.press("p")
  wait(15s)
  expect tab.is_visible(stakes_notice) and not tab.is_visible("Dusk, tide rising at the coast")

  reload_paused(tab)
  refresh_picture(tab)
  expect is_water(color_of(tab, cut)) and is_flame(color_of(tab, lantern_for(bank)))
  expect tab.texts(css(".sluice")) == ["Open", "Open", "Shut", "Open"]
  expect dam.all(at => is_earth(color_of(tab, at))) and not tab.is_visible(stakes_notice)
  expect tab.is_visible("Dusk, tide rising at the coast") and tab.is_disabled("Undo")

  tab.click("Cross sluice")
  tab.click("Cross sluice")
  tab.click("Undo")
  tab.click("Start over")
  expect tab.has_text(css("dialog"), "Your kept work is cleared, and so is Undo.")
  tab.click("Yes, start over")
  expect tab.is_disabled("Undo")
    and tab.is_disabled("Redo")
    and tab.stored(:local, "flood-tide.works") is none

  reload_paused(tab)
  refresh_picture(tab)
  expect (dam + [cut]).map(at => color_of(tab, at)) == first and ledger(tab) == counts
  expect tab.texts(css(".sluice")) == ["Open", "Open", "Shut", "Shut"]
}

test "the page opens as new if the kept work has been replaced by nonsense" {
  set_time_limit(3m)
  tab = open_paused()
  counts = ledger(tab)
  tab.click("Mere sluice")
  tab.store(:local, "flood-tide.works", "eels, eels")
  reload_paused(tab)
  expect tab.texts(css(".sluice")) == ["Open", "Open", "Shut", "Shut"] and ledger(tab) == counts
  expect tab.count(css(".toast")) == 0
}

test "sixty steps are undone and redone exactly, latest first, and what's kept follows them" {
  set_time_limit(10m)
  tab = open_paused()
  tab.click("Cross sluice")
  tab.click("Undo")
  var works: List<Works> = [kept_by(tab)]
  for k in 0..60 {
    (x, tool) = (F32(k / 4) * 2.0 + 42.0, ["2", "3", "4", "1"][k % 4])
    tab.press(tool)
    match tool {
      "1" => tab.click("South sluice")
      "3" => tap(tab, vec2(84, 19))
      else => drag(tab, vec2(x, 10), vec2(x + 3.0, 40), moves: 2)
    }

    works.push(kept_by(tab))
    expect works[k + 1] != works[k]
  }

  for k in reverse 0..60 {
    tab.press("ctrl+z")
    expect kept_by(tab) == works[k]
  }

  // The page's arithmetic is the same as this test's, to the last bit.
  expect tab.is_disabled("Undo") and kept_by(tab) == Works.at_first()
  for _ in 0..60 { tab.press("ctrl+y") }
  expect tab.is_disabled("Redo") and kept_by(tab) == works[60]
}

test "a stroke that a reload cuts short is kept" {
  set_time_limit(3m)
  tab = open_paused()
  tab.press("2")
  tab.key_down("shift")
  tab.press("right")
  expect tab.stored(:local, "flood-tide.works") is none
  tab.reload()
  expect kept_by(tab).ground.height_at(vec2(81, 50)) < -1.5 and kept_by(tab) != Works.at_first()
}

test "each tab keeps its own delta, and the last one changed is the one kept" {
  set_time_limit(3m)
  (one, other) = (open_paused(), open_paused())
  one.click("North sluice")
  other.click("Mere sluice")
  wait(1s)
  expect one.texts(css(".sluice")) == ["Shut", "Open", "Shut", "Shut"]
  expect other.texts(css(".sluice")) == ["Open", "Open", "Shut", "Open"]
  expect not one.is_disabled("Undo")

  // Closing a tab isn't a change.
  reload_paused(one)
  expect one.texts(css(".sluice")) == ["Open", "Open", "Shut", "Open"]
  one.click("Cross sluice")
  reload_paused(other)
  expect other.texts(css(".sluice")) == ["Open", "Open", "Open", "Open"]
}

test "if the work can't be saved, the page says so once, and goes on" {
  set_time_limit(3m)
  warning = "This browser can't save your work, so a reload will lose it."
  tab = open_paused()
  tab.set_storage_full(true)
  tab.click("Mere sluice")
  expect tab.is_visible(warning)
  wait(15s)
  tab.click("Cross sluice")
  expect not tab.is_visible(warning) and tab.texts(css(".sluice")).all(word => word == "Open")

  tab.set_storage_full(false)
  tab.click("Undo")
  expect kept_by(tab).open_sluices == [:north, :south, :mere]
}

// ## Counting afresh

const no_eels: List<Text> = ["No eels yet", "No eels yet", "No eels yet"]

test "C zeroes the counts while paused, and leaves Undo, Redo, the card and the elvers alone" {
  set_time_limit(30m)
  tab = open_delta()
  tab.set_frame_rate(4)
  wait(2m)
  tab.press("p")
  tab.press("f")
  tab.click("Mere sluice")
  tab.click("Undo")
  (before, card) = (ledger(tab), tab.texts(css(".eel-card")))
  (on_their_way, kept) = (eels_in_delta(tab), kept_by(tab))
  expect before[2] != "0" and before[3] != "0" and card.size == 1

  tab.press("c")
  expect tab.count(css("dialog")) == 0 and kept_by(tab) == kept
  for _ in 0..3 {
    expect ledger(tab) == [before[0], before[1], "0", "0", on_their_way.with_commas()]
    expect headwater_counts(tab) == ["0 eels", "No eels yet", "No eels yet"]
    expect counted_for(tab) == "Counted for 0:00" and tab.texts(css(".eel-card")) == card
    wait(5s)
  }

  expect tab.is_disabled("Undo")
  tab.click("Redo")
  expect tab.texts(css(".sluice")) == ["Open", "Open", "Shut", "Open"]

  // This puts the whole map back in the window.
  tab.click("Stop following")
  for _ in 0..3 { tab.click("Zoom out") }
  refresh_picture(tab)
  expect elvers_seen(tab, :river) > 0 and elvers_seen(tab, :alder_mere) == 0
}

test "a fresh count isn't kept, and a reload or Start over begins at 0:00 with no eels yet" {
  set_time_limit(40m)
  tab = open_paused()
  tab.click("Mere sluice")
  tab.press("p")
  tab.set_frame_rate(4)
  wait(2m)
  tab.click("Count afresh")
  wait(1m)
  expect counted_for(tab) == "Counted for 1:00" and ledger(tab)[2] == "191"
  expect headwater_counts(tab) == ["172 eels", "19 eels", "No eels yet"]

  reload_paused(tab)
  expect tab.texts(css(".sluice")) == ["Open", "Open", "Shut", "Open"]
  expect headwater_counts(tab) == no_eels and counted_for(tab) == "Counted for 0:00"

  tab.press("p")
  wait(40s)
  tab.click("Count afresh")
  wait(5s)
  tab.press("p")
  expect headwater_counts(tab) != no_eels and counted_for(tab) == "Counted for 0:05"
  tab.click("Start over")
  tab.click("Yes, start over")
  expect headwater_counts(tab) == no_eels and counted_for(tab) == "Counted for 0:00"

  // A new delta has run for a few seconds, in which this one has lost an eel. That still counts.
  expect ledger(tab) == ["268", "271", "0", "1", "540"]
}

test "counting afresh in the middle of a stroke doesn't end it, by the key or by the button" {
  set_time_limit(3m)
  tab = open_paused()
  tab.press("2")
  tab.finger_down(css("canvas"), 440.0, 24.0)
  tab.finger_move(css("canvas"), 480.0, 24.0)
  tab.press("c")
  tab.finger_move(css("canvas"), 520.0, 24.0)
  tab.finger_up()
  expect undo_all(tab) == 1

  tab.key_down("shift")
  press_times(tab, "right", 4)
  tab.click("Count afresh")
  press_times(tab, "right", 4)
  tab.key_up("shift")
  expect undo_all(tab) == 1
}

// The rest of its panel lets presses through to the map.
test "a press on Count afresh reaches the button, and doesn't dig under it" {
  set_time_limit(3m)
  tab = open_delta(window: each((390, 760), (960, 600), (667, 375)))
  wait(2s)
  tab.press("p")
  tab.press("2")
  expect counted_for(tab) == "Counted for 0:02"
  button = tab.bounding_box("Count afresh")
  tab.point_at("Count afresh", button.width / 2.0, button.height / 2.0)
  tab.pointer_down()
  tab.pointer_up()
  expect counted_for(tab) == "Counted for 0:00" and tab.is_disabled("Undo")
}

// Waits, and returns what was announced meanwhile. A toast stays for a few seconds.
fn announcements(tab: BrowserTab, seconds: Int) -> List<Text> {
  var told = List<Text>(), showing = Set<Text>()
  for _ in 0..seconds {
    wait(1s)
    for home in Headwater.all {
      if not tab.is_visible("The first eel has reached {home.title}.") {
        _ = showing.swap_remove(home.title)
      } else if not showing.has(home.title) {
        showing.add(home.title)
        told.push(home.title)
      }
    }
  }

  told
}

// tally.tests takes this on to minute 24.
test "after a cut and a fresh count at minute 6, only Heron Pool's first eel is announced" {
  set_time_limit(60m)
  tab = open_delta()
  tab.set_frame_rate(4)
  expect announcements(tab, 6 * 60) == ["Upper River"]
  expect becomes_true(1s, () => counted_for(tab) == "Counted for 6:00")
  expect headwater_counts(tab) == ["1,015 eels", "No eels yet", "No eels yet"]

  dig_to_heron_pool(tab)
  tab.click("Count afresh")
  expect headwater_counts(tab) == ["0 eels", "No eels yet", "No eels yet"]
  expect counted_for(tab) == "Counted for 0:00"

  expect announcements(tab, 90) == ["Heron Pool"] and counted_for(tab) == "Counted for 1:30"
  expect headwater_counts(tab) == ["722 eels", "No eels yet", "55 eels"] and ledger(tab)[2] == "777"
}

test "a tab that keeps counting afresh has the same eels, with the same numbers, as one that doesn't" {
  set_time_limit(30m)
  (counting, untouched) = (open_delta(browser: "counting"), open_delta(browser: "untouched"))
  for _ in 0..5 {
    wait(10s)
    counting.press("c")
  }

  wait(10s)
  expect ledger(counting)[..2] == ledger(untouched)[..2] and ledger(counting) != ledger(untouched)

  // The eels by the coast have entered since the first press.
  var cards = List<List<Text>>(), pictures = List<List<TestColor>>()
  for tab in [counting, untouched] { tab.press("p") }
  for tab in [counting, untouched] {
    refresh_picture(tab)
    pictures.push(chart.outlets[0].course().map(at => color_of(tab, at)))
    tap(tab, vec2(45, 20))
    cards.push(tab.texts(css(".eel-card")))
  }

  expect cards[0] == cards[1] and cards[0][0].starts_with("Eel 736 ")
  expect pictures[0] == pictures[1]
}

// ## Fitting the window

// A step fails if something else is on top of its target.
test "on a phone on its side, a finger can follow an eel and then reach the card's cross" {
  set_time_limit(3m)
  tab = open_delta(has_touch: true)
  resize(tab, 896, 414)
  tab.tap("Follow an eel")
  expect tab.count(css(".eel-card")) == 1
  tab.tap("Stop following")
  expect tab.count(css(".eel-card")) == 0
}

test "in a small window, a finger anywhere on Count afresh counts afresh, and Entered is clear" {
  set_time_limit(3m)
  tab = open_delta(has_touch: true)
  resize(tab, 701, 600)
  box = tab.bounding_box("Count afresh")
  for x in [4.0, box.width / 2.0, box.width - 4.0] {
    for y in [4.0, box.height - 4.0] {
      wait(2s)
      expect counted_for(tab) != "Counted for 0:00"
      tab.finger_down("Count afresh", x, y)
      tab.finger_up()
      expect counted_for(tab) == "Counted for 0:00"
    }
  }

  expect not tab.bounding_box(css(".total")).overlaps(tab.bounding_box(css(".controls")))
}

// The panels are at their largest, with both notices and the card of a spent eel.
fn open_crowded(has_touch: Bool) -> BrowserTab {
  tab = open_delta(has_touch: has_touch)
  tab.set_frame_rate(4)
  wait(250ms)
  for sluice in ["North sluice", "South sluice"] { tab.press_in(sluice, "enter") }
  wait(6m + 5s)
  tab.press("p")
  tab.press("4")
  drag(tab, vec2(100, 12), vec2(96, 30))
  tab.press("1")
  tap(tab, vec2(126, 31))
  expect tab.is_visible(full_notice) and tab.is_visible(stakes_notice)
  expect tab.texts(css(".story"))[0].starts_with("Spent, and buried. It can't smell the sea.")
  tab
}

fn encloses(outer: BoundingBox, inner: BoundingBox) -> Bool {
  outer.x <= inner.x
    and outer.y <= inner.y
    and inner.x + inner.width <= outer.x + outer.width
    and inner.y + inner.height <= outer.y + outer.height
}

fn are_apart(boxes: [BoundingBox]) -> Bool {
  for k, box in boxes {
    if boxes[..k].any(other => other.overlaps(box)) { return false }
  }

  true
}

// All that's there to be read or pressed: 14 buttons, five counts and three readings with their
// names, the tide's state, both notices, the count's time, the card's heading and words, and a
// hint.
const panel_parts = ".panel :is(button, dt, dd, h2, p:not(.keys))"
const panel_part_count = 14 + 2 * 8 + 7

// Returns what's wrong with the panels, if anything is.
fn misfit(tab: BrowserTab, width: Int, height: Int) -> Str? {
  window = BoundingBox { x: 0.0, y: 0.0, width: F64(width), height: F64(height) }
  (panels, parts) = (tab.bounding_boxes(css(".panel")), tab.bounding_boxes(css(panel_parts)))
  if not are_apart(panels) { return "a panel covers another" }
  if not panels.all(panel => encloses(window, panel)) { return "a panel is out of the window" }
  if parts.size != panel_part_count { return "a part is hidden" }
  if not are_apart(parts) { return "a part covers another" }
  if not parts.all(part => panels.any(panel => encloses(panel, part))) {
    return "a part spills out"
  }

  if tab.overflows_horizontally(css(".panel, {panel_parts}")) { return "words are cut off" }
  none
}

// The smallest windows, whose panels are the most cramped, and some drawn from all the rest.
fn window_sizes() -> List<(Int, Int)> {
  var chance = random.new(1)
  var sizes: List<(Int, Int)> = [
    (844, 390), (320, 640), (360, 740), (375, 667), (390, 760), (667, 375), (701, 600), (881, 500),
    (881, 600), (896, 414), (915, 412), (932, 430), (960, 600), (320, 1400), (2560, 375),
  ]

  // A style sheet's rules change just past round numbers.
  for width in 321..667 by 20 { sizes.push((width, 640)) }
  for width in 681..1100 by 20 { sizes.push((width, 375)) }
  for height in 381..700 by 20 {
    for width in [667, 701, 881] { sizes.push((width, height)) }
  }

  for _ in 0..40 {
    sizes.push((320 + chance.below(800), 640 + chance.below(400)))
    sizes.push((667 + chance.below(700), 375 + chance.below(300)))
  }

  sizes
}

test "in any window, by touch or mouse, the panels at their largest show all and cover nothing" {
  set_time_limit(40m)
  tab = open_crowded(each(false, true))
  var misfits = List<Text>()
  for (width, height) in window_sizes() {
    tab.resize(width, height)
    for tool in ["1", "2", "3", "4"] {
      tab.press(tool)
      if misfit(tab, width, height) is some(what) { misfits.push("{width} by {height}: {what}") }
    }
  }

  expect misfits == []

  // With the whole map showing, they leave the sluices' buttons clear too.
  for _ in 0..3 { tab.click("Zoom out") }
  for (width, height) in [(390, 760), (960, 600)] {
    resize(tab, width, height)
    for tool in ["1", "2", "3", "4"] {
      tab.press(tool)
      expect are_apart(tab.bounding_boxes(css(".panel, .sluice")))
    }
  }
}

// ## Scrolling

const tools: List<Text> = ["Look", "Dig", "Lamp", "Fill"]

fn scroll(tab: BrowserTab, right: F64, down: F64) { tab.scroll_by(css("canvas"), right, down) }

fn sluice_boxes(tab: BrowserTab) -> List<BoundingBox> { tab.bounding_boxes(css(".sluice")) }

// Once the view has closed in, the eel is in the middle, and its ring is 23 pixels from there.
fn has_closed_in(tab: BrowserTab) -> Bool {
  refresh_picture(tab)
  [456.5, 502.5]
    .map(x => tab.color_at(css("canvas"), x, 300.0))
    .all(color => color.r > 180 and color.r > color.g + 20)
}

test "a sideways scroll keeps the followed eel's card and ring, and doesn't move the map" {
  set_time_limit(10m)
  tab = open_paused(window: large_window)
  tab.press("f")
  wait(5s)
  expect followed_eel(tab) == ["Eel 485"] and has_closed_in(tab)

  card = tab.texts(css(".eel-card"))
  for right in [1.0, 50.0, -50.0] {
    boxes = sluice_boxes(tab)
    scroll(tab, right, 0.0)
    expect tab.texts(css(".eel-card")) == card and sluice_boxes(tab) == boxes and has_closed_in(tab)
  }
}

test "with each tool in hand, scrolling keeps the followed eel, and changes no count or work" {
  set_time_limit(10m)
  tab = open_paused(window: large_window)
  counts = ledger(tab)
  tab.click(each(tools))
  tab.press("f")
  for (right, down) in [(0.0, -40.0), (-1.0, 0.0), (0.0, 40.0), (50.0, 1.0)] {
    scroll(tab, right, down)
    expect followed_eel(tab) == ["Eel 485"] and tab.is_disabled("Undo") and ledger(tab) == counts
  }
}

test "a sideways scroll doesn't stop the view closing in on an eel" {
  set_time_limit(10m)
  tab = open_paused(window: large_window)
  untouched = open_paused(browser: "untouched", window: large_window)
  untouched.press("f")
  tab.press("f")
  scroll(tab, 50.0, 0.0)
  wait(5s)
  expect followed_eel(tab) == ["Eel 485"] and sluice_boxes(tab) == sluice_boxes(untouched)
  expect has_closed_in(tab)
}

test "a scroll up or down zooms, and keeps the followed eel even where the map can zoom no farther" {
  set_time_limit(5m)
  tab = open_paused(window: large_window)
  expect sluices_apart(tab).round() == 254.0
  scroll(tab, 0.0, -100.0)
  expect sluices_apart(tab).round() == 343.0

  tab.press("f")
  followed = followed_eel(tab)
  for (down, times, scale) in [(-100.0, 20, 7.0), (100.0, 40, 1.0)] {
    for _ in 0..times {
      scroll(tab, 0.0, down)
      expect followed.size == 1 and followed_eel(tab) == followed
    }

    expect (sluices_apart(tab) / scale).round() == 254.0
  }
}

// From too little to zoom by at all, to far more than a wheel turns by at once.
fn scroll_amount(edit chance: random.Rng) -> F64 {
  sizes = [1e-20, 0.25, 1.0, 7.0, 40.0, 100.0, 1e6]
  sizes[chance.below(sizes.size)] * if chance.chance(0.5) { 1.0 } else { -1.0 }
}

// One tab gets the whole of each scroll, and another only its part up or down.
test "no drawn scroll lets the eel go or changes the delta, and its sideways part does nothing" {
  set_time_limit(15m)
  tabs =
    ["wobbly", "straight", "still"].map(name => open_paused(browser: name, window: large_window))
  (wobbly, straight, still) = (tabs[0], tabs[1], tabs[2])
  for tab in tabs {
    tab.press("f")
    tab.press("p")
  }

  var chance = random.new(1)
  for tool in tools {
    for held in ["ctrl", "shift", "alt"] {
      for tab in tabs { tab.click(tool) }
      for k in 0..6 {
        (right, down) = (scroll_amount(edit chance), scroll_amount(edit chance))
        is_sideways = chance.chance(0.5)
        if k == 3 {
          for tab in tabs { tab.key_down(held) }
        }

        scroll(wobbly, right, if is_sideways { 0.0 } else { down })
        if not is_sideways { scroll(straight, 0.0, down) }
        wait(200ms)
        expect followed_eel(wobbly) == ["Eel 485"]
          and sluice_boxes(wobbly) == sluice_boxes(straight)
      }

      for tab in tabs { tab.key_up(held) }
    }
  }

  expect wobbly.texts(css(".eel-card")) == still.texts(css(".eel-card"))
  expect ledger(wobbly) == ledger(still) and wobbly.is_disabled("Undo")
}

test "zooming by button or key keeps the followed eel, and so does a drag of Dig" {
  set_time_limit(5m)
  tab = open_paused(window: large_window)
  tab.press("f")
  for key in ["+", "-", "0"] {
    tab.press(key)
    expect followed_eel(tab) == ["Eel 485"]
  }

  for button in ["Zoom in", "Zoom out"] {
    tab.click(button)
    expect followed_eel(tab) == ["Eel 485"]
  }

  tab.press("2")
  drag(tab, vec2(110, 6), vec2(140, 8))
  expect followed_eel(tab) == ["Eel 485"] and not tab.is_disabled("Undo")
}

test "panning by a drag, an arrow or the ring lets the eel go, and so do F and the card's cross" {
  set_time_limit(5m)
  tab = open_paused(window: large_window)
  ways = [
    ("Look", "drag"), ("Lamp", "drag"), ("Look", "right"), ("Dig", "ring"), ("Look", "f"),
    ("Look", "cross"),
  ]
  for (tool, way) in ways {
    tab.click(tool)
    tab.press("f")
    expect followed_eel(tab) == ["Eel 485"]
    match way {
      "drag" => drag(tab, vec2(110, 6), vec2(140, 8))
      "ring" => press_times(tab, "up", 25)
      "cross" => tab.click("Stop following")
      else => tab.press(way)
    }

    expect followed_eel(tab) == []
  }
}
