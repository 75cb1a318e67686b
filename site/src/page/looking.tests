// Moving the map, and following an eel.
import random
import shading { direction, vec2 }
import test_tabs { BoundingBox, BrowserTab, css, wait }
import ../journey { Journey }
import ../ticks { ticks_in }
import ./viewer {
  color_of, drag, large_window, ledger, ledger_of, open_delta, open_paused, press_times,
  refresh_picture, tap, twin,
}

with test_tabs

fn followed_eel(tab: BrowserTab) -> List<Text> { tab.texts(css(".eel-card h2")) }

fn sluices_apart(tab: BrowserTab) -> F64 {
  tab.bounding_box("Mere sluice").y - tab.bounding_box("North sluice").y
}

fn sluice_boxes(tab: BrowserTab) -> List<BoundingBox> { tab.bounding_boxes(css(".sluice")) }

// ## Panning and zooming

test "zooming and dragging move the picture and its buttons together" {
  set_time_limit(3m)
  tab = open_delta()
  wait(400ms)
  before = tab.bounding_box("Mere sluice")
  tab.click("Zoom in")
  tab.point_at(css("canvas"), 500.0, 200.0)
  tab.pointer_down()
  tab.point_at(css("canvas"), 400.0, 100.0)
  tab.pointer_up()
  refresh_picture(tab)

  // The shut gate was at the pixel (450, 274), and the zoom is about (320, 200).
  leaf = tab.color_at(css("canvas"), 428.0, 219.0)
  after = tab.bounding_box("Mere sluice")
  expect leaf.r > leaf.b
  expect (after.x + after.width / 2.0).is_near((before.x + before.width / 2.0) * 1.6 - 292.0, 1.0)
}

test "each press of Zoom in or Zoom out scales the map by 1.6, as far as it will go" {
  set_time_limit(3m)
  tab = open_paused(window: large_window)
  expect sluices_apart(tab).round() == 254.0
  for (button, distances) in [
    ("Zoom in", [407.0, 651.0, 1042.0, 1667.0, 1781.0, 1781.0]),
    ("Zoom out", [1113.0, 696.0, 435.0, 272.0, 254.0, 254.0]),
  ] {
    for distance in distances {
      tab.click(button)
      expect sluices_apart(tab).round() == distance
    }
  }
}

test "the arrow keys move the map" {
  set_time_limit(3m)
  tab = open_delta()
  wait(400ms)
  tab.press("+")
  before = tab.bounding_box("Mere sluice")
  tab.press("right")
  expect tab.bounding_box("Mere sluice").x.is_near(before.x - 64.0, 1.0)
}

// ## Following an eel

test "a tap on an eel rings it, goes close and tells what it senses" {
  set_time_limit(3m)
  buried = twin().shoal.eels.filter(one => one.stage == :resting and one.seconds_in_stage > 2.0)
  chosen = buried.min_by(one => (one.at - vec2(126, 31)).length()) else panic("none is buried")
  tab = open_paused()
  tap(tab, chosen.at)
  wait(4s)
  refresh_picture(tab)
  expect tab.texts(css(".eel-card h2")) == ["Eel {chosen.number}"]
  expect tab.texts(css(".story"))[0].starts_with("Buried. The water")
  expect tab.texts(css(".eel-card dt")) == ["Salt", "Current", "Light"]

  // The eel is in the middle of the window, where a cell is now 14 pixels across.
  ring = [334.5, 335.5].map(x => tab.color_at(css("canvas"), x, 200.0))
  expect ring.any(color => color.r > 180 and color.r > color.g + 20)

  tab.click("Stop following")
  expect tab.count(css(".eel-card")) == 0

  // Without the ring, its head still shows above the mud, just behind its snout.
  refresh_picture(tab)
  around = List.filled_by(8, k => vec2(320, 200) + direction(F32(k) * 0.785) * 2.0)
  blues = around.map(at => tab.color_at(css("canvas"), F64(at.x), F64(at.y)).b)
  expect (blues.max() else 0) > (blues.min() else 0) + 25
}

test "through two tides, a card tells its own eel's story, and its salt never belies that" {
  set_time_limit(12m)
  var world = twin()
  buried = world.shoal.eels.filter(one => one.stage == :resting and one.seconds_in_stage > 2.0)
  start =
    copy (buried.min_by(one => (one.at - vec2(88, 22)).length()) else panic("none is buried")).at
  var followed = Journey.nearest(world.shoal, start, 0.1) else panic("no eel is there")

  // The counts tell which tick the page has got to.
  var moments = List<(List<Text>, Text)>()
  for _ in 0..ticks_in(50) {
    world.step()
    followed.keep_up(world.shoal)
    moments.push((ledger_of(world), followed.story(world.senses_at(followed.swimmer.at))))
  }

  tab = open_delta()
  wait(200ms)
  tap(tab, start)
  expect tab.texts(css(".eel-card h2")) == ["Eel {followed.swimmer.number}"]

  var told = Set<Text>()
  for _ in 0..48 * 5 {
    wait(200ms)
    (story, salt) = (tab.texts(css(".story"))[0], tab.texts(css(".eel-card dd"))[0])
    expect moments.has((ledger(tab), story))
    if story.contains("isn't getting saltier") { expect not salt.ends_with("rising") }
    if story.contains("is getting saltier") { expect salt.ends_with("rising") }
    told.add(story)
  }

  expect told.size >= 4
}

test "zooming by button or key keeps the followed eel, and so does a drag of Dig" {
  set_time_limit(5m)
  tab = open_paused(window: large_window)
  tab.press("f")
  for key in ["+", "-", "0"] {
    tab.press(key)
    expect followed_eel(tab) == ["Eel 485"]
  }

  for button in ["Zoom in", "Zoom out"] {
    tab.click(button)
    expect followed_eel(tab) == ["Eel 485"]
  }

  tab.press("2")
  drag(tab, vec2(110, 6), vec2(140, 8))
  expect followed_eel(tab) == ["Eel 485"] and not tab.is_disabled("Undo")
}

test "panning by a drag, an arrow or the ring lets the eel go, and so do F and the card's cross" {
  set_time_limit(5m)
  tab = open_paused(window: large_window)
  ways = [
    ("Look", "drag"), ("Lamp", "drag"), ("Look", "right"), ("Dig", "ring"), ("Look", "f"),
    ("Look", "cross"),
  ]
  for (tool, way) in ways {
    tab.click(tool)
    tab.press("f")
    expect followed_eel(tab) == ["Eel 485"]
    match way {
      "drag" => drag(tab, vec2(110, 6), vec2(140, 8))
      "ring" => press_times(tab, "up", 25)
      "cross" => tab.click("Stop following")
      else => tab.press(way)
    }

    expect followed_eel(tab) == []
  }
}

// ## Pinching

test "a pinch with the spade in hand digs nothing, though one finger lifts before the other" {
  set_time_limit(12m)
  (tab, map) = (open_paused(), css("canvas"))
  tab.press("2")
  tab.finger_down(map, 200.0, 100.0, finger: 1)
  tab.finger_down(map, 260.0, 100.0, finger: 2)
  tab.finger_move(map, 280.0, 100.0, finger: 2)
  tab.finger_up(finger: 2)
  tab.finger_move(map, 199.0, 101.0, finger: 1)
  tab.finger_up(finger: 1)
  tab.press("0")
  refresh_picture(tab)
  after = color_of(tab, vec2(50, 25))

  untouched = open_paused(browser: "untouched")
  refresh_picture(untouched)
  expect after == color_of(untouched, vec2(50, 25))
}

test "a pinch keeps the followed eel though the last finger slides, and a drag lets it go" {
  set_time_limit(3m)
  (tab, map) = (open_paused(), css("canvas"))
  tab.press("f")
  (followed, apart) = (followed_eel(tab), sluices_apart(tab))
  tab.finger_down(map, 300.0, 120.0, finger: 1)
  tab.finger_down(map, 340.0, 120.0, finger: 2)
  tab.finger_move(map, 380.0, 120.0, finger: 2)
  tab.finger_up(finger: 2)
  tab.finger_move(map, 300.0, 120.0 + each(1.0, 40.0), finger: 1)
  tab.finger_up(finger: 1)
  expect followed.size == 1 and followed_eel(tab) == followed and sluices_apart(tab) > apart * 1.9

  // The eel comes back to the middle of the window, in the ring at the head of its trail.
  wait(4s)
  refresh_picture(tab)
  ring = List.filled_by(12, k => tab.color_at(map, 326.0 + F64(k), 200.0))
  expect ring.any(color => color.r > 180 and color.r > color.g + 20)

  tab.finger_down(map, 300.0, 120.0)
  tab.finger_move(map, 340.0, 120.0)
  tab.finger_up()
  expect followed_eel(tab) == []
}

test "from a second finger's landing to the last one's lifting, nothing lets the eel go" {
  set_time_limit(40m)
  (tab, map) = (open_paused(), css("canvas"))
  tab.press("f")
  followed = followed_eel(tab)
  var chance = random.new(1)
  for round in 0..8 {
    tab.press("{round % 4 + 1}")
    var down: List<Int> = [1, 2]
    for finger in down {
      tab.finger_down(map, 300.0 + F64(finger) * 40.0, 30.0, finger: finger)
    }

    while not down.is_empty() {
      finger = 1 + chance.below(3)
      x = 300.0 + F64(finger) * 40.0
      if not down.has(finger) {
        tab.finger_down(map, x, 30.0, finger: finger)
        down.push(finger)
      } else if chance.chance(0.4) {
        tab.finger_move(map, x + F64(chance.below(9)), 30.0 + F64(chance.below(30)), finger: finger)
      } else {
        tab.finger_up(finger: finger)
        down.retain(other => other != finger)
      }

      expect followed.size == 1 and followed_eel(tab) == followed
    }
  }

  expect tab.is_disabled("Undo")
}

// ## Scrolling

const tools: List<Text> = ["Look", "Dig", "Lamp", "Fill"]

fn scroll(tab: BrowserTab, right: F64, down: F64) { tab.scroll_by(css("canvas"), right, down) }

// Once the view has closed in, the eel is in the middle, and its ring is 23 pixels from there.
fn has_closed_in(tab: BrowserTab) -> Bool {
  refresh_picture(tab)
  [456.5, 502.5]
    .map(x => tab.color_at(css("canvas"), x, 300.0))
    .all(color => color.r > 180 and color.r > color.g + 20)
}

test "a sideways scroll keeps the followed eel's card and ring, and doesn't move the map" {
  set_time_limit(10m)
  tab = open_paused(window: large_window)
  tab.press("f")
  wait(5s)
  expect followed_eel(tab) == ["Eel 485"] and has_closed_in(tab)

  card = tab.texts(css(".eel-card"))
  for right in [1.0, 50.0, -50.0] {
    boxes = sluice_boxes(tab)
    scroll(tab, right, 0.0)
    expect tab.texts(css(".eel-card")) == card and sluice_boxes(tab) == boxes and has_closed_in(tab)
  }
}

test "with each tool in hand, scrolling keeps the followed eel, and changes no count or work" {
  set_time_limit(10m)
  tab = open_paused(window: large_window)
  counts = ledger(tab)
  tab.click(each(tools))
  tab.press("f")
  for (right, down) in [(0.0, -40.0), (-1.0, 0.0), (0.0, 40.0), (50.0, 1.0)] {
    scroll(tab, right, down)
    expect followed_eel(tab) == ["Eel 485"] and tab.is_disabled("Undo") and ledger(tab) == counts
  }
}

test "a sideways scroll doesn't stop the view closing in on an eel" {
  set_time_limit(10m)
  tab = open_paused(window: large_window)
  untouched = open_paused(browser: "untouched", window: large_window)
  untouched.press("f")
  tab.press("f")
  scroll(tab, 50.0, 0.0)
  wait(5s)
  expect followed_eel(tab) == ["Eel 485"] and sluice_boxes(tab) == sluice_boxes(untouched)
  expect has_closed_in(tab)
}

test "a scroll up or down zooms, and keeps the followed eel even where the map can zoom no farther" {
  set_time_limit(5m)
  tab = open_paused(window: large_window)
  expect sluices_apart(tab).round() == 254.0
  scroll(tab, 0.0, -100.0)
  expect sluices_apart(tab).round() == 343.0

  tab.press("f")
  followed = followed_eel(tab)
  for (down, times, scale) in [(-100.0, 20, 7.0), (100.0, 40, 1.0)] {
    for _ in 0..times {
      scroll(tab, 0.0, down)
      expect followed.size == 1 and followed_eel(tab) == followed
    }

    expect (sluices_apart(tab) / scale).round() == 254.0
  }
}

// From too little to zoom by at all, to far more than a wheel turns by at once.
fn scroll_amount(edit chance: random.Rng) -> F64 {
  sizes = [1e-20, 0.25, 1.0, 7.0, 40.0, 100.0, 1e6]
  sizes[chance.below(sizes.size)] * if chance.chance(0.5) { 1.0 } else { -1.0 }
}

// One tab gets the whole of each scroll, and another only its part up or down.
test "no drawn scroll lets the eel go or changes the delta, and its sideways part does nothing" {
  set_time_limit(15m)
  tabs =
    ["wobbly", "straight", "still"].map(name => open_paused(browser: name, window: large_window))
  (wobbly, straight, still) = (tabs[0], tabs[1], tabs[2])
  for tab in tabs {
    tab.press("f")
    tab.press("p")
  }

  var chance = random.new(1)
  for tool in tools {
    for held in ["ctrl", "shift", "alt"] {
      for tab in tabs { tab.click(tool) }
      for k in 0..6 {
        (right, down) = (scroll_amount(edit chance), scroll_amount(edit chance))
        is_sideways = chance.chance(0.5)
        if k == 3 {
          for tab in tabs { tab.key_down(held) }
        }

        scroll(wobbly, right, if is_sideways { 0.0 } else { down })
        if not is_sideways { scroll(straight, 0.0, down) }
        wait(200ms)
        expect followed_eel(wobbly) == ["Eel 485"]
          and sluice_boxes(wobbly) == sluice_boxes(straight)
      }

      for tab in tabs { tab.key_up(held) }
    }
  }

  expect wobbly.texts(css(".eel-card")) == still.texts(css(".eel-card"))
  expect ledger(wobbly) == ledger(still) and wobbly.is_disabled("Undo")
}
