// How the panels fit the window.
import random
import shading { vec2 }
import test_tabs { BoundingBox, BrowserTab, css, wait }
import ./viewer {
  counted_for, dam_trunk, drag, full_notice, open_delta, open_paused, refresh_picture, resize,
  stakes_notice, tap,
}

with test_tabs

test "on a phone the river is at the top, and the panels fit" {
  set_time_limit(3m)
  tab = open_delta(window: (400, 640))
  refresh_picture(tab)

  // Heron Pool is at (141, 47) on the map, and the bottom left corner is at sea.
  (pool, sea) = (tab.color_at(css("canvas"), 188.0, 76.0), tab.color_at(css("canvas"), 3.0, 636.0))
  expect pool.g > pool.r + 20 and pool.g - pool.b > sea.g - sea.b + 20
  (counts, bar) = (tab.bounding_box(css(".readouts")), tab.bounding_box(css(".controls")))
  expect not counts.overlaps(bar) and not tab.overflows_horizontally(css(".controls"))
}

test "no panel covers a sluice's button, on a phone or in a small window" {
  set_time_limit(3m)
  tab = open_paused()
  dam_trunk(tab)
  (width, height) = each((390, 760), (960, 600))
  resize(tab, width, height)
  for name in ["North sluice", "South sluice", "Cross sluice", "Mere sluice"] {
    box = tab.bounding_box(name)
    expect 0.0 <= box.x <= F64(width) - box.width and 0.0 <= box.y <= F64(height) - box.height
    expect [".readouts", ".controls"].all(panel => not tab.bounding_box(css(panel)).overlaps(box))
  }
}

// A step fails if something else is on top of its target.
test "on a phone on its side, a finger can follow an eel and then reach the card's cross" {
  set_time_limit(3m)
  tab = open_delta(has_touch: true)
  resize(tab, 896, 414)
  tab.tap("Follow an eel")
  expect tab.count(css(".eel-card")) == 1
  tab.tap("Stop following")
  expect tab.count(css(".eel-card")) == 0
}

test "in a small window, a finger anywhere on Count afresh counts afresh, and Entered is clear" {
  set_time_limit(3m)
  tab = open_delta(has_touch: true)
  resize(tab, 701, 600)
  box = tab.bounding_box("Count afresh")
  for x in [4.0, box.width / 2.0, box.width - 4.0] {
    for y in [4.0, box.height - 4.0] {
      wait(2s)
      expect counted_for(tab) != "Counted for 0:00"
      tab.finger_down("Count afresh", x, y)
      tab.finger_up()
      expect counted_for(tab) == "Counted for 0:00"
    }
  }

  expect not tab.bounding_box(css(".total")).overlaps(tab.bounding_box(css(".controls")))
}

// ## Every size of window

// The panels are at their largest, with both notices and the card of a spent eel.
fn open_crowded(has_touch: Bool) -> BrowserTab {
  tab = open_delta(has_touch: has_touch)
  tab.set_frame_rate(4)
  wait(250ms)
  for sluice in ["North sluice", "South sluice"] { tab.press_in(sluice, "enter") }
  wait(6m + 5s)
  tab.press("p")
  tab.press("4")
  drag(tab, vec2(100, 12), vec2(96, 30))
  tab.press("1")
  tap(tab, vec2(126, 31))
  expect tab.is_visible(full_notice) and tab.is_visible(stakes_notice)
  expect tab.texts(css(".story"))[0].starts_with("Spent, and buried. It can't smell the sea.")
  tab
}

fn encloses(outer: BoundingBox, inner: BoundingBox) -> Bool {
  outer.x <= inner.x
    and outer.y <= inner.y
    and inner.x + inner.width <= outer.x + outer.width
    and inner.y + inner.height <= outer.y + outer.height
}

fn are_apart(boxes: [BoundingBox]) -> Bool {
  for k, box in boxes {
    if boxes[..k].any(other => other.overlaps(box)) { return false }
  }

  true
}

// All that's there to be read or pressed: 14 buttons, five counts and three readings with their
// names, the tide's state, both notices, the count's time, the card's heading and words, and a
// hint.
const panel_parts = ".panel :is(button, dt, dd, h2, p:not(.keys))"
const panel_part_count = 14 + 2 * 8 + 7

// Returns what's wrong with the panels, if anything is.
fn misfit(tab: BrowserTab, width: Int, height: Int) -> Str? {
  window = BoundingBox { x: 0.0, y: 0.0, width: F64(width), height: F64(height) }
  (panels, parts) = (tab.bounding_boxes(css(".panel")), tab.bounding_boxes(css(panel_parts)))
  if not are_apart(panels) { return "a panel covers another" }
  if not panels.all(panel => encloses(window, panel)) { return "a panel is out of the window" }
  if parts.size != panel_part_count { return "a part is hidden" }
  if not are_apart(parts) { return "a part covers another" }
  if not parts.all(part => panels.any(panel => encloses(panel, part))) {
    return "a part spills out"
  }

  if tab.overflows_horizontally(css(".panel, {panel_parts}")) { return "words are cut off" }

  narrowest = if width < 390 { 22.0 } else { 24.0 }
  buttons = tab.bounding_boxes(css(".panel button"))
  if buttons.any(button => button.width < narrowest) { return "a button is too narrow" }
  none
}

// Tries each size of window, with each tool's hint in the bar.
fn misfits(tab: BrowserTab, sizes: [(Int, Int)]) -> List<Text> {
  var found = List<Text>()
  for (width, height) in sizes {
    tab.resize(width, height)
    for tool in ["1", "2", "3", "4"] {
      tab.press(tool)
      if misfit(tab, width, height) is some(what) { found.push("{width} by {height}: {what}") }
    }
  }

  found
}

// Phones, either way up, and small windows.
const common_windows: List<(Int, Int)> = [
  (844, 390), (320, 640), (360, 740), (375, 667), (390, 760), (667, 375), (701, 600), (881, 500),
  (881, 600), (896, 414), (915, 412), (932, 430), (960, 600),
]

// The smallest windows, whose panels are the most cramped, and some drawn from all the rest.
fn window_sizes() -> List<(Int, Int)> {
  var chance = random.new(1)
  var sizes: List<(Int, Int)> = common_windows + [(320, 1400), (2560, 375)]

  // A style sheet's rules change just past round numbers.
  for width in 321..667 by 20 { sizes.push((width, 640)) }
  for width in 681..1100 by 20 { sizes.push((width, 375)) }
  for height in 381..700 by 20 {
    for width in [667, 701, 881] { sizes.push((width, height)) }
  }

  for _ in 0..40 {
    sizes.push((320 + chance.below(800), 640 + chance.below(400)))
    sizes.push((667 + chance.below(700), 375 + chance.below(300)))
  }

  sizes
}

test "in any window, by touch or mouse, the panels at their largest show all and cover nothing" {
  set_time_limit(40m)
  tab = open_crowded(each(false, true))
  expect misfits(tab, window_sizes()) == []

  // With the whole map showing, they leave the sluices' buttons clear too.
  for _ in 0..3 { tab.click("Zoom out") }
  for (width, height) in [(390, 760), (960, 600)] {
    resize(tab, width, height)
    for tool in ["1", "2", "3", "4"] {
      tab.press(tool)
      expect are_apart(tab.bounding_boxes(css(".panel, .sluice")))
    }
  }
}

test "the panels also fit with one notice, and the card of an eel that isn't spent" {
  set_time_limit(5m)
  tab = open_paused()
  dam_trunk(tab)
  tab.press("f")
  expect misfits(tab, common_windows) == [] and tab.is_visible(stakes_notice)
}
