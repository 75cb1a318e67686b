// The counts, and what the page says of them.
import shading { vec2 }
import test_tabs { BrowserTab, TestColor, becomes_true, css, wait }
import ../chart
import ../places { Headwater }
import ../ticks { ticks_per_second }
import ./viewer {
  color_of, counted_for, dig_to_heron_pool, elvers_seen, full_notice, headwater_counts, kept_by,
  ledger, ledger_of, open_delta, open_paused, press_times, refresh_picture, reload_paused, tap,
  twin, undo_all,
}

with test_tabs

fn eels_in_delta(tab: BrowserTab) -> Int {
  ledger(tab)[..2].sum(count => count.replace(",", "").to_int() else panic("it isn't a count"))
}

test "the ledger shows the census, and the tide's state is given in words" {
  set_time_limit(20m)
  tab = open_delta()
  wait(23s)
  expect tab.texts(css(".ledger dt"))
    == ["Traveling", "Resting", "Arrived upstream", "Carried to sea", "Entered"]
  expect tab.is_visible("Night, tide rising at the coast")

  // The page's clock starts a few frames late, so it's at one of these ticks.
  var world = twin(), candidates = List<List<Text>>()
  world.run_for(22)
  for _ in 0..=ticks_per_second {
    candidates.push(ledger_of(world))
    world.step()
  }

  expect candidates.has(ledger(tab))
}

test "with two sluices shut, the panel tells when the delta is full, and a card who is spent" {
  set_time_limit(60m)
  tab = open_delta()
  tab.set_frame_rate(4)
  wait(250ms)
  tab.click("North sluice")
  tab.click("South sluice")
  wait(1m)
  expect tab.texts(css(".full")) == [""] and eels_in_delta(tab) < 1600

  wait(5m)
  expect tab.is_visible(full_notice) and eels_in_delta(tab) == 1600

  // The eels in the trunk have been shut in from the start.
  tap(tab, vec2(126, 31))
  expect tab.texts(css(".story"))
    == ["Spent, and buried. It can't smell the sea. It's waiting for the water to fall."]

  // The others are on their way out.
  wait(2m)
  expect tab.texts(css(".full")) == [""] and eels_in_delta(tab) < 1600

  // Following the eel has moved the map, so this goes by the keys.
  tab.press_in("North sluice", "enter")
  wait(250ms)
  expect tab.texts(css(".story"))[0].contains("It can smell the sea.")
}

test "the first arrival is announced, and elvers gather in the pool that they've reached" {
  set_time_limit(5m)
  tab = open_delta()
  wait(1s)
  expect headwater_counts(tab) == ["No eels yet", "No eels yet", "No eels yet"]
  expect becomes_true(30s, () => tab.is_visible("The first eel has reached Upper River."))

  wait(8s)
  refresh_picture(tab)
  arrived = ledger(tab)[2]
  expect headwater_counts(tab) == ["{arrived} eels", "No eels yet", "No eels yet"]
  expect elvers_seen(tab, :river) > 0 and elvers_seen(tab, :alder_mere) == 0
}

// ## Counting afresh

const no_eels: List<Text> = ["No eels yet", "No eels yet", "No eels yet"]

test "C zeroes the counts while paused, and leaves Undo, Redo, the card and the elvers alone" {
  set_time_limit(30m)
  tab = open_delta()
  tab.set_frame_rate(4)
  wait(2m)
  tab.press("p")
  tab.press("f")
  tab.click("Mere sluice")
  tab.click("Undo")
  (before, card) = (ledger(tab), tab.texts(css(".eel-card")))
  (on_their_way, kept) = (eels_in_delta(tab), kept_by(tab))
  expect before[2] != "0" and before[3] != "0" and card.size == 1

  tab.press("c")
  expect tab.count(css("dialog")) == 0 and kept_by(tab) == kept
  for _ in 0..3 {
    expect ledger(tab) == [before[0], before[1], "0", "0", on_their_way.with_commas()]
    expect headwater_counts(tab) == ["0 eels", "No eels yet", "No eels yet"]
    expect counted_for(tab) == "Counted for 0:00" and tab.texts(css(".eel-card")) == card
    wait(5s)
  }

  expect tab.is_disabled("Undo")
  tab.click("Redo")
  expect tab.texts(css(".sluice")) == ["Open", "Open", "Shut", "Open"]

  // This puts the whole map back in the window.
  tab.click("Stop following")
  for _ in 0..3 { tab.click("Zoom out") }
  refresh_picture(tab)
  expect elvers_seen(tab, :river) > 0 and elvers_seen(tab, :alder_mere) == 0
}

test "a fresh count isn't kept, and a reload or Start over begins at 0:00 with no eels yet" {
  set_time_limit(40m)
  tab = open_paused()
  tab.click("Mere sluice")
  tab.press("p")
  tab.set_frame_rate(4)
  wait(2m)
  tab.click("Count afresh")
  wait(1m)
  expect counted_for(tab) == "Counted for 1:00" and ledger(tab)[2] == "191"
  expect headwater_counts(tab) == ["172 eels", "19 eels", "No eels yet"]

  reload_paused(tab)
  expect tab.texts(css(".sluice")) == ["Open", "Open", "Shut", "Open"]
  expect headwater_counts(tab) == no_eels and counted_for(tab) == "Counted for 0:00"

  tab.press("p")
  wait(40s)
  tab.click("Count afresh")
  wait(5s)
  tab.press("p")
  expect headwater_counts(tab) != no_eels and counted_for(tab) == "Counted for 0:05"
  tab.click("Start over")
  tab.click("Yes, start over")
  expect headwater_counts(tab) == no_eels and counted_for(tab) == "Counted for 0:00"

  // A new delta has run for a few seconds, in which this one has lost an eel. That still counts.
  expect ledger(tab) == ["268", "271", "0", "1", "540"]
}

test "counting afresh in the middle of a stroke doesn't end it, by the key or by the button" {
  set_time_limit(3m)
  tab = open_paused()
  tab.press("2")
  tab.finger_down(css("canvas"), 440.0, 24.0)
  tab.finger_move(css("canvas"), 480.0, 24.0)
  tab.press("c")
  tab.finger_move(css("canvas"), 520.0, 24.0)
  tab.finger_up()
  expect undo_all(tab) == 1

  tab.key_down("shift")
  press_times(tab, "right", 4)
  tab.click("Count afresh")
  press_times(tab, "right", 4)
  tab.key_up("shift")
  expect undo_all(tab) == 1
}

// The rest of its panel lets presses through to the map.
test "a press on Count afresh reaches the button, and doesn't dig under it" {
  set_time_limit(3m)
  tab = open_delta(window: each((390, 760), (960, 600), (667, 375)))
  wait(2s)
  tab.press("p")
  tab.press("2")
  expect counted_for(tab) == "Counted for 0:02"
  button = tab.bounding_box("Count afresh")
  tab.point_at("Count afresh", button.width / 2.0, button.height / 2.0)
  tab.pointer_down()
  tab.pointer_up()
  expect counted_for(tab) == "Counted for 0:00" and tab.is_disabled("Undo")
}

// Waits, and returns what was announced meanwhile. A toast stays for a few seconds.
fn announcements(tab: BrowserTab, seconds: Int) -> List<Text> {
  var told = List<Text>(), showing = Set<Text>()
  for _ in 0..seconds {
    wait(1s)
    for home in Headwater.all {
      if not tab.is_visible("The first eel has reached {home.title}.") {
        _ = showing.swap_remove(home.title)
      } else if not showing.has(home.title) {
        showing.add(home.title)
        told.push(home.title)
      }
    }
  }

  told
}

// tally.tests takes this on to minute 24.
test "after a cut and a fresh count at minute 6, only Heron Pool's first eel is announced" {
  set_time_limit(60m)
  tab = open_delta()
  tab.set_frame_rate(4)
  expect announcements(tab, 6 * 60) == ["Upper River"]
  expect becomes_true(1s, () => counted_for(tab) == "Counted for 6:00")
  expect headwater_counts(tab) == ["1,015 eels", "No eels yet", "No eels yet"]

  dig_to_heron_pool(tab)
  tab.click("Count afresh")
  expect headwater_counts(tab) == ["0 eels", "No eels yet", "No eels yet"]
  expect counted_for(tab) == "Counted for 0:00"

  expect announcements(tab, 90) == ["Heron Pool"] and counted_for(tab) == "Counted for 1:30"
  expect headwater_counts(tab) == ["722 eels", "No eels yet", "55 eels"] and ledger(tab)[2] == "777"
}

test "a tab that keeps counting afresh has the same eels, with the same numbers, as one that doesn't" {
  set_time_limit(30m)
  (counting, untouched) = (open_delta(browser: "counting"), open_delta(browser: "untouched"))
  for _ in 0..5 {
    wait(10s)
    counting.press("c")
  }

  wait(10s)
  expect ledger(counting)[..2] == ledger(untouched)[..2] and ledger(counting) != ledger(untouched)

  // The eels by the coast have entered since the first press.
  var cards = List<List<Text>>(), pictures = List<List<TestColor>>()
  for tab in [counting, untouched] { tab.press("p") }
  for tab in [counting, untouched] {
    refresh_picture(tab)
    pictures.push(chart.outlets[0].course().map(at => color_of(tab, at)))
    tap(tab, vec2(45, 20))
    cards.push(tab.texts(css(".eel-card")))
  }

  expect cards[0] == cards[1] and cards[0][0].starts_with("Eel 736 ")
  expect pictures[0] == pictures[1]
}
