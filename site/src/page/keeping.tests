// The work that's kept in the browser.
import shading { Vec2, vec2 }
import test_tabs { css, wait }
import ../delta { Works }
import ./viewer {
  color_of, dam_trunk, dig_to_heron_pool, is_earth, is_flame, is_water, kept_by, lantern_for,
  ledger, open_paused, refresh_picture, reload_paused, stakes_notice, tap,
}

with test_tabs

test "a reload finds the cut, the lamp, the sluice and the whole dam, and Start over clears them" {
  set_time_limit(20m)
  (cut, bank) = (vec2(126, 44.5), vec2(84.25, 19.25))
  dam: List<Vec2> = [vec2(128, 29), vec2(129, 31), vec2(130, 33)]
  tab = open_paused()
  refresh_picture(tab)
  (counts, first) = (ledger(tab), (dam + [cut]).map(at => color_of(tab, at)))

  dig_to_heron_pool(tab)
  dam_trunk(tab)
  tab.press("3")
  tap(tab, bank)
  tab.click("Mere sluice")
  tab.press("p")
  wait(15s)
  expect tab.is_visible(stakes_notice) and not tab.is_visible("Dusk, tide rising at the coast")

  reload_paused(tab)
  refresh_picture(tab)
  expect is_water(color_of(tab, cut)) and is_flame(color_of(tab, lantern_for(bank)))
  expect tab.texts(css(".sluice")) == ["Open", "Open", "Shut", "Open"]
  expect dam.all(at => is_earth(color_of(tab, at))) and not tab.is_visible(stakes_notice)
  expect tab.is_visible("Dusk, tide rising at the coast") and tab.is_disabled("Undo")

  tab.click("Cross sluice")
  tab.click("Cross sluice")
  tab.click("Undo")
  tab.click("Start over")
  expect tab.has_text(css("dialog"), "Your kept work is cleared, and so is Undo.")
  tab.click("Yes, start over")
  expect tab.is_disabled("Undo")
    and tab.is_disabled("Redo")
    and tab.stored(:local, "flood-tide.works") is none

  reload_paused(tab)
  refresh_picture(tab)
  expect (dam + [cut]).map(at => color_of(tab, at)) == first and ledger(tab) == counts
  expect tab.texts(css(".sluice")) == ["Open", "Open", "Shut", "Shut"]
}

test "the page opens as new if the kept work has been replaced by nonsense" {
  set_time_limit(3m)
  tab = open_paused()
  counts = ledger(tab)
  tab.click("Mere sluice")
  tab.store(:local, "flood-tide.works", "eels, eels")
  reload_paused(tab)
  expect tab.texts(css(".sluice")) == ["Open", "Open", "Shut", "Shut"] and ledger(tab) == counts
  expect tab.count(css(".toast")) == 0
}

test "a stroke that a reload cuts short is kept" {
  set_time_limit(3m)
  tab = open_paused()
  tab.press("2")
  tab.key_down("shift")
  tab.press("right")
  expect tab.stored(:local, "flood-tide.works") is none
  tab.reload()
  expect kept_by(tab).ground.height_at(vec2(81, 50)) < -1.5 and kept_by(tab) != Works.at_first()
}

test "each tab keeps its own delta, and the last one changed is the one kept" {
  set_time_limit(3m)
  (one, other) = (open_paused(), open_paused())
  one.click("North sluice")
  other.click("Mere sluice")
  wait(1s)
  expect one.texts(css(".sluice")) == ["Shut", "Open", "Shut", "Shut"]
  expect other.texts(css(".sluice")) == ["Open", "Open", "Shut", "Open"]
  expect not one.is_disabled("Undo")

  // Closing a tab isn't a change.
  reload_paused(one)
  expect one.texts(css(".sluice")) == ["Open", "Open", "Shut", "Open"]
  one.click("Cross sluice")
  reload_paused(other)
  expect other.texts(css(".sluice")) == ["Open", "Open", "Open", "Open"]
}

test "if the work can't be saved, the page says so once, and goes on" {
  set_time_limit(3m)
  warning = "This browser can't save your work, so a reload will lose it."
  tab = open_paused()
  tab.set_storage_full(true)
  tab.click("Mere sluice")
  expect tab.is_visible(warning)
  wait(15s)
  tab.click("Cross sluice")
  expect not tab.is_visible(warning) and tab.texts(css(".sluice")).all(word => word == "Open")

  tab.set_storage_full(false)
  tab.click("Undo")
  expect kept_by(tab).open_sluices == [:north, :south, :mere]
}
