// What the page's tests share: ways to open it, to work it and to read it, as a viewer would.
import shading { Vec2, direction }
import test_tabs { BrowserTab, TestColor, css, open_blank_tab, wait }
import ../chart
import ../delta { Delta, Works }
import ../grid
import ../keeping
import ../places { Headwater }
import ../testing/scenes { heron_cut, trunk_dam }

// ## Opening the page

// The map just fits these windows, with four pixels to a cell in one and six in the other.
pub const small_window = (640, 400)
pub const large_window = (960, 600)

// Tabs of one browser share kept work.
pub fn open_delta(
  browser: Str = "tab",
  window: (Int, Int) = small_window,
  has_touch: Bool = false,
) -> BrowserTab {
  tab = open_blank_tab(browser: browser)
  if has_touch { tab.add_touch_screen() }
  tab.add_gpu()
  tab.resize(window.0, window.1)
  tab.set_frame_rate(5)
  tab.set_gpu_drawing(false)
  tab.visit("/")
  tab
}

pub fn open_paused(
  browser: Str = "tab",
  window: (Int, Int) = small_window,
  has_touch: Bool = false,
) -> BrowserTab {
  tab = open_delta(browser: browser, window: window, has_touch: has_touch)
  pause_at_once(tab)
  tab
}

pub fn reload_paused(tab: BrowserTab) {
  tab.reload()
  pause_at_once(tab)
}

fn pause_at_once(tab: BrowserTab) {
  wait(200ms)
  tab.press("p")
}

// The map only fits itself to the window at the next frame.
pub fn resize(tab: BrowserTab, width: Int, height: Int) {
  tab.resize(width, height)
  wait(250ms)
}

// The page starts from the same world, so this says where to look.
pub fn twin() -> Delta { Delta.at_dusk(1) }

pub fn lantern_for(bank: Vec2) -> Vec2 {
  var world = twin()
  _ = world.toggle_lamp(bank)
  world.lamps.all[0].lantern
}

// ## Working it

// Where a place on the map is while all of the map shows. The window has to be the map's shape.
fn pixel_of(tab: BrowserTab, at: Vec2) -> (F64, F64) {
  map = tab.bounding_box(css("canvas"))
  cell = map.width / F64(grid.width)
  expect map.height == cell * F64(grid.height)
  (F64(at.x) * cell, F64(at.y) * cell)
}

fn point_at(tab: BrowserTab, at: Vec2) {
  (x, y) = pixel_of(tab, at)
  tab.point_at(css("canvas"), x, y)
}

pub fn tap(tab: BrowserTab, at: Vec2) {
  (x, y) = pixel_of(tab, at)
  tap_pixel(tab, x, y)
}

pub fn tap_pixel(tab: BrowserTab, x: F64, y: F64) {
  tab.point_at(css("canvas"), x, y)
  tab.pointer_down()
  tab.pointer_up()
}

pub fn drag(tab: BrowserTab, from: Vec2, to: Vec2, moves: Int = 1) {
  point_at(tab, from)
  tab.pointer_down()
  for k in 1..=moves { point_at(tab, from.mix(to, F32(k) / F32(moves))) }
  tab.pointer_up()
}

pub fn press_times(tab: BrowserTab, key: Str, times: Int) {
  for _ in 0..times { tab.press(key) }
}

pub fn dam_trunk(tab: BrowserTab) {
  tab.press("4")
  drag(tab, trunk_dam.from, trunk_dam.to)
}

pub fn dig_to_heron_pool(tab: BrowserTab) {
  tab.press("2")
  drag(tab, heron_cut.from, heron_cut.to)
}

// Undoes until there's nothing left to undo, and returns how many steps that took.
pub fn undo_all(tab: BrowserTab) -> Int {
  var steps = 0
  while not tab.is_disabled("Undo") {
    tab.press("ctrl+z")
    steps += 1
  }

  steps
}

// ## Reading its words

pub const full_notice = "The delta is full. No more eels can enter until some leave."
pub const stakes_notice = "Stakes ring ground that will rise once its eels have left."

pub fn ledger(tab: BrowserTab) -> List<Text> { tab.texts(css(".ledger dd")) }

// What the ledger would say of a world.
pub fn ledger_of(world: Delta) -> List<Text> {
  now = world.shoal.census()
  counts = [now.traveling, now.resting, now.arrived, now.carried_out, now.entered]
  counts.map(count => count.with_commas())
}

pub fn headwater_counts(tab: BrowserTab) -> List<Text> { tab.texts(css(".pool span")) }

pub fn counted_for(tab: BrowserTab) -> Text { tab.texts(css(".counting p"))[0] }

pub fn kept_by(tab: BrowserTab) -> Works {
  keeping.from_text(tab.stored(:local, "flood-tide.works") else "") else panic("nothing is kept")
}

// ## Reading its picture

// Drawing is slow without a real GPU, so it's only on for long enough to get a picture. Call this
// before reading any color.
pub fn refresh_picture(tab: BrowserTab) {
  tab.set_gpu_drawing(true)
  wait(400ms)
  tab.set_gpu_drawing(false)
}

pub fn color_of(tab: BrowserTab, at: Vec2) -> TestColor {
  (x, y) = pixel_of(tab, at)
  tab.color_at(css("canvas"), x, y)
}

pub fn is_earth(color: TestColor) -> Bool { color.r > color.g * 4 / 3 and color.g > color.b }

pub fn is_water(color: TestColor) -> Bool { color.b > color.r and color.g > color.r }

pub fn is_flame(color: TestColor) -> Bool { color.r > 230 and color.r >= color.b }

pub fn elvers_seen(tab: BrowserTab, home: Headwater) -> Int {
  spots = List.filled_by(12, k => chart.pool(home) + direction(F32(k) * 0.52) * 3.6)
  spots.map(at => color_of(tab, at)).count(color => color.g > 100 and color.g > color.b)
}
