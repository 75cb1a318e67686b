import test_tabs { BrowserTab, TestColor, css, open_blank_tab, open_tab, wait }

with test_tabs

// In this window, a cell of the map is four pixels across.
fn open_delta() -> BrowserTab {
  tab = open_blank_tab()
  tab.add_gpu()
  tab.resize(640, 400)
  tab.set_frame_rate(5)
  tab.set_gpu_drawing(false)
  tab.visit("/")
  tab
}

// Drawing is slow without a real GPU, so it's only on for long enough to get a picture.
fn draw(tab: BrowserTab) {
  tab.set_gpu_drawing(true)
  wait(400ms)
  tab.set_gpu_drawing(false)
}

fn color_of(tab: BrowserTab, x: F64, y: F64) -> TestColor {
  tab.color_at(css("canvas"), x * 4.0, y * 4.0)
}

test "the sea is blue, the river is green and the flats are bare at low water" {
  tab = open_delta()
  draw(tab)
  (sea, river, flats) =
    (color_of(tab, 8.0, 70.0), color_of(tab, 141.0, 47.0), color_of(tab, 39.0, 50.0))
  expect sea.b > sea.g > sea.r
  expect river.g > river.b > river.r
  expect flats.r > flats.g > flats.b

  wait(12s)
  draw(tab)
  covered = color_of(tab, 39.0, 50.0)
  expect covered.b > covered.r
}

test "a browser that has no GPU is told so" {
  tab = open_tab("/")
  wait(1s)
  expect tab.is_visible("This page needs WebGPU.")
}
