// Which part of the map is in the window. The map always covers the window, and in a tall one it's
// turned so that the river is at the top.
import shading { Camera2d, Vec2, vec2 }
import extra/gestures { Motion }
import extra/zoomable/zoom { Extent, Zoom }
import ./grid

const closest = 7.0

// `width` and `height` are the window's, in pixels. At first it leans toward the headwaters.
pub type Lens {
  pub readonly width: F64 = 1.0,
  pub readonly height: F64 = 1.0,
  zoom: Zoom = Zoom.new(1.0, 0.56, 0.47),
}

pub fn Lens.new() -> Lens { Lens {} }

pub fn Lens.resize(edit self, width: F64, height: F64) {
  (@width, @height) = (max(width, 1.0), max(height, 1.0))

  // An empty gesture pulls the map back, if one of its edges has come into the window.
  @follow(Motion { x: 0.0, y: 0.0 })
}

// Pans and zooms with a gesture, which is measured in the window's pixels.
pub fn Lens.follow(edit self, motion: Motion) {
  (x, y) = @unturned(motion.x, motion.y)
  (dx, dy) = if @is_turned() { (-motion.dy, motion.dx) } else { (motion.dx, motion.dy) }
  (along, across) = @extents()
  @zoom.follow(Motion { ..motion, x, y, dx, dy }, along, across, closest)
}

pub fn Lens.zoom_by(edit self, scale: F64) {
  @follow(Motion { x: @width / 2.0, y: @height / 2.0, scale })
}

// Goes a share of the way toward having a place in the middle of the window.
pub fn Lens.approach(edit self, at: Vec2, share: F64) {
  (x, y) = @pixel_of(at)
  @follow(Motion { x, y, dx: (@width / 2.0 - x) * share, dy: (@height / 2.0 - y) * share })
}

pub fn Lens.scale(self) -> F64 { @zoom.scale }

fn Lens.unturned(self, x: F64, y: F64) -> (F64, F64) {
  if @is_turned() { (@height - y, x) } else { (x, y) }
}

pub fn Lens.is_turned(self) -> Bool { @height > @width }

// The window and the map in pixels, along the map's length and then across it.
fn Lens.extents(self) -> (Extent, Extent) {
  (long, short) = (max(@width, @height), min(@width, @height))
  cell = max(long / F64(grid.width), short / F64(grid.height))
  (Extent(long, cell * F64(grid.width)), Extent(short, cell * F64(grid.height)))
}

// The part of the map that shows, before it's turned.
pub fn Lens.camera(self) -> Camera2d {
  top_left = @under(0.0, 0.0)
  Camera2d { top_left, size: @under(max(@width, @height), min(@width, @height)) - top_left }
}

// The place on the map at a pixel of the unturned picture.
fn Lens.under(self, x: F64, y: F64) -> Vec2 {
  (along, across) = @extents()
  vec2(
    F32(zoom.point_at(x, @zoom.x, @zoom.scale, along)),
    F32(zoom.point_at(y, @zoom.y, @zoom.scale, across)),
  ) * grid.size
}

// The pixel of the window at which a place on the map shows.
pub fn Lens.pixel_of(self, at: Vec2) -> (F64, F64) {
  (along, across) = @extents()
  x = zoom.drawn_at(F64(at.x / grid.size.x), @zoom.x, @zoom.scale, along)
  y = zoom.drawn_at(F64(at.y / grid.size.y), @zoom.y, @zoom.scale, across)
  if @is_turned() { (y, @height - x) } else { (x, y) }
}

// The place on the map that shows at a pixel of the window.
pub fn Lens.place_at(self, x: F64, y: F64) -> Vec2 {
  (along, across) = @unturned(x, y)
  @under(along, across)
}
