// Turns the mouse, fingers and keys on the map into what they mean.
import shading { Vec2 }
import extra/gestures { Motion }
import ./hand { Hand }
import ./session/looking
import ./session/working
import ./sluices

pub table Tool | hint: Str {
  look         | "Eels ride the night floods. Tap one to follow it, or open a sluice."
  dig          | "Drag to cut a channel. Can you bring the tide to Heron Pool?"
  lamp         | "Tap a bank to hang a lamp or take it down. Eels shun its light."
  fill         | "Drag to raise a bank. One stroke across a channel dams it."
}

pub table keys_hint(held: Tool) -> Str {
  :look => "The arrow keys move the map, and F follows the eel in the middle."
  :dig  => "Or aim with the arrow keys, and dig with Enter or by holding Shift."
  :lamp => "Or aim with the arrow keys, and press Enter."
  :fill => "Or aim with the arrow keys, and fill with Enter or by holding Shift."
}

pub var tool = Tool.look
var fingers = Hand()

// Where the keys are pointing the tool, as shares of the window's width and height.
pub var ring: (F64, F64)? = none

// The map takes the focus, so that the keys can go straight on to use the tool.
pub fn pick_up(other: Tool) {
  if other != @tool { working.end_step() }
  @tool = other
  if other == :look { @ring = none }
  Window.focus("map")
}

pub fn press(event: PointerEvent) {
  working.end_step()
  @ring = none
  @fingers.press(event)
}

// Two fingers move the map, whatever the tool.
pub fn move(event: PointerEvent) {
  gesture = @fingers.move(event) else return
  match gesture {
    :drag(motion) if @tool is :dig | :fill => {
      from = looking.lens.place_at(motion.x - motion.dx, motion.y - motion.dy)
      draw(from, looking.lens.place_at(motion.x, motion.y))
    }
    :drag(motion) => looking.pan_and_let_go(motion)
    :pinch(motion) => looking.move_keeping_eel(motion)
  }
}

fn draw(from: Vec2, to: Vec2) {
  match @tool {
    :dig => working.dig(from, to)
    :fill => working.fill(from, to)
    :look | :lamp => {}
  }
}

pub fn lift(event: PointerEvent) {
  working.end_step()
  if @fingers.lift(event) { tap(looking.lens.place_at(event.x, event.y)) }
}

fn tap(at: Vec2) {
  match @tool {
    :look => if sluices.near(at) is some(sluice) {
      working.toggle(sluice)
    } else {
      looking.follow_eel_near(at, 4.0)
    }
    :dig => working.dig_at(at)
    :lamp => working.toggle_lamp(at)
    :fill => working.fill_at(at)
  }
}

pub fn cancel(event: PointerEvent) {
  working.end_step()
  @fingers.cancel(event)
}

// Left to the browser, a sideways scroll could go back to the page before.
pub fn turn_wheel(event: PointerEvent) {
  event.prevent_default()
  looking.scroll(event)
}

// ## Keys

// With any tool but Look, the arrows move a ring and Enter taps there.
pub fn press_key(event: KeyEvent) {
  if @tool == :look or event.ctrl or event.alt or event.meta { return looking.steer(event) }
  match event.key {
    "ArrowLeft" => move_ring(-1.0, 0.0, event.shift)
    "ArrowRight" => move_ring(1.0, 0.0, event.shift)
    "ArrowUp" => move_ring(0.0, -1.0, event.shift)
    "ArrowDown" => move_ring(0.0, 1.0, event.shift)
    "Enter" => if @ring is none { @ring = middle } else if not event.repeat { tap(under_ring()) }
    else => looking.steer(event)
  }
}

// A run of arrows is one step, for as long as Shift is held.
pub fn lift_key(event: KeyEvent) {
  if @ring is not none and not event.shift { working.end_step() }
}

const middle = (0.5, 0.5)

// The ring crosses the longer side of the window in this many strides, and keeps one from its
// edges.
const ring_strides = 80.0

// At an edge of the window, it's the map that moves.
fn move_ring(across: F64, down: F64, is_dragging: Bool) {
  (from, shares) = (under_ring(), @ring else middle)
  (width, height) = (looking.lens.width, looking.lens.height)
  stride = max(width, height) / ring_strides
  (wanted_x, wanted_y) = (shares.0 * width + across * stride, shares.1 * height + down * stride)
  (x, y) = (min(max(wanted_x, stride), width - stride), min(max(wanted_y, stride), height - stride))
  @ring = (x / width, y / height)
  if (x, y) != (wanted_x, wanted_y) {
    looking.pan_and_let_go(Motion { x, y, dx: x - wanted_x, dy: y - wanted_y })
  }

  if is_dragging { draw(from, under_ring()) } else { working.end_step() }
}

fn under_ring() -> Vec2 {
  (x, y) = @ring else middle
  looking.lens.place_at(x * looking.lens.width, y * looking.lens.height)
}
