// Turns the mouse and fingers on the map into what they mean.
import extra/gestures
import ./session

pub table Tool | hint: Str {
  look         | "Drag to look around, and scroll or pinch to go closer."
  lamp         | "Tap a bank to hang a lamp or take it down. Eels shun its light."
}

pub var tool = Tool.look
var pointers = gestures.Pointers.new()

pub fn pick_up(other: Tool) { @tool = other }

pub fn press(event: PointerEvent) {
  if event.button == 0 { @pointers.press(event) }
}

pub fn move(event: PointerEvent) {
  if @pointers.move(event) is some(motion) { session.move_lens(motion) }
}

pub fn lift(event: PointerEvent) {
  is_tap = @pointers.lift(event)
  if is_tap and @tool == :lamp { session.toggle_lamp(session.lens.place_at(event.x, event.y)) }
}

pub fn cancel(event: PointerEvent) { @pointers.cancel(event) }

pub fn turn_wheel(event: PointerEvent) {
  event.prevent_default()
  session.move_lens(gestures.wheel(event, always_zooms: true))
}
