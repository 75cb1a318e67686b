// Turns the mouse and fingers on the map into what they mean.
import extra/gestures
import ./session

var pointers = gestures.Pointers.new()

pub fn press(event: PointerEvent) {
  if event.button == 0 { @pointers.press(event) }
}

pub fn move(event: PointerEvent) {
  if @pointers.move(event) is some(motion) { session.move_lens(motion) }
}

pub fn lift(event: PointerEvent) { @pointers.lift(event) }

pub fn cancel(event: PointerEvent) { @pointers.cancel(event) }

pub fn turn_wheel(event: PointerEvent) {
  event.prevent_default()
  session.move_lens(gestures.wheel(event, always_zooms: true))
}
