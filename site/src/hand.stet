// The mouse or the fingers that are on the map.
import extra/gestures { Motion, Pointers }

// Only a drag can work a tool. Fingers never lift together, so a pinch lasts until the last has
// gone.
pub type Gesture = drag(Motion) | pinch(Motion)

pub type Hand { pointers: Pointers = Pointers.new(), is_pinching: Bool = false }

pub fn Hand.new() -> Hand { Hand {} }

pub fn Hand.press(edit self, event: PointerEvent) {
  if event.button != 0 { return }
  @pointers.press(event)
  @is_pinching = @pointers.count() > 1
}

pub fn Hand.move(edit self, event: PointerEvent) -> Gesture? {
  motion = try @pointers.move(event)
  if @is_pinching { :pinch(motion) } else { :drag(motion) }
}

// Returns whether it was a tap.
pub fn Hand.lift(edit self, event: PointerEvent) -> Bool { @pointers.lift(event) }

pub fn Hand.cancel(edit self, event: PointerEvent) { @pointers.cancel(event) }
