// Turns the mouse and fingers on the map into what they mean.
import extra/gestures
import ./hand { Hand }
import ./session
import ./sluices

pub table Tool | hint: Str {
  look         | "Eels ride the night floods. Tap one to follow it, or open a sluice."
  dig          | "Drag to cut a channel. Can you bring the tide to Heron Pool?"
  lamp         | "Tap a bank to hang a lamp or take it down. Eels shun its light."
}

pub var tool = Tool.look
var fingers = Hand()

pub fn pick_up(other: Tool) { @tool = other }

pub fn press(event: PointerEvent) { @fingers.press(event) }

// Two fingers move the map, whatever the tool.
pub fn move(event: PointerEvent) {
  gesture = @fingers.move(event) else return
  match gesture {
    :drag(motion) if @tool == :dig => {
      from = session.lens.place_at(motion.x - motion.dx, motion.y - motion.dy)
      session.dig(from, session.lens.place_at(motion.x, motion.y))
    }
    :drag(motion) | :pinch(motion) => session.move_lens(motion)
  }
}

pub fn lift(event: PointerEvent) {
  is_tap = @fingers.lift(event)
  if not is_tap { return }

  at = session.lens.place_at(event.x, event.y)
  match @tool {
    :look => if sluices.near(at) is some(sluice) {
      session.toggle(sluice)
    } else {
      session.follow_eel_near(at, 4.0)
    }
    :dig => session.dig(at, at)
    :lamp => session.toggle_lamp(at)
  }
}

pub fn cancel(event: PointerEvent) { @fingers.cancel(event) }

pub fn turn_wheel(event: PointerEvent) {
  event.prevent_default()
  session.move_lens(gestures.wheel(event, always_zooms: true))
}
