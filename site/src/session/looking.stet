// Which part of the map is in view, and which eel is being followed.
import shading { Vec2 }
import extra/gestures { Motion }
import ../journey { Journey }
import ../lens { Lens }
import ../session

pub var lens = Lens()
pub var followed: Journey? = none

// The lens eases to this scale when it begins to follow an eel.
const close_up = 3.5
var is_closing_in = false

// ## Moving the map

// Panning lets the followed eel go, and nothing else that moves the map does.
pub fn pan_and_let_go(motion: Motion) {
  let_go()
  move_keeping_eel(motion)
}

// A pinch or a scroll keeps the eel, even in a moment when the scale doesn't change.
pub fn move_keeping_eel(motion: Motion) {
  claim never uses let_go

  @is_closing_in = false
  @lens.follow(motion)
}

// One that's only sideways leaves the view as it is, even while it's closing in on an eel.
pub fn scroll(event: PointerEvent) {
  claim never uses let_go

  if event.dy != 0.0 { move_keeping_eel(gestures.wheel(event, always_zooms: true)) }
}

pub fn zoom_by(scale: F64) {
  claim never uses let_go

  @is_closing_in = false
  @lens.zoom_by(scale)
}

// The arrows pan, and +, - and 0 zoom. Each key always asks for the same scale, even if the map can
// zoom no farther, so only an arrow's is 1.0. That test wouldn't do for a pinch or a scroll, whose
// scale can be 1.0 by chance.
pub fn steer(event: KeyEvent) {
  motion = gestures.key(event, @lens.width, @lens.height) else return
  if motion.scale == 1.0 { pan_and_let_go(motion) } else { move_keeping_eel(motion) }
}

pub fn fit_window(width: Int, height: Int) {
  if (F64(width), F64(height)) != (@lens.width, @lens.height) {
    @lens.resize(F64(width), F64(height))
  }
}

// ## Following an eel

pub fn follow_eel_near(at: Vec2, reach: F32) {
  @followed = Journey.nearest(session.world.shoal, at, reach)
  @is_closing_in = true
}

pub fn toggle_following() {
  if @followed is not none { return let_go() }
  follow_eel_near(@lens.place_at(@lens.width / 2.0, @lens.height / 2.0), F32.infinity())
}

pub fn let_go() { @followed = none }

// Call this after every tick.
pub fn keep_up_with_eel() {
  if edit @followed is some(journey) { journey.keep_up(session.world.shoal) }
}

// Eases the lens toward the followed eel. `ahead` is how far the clock is past the last tick.
pub fn track_eel(seconds: F64, ahead: F64) {
  swimmer = @followed?.swimmer else return
  share = 1.0 - (seconds * -2.5).exp()
  if @is_closing_in and @lens.scale() < close_up {
    @lens.zoom_by((close_up / @lens.scale()).pow(share))
  }

  @lens.approach(swimmer.at + swimmer.velocity * F32(ahead), share)
}
