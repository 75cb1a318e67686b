// What the page remembers: the delta, and how it's being watched.
import shading { Vec2 }
import extra/gestures { Motion }
import widgets/toasts
import ./delta { Delta, step_seconds }
import ./lens { Lens }
import ./sluices { Sluice }

pub table Pace | speed: F64 {
  paused       | 0.0
  natural      | 1.0
  hurried      | 4.0
}

// A slow machine falls behind the clock, and doesn't try to make up more than this in one frame.
const most_steps_at_once = 8.0

pub var pace = Pace.natural
pub var world = Delta.at_dusk(1)
pub var lens = Lens()
pub live gates = @world.gates.all
pub live census = @world.shoal.census()

// The world's time, in steps that are coarse enough to spare the page a redraw on most frames.
pub live clock = (@world.time * 10.0).floor() / 10.0

// Time that has passed, but that's less than a step.
pub var unspent = 0.0

// Takes the seconds that have passed for the viewer, and returns those that have for the world.
pub fn pass_time(seconds: F64) -> F64 {
  passed = min(seconds * @pace.speed, most_steps_at_once * step_seconds)
  @unspent += passed
  while @unspent >= step_seconds {
    @world.step()
    @unspent -= step_seconds
  }

  @world.swing_gates(F32(seconds))
  passed
}

pub fn toggle_pace(other: Pace) {
  @pace = if @pace == other { :natural } else { other }
}

pub fn start_over() { @world = Delta.at_dusk(Random.below(1_000_000)) }

// ## Looking around

pub fn move_lens(motion: Motion) { @lens.follow(motion) }

pub fn zoom_by(scale: F64) { @lens.zoom_by(scale) }

pub fn steer(event: KeyEvent) {
  if gestures.key(event, @lens.width, @lens.height) is some(motion) { move_lens(motion) }
}

pub fn fit_window(width: Int, height: Int) { @lens.resize(F64(width), F64(height)) }

// ## Changing the delta

pub fn toggle(sluice: Sluice) { @world.toggle(sluice) }

pub fn toggle_lamp(at: Vec2) {
  match @world.toggle_lamp(at) {
    :no_bank => toasts.show("A lamp needs a bank to stand on. Try nearer to a channel.")
    :none_left => toasts.show("Every lamp is in use. Tap one to take it down.")
    :hung | :taken_down => {}
  }
}

pub fn dig(from: Vec2, to: Vec2) { @world.dig(from, to) }
