// What the page remembers: the delta, and how it's being watched.
import ./delta { Delta, step_seconds }
import ./lens { Lens }
import ./sluices { Sluice }

pub var world = Delta.at_dusk(1)
pub var lens = Lens()
pub live gates = @world.gates.all
pub live census = @world.shoal.census()

// The world's time, in steps that are coarse enough to spare the page a redraw on most frames.
pub live clock = (@world.time * 10.0).floor() / 10.0

// Time that has passed, but that's less than a step.
pub var unspent = 0.0

pub fn pass_time(seconds: F64) {
  @world.swing_gates(F32(seconds))
  @unspent += seconds
  while @unspent >= step_seconds {
    @world.step()
    @unspent -= step_seconds
  }
}

pub fn fit_window(width: Int, height: Int) { @lens.resize(F64(width), F64(height)) }

pub fn toggle(sluice: Sluice) { @world.toggle(sluice) }
