// The delta that the page shows. The rest of the page's state is built on it, in session/.
import ./delta { Delta }
import ./session/storing

pub var world = Delta.at_dusk(1, storing.kept_works())
pub var fresh_starts = 0
pub live gates = @world.gates.all
pub live has_stakes = not @world.water.stakes.is_empty()

// The world's time, in tenths of a second, which spares the page a redraw on most frames.
pub live clock = (@world.time * 10.0).floor() / 10.0

pub fn advance() { @world.advance() }

pub fn swing_gates(seconds: F32) { @world.swing_gates(seconds) }

// This is for session/working.stet, which sees that each change can be undone, and is kept.
pub fn change(how: fn(edit Delta)) { how(edit @world) }

pub fn begin_new_world() {
  @world = Delta.at_dusk(Random.below(1_000_000))
  @fresh_starts += 1
}
