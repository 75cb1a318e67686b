// How fast the world runs, and how each frame's time is turned into ticks.
import widgets/toasts
import ../places { Headwater }
import ../session
import ../ticks { tick_seconds }
import ./looking

pub table Pace | speed: F64 {
  paused       | 0.0
  natural      | 1.0
  hurried      | 4.0
}

// A slow machine falls behind the clock, and doesn't try to make up more than this in one frame.
const most_ticks_at_once = 8.0

pub var pace = Pace.natural

// Time that has passed, but that's less than a tick.
pub var unspent = 0.0

pub fn toggle_pace(other: Pace) {
  @pace = if @pace == other { :natural } else { other }
}

// Takes the seconds that have passed for the viewer, and returns those that have for the world.
pub fn pass_time(seconds: F64) -> F64 {
  passed = min(seconds * @pace.speed, most_ticks_at_once * tick_seconds)
  @unspent += passed
  unreached = Headwater.all.filter(home => session.world.shoal.arrived_at(home) == 0)
  while @unspent >= tick_seconds {
    session.advance()
    looking.keep_up_with_eel()
    @unspent -= tick_seconds
  }

  announce_arrivals(unreached)
  session.swing_gates(F32(seconds))
  looking.track_eel(seconds, @unspent)
  passed
}

fn announce_arrivals(unreached: [Headwater]) {
  for home in unreached {
    if session.world.shoal.arrived_at(home) > 0 {
      toasts.show("The first eel has reached {home.title}.", kind: :success)
    }
  }
}
