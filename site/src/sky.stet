// The schedule of the tide and of the sun. The sea and the light follow it, and the eels never see
// it.
import math { tau }
import shading { mix, smoothstep }

pub const tide_seconds = 24.0

// A day has a little over four tides, so each night's floods come at new hours.
pub const day_seconds = 104.0

// From one spring tide to the next.
const fortnight_seconds = 500.0

// `daylight` is 1.0 at noon and 0.0 at night, and `sun` is the angle that the sun has reached,
// from 0.0 at noon.
pub data Sky { sea_level: F32, is_flooding: Bool, sun: F32, daylight: F32 }

// Time starts at low water, in the afternoon.
pub fn at(time: F64) -> Sky {
  tide = angle(time, tide_seconds)
  range = 0.42 + 0.05 * angle(time, fortnight_seconds).cos()
  sun = angle(time + 11.5, day_seconds)

  // Glass eels come at the end of winter, when the nights are long.
  daylight = smoothstep(0.05, 0.75, sun.cos())
  Sky { sea_level: -tide.cos() * range, is_flooding: tide.sin() > 0.0, sun, daylight }
}

// The light that falls on the water, on the scale that an eel senses.
pub fn Sky.light(self) -> F32 { mix(0.04, 0.7, @daylight) }

pub fn Sky.description(self) -> Text {
  hour = if @sun.cos() > 0.7 {
    "Day"
  } else if @sun.cos() < -0.1 {
    "Night"
  } else if @sun.sin() > 0.0 {
    "Dusk"
  } else {
    "Dawn"
  }

  "{hour}, tide {if @is_flooding { "rising" } else { "falling" }} at the coast"
}

fn angle(time: F64, period: F64) -> F32 { F32(time.floor_mod(period) / period * tau) }
