// The world moves in ticks, which are all the same length whatever the frame rate or the pace.

pub const ticks_per_second = 30

// A tick's length, for the world's clock.
pub const tick_seconds = 1.0 / F64(ticks_per_second)

// The same, for the water and the eels, which work in F32.
pub const tick = F32(tick_seconds)

// How many ticks there are in some seconds.
pub fn ticks_in(seconds: Int) -> Int { seconds * ticks_per_second }
