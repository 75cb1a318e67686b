// The whole simulation, with nothing in it about drawing. The page steps it and reads it.
import math { tau }
import random
import shading { Vec2, direction }
import ./chart
import ./eel { Senses }
import ./grid
import ./ladder { Ladder }
import ./lamps { Lamps, Outcome }
import ./land { Land }
import ./shoal { Shoal }
import ./sky { Sky }
import ./sluices { Gates, Sluice }
import ./water { Water }

pub const step_seconds = 1.0 / 30.0

pub type Delta {
  pub readonly time: F64 = 0.0,
  pub readonly land: Land,
  pub readonly water: Water,
  pub readonly shoal: Shoal,
  pub readonly ladder: Ladder = Ladder(),
  pub readonly gates: Gates,
  pub readonly lamps: Lamps = Lamps(),
  chance: random.Rng,
}

pub fn Delta.new(seed: Int) -> Delta {
  (ground, gates) = (Land(), Gates())
  water = Water(ground, gates.walls())
  Delta { land: ground, water, gates, shoal: Shoal(), chance: random.new(seed) }
}

// The delta as the viewer finds it. The night's first flood is coming in, and the pulses of earlier
// tides are lying in the mud ahead of it.
pub fn Delta.at_dusk(seed: Int) -> Delta {
  var delta = Delta { ..Delta(seed), time: sky.tide_seconds / 4.0 }
  for channel in chart.outlets + chart.arms {
    for at in channel.course() {
      inland = chart.inland(at)
      if inland < 8.0 or inland > 85.0 or inland.floor_mod(21.0) < 12.0 { continue }
      for _ in 0..5 { delta.admit_near(at, 2.2) }
    }
  }

  delta.run_for(5)
  delta
}

pub fn Delta.sky(self) -> Sky { sky.at(@time) }

// ## What the viewer can do

pub fn Delta.toggle(edit self, sluice: Sluice) {
  @gates.toggle(sluice)
  @water.reshape(@land, @gates.walls())
}

pub fn Delta.dig(edit self, from: Vec2, to: Vec2) {
  @land.dig(from, to)
  @water.reshape(@land, @gates.walls())
}

pub fn Delta.toggle_lamp(edit self, at: Vec2) -> Outcome { @lamps.toggle(at, @land) }

// The gates swing by the viewer's clock, so they answer even while the world is paused.
pub fn Delta.swing_gates(edit self, seconds: F32) { @gates.swing(seconds) }

// ## Passing time

pub fn Delta.step(edit self) { @step_under(sky.at(@time + step_seconds)) }

// Only `step` knows the schedule, so this runs as well under any other tide.
fn Delta.step_under(edit self, now: Sky) {
  @time += step_seconds
  @water.step(@land, now.sea_level, F32(step_seconds))
  @admit_eels(now)

  light = now.light()
  settled = @shoal.step(
    F32(step_seconds),
    at => sense(@land, @water, @lamps, light, at),
    (from, to) => @water.room_for_move(from, to),
  )

  @ladder.fade(F32(step_seconds))
  for one in settled { @ladder.mark(one.at, one.course, @land) }
}

pub fn Delta.run_for(edit self, seconds: Int) {
  for _ in 0..seconds * 30 { @step() }
}

// Each flood brings a new pulse of eels to the mouths of the river.
fn Delta.admit_eels(edit self, now: Sky) {
  if not now.is_flooding or not (-0.2 < now.sea_level < 0.1) { return }
  for mouth in chart.mouths {
    if @chance.chance(0.27) { @admit_near(mouth, 3.5) }

    // Some miss the channel, and have to find it by its scent before the ebb takes them.
    if @chance.chance(0.07) { @admit_near(mouth, 10.0) }
  }
}

fn Delta.admit_near(edit self, middle: Vec2, reach: F32) {
  at = middle + direction(F32(@chance.float() * tau)) * (F32(@chance.float().sqrt()) * reach)
  if @water.can_swim_at(at) { @shoal.admit(at, @senses_at(at)) }
}

pub fn Delta.senses_at(self, at: Vec2) -> Senses {
  sense(@land, @water, @lamps, @sky().light(), at)
}

// The light and the current, which stop an eel, change smoothly from place to place. If they were
// the same all over a cell, eels would dive in rows along its edges.
fn sense(ground: Land, flow: Water, lit: Lamps, daylight: F32, at: Vec2) -> Senses {
  cell = grid.cell_at(at)
  lamplight = grid.sample(lit.light, at)
  Senses {
    salt: flow.salt[cell],
    is_salting: flow.is_salting(cell),
    current: flow.current_at(at),
    depth: flow.depth[cell],
    swell: flow.deepening_in(cell) / F32(step_seconds),
    light: daylight + lamplight,
    toward_fresh: flow.toward_fresh(cell),
    toward_dark: if lamplight > 0.0 {
      -grid.slope(lit.light, at).normalize_or_zero()
    } else {
      Vec2.zero()
    },
    toward_deep: -grid.slope(ground.bed, at).normalize_or_zero(),
    region: chart.region(at),
  }
}
