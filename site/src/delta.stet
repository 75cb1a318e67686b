// The whole simulation, with nothing in it about drawing. The page steps it and reads it.
import random
import shading { Vec2, direction }
import ./chart
import ./eel { Senses }
import ./grid
import ./land { Land }
import ./shoal { Shoal }
import ./sky { Sky }
import ./water { Water }

pub const step_seconds = 1.0 / 30.0

pub type Delta {
  pub readonly time: F64 = 0.0,
  pub readonly land: Land,
  pub readonly water: Water,
  pub readonly shoal: Shoal,
  chance: random.Rng,
}

pub fn Delta.new(seed: Int) -> Delta {
  ground = Land()
  Delta { land: ground, water: Water(ground), shoal: Shoal(), chance: random.new(seed) }
}

pub fn Delta.sky(self) -> Sky { sky.at(@time) }

pub fn Delta.step(edit self) {
  @time += step_seconds
  now = @sky()
  @water.step(@land, now.sea_level, F32(step_seconds))
  @admit_eels(now)

  light = now.light()
  _ = @shoal.step(
    F32(step_seconds),
    at => sense(@land, @water, light, at),
    at => @water.can_swim_at(at),
  )
}

pub fn Delta.run_for(edit self, seconds: Int) {
  for _ in 0..seconds * 30 { @step() }
}

// Each flood brings a new pulse of eels to the mouths of the river.
fn Delta.admit_eels(edit self, now: Sky) {
  if not now.is_flooding or not (-0.2 < now.sea_level < 0.1) { return }
  for mouth in chart.mouths {
    if not @chance.chance(0.33) { continue }
    at = mouth + direction(F32(@chance.float() * 6.3)) * F32(@chance.float().sqrt() * 3.5)
    if @water.can_swim_at(at) { @shoal.admit(at, @senses_at(at)) }
  }
}

pub fn Delta.senses_at(self, at: Vec2) -> Senses { sense(@land, @water, @sky().light(), at) }

fn sense(ground: Land, flow: Water, daylight: F32, at: Vec2) -> Senses {
  cell = grid.cell_at(at)
  Senses {
    salt: flow.salt[cell],
    current: flow.current_in(cell),
    depth: flow.depth[cell],
    light: daylight,
    toward_fresh: flow.toward_fresh(cell),
    toward_deep: -grid.slope(ground.bed, at).normalize_or_zero(),
    region: chart.region(at),
  }
}
