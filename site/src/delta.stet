// The whole simulation, with nothing in it about drawing. The page steps it and reads it.
import math { tau }
import random
import shading { Vec2, direction }
import ./chart
import ./eel { Eel, Senses }
import ./grid
import ./ladder { Ladder }
import ./lamps { Lamp, Lamps, Outcome }
import ./land { Land }
import ./shoal { Shoal }
import ./sky { Sky }
import ./sluices { Gate, Gates, Sluice }
import ./smell
import ./stakes { Gating, is_penned, is_way_off }
import ./ticks { tick, tick_seconds, ticks_in }
import ./water { Water }

part delta/changes, delta/entering, delta/senses, delta/tick_claims, delta/ways_out

// Ground that's no longer needed rises once in this many ticks.
const ticks_between_rises = 15

// `plan` is the ground as the viewer has left it. `land` is the same, except where it's staked,
// and waiting for eels to leave before it rises.
pub type Delta {
  pub readonly time: F64 = 0.0,
  pub readonly plan: Land,
  pub readonly land: Land,
  pub readonly water: Water,
  pub readonly shoal: Shoal,
  pub readonly ladder: Ladder = Ladder(),
  pub readonly gates: Gates,
  pub readonly lamps: Lamps,
  chance: random.Rng,
}
  // The water always knows where the marsh, the piers and the shut gates are.
  claim every cell in 0..grid.cell_count {
    @water.is_open[cell]
      == (water.is_simulated(cell) and @land.can_flood(cell) and not @gates.block(cell))
  }
  // Stakes stand on just the ground that has yet to rise. All the rest is exactly as in the plan.
  claim every cell in 0..grid.cell_count {
    (bed, planned) = (@land.bed[cell], @plan.bed[cell])
    if @water.is_staked[cell] { bed < planned } else { identical(bed, planned) }
  }
  // Its smell of the sea is never out of date.
  claim @water.smell.fits(@land, @water.is_open, :sea)

// All that the viewer can change. It says nothing of the eels, nor of what ground waits for them.
pub data Works { ground: Land, lamps: List<Lamp>, open_sluices: List<Sluice> }

pub fn Works.at_first() -> Works {
  Works { ground: Land(), lamps: [], open_sluices: sluices.open_at_first }
}

pub fn Delta.new(seed: Int, kept: Works? = none) -> Delta {
  works = kept else Works.at_first()
  (ground, gates) = (works.ground, Gates(works.open_sluices))
  Delta {
    plan: ground,
    land: ground,
    water: Water(ground, gates.walls()),
    gates,
    lamps: Lamps(works.lamps),
    shoal: Shoal(),
    chance: random.new(seed),
  }
}

// The delta as the viewer finds it. The night's first flood is coming in, and the pulses of earlier
// tides are lying in the mud ahead of it, even behind a dam or shut gates.
pub fn Delta.at_dusk(seed: Int, kept: Works? = none) -> Delta {
  var delta = Delta { ..Delta(seed, kept), time: sky.tide_seconds / 4.0 }
  for channel in chart.outlets + chart.arms {
    for middle in channel.course() {
      inland = chart.inland(middle)
      if inland < 8.0 or inland > 85.0 or inland.floor_mod(21.0) < 12.0 { continue }
      for _ in 0..5 {
        at = somewhere_near(middle, 2.2, edit delta.chance)
        if delta.water.can_swim_at(at) { delta.shoal.admit(at, delta.senses_at(at)) }
      }
    }
  }

  delta.run_for(5)
  delta
}

pub fn Delta.sky(self) -> Sky { sky.at(@time) }

pub fn Delta.works(self) -> Works {
  Works { ground: @plan, lamps: @lamps.all, open_sluices: @gates.open_sluices() }
}

// ## Passing time

// A whole tick. The water and the eels move, and now and then the ground that's waiting for them.
pub fn Delta.advance(edit self) {
  claim if stepped(old self) returns moved { @has_spared_eels_since(moved) }
  claim identical(@plan, old @plan)

  @step()
  proof doing_nothing_spares_eels(self)
  if (@time / tick_seconds).round().to_int_clamped() % ticks_between_rises == 0 { @raise_ground() }
}

// Moves the water and the eels on by a tick. What its claims mean is in delta/tick_claims.stet.
pub fn Delta.step(edit self) {
  claim @has_moved_eels_by_their_senses_since(old self)
  claim @has_kept_senses_true_since(old self)
  claim @has_raised_climbers_only_by_salt_since(old self)
  claim @has_left_buried_eels_in_place_since(old self)
  claim @has_marked_rests_since(old self)
  claim @has_moved_eels_only_by_water_since(old self)
  claim @has_let_none_past_stakes_since(old self)
  claim @has_let_none_past_walls_since(old self)
  claim @has_admitted_none_behind_walls_since(old self)
  claim identical((@plan, @land), old (@plan, @land))

  @step_under(sky.at(@time + tick_seconds))
  prove @has_raised_climbers_only_on_sensing_salt_since(old self)
}

// Only `step` knows the schedule, so this runs as well under any other tide.
fn Delta.step_under(edit self, now: Sky) {
  claim @has_only_ticked_since(old self)
  claim @has_moved_eels_in_light_since(old self, now.light())
  claim @has_marked_rests_since(old self)
  claim @has_admitted_none_in_stakes_since(old self)
  claim @has_admitted_none_behind_walls_since(old self)

  @time += tick_seconds
  @water.step(@land, now.sea_level, tick)
  @admit_eels(now)
  spec admitted = @shoal.eels

  light = now.light()
  settled = @shoal.step(tick, at => sense(@land, @water, @lamps, light, at), @water)
  proof newcomers_are_open_to_sea(old self, admitted, self)

  @ladder.fade(tick)
  for done, one in settled {
    invariant every earlier in settled[..done] { @ladder.has_marked(earlier.at) }

    @ladder.mark(one.at, one.course, @land)
  }
}

pub fn Delta.run_for(edit self, seconds: Int) {
  for _ in 0..ticks_in(seconds) { @advance() }
}
