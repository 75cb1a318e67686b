// The whole simulation, with nothing in it about drawing. The page steps it and reads it.
import math { tau }
import random
import shading { Vec2, direction }
import ./chart
import ./eel { Senses }
import ./grid
import ./ladder { Ladder }
import ./lamps { Lamp, Lamps, Outcome }
import ./land { Land }
import ./shoal { Shoal }
import ./sky { Sky }
import ./sluices { Gate, Gates, Sluice }
import ./smell
import ./stakes { Gating, is_penned, is_way_off }
import ./ticks { tick, tick_seconds, ticks_in }
import ./water { Water }

part delta/changes, delta/entering, delta/senses, delta/tick_claims, delta/ways_out

// Ground that's no longer needed rises once in this many ticks.
const ticks_between_rises = 15

// `plan` is the ground as the viewer has left it. `land` is the same, except where it's staked,
// and waiting for eels to leave before it rises.
pub type Delta {
  pub readonly time: F64 = 0.0,
  pub readonly plan: Land,
  pub readonly land: Land,
  pub readonly water: Water,
  pub readonly shoal: Shoal,
  pub readonly ladder: Ladder = Ladder(),
  pub readonly gates: Gates,
  pub readonly lamps: Lamps,
  chance: random.Rng,
}
  // The water always knows where the marsh, the piers and the shut gates are.
  claim every cell in 0..grid.cell_count {
    @water.is_open[cell]
      == (water.is_simulated(cell) and @land.can_flood(cell) and not @gates.block(cell))
  }
  // Stakes stand on just the ground that has yet to rise. All the rest is exactly as in the plan.
  claim every cell in 0..grid.cell_count {
    (bed, planned) = (@land.bed[cell], @plan.bed[cell])
    if @water.is_staked[cell] { bed < planned } else { identical(bed, planned) }
  }
  // Its smell of the sea is never out of date.
  claim @water.smell.fits(@land, @water.is_open, :sea)

// All that the viewer can change. It says nothing of the eels, nor of what ground waits for them.
pub data Works { ground: Land, lamps: List<Lamp>, open_sluices: List<Sluice> }

pub fn Works.at_first() -> Works {
  Works { ground: Land(), lamps: [], open_sluices: sluices.open_at_first }
}

pub fn Delta.new(seed: Int, kept: Works? = none) -> Delta {
  works = kept else Works.at_first()
  (ground, gates) = (works.ground, Gates(works.open_sluices))
  Delta {
    plan: ground,
    land: ground,
    water: Water(ground, gates.walls()),
    gates,
    lamps: Lamps(works.lamps),
    shoal: Shoal(),
    chance: random.new(seed),
  }
}

// The delta as the viewer finds it. The night's first flood is coming in, and the pulses of earlier
// tides are lying in the mud ahead of it, even behind a dam or shut gates.
pub fn Delta.at_dusk(seed: Int, kept: Works? = none) -> Delta {
  var delta = Delta { ..Delta(seed, kept), time: sky.tide_seconds / 4.0 }
  for channel in chart.outlets + chart.arms {
    for middle in channel.course() {
      inland = chart.inland(middle)
      if inland < 8.0 or inland > 85.0 or inland.floor_mod(21.0) < 12.0 { continue }
      for _ in 0..5 {
        at = somewhere_near(middle, 2.2, edit delta.chance)
        if delta.water.can_swim_at(at) { delta.shoal.admit(at, delta.senses_at(at)) }
      }
    }
  }

  delta.run_for(5)
  delta
}

pub fn Delta.sky(self) -> Sky { sky.at(@time) }

pub fn Delta.works(self) -> Works {
  Works { ground: @plan, lamps: @lamps.all, open_sluices: @gates.open_sluices() }
}

// ## Passing time

// Moves the water and the eels on by a tick, and now and then the ground that's waiting for them.
pub fn Delta.advance(edit self) {
  claim if stepped(old self) returns moved { @has_spared_eels_since(moved) }
  claim identical(@plan, old @plan)

  @step()
  proof doing_nothing_spares_eels(self)
  if (@time / tick_seconds).round().to_int_clamped() % ticks_between_rises == 0 { @raise_ground() }
}

pub fn Delta.step(edit self) {
  spec before = old @shoal.eels

  // Each eel that's on its way moves on by one tick, by the senses of its own place.
  claim every k, one in before {
    if one.is_in_delta() and @senses_at(one.at) returns senses {
      identical(@shoal.eels[k], one.stepped(senses, tick, @water))
    }
  }

  // Its sense of the water and the salt rising or falling is what happened in its own cell.
  claim every at: Vec2 {
    if @senses_at(at) returns senses { @is_true_since(old self, senses, grid.cell_at(at)) }
  }

  // Until it's spent, it only rises if the water over it has just got saltier.
  claim every k, one in before {
    cell = grid.cell_at(one.at)
    if one.stage == :resting and @shoal.eels[k].stage != :resting and not one.is_spent() {
      @water.salt[cell] > (old @water).salt[cell]
    }
  }

  // Buried eels never drift.
  claim every k, one in before {
    if one.stage == :resting { identical(@shoal.eels[k].at, one.at) }
  }

  // Every resting place leaves a mark.
  claim @has_marked_rests_since(old self)

  // An eel only goes where water could run, so it neither jumps a wall nor cuts a dry corner.
  claim every k, one in before {
    if one.is_in_delta() {
      @water.leads(grid.cell_at(one.at), grid.cell_at(@shoal.eels[k].at))
    }
  }

  // No eel gets in past stakes, and none enters the delta there.
  claim every k, one in @shoal.eels {
    if one.is_in_delta() and @water.is_staked[grid.cell_at(one.at)] {
      k < before.size
        and before[k].is_in_delta()
        and (old @water).is_staked[grid.cell_at(before[k].at)]
    }
  }

  // No eel enters water that's closed off from the sea.
  claim @has_admitted_none_behind_walls_since(old self)

  // The ground stays as it is.
  claim identical((@plan, @land), old (@plan, @land))

  // No eel gets out of water that's shut in, whether through the gates or round them.
  claim every pound: Set<Int> {
    every k, one in before {
      if (old self).shuts_in(pound, :walls)
          and one.is_in_delta()
          and pound.has(grid.cell_at(one.at)) {
        pound.has(grid.cell_at(@shoal.eels[k].at))
      }
    }
  }

  @step_under(sky.at(@time + tick_seconds))
  prove every k, one in before {
    if one.stage == :resting and @shoal.eels[k].stage != :resting and not one.is_spent() {
      if @senses_at(one.at) returns senses { senses.salt_change == :rising }
    }
  }
}

// Only `step` knows the schedule, so this runs as well under any other tide.
fn Delta.step_under(edit self, now: Sky) {
  spec before = old @shoal.eels

  claim identical(@time, old @time + tick_seconds) and @shoal.eels.size >= before.size
  claim identical((@plan, @land, @gates, @lamps), old (@plan, @land, @gates, @lamps))
  claim identical(@water.is_staked, old @water.is_staked)
  claim every k, one in @shoal.eels {
    if k >= before.size or not before[k].is_in_delta() {
      not (one.is_in_delta() and @water.is_staked[grid.cell_at(one.at)])
    }
  }

  claim @has_admitted_none_behind_walls_since(old self)
  claim every cell in 0..grid.cell_count { @water.tells_change_since(old @water, cell) }
  claim @has_marked_rests_since(old self)

  // Of the sky, only its light reaches an eel, other than through the water.
  claim every k, one in before {
    if one.is_in_delta() {
      identical(
        @shoal.eels[k],
        one.stepped(sense(@land, @water, @lamps, now.light(), one.at), tick, @water),
      )
    }
  }

  @time += tick_seconds
  @water.step(@land, now.sea_level, tick)
  @admit_eels(now)
  spec admitted = @shoal.eels
  prove every k, one in before { not one.is_in_delta() or identical(admitted[k], one) }

  light = now.light()
  settled = @shoal.step(tick, at => sense(@land, @water, @lamps, light, at), @water)
  prove every k, one in admitted {
    identical(
      @shoal.eels[k],
      one.stepped(sense(@land, @water, @lamps, light, one.at), tick, @water),
    )
  }

  prove every k, one in admitted {
    if one.is_in_delta() and not (k < before.size and before[k].is_in_delta()) {
      is_open_to_sea(old self, grid.cell_at(@shoal.eels[k].at))
    }
  } by {
    newcomer_is_open_to_sea(old self, @water, grid.cell_at(one.at), grid.cell_at(@shoal.eels[k].at))
  }

  @ladder.fade(tick)
  for done, one in settled {
    invariant every earlier in settled[..done] { @ladder.has_marked(earlier.at) }

    @ladder.mark(one.at, one.course, @land)
  }
}

pub fn Delta.run_for(edit self, seconds: Int) {
  for _ in 0..ticks_in(seconds) { @advance() }
}
