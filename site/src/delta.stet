// The whole simulation, with nothing in it about drawing. The page steps it and reads it.
import math { tau }
import random
import shading { Vec2, direction }
import ./chart
import ./eel { Senses }
import ./grid
import ./ladder { Ladder }
import ./lamps { Lamp, Lamps, Outcome }
import ./land { Land }
import ./shoal { Shoal }
import ./sky { Sky }
import ./sluices { Gate, Gates, Sluice }
import ./smell
import ./stakes { Gating, is_penned, is_way_off }
import ./ticks { tick, tick_seconds, ticks_in }
import ./water { Water }

// Ground that's no longer needed rises once in this many ticks.
const ticks_between_rises = 15

// `plan` is the ground as the viewer has left it. `land` is the same, except where it's staked,
// and waiting for eels to leave before it rises.
pub type Delta {
  pub readonly time: F64 = 0.0,
  pub readonly plan: Land,
  pub readonly land: Land,
  pub readonly water: Water,
  pub readonly shoal: Shoal,
  pub readonly ladder: Ladder = Ladder(),
  pub readonly gates: Gates,
  pub readonly lamps: Lamps,
  chance: random.Rng,
}
  // The water always knows where the marsh, the piers and the shut gates are.
  claim every cell in 0..grid.cell_count {
    @water.is_open[cell]
      == (water.is_simulated(cell) and @land.can_flood(cell) and not @gates.block(cell))
  }
  // Stakes stand on just the ground that has yet to rise. All the rest is exactly as in the plan.
  claim every cell in 0..grid.cell_count {
    (bed, planned) = (@land.bed[cell], @plan.bed[cell])
    if @water.is_staked[cell] { bed < planned } else { identical(bed, planned) }
  }
  // Its smell of the sea is never out of date.
  claim @water.smell.fits(@land, @water.is_open, :sea)

// All that the viewer can change. It says nothing of the eels, nor of what ground waits for them.
pub data Works { ground: Land, lamps: List<Lamp>, open_sluices: List<Sluice> }

pub fn Works.at_first() -> Works {
  Works { ground: Land(), lamps: [], open_sluices: sluices.open_at_first }
}

pub fn Delta.new(seed: Int, kept: Works? = none) -> Delta {
  works = kept else Works.at_first()
  (ground, gates) = (works.ground, Gates(works.open_sluices))
  Delta {
    plan: ground,
    land: ground,
    water: Water(ground, gates.walls()),
    gates,
    lamps: Lamps(works.lamps),
    shoal: Shoal(),
    chance: random.new(seed),
  }
}

// The delta as the viewer finds it. The night's first flood is coming in, and the pulses of earlier
// tides are lying in the mud ahead of it, even behind a dam or shut gates.
pub fn Delta.at_dusk(seed: Int, kept: Works? = none) -> Delta {
  var delta = Delta { ..Delta(seed, kept), time: sky.tide_seconds / 4.0 }
  for channel in chart.outlets + chart.arms {
    for middle in channel.course() {
      inland = chart.inland(middle)
      if inland < 8.0 or inland > 85.0 or inland.floor_mod(21.0) < 12.0 { continue }
      for _ in 0..5 {
        at = somewhere_near(middle, 2.2, edit delta.chance)
        if delta.water.can_swim_at(at) { delta.shoal.admit(at, delta.senses_at(at)) }
      }
    }
  }

  delta.run_for(5)
  delta
}

pub fn Delta.sky(self) -> Sky { sky.at(@time) }

pub fn Delta.works(self) -> Works {
  Works { ground: @plan, lamps: @lamps.all, open_sluices: @gates.open_sluices() }
}

// ## What the viewer can do

// None of these moves an eel or changes one in any way, raises the ground under it, or takes its
// last way off. What becomes of the plan never depends on the eels.

pub fn Delta.toggle(edit self, sluice: Sluice) {
  claim @has_spared_eels_since(old self)
  claim identical((@plan, @lamps), old (@plan, @lamps))

  var gates = @gates
  gates.toggle(sluice)
  @rework(@plan, gates)
}

pub fn Delta.dig(edit self, from: Vec2, to: Vec2) {
  claim @has_spared_eels_since(old self)
  claim identical(@plan, dug(old @plan, from, to))

  var plan = @plan
  plan.dig(from, to)
  @rework(plan, @gates)
}

pub fn Delta.fill(edit self, from: Vec2, to: Vec2) {
  claim @has_spared_eels_since(old self)
  claim identical(@plan, filled(old @plan, from, to))
  claim every cell in 0..grid.cell_count { not (@land.bed[cell] < old @land.bed[cell]) }
  claim identical((@lamps, @gates), old (@lamps, @gates))

  var plan = @plan
  plan.fill(from, to)
  @rework(plan, @gates)
}

// Call this when a drag ends, with the ground that it began on. A bank that's drawn bit by bit can
// close an eel's way off before it gets to the eel. If so, it's laid again all at once.
pub fn Delta.finish_stroke(edit self, before: Land) {
  claim @has_spared_eels_since(old self)
  claim identical((@plan, @lamps, @gates), old (@plan, @lamps, @gates))

  proof doing_nothing_spares_eels(self)
  cut_off = stakes.find_ways_off(self).cut_off
  if cut_off == 0 { return }
  var relaid = self
  relaid.lay_again(before)
  if stakes.find_ways_off(relaid).cut_off < cut_off { self = relaid }
}

pub fn Delta.toggle_lamp(edit self, at: Vec2) -> Outcome {
  claim identical(self, Delta { ..old self, lamps: @lamps })

  @lamps.toggle(at, @land)
}

// Puts the ground, the lamps and the sluices back as they once were.
pub fn Delta.restore(edit self, works: Works) {
  claim @has_spared_eels_since(old self)
  claim identical(@plan, works.ground) and identical(@lamps.all, works.lamps)
  claim @gates.all.size == old @gates.all.size
  claim every k, gate in old @gates.all {
    identical(@gates.all[k], Gate { ..gate, is_open: works.open_sluices.has(gate.sluice) })
  }

  @lamps = Lamps(works.lamps)
  var gates = @gates
  gates.open_only(works.open_sluices)
  @rework(works.ground, gates)
}

// The gates swing by the viewer's clock, so they answer even while the world is paused.
pub fn Delta.swing_gates(edit self, seconds: F32) {
  claim identical(self, Delta { ..old self, gates: @gates })

  @gates.swing(seconds)
}

// Takes up a new plan, or new gates.
fn Delta.rework(edit self, take plan: Land, take gates: Gates) {
  claim @has_spared_eels_since(old self)
  claim identical((@plan, @gates, @lamps, @time), (plan, gates, old @lamps, old @time))
  claim every cell in 0..grid.cell_count {
    not (@land.bed[cell] < old @land.bed[cell]) or plan.bed[cell] < old @land.bed[cell]
  }

  (@plan, @gates) = (plan, gates)
  stake_out(edit @land, edit @water, @plan, @gates)
  prove closes_no_way(old @land, @land, @plan, @gates)
  @raise_ground()
}

// Takes down the banks that have risen since the ground was as in `before`, and raises them again
// all at once.
fn Delta.lay_again(edit self, before: Land) {
  claim @has_spared_eels_since(old self)
  claim identical((@plan, @gates, @lamps, @time), old (@plan, @gates, @lamps, @time))

  @land.reopen(before)
  stake_out(edit @land, edit @water, @plan, @gates)
  prove closes_no_way(old @land, @land, @plan, @gates)
  @raise_ground()
}

// Ground falls at once. All that's to rise is staked first, so that the smell of the sea shows each
// eel a way off that won't lead it back in.
fn stake_out(edit ground: Land, edit flow: Water, plan: Land, gates: Gates) {
  marked = ground.lower_to(plan)
  flow.reshape(ground, gates.walls(), marked)
}

// Whether every way off the ground as it was is still one.
spec fn closes_no_way(was: Land, ground: Land, plan: Land, gates: Gates) -> Bool {
  every way: List<Int> {
    every gating: Gating {
      if is_way_off(way, was, plan, gates, gating) { is_way_off(way, ground, plan, gates, gating) }
    }
  }
}

// Raises the staked ground that no eel needs.
fn Delta.raise_ground(edit self) {
  claim @has_spared_eels_since(old self)
  claim identical((@plan, @gates, @lamps, @time), old (@plan, @gates, @lamps, @time))
  claim every cell in 0..grid.cell_count { not (@land.bed[cell] < old @land.bed[cell]) }

  proof doing_nothing_spares_eels(self)
  if @water.stakes.is_empty() { return }
  is_needed = stakes.find_ways_off(self).is_needed
  rising = @water.stakes.filter(cell => not is_needed[cell])
  if rising.is_empty() { return }

  @water.displace(rising, @land, @plan)
  @land.raise_to(@plan, rising)
  spec (old_land, was) = (old @land, old @water)
  if rising.any(cell => @plan.can_flood(cell)) {
    @water.reshape(@land, @gates.walls(), @water.stakes.filter(cell => is_needed[cell]))
  } else {
    @water.reshape_filled(rising)
    proof smell.still_fits(
      @water.smell, was.smell, rising, @land, old_land, @water.is_open, was.is_open,
    )
  }

  @ladder.cover(@land)
  proof stakes.kept_ways_lead_off(old self, is_needed, self)
}

// ## Passing time

// Moves the water and the eels on by a tick, and now and then the ground that's waiting for them.
pub fn Delta.advance(edit self) {
  claim if stepped(old self) returns moved { @has_spared_eels_since(moved) }
  claim identical(@plan, old @plan)

  @step()
  proof doing_nothing_spares_eels(self)
  if (@time / tick_seconds).round().to_int_clamped() % ticks_between_rises == 0 { @raise_ground() }
}

pub fn Delta.step(edit self) {
  spec before = old @shoal.eels

  // Each eel that's on its way moves on by one tick, by the senses of its own place.
  claim every k, one in before {
    if one.is_in_delta() and @senses_at(one.at) returns senses {
      identical(@shoal.eels[k], one.stepped(senses, tick, @water))
    }
  }

  // Its sense of the water and the salt rising or falling is what happened in its own cell.
  claim every at: Vec2 {
    if @senses_at(at) returns senses { @is_true_since(old self, senses, grid.cell_at(at)) }
  }

  // Until it's spent, it only rises if the water over it has just got saltier.
  claim every k, one in before {
    cell = grid.cell_at(one.at)
    if one.stage == :resting and @shoal.eels[k].stage != :resting and not one.is_spent() {
      @water.salt[cell] > (old @water).salt[cell]
    }
  }

  // Buried eels never drift.
  claim every k, one in before {
    if one.stage == :resting { identical(@shoal.eels[k].at, one.at) }
  }

  // Every resting place leaves a mark.
  claim @has_marked_rests_since(old self)

  // An eel only goes where water could run, so it neither jumps a wall nor cuts a dry corner.
  claim every k, one in before {
    if one.is_in_delta() {
      @water.leads(grid.cell_at(one.at), grid.cell_at(@shoal.eels[k].at))
    }
  }

  // No eel gets in past stakes, and none enters the delta there.
  claim every k, one in @shoal.eels {
    if one.is_in_delta() and @water.is_staked[grid.cell_at(one.at)] {
      k < before.size
        and before[k].is_in_delta()
        and (old @water).is_staked[grid.cell_at(before[k].at)]
    }
  }

  // No eel enters water that's closed off from the sea.
  claim @has_admitted_none_behind_walls_since(old self)

  // The ground stays as it is.
  claim identical((@plan, @land), old (@plan, @land))

  // No eel gets out of water that's shut in, whether through the gates or round them.
  claim every pound: Set<Int> {
    every k, one in before {
      if (old self).shuts_in(pound) and one.is_in_delta() and pound.has(grid.cell_at(one.at)) {
        pound.has(grid.cell_at(@shoal.eels[k].at))
      }
    }
  }

  @step_under(sky.at(@time + tick_seconds))
  prove every k, one in before {
    if one.stage == :resting and @shoal.eels[k].stage != :resting and not one.is_spent() {
      if @senses_at(one.at) returns senses { senses.salt_change == :rising }
    }
  }
}

// Only `step` knows the schedule, so this runs as well under any other tide.
fn Delta.step_under(edit self, now: Sky) {
  spec before = old @shoal.eels

  claim identical(@time, old @time + tick_seconds) and @shoal.eels.size >= before.size
  claim identical((@plan, @land, @gates, @lamps), old (@plan, @land, @gates, @lamps))
  claim identical(@water.is_staked, old @water.is_staked)
  claim every k, one in @shoal.eels {
    if k >= before.size or not before[k].is_in_delta() {
      not (one.is_in_delta() and @water.is_staked[grid.cell_at(one.at)])
    }
  }

  claim @has_admitted_none_behind_walls_since(old self)
  claim every cell in 0..grid.cell_count { @water.tells_change_since(old @water, cell) }
  claim @has_marked_rests_since(old self)

  // Of the sky, only its light reaches an eel, other than through the water.
  claim every k, one in before {
    if one.is_in_delta() {
      identical(
        @shoal.eels[k],
        one.stepped(sense(@land, @water, @lamps, now.light(), one.at), tick, @water),
      )
    }
  }

  @time += tick_seconds
  @water.step(@land, now.sea_level, tick)
  @admit_eels(now)
  spec admitted = @shoal.eels
  prove every k, one in before { not one.is_in_delta() or identical(admitted[k], one) }

  light = now.light()
  settled = @shoal.step(tick, at => sense(@land, @water, @lamps, light, at), @water)
  prove every k, one in admitted {
    identical(
      @shoal.eels[k],
      one.stepped(sense(@land, @water, @lamps, light, one.at), tick, @water),
    )
  }

  prove every k, one in admitted {
    if one.is_in_delta() and not (k < before.size and before[k].is_in_delta()) {
      is_open_to_sea(old self, grid.cell_at(@shoal.eels[k].at))
    }
  } by {
    newcomer_is_open_to_sea(old self, @water, grid.cell_at(one.at), grid.cell_at(@shoal.eels[k].at))
  }

  @ladder.fade(tick)
  for done, one in settled {
    invariant every earlier in settled[..done] { @ladder.has_marked(earlier.at) }

    @ladder.mark(one.at, one.course, @land)
  }
}

pub fn Delta.run_for(edit self, seconds: Int) {
  for _ in 0..ticks_in(seconds) { @advance() }
}

// Each flood brings a new pulse of eels to the mouths of the river.
fn Delta.admit_eels(edit self, now: Sky) {
  claim @has_only_admitted_since(old self)

  if not now.is_flooding or not (-0.2 < now.sea_level < 0.1) { return }
  for mouth in chart.mouths {
    if @chance.chance(0.27) { @admit_near(mouth, 3.5) }

    // Some miss the channel, and have to find it by its scent before the ebb takes them.
    if @chance.chance(0.07) { @admit_near(mouth, 10.0) }
  }
}

// An eel comes from the sea, so it can only enter where the smell of the sea has got to.
fn Delta.admit_near(edit self, middle: Vec2, reach: F32) {
  claim @has_only_admitted_since(old self)

  at = somewhere_near(middle, reach, edit @chance)
  if @water.can_swim_at(at) and @water.smell.reaches(grid.cell_at(at)) {
    @shoal.admit(at, @senses_at(at))
  }
}

fn somewhere_near(middle: Vec2, reach: F32, edit chance: random.Rng) -> Vec2 {
  middle + direction(F32(chance.float() * tau)) * (F32(chance.float().sqrt()) * reach)
}

// ## What an eel senses

pub fn Delta.senses_at(self, at: Vec2) -> Senses {
  claim (result.sea_smell is not none) == @water.smell.reaches(grid.cell_at(at))

  sense(@land, @water, @lamps, @sky().light(), at)
}

// The light and the current, which stop an eel, change smoothly from place to place. If they were
// the same all over a cell, eels would dive in rows along its edges.
fn sense(ground: Land, flow: Water, lit: Lamps, daylight: F32, at: Vec2) -> Senses {
  cell = grid.cell_at(at)
  lamplight = grid.sample(lit.light, at)
  Senses {
    salt: flow.salt[cell],
    salt_change: flow.salt_change_in(cell),
    current: flow.current_at(at),
    depth: flow.depth[cell],
    swell: flow.deepening_in(cell) / tick,
    light: daylight + lamplight,
    toward_fresh: flow.toward_fresh(cell),
    toward_dark: if lamplight > 0.0 {
      -grid.slope(lit.light, at).normalize_or_zero()
    } else {
      Vec2.zero()
    },
    toward_deep: -grid.slope(ground.bed, at).normalize_or_zero(),
    sea_smell: flow.smell.whiff_in(cell),
    region: chart.region(at),
  }
}

// Two deltas give an eel the same senses if they have the same daylight, and the same water, smell,
// ground and lamplight within two cells of it. So their clocks, their tides at sea and all the rest
// of their water make no difference.
pub proof fn senses_are_local(one: Delta, other: Delta, at: Vec2) {
  require grid.is_on_map(at)
  require identical(one.sky().daylight, other.sky().daylight)
  require one.water.agrees_near(other.water, at)
  require one.water.smell.agrees_near(other.water.smell, at)
  require grid.agree_near(one.land.bed, other.land.bed, at)
  require grid.agree_near(one.lamps.light, other.lamps.light, at)

  claim if one.senses_at(at) returns here and other.senses_at(at) returns there {
    identical(here, there)
  }

  water.only_nearby_water_is_felt(one.water, other.water, at)
  smell.only_nearby_smell_is_felt(one.water.smell, other.water.smell, at)
  grid.sample_is_local(one.lamps.light, other.lamps.light, at, at)
  grid.slope_is_local(one.lamps.light, other.lamps.light, at)
  grid.slope_is_local(one.land.bed, other.land.bed, at)
  unfold Delta.senses_at
  unfold sense
  prove grid.is_nearby(grid.cell_at(at), at)
}

// The sea can be smelled all along a way out, which is listed here from the sea inward.
pub proof fn way_out_is_smelled(delta: Delta, way: [Int]) {
  require every cell in way { 0 <= cell < grid.cell_count and delta.is_seaway(cell) }
  require way.size > 0, smell.is_sea(way[0]), not delta.water.is_staked[way[0]]
  require every k in 1..way.size { grid.share_a_side(way[k - 1], way[k]) }

  // An eel that takes it may leave stakes behind, but never has to get in past them.
  require every k in 1..way.size {
    not delta.water.is_staked[way[k - 1]] or delta.water.is_staked[way[k]]
  }

  claim every cell in way { delta.water.smell.reaches(cell) }

  if way.size > 1 { way_out_is_smelled(delta, way[..way.size - 1]) }
}

// It can't be smelled anywhere that marsh, piers and shut gates part from it.
pub proof fn shut_in_water_has_no_smell(delta: Delta, pound: Set<Int>, cell: Int) {
  require delta.shuts_in(pound), 0 <= cell < grid.cell_count, pound.has(cell)
  require every inside in 0..grid.cell_count { not (pound.has(inside) and smell.is_sea(inside)) }

  claim not delta.water.smell.reaches(cell)
  decreases delta.water.smell.faintness_in(cell)

  // If there were any, there would be more next door, and so on without end.
  scent = delta.water.smell
  if not scent.reaches(cell) { return }
  prove every next in 0..grid.cell_count {
    if scent.feeds(next, cell) { false }
  } by {
    shut_in_water_has_no_smell(delta, pound, next)
  }
}

// Nor can it be smelled behind stakes.
proof fn closed_off_water_has_no_smell(delta: Delta, pound: Set<Int>, cell: Int) {
  require delta.closes_off(pound), 0 <= cell < grid.cell_count, pound.has(cell)
  require not delta.water.is_staked[cell]

  claim not delta.water.smell.reaches(cell)
  decreases delta.water.smell.faintness_in(cell)

  scent = delta.water.smell
  if scent.reaches(cell) {
    closed_off_water_has_no_smell(delta, pound, scent.came_from[cell])
  }
}

// An eel that enters where there's a smell can't cross into closed water in its first tick.
proof fn newcomer_is_open_to_sea(delta: Delta, flow: Water, from: Int, to: Int) {
  require 0 <= from < grid.cell_count, 0 <= to < grid.cell_count
  require identical((flow.is_open, flow.is_staked), (delta.water.is_open, delta.water.is_staked))
  require delta.water.smell.reaches(from), not flow.is_staked[from], flow.leads(from, to)

  claim is_open_to_sea(delta, to)

  prove every pound: Set<Int> {
    if delta.closes_off(pound) and pound.has(from) { false }
  } by {
    closed_off_water_has_no_smell(delta, pound, from)
  }
}

// An eel that has a way off isn't penned in, so to do nothing spares them all.
proof fn doing_nothing_spares_eels(delta: Delta) {
  claim delta.has_spared_eels_since(delta)

  prove every way: List<Int> {
    every gating: Gating {
      if is_way_off(way, delta.land, delta.plan, delta.gates, gating) {
        not is_penned(way[0], delta, gating, delta.water.is_staked)
      }
    }
  } by {
    stakes.way_off_is_no_pen(way, delta, gating)
  }
}

// ## What the claims mean

spec fn Delta.is_seaway(self, cell: Int) -> Bool {
  require 0 <= cell < grid.cell_count

  water.is_simulated(cell) and @land.bed[cell] < 0.0 and not @gates.block(cell)
}

spec fn Delta.bars(self, cell: Int) -> Bool {
  require 0 <= cell < grid.cell_count

  @land.bed[cell] >= land.marsh_height or @gates.block(cell)
}

// Whether some cells have nothing but marsh, piers and shut gates beside them, so that no water can
// run out. They may touch other water at a corner.
spec fn Delta.shuts_in(self, pound: Set<Int>) -> Bool {
  every cell in 0..grid.cell_count {
    every next in 0..grid.cell_count {
      if pound.has(cell) and grid.share_a_side(cell, next) { pound.has(next) or @bars(next) }
    }
  }
}

// Whether some cells have no open sea among them, and nothing beside them but marsh, banks, piers,
// shut gates and stakes.
spec fn Delta.closes_off(self, pound: Set<Int>) -> Bool {
  every cell in 0..grid.cell_count { not (pound.has(cell) and smell.is_sea(cell)) }
    and every cell in 0..grid.cell_count {
      every next in 0..grid.cell_count {
        if pound.has(cell) and grid.share_a_side(cell, next) {
          pound.has(next) or @bars(next) or @water.is_staked[next]
        }
      }
    }
}

spec fn is_open_to_sea(delta: Delta, cell: Int) -> Bool {
  every pound: Set<Int> { not (delta.closes_off(pound) and pound.has(cell)) }
}

spec fn Delta.has_admitted_none_behind_walls_since(self, was: Delta) -> Bool {
  every k, one in @shoal.eels {
    was_there = k < was.shoal.eels.size and was.shoal.eels[k].is_in_delta()
    if one.is_in_delta() and not was_there { is_open_to_sea(was, grid.cell_at(one.at)) }
  }
}

// Whether senses report a cell's own salt and depth, and how those have changed since `was`.
spec fn Delta.is_true_since(self, was: Delta, senses: Senses, cell: Int) -> Bool {
  require 0 <= cell < grid.cell_count

  (salt, depth, is_open) = (@water.salt[cell], @water.depth[cell], @water.is_open[cell])
  deepening = if is_open { depth - was.water.depth[cell] } else { 0.0 }
  identical((senses.salt, senses.depth, senses.swell), (salt, depth, deepening / tick))
    and (senses.salt_change == :rising) == (is_open and salt > was.water.salt[cell])
    and (senses.salt_change == :falling) == (is_open and salt < was.water.salt[cell])
}

spec fn dug(ground: Land, from: Vec2, to: Vec2) -> Land {
  var after = ground
  after.dig(from, to)
  after
}

spec fn filled(ground: Land, from: Vec2, to: Vec2) -> Land {
  var after = ground
  after.fill(from, to)
  after
}

spec fn stepped(delta: Delta) -> Delta {
  var after = delta
  after.step()
  after
}

// Whether the eels are as they were, the ground has risen under none of them, and each that had a
// way off what's now to rise can still get past the stakes. Shut gates may yet be opened, so that
// goes for a way through them too.
spec fn Delta.has_spared_eels_since(self, was: Delta) -> Bool {
  identical(@shoal, was.shoal)
    and every cell in 0..grid.cell_count {
      if stakes.has_eel(@shoal.eels, cell) { not (@land.bed[cell] > was.land.bed[cell]) }
    }
    and every way: List<Int> {
      every gating: Gating {
        if is_way_off(way, was.land, @plan, @gates, gating)
            and stakes.has_eel(@shoal.eels, way[0]) {
          not is_penned(way[0], self, gating, @water.is_staked)
        }
      }
    }
}

spec fn Delta.has_marked_rests_since(self, was: Delta) -> Bool {
  every k, one in @shoal.eels {
    was_resting = k < was.shoal.eels.size and was.shoal.eels[k].stage == :resting
    if one.stage == :resting and not was_resting { @ladder.has_marked(one.at) }
  }
}

spec fn Delta.has_only_admitted_since(self, was: Delta) -> Bool {
  identical(self, Delta { ..was, shoal: @shoal, chance: @chance })
    and @shoal.eels.size >= was.shoal.eels.size
    and every k, one in was.shoal.eels { not one.is_in_delta() or identical(@shoal.eels[k], one) }
    and every k, one in @shoal.eels {
      cell = grid.cell_at(one.at)
      (one.stage == :traveling and @water.smell.reaches(cell) and not @water.is_staked[cell])
        or (k < was.shoal.eels.size and identical(was.shoal.eels[k], one))
    }
}
