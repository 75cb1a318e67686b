// Work and eels that the tests of several modules set up.
import random
import shading { Vec2, direction, vec2 }
import ../chart
import ../delta { Delta }
import ../eel { Eel }
import ../sluices { Sluice }

// ## Strokes

pub data Stroke { from: Vec2, to: Vec2 }

// It goes right across the trunk, below Upper River.
pub const trunk_dam = Stroke { from: vec2(126, 24), to: vec2(132, 38) }

// It goes from the south arm, above its sluice, to Heron Pool.
pub const heron_cut = Stroke { from: vec2(115, 42), to: vec2(138, 47) }

pub fn dam_trunk(edit world: Delta) { world.fill(trunk_dam.from, trunk_dam.to) }

pub fn dig_to_heron_pool(edit world: Delta) { world.dig(heron_cut.from, heron_cut.to) }

// A whole drag of Fill, which goes straight from each place to the next.
pub fn fill_and_finish_stroke(edit world: Delta, through: [Vec2]) {
  before = copy world.plan
  for k in 1..through.size { world.fill(through[k - 1], through[k]) }
  world.finish_stroke(before)
}

// Part of a slow drag of Fill, in twenty moves. It's for the caller to finish the stroke.
pub fn fill_without_finishing(edit world: Delta, from: Vec2, to: Vec2) {
  for k in 0..20 {
    world.fill(from.mix(to, F32(k) / 20.0), from.mix(to, F32(k + 1) / 20.0))
  }
}

// ## Layouts

// Each layout, from 0 to 15, is one way to leave the four sluices, with that many taps for lamps.
pub fn laid_out(layout: Int) -> Delta {
  var world = Delta.at_dusk(layout), chance = random.new(layout)
  for sluice in Sluice.all {
    if (layout >> Int(sluice)) % 2 == 1 { world.toggle(sluice) }
  }

  places = chart.channels.flat_map(channel => channel.course())
  for _ in 0..layout { _ = world.toggle_lamp(places[chance.below(places.size)]) }
  world
}

// A layout of lamps and sluices, with a lake, a winding channel and a cut by a sluice.
pub fn dug_about(seed: Int) -> Delta {
  var world = laid_out(seed % 16), chance = random.new(seed)
  places = chart.channels.flat_map(channel => channel.course())

  shore = places[chance.below(places.size)]
  along = direction(between(edit chance, 0.0, 6.3))
  (length, gap) = (between(edit chance, 20.0, 100.0), between(edit chance, 2.0, 4.2))
  for row in 0..2 + chance.below(5) {
    from = shore + along.perpendicular() * (F32(row) * gap)
    world.dig(from, from + along * length)
  }

  var bend = copy places[chance.below(places.size)], heading = between(edit chance, 0.0, 6.3)
  for _ in 0..chance.below(8) {
    heading += between(edit chance, -1.3, 1.3)
    next = bend + direction(heading) * between(edit chance, 4.0, 25.0)
    world.dig(bend, next)
    bend = next
  }

  sluice = Sluice.all[chance.below(4)]
  through = sluice.middle() + sluice.half_wall() * between(edit chance, -1.4, 1.4)
  half = direction(between(edit chance, 0.0, 6.3)) * between(edit chance, 2.0, 14.0)
  world.dig(through - half, through + half)
  world
}

fn between(edit chance: random.Rng, low: F32, high: F32) -> F32 {
  low + F32(chance.float()) * (high - low)
}

// ## Eels

// Drops eels all round a place, and keeps those that land in water. Every other one is spent.
pub fn crowd(world: Delta, middle: Vec2, reach: F32, count: Int) -> List<Eel> {
  var eels = List<Eel>(), chance = random.new(count)
  for _ in 0..count {
    at = middle + vec2(F32(chance.float()) - 0.5, F32(chance.float()) - 0.5) * (reach * 2.0)
    if not world.water.can_swim_at(at) { continue }
    (number, senses) = (eels.size, world.senses_at(at))
    eels.push(
      if number % 2 == 0 { Eel(number, at, senses) } else { eel.spent_at(number, at, senses) }
    )
  }

  eels
}
