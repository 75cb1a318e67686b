// How new eels come in from the sea.
part of delta

// Each flood brings a new pulse of eels to the mouths of the river.
fn Delta.admit_eels(edit self, now: Sky) {
  claim @has_only_admitted_since(old self)

  if not now.is_flooding or not (-0.2 < now.sea_level < 0.1) { return }
  for mouth in chart.mouths {
    if @chance.chance(0.27) { @admit_near(mouth, 3.5) }

    // Some miss the channel, and have to find it by its scent before the ebb takes them.
    if @chance.chance(0.07) { @admit_near(mouth, 10.0) }
  }
}

// An eel comes from the sea, so it can only enter where the smell of the sea has got to.
fn Delta.admit_near(edit self, middle: Vec2, reach: F32) {
  claim @has_only_admitted_since(old self)

  at = somewhere_near(middle, reach, edit @chance)
  if @water.can_swim_at(at) and @water.smell.reaches(grid.cell_at(at)) {
    @shoal.admit(at, @senses_at(at))
  }
}

fn somewhere_near(middle: Vec2, reach: F32, edit chance: random.Rng) -> Vec2 {
  middle + direction(F32(chance.float() * tau)) * (F32(chance.float().sqrt()) * reach)
}

// ## Proofs

spec fn Delta.has_only_admitted_since(self, was: Delta) -> Bool {
  identical(self, Delta { ..was, shoal: @shoal, chance: @chance })
    and @shoal.eels.size >= was.shoal.eels.size
    and every k, one in was.shoal.eels { not one.is_in_delta() or identical(@shoal.eels[k], one) }
    and every k, one in @shoal.eels {
      cell = grid.cell_at(one.at)
      (one.stage == :traveling and @water.smell.reaches(cell) and not @water.is_staked[cell])
        or (k < was.shoal.eels.size and identical(was.shoal.eels[k], one))
    }
}

spec fn Delta.has_admitted_none_behind_walls_since(self, was: Delta) -> Bool {
  every k, one in @shoal.eels {
    was_there = k < was.shoal.eels.size and was.shoal.eels[k].is_in_delta()
    if one.is_in_delta() and not was_there { is_open_to_sea(was, grid.cell_at(one.at)) }
  }
}

// Whether neither walls nor stakes part a cell from the sea.
spec fn is_open_to_sea(delta: Delta, cell: Int) -> Bool {
  every pound: Set<Int> {
    not (delta.shuts_in(pound, :walls_and_stakes) and has_no_sea(pound) and pound.has(cell))
  }
}

// An eel that enters where there's a smell can't cross into shut-in water in its first tick.
proof fn newcomer_is_open_to_sea(delta: Delta, flow: Water, from: Int, to: Int) {
  require 0 <= from < grid.cell_count, 0 <= to < grid.cell_count
  require identical((flow.is_open, flow.is_staked), (delta.water.is_open, delta.water.is_staked))
  require delta.water.smell.reaches(from), not flow.is_staked[from], flow.leads(from, to)

  claim is_open_to_sea(delta, to)

  prove every pound: Set<Int> {
    if delta.shuts_in(pound, :walls_and_stakes) and has_no_sea(pound) and pound.has(from) { false }
  } by {
    shut_in_water_has_no_smell(delta, pound, :walls_and_stakes, from)
  }
}
