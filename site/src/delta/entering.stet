// How new eels come in from the sea.
part of delta

// Each flood brings a new pulse of eels to the mouths of the river.
fn Delta.admit_eels(edit self, now: Sky) {
  claim @has_only_admitted_since(old self)

  if not now.is_flooding or not (-0.2 < now.sea_level < 0.1) { return }
  for mouth in chart.mouths {
    if @chance.chance(0.27) { @admit_near(mouth, 3.5) }

    // Some miss the channel, and have to find it by its scent before the ebb takes them.
    if @chance.chance(0.07) { @admit_near(mouth, 10.0) }
  }
}

// An eel comes from the sea, so it can only enter where the smell of the sea has got to.
fn Delta.admit_near(edit self, middle: Vec2, reach: F32) {
  claim @has_only_admitted_since(old self)

  at = somewhere_near(middle, reach, edit @chance)
  if @water.can_swim_at(at) and @water.smell.reaches(grid.cell_at(at)) {
    @shoal.admit(at, @senses_at(at))
  }
}

fn somewhere_near(middle: Vec2, reach: F32, edit chance: random.Rng) -> Vec2 {
  middle + direction(F32(chance.float() * tau)) * (F32(chance.float().sqrt()) * reach)
}

// ## Proofs

spec fn Delta.has_only_admitted_since(self, was: Delta) -> Bool {
  identical(self, Delta { ..was, shoal: @shoal, chance: @chance })
    and @shoal.eels.size >= was.shoal.eels.size
    and every k, one in was.shoal.eels { not one.is_in_delta() or identical(@shoal.eels[k], one) }
    and every k, one in @shoal.eels {
      cell = grid.cell_at(one.at)
      (one.stage == :traveling and @water.smell.reaches(cell) and not @water.is_staked[cell])
        or (k < was.shoal.eels.size and identical(was.shoal.eels[k], one))
    }
}

// No new eel is inside the stakes.
spec fn Delta.has_admitted_none_in_stakes_since(self, was: Delta) -> Bool {
  every k, one in @shoal.eels {
    if is_newcomer(k, one, was) { not @water.is_staked[grid.cell_at(one.at)] }
  }
}

// No new eel is in water that's closed off from the sea.
spec fn Delta.has_admitted_none_behind_walls_since(self, was: Delta) -> Bool {
  every k, one in @shoal.eels {
    if is_newcomer(k, one, was) { is_open_to_sea(was, grid.cell_at(one.at)) }
  }
}

// Whether an eel is on its way, in a slot of the shoal that had no such eel.
spec fn is_newcomer(slot: Int, one: Eel, was: Delta) -> Bool {
  was_there = 0 <= slot < was.shoal.eels.size and was.shoal.eels[slot].is_in_delta()
  one.is_in_delta() and not was_there
}

// Whether neither walls nor stakes part a cell from the sea.
spec fn is_open_to_sea(delta: Delta, cell: Int) -> Bool {
  every pound: Set<Int> {
    not (delta.shuts_in(pound, :walls_and_stakes) and has_no_sea(pound) and pound.has(cell))
  }
}

// An eel that enters where there's a smell can't cross into shut-in water in its first tick.
// `admitted` has the eels as they were before they moved.
proof fn newcomers_are_open_to_sea(was: Delta, admitted: [Eel], delta: Delta) {
  require identical(delta.water.is_open, was.water.is_open)
  require identical(delta.water.is_staked, was.water.is_staked)
  require admitted.size == delta.shoal.eels.size
  require every k, one in delta.shoal.eels {
    from = grid.cell_at(admitted[k].at)
    if is_newcomer(k, one, was) {
      was.water.smell.reaches(from)
        and not was.water.is_staked[from]
        and delta.water.leads(from, grid.cell_at(one.at))
    }
  }

  claim delta.has_admitted_none_behind_walls_since(was)

  prove every k, one in delta.shoal.eels {
    every pound: Set<Int> {
      if is_newcomer(k, one, was) and was.shuts_in(pound, :walls_and_stakes) and has_no_sea(pound) {
        not pound.has(grid.cell_at(admitted[k].at))
      }
    }
  } by {
    if pound.has(grid.cell_at(admitted[k].at)) {
      shut_in_water_has_no_smell(was, pound, :walls_and_stakes, grid.cell_at(admitted[k].at))
    }
  }
}
