// What the claims about a tick mean. Each compares the delta with what it `was` a tick ago. Those
// about new eels are in entering.stet.
part of delta

// ## What an eel does

// Each eel that's on its way moves on by one tick, by the senses of its own place.
spec fn Delta.has_moved_eels_by_their_senses_since(self, was: Delta) -> Bool {
  every k, one in was.shoal.eels {
    if one.is_in_delta() and @senses_at(one.at) returns senses {
      identical(@shoal.eels[k], one.stepped(senses, tick, @water))
    }
  }
}

// Of the sky, only its light reaches an eel, other than through the water.
spec fn Delta.has_moved_eels_in_light_since(self, was: Delta, daylight: F32) -> Bool {
  every k, one in was.shoal.eels {
    if one.is_in_delta() {
      senses = sense(@land, @water, @lamps, daylight, one.at)
      identical(@shoal.eels[k], one.stepped(senses, tick, @water))
    }
  }
}

// An eel's sense of the water and the salt rising or falling is what happened in its own cell.
spec fn Delta.has_kept_senses_true_since(self, was: Delta) -> Bool {
  every at: Vec2 {
    if @senses_at(at) returns senses { @is_true_since(was, senses, grid.cell_at(at)) }
  }
}

// Whether senses report a cell's own salt and depth, and how those have changed since `was`.
spec fn Delta.is_true_since(self, was: Delta, senses: Senses, cell: Int) -> Bool {
  require 0 <= cell < grid.cell_count

  (salt, depth, is_open) = (@water.salt[cell], @water.depth[cell], @water.is_open[cell])
  deepening = if is_open { depth - was.water.depth[cell] } else { 0.0 }
  identical((senses.salt, senses.depth, senses.swell), (salt, depth, deepening / tick))
    and (senses.salt_change == :rising) == (is_open and salt > was.water.salt[cell])
    and (senses.salt_change == :falling) == (is_open and salt < was.water.salt[cell])
}

// Until it's spent, an eel only rises if the water over it has just got saltier.
spec fn Delta.has_raised_climbers_only_by_salt_since(self, was: Delta) -> Bool {
  every k, one in was.shoal.eels {
    cell = grid.cell_at(one.at)
    if one.stage == :resting and @shoal.eels[k].stage != :resting and not one.is_spent() {
      @water.salt[cell] > was.water.salt[cell]
    }
  }
}

// The same, but by what the eel senses. The prover gets to the rule above by way of this.
spec fn Delta.has_raised_climbers_only_on_sensing_salt_since(self, was: Delta) -> Bool {
  every k, one in was.shoal.eels {
    if one.stage == :resting and @shoal.eels[k].stage != :resting and not one.is_spent() {
      if @senses_at(one.at) returns senses { senses.salt_change == :rising }
    }
  }
}

// Buried eels never drift.
spec fn Delta.has_left_buried_eels_in_place_since(self, was: Delta) -> Bool {
  every k, one in was.shoal.eels {
    if one.stage == :resting { identical(@shoal.eels[k].at, one.at) }
  }
}

// Every resting place leaves a mark.
spec fn Delta.has_marked_rests_since(self, was: Delta) -> Bool {
  every k, one in @shoal.eels {
    was_resting = k < was.shoal.eels.size and was.shoal.eels[k].stage == :resting
    if one.stage == :resting and not was_resting { @ladder.has_marked(one.at) }
  }
}

// ## Where an eel goes

// An eel only goes where water could run, so it neither jumps a wall nor cuts a dry corner.
spec fn Delta.has_moved_eels_only_by_water_since(self, was: Delta) -> Bool {
  every k, one in was.shoal.eels {
    if one.is_in_delta() {
      @water.leads(grid.cell_at(one.at), grid.cell_at(@shoal.eels[k].at))
    }
  }
}

// No eel gets in past stakes, and none enters the delta there.
spec fn Delta.has_let_none_past_stakes_since(self, was: Delta) -> Bool {
  before = was.shoal.eels
  every k, one in @shoal.eels {
    if one.is_in_delta() and @water.is_staked[grid.cell_at(one.at)] {
      k < before.size
        and before[k].is_in_delta()
        and was.water.is_staked[grid.cell_at(before[k].at)]
    }
  }
}

// No eel gets out of water that's shut in, whether through the gates or round them.
spec fn Delta.has_let_none_past_walls_since(self, was: Delta) -> Bool {
  every pound: Set<Int> {
    every k, one in was.shoal.eels {
      if was.shuts_in(pound, :walls) and one.is_in_delta() and pound.has(grid.cell_at(one.at)) {
        pound.has(grid.cell_at(@shoal.eels[k].at))
      }
    }
  }
}

// ## The rest of the delta

// The clock is a tick on, and the water remembers how it was. No eel's place in the shoal has gone,
// and the ground, the stakes, the gates and the lamps are as they were.
spec fn Delta.has_only_ticked_since(self, was: Delta) -> Bool {
  identical(@time, was.time + tick_seconds)
    and @shoal.eels.size >= was.shoal.eels.size
    and identical((@plan, @land, @gates, @lamps), (was.plan, was.land, was.gates, was.lamps))
    and identical(@water.is_staked, was.water.is_staked)
    and every cell in 0..grid.cell_count { @water.tells_change_since(was.water, cell) }
}

spec fn stepped(delta: Delta) -> Delta {
  var after = delta
  after.step()
  after
}
