// What it means to have a way off and to be penned in, and why the ways that are kept pen no eel.
part of stakes

// ## What the claims mean

// A run of cells, side by side, that water can reach, and that a plan raises until its last. After
// its first, it never gets too high for the lowest tides to cover.
pub spec fn is_way_off(way: [Int], ground: Land, plan: Land, gates: Gates, gating: Gating) -> Bool {
  way.size >= 2
    and every k, cell in way {
      lets_water_in(cell, ground, gates, gating)
        and if k < way.size - 1 {
          ground.bed[cell] < plan.bed[cell]
        } else {
          ground.bed[cell] >= plan.bed[cell]
        }
    }
    and every k in 1..way.size {
      grid.share_a_side(way[k - 1], way[k]) and ground.bed[way[k]] < 0.25
    }
}

spec fn lets_water_in(cell: Int, ground: Land, gates: Gates, gating: Gating) -> Bool {
  0 <= cell < grid.cell_count
    and water.is_simulated(cell)
    and ground.can_flood(cell)
    and (not gates.block(cell) or (gating == :all_open and sluices.gateways.has(cell)))
}

// Whether a cell would have no way past the stakes, if of the staked cells only those in `is_kept`
// were left open.
pub spec fn is_penned(start: Int, world: Delta, gating: Gating, is_kept: [Bool]) -> Bool {
  any pen: Set<Int> { pen.has(start) and is_pen(pen, world, gating, is_kept) }
}

spec fn is_pen(pen: Set<Int>, world: Delta, gating: Gating, is_kept: [Bool]) -> Bool {
  is_kept.size == grid.cell_count and every cell in 0..grid.cell_count {
    every next in 0..grid.cell_count {
      is_left_open = lets_water_in(next, world.land, world.gates, gating)
        and (is_kept[next] or not world.water.is_staked[next])
      if pen.has(cell) and grid.share_a_side(cell, next) and is_left_open {
        pen.has(next) and world.water.is_staked[next]
      }
    }
  }
}

pub spec fn has_eel(eels: [Eel], cell: Int) -> Bool {
  any one in eels { one.is_in_delta() and grid.cell_at(one.at) == cell }
}

// Whether each eel that has a way off would still have one, if only some staked cells were kept.
pub spec fn keeps_ways_off(world: Delta, gating: Gating, is_kept: [Bool]) -> Bool {
  every way: List<Int> {
    if is_way_off(way, world.land, world.plan, world.gates, gating)
        and has_eel(world.shoal.eels, way[0]) {
      not is_penned(way[0], world, gating, is_kept)
    }
  }
}

// Whether a search takes in only open cells, and all of those that are staked or beside one that
// is.
spec fn covers_stakes(is_searched: [Bool], world: Delta, gating: Gating) -> Bool {
  is_searched.size == grid.cell_count
    and every cell in 0..grid.cell_count {
      if is_searched[cell] { lets_water_in(cell, world.land, world.gates, gating) }
    }
    and every cell in world.water.stakes {
      every next in 0..grid.cell_count {
        if lets_water_in(cell, world.land, world.gates, gating)
            and lets_water_in(next, world.land, world.gates, gating)
            and (next == cell or grid.share_a_side(cell, next)) {
          is_searched[next]
        }
      }
    }
}

// Whether some ways are all staked, and each follows a smell until it's past the stakes, or at
// least as far as the cell in hand.
pub spec fn is_traced(is_on_way: [Bool], smell: Smell, in_hand: Int?) -> Bool {
  is_on_way.size == grid.cell_count and every cell in 0..grid.cell_count {
    next = smell.came_from[cell]
    if is_on_way[cell] {
      smell.is_staked[cell] and (is_on_way[next] or not smell.is_staked[next] or in_hand == next)
    }
  }
}

// ## Lemmas

// The trace of open water spreads all along a way off, from its end.
proof fn way_off_is_found(
  way: [Int],
  world: Delta,
  gating: Gating,
  trace: Smell,
  is_searched: [Bool],
) {
  require is_way_off(way, world.land, world.plan, world.gates, gating)
  require covers_stakes(is_searched, world, gating)
  require trace.fits(world.land, is_searched, :open_water), trace.is_staked == world.water.is_staked

  claim trace.reaches(way[0])

  if way.size > 2 {
    way_off_is_found(way[1..], world, gating, trace, is_searched)
  }
}

// A pen would have to hold the next cell of the way, where the smell is stronger, and so on
// without end.
proof fn traced_way_is_no_pen(
  cell: Int,
  world: Delta,
  gating: Gating,
  smell: Smell,
  source: Source,
  is_searched: [Bool],
  is_on_way: [Bool],
) {
  require smell.fits(world.land, is_searched, source), is_traced(is_on_way, smell, none)
  require every other in 0..grid.cell_count {
    smell.is_staked[other] == world.water.is_staked[other]
      and if is_searched[other] { lets_water_in(other, world.land, world.gates, gating) }
  }

  require 0 <= cell < grid.cell_count, is_on_way[cell], smell.reaches(cell)

  claim not is_penned(cell, world, gating, is_on_way)
  decreases smell.faintness_in(cell)

  next = smell.came_from[cell]
  if is_on_way[next] {
    traced_way_is_no_pen(next, world, gating, smell, source, is_searched, is_on_way)
  }
}

// A pen would have to hold each cell of a way off in turn, and the last isn't staked.
pub proof fn way_off_is_no_pen(way: [Int], world: Delta, gating: Gating) {
  require is_way_off(way, world.land, world.plan, world.gates, gating)

  claim not is_penned(way[0], world, gating, world.water.is_staked)

  if way.size > 2 { way_off_is_no_pen(way[1..], world, gating) }
}

// Opening the gates, or keeping more cells, pens no eel that wasn't penned.
proof fn more_room_is_no_pen(
  start: Int,
  world: Delta,
  was_gating: Gating,
  was_kept: [Bool],
  gating: Gating,
  is_kept: [Bool],
) {
  require was_kept.size == is_kept.size == grid.cell_count
  require not is_penned(start, world, was_gating, was_kept)
  require gating == was_gating or gating == :all_open
  require every cell in 0..grid.cell_count { is_kept[cell] or not was_kept[cell] }

  claim not is_penned(start, world, gating, is_kept)
}

// Whether the staked ground that wasn't to be kept has risen, and no other.
pub spec fn has_risen_round(is_kept: [Bool], was: Delta, world: Delta) -> Bool {
  is_kept.size == grid.cell_count
    and identical(world.gates, was.gates)
    and every cell in 0..grid.cell_count {
      world.water.is_staked[cell] == is_kept[cell]
        and (was.water.is_staked[cell] or not is_kept[cell])
        and if is_kept[cell] or not was.water.is_staked[cell] {
          identical(world.land.bed[cell], was.land.bed[cell])
        }
    }
}

// What's said of the cells to be kept is true of the delta, once the rest have risen.
proof fn kept_way_is_no_pen(start: Int, was: Delta, gating: Gating, is_kept: [Bool], world: Delta) {
  require has_risen_round(is_kept, was, world), not is_penned(start, was, gating, is_kept)

  claim not is_penned(start, world, gating, world.water.is_staked)
}

// Once the ground that isn't kept has risen, each eel still has the way off that was kept for it.
pub proof fn kept_ways_lead_off(was: Delta, is_kept: [Bool], world: Delta) {
  spec eels = was.shoal.eels

  require keeps_ways_off(was, :as_they_are, is_kept)
  require keeps_ways_off(was, :all_open, is_kept)
  require has_risen_round(is_kept, was, world)

  claim every way: List<Int> {
    every gating: Gating {
      if is_way_off(way, was.land, was.plan, was.gates, gating) and has_eel(eels, way[0]) {
        not is_penned(way[0], world, gating, world.water.is_staked)
      }
    }
  }

  prove every way: List<Int> {
    every gating: Gating {
      if is_way_off(way, was.land, was.plan, was.gates, gating) and has_eel(eels, way[0]) {
        not is_penned(way[0], world, gating, world.water.is_staked)
      }
    }
  } by {
    kept_way_is_no_pen(way[0], was, gating, is_kept, world)
  }
}
