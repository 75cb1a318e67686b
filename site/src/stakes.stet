// Which staked ground has to go on waiting, for the eels that are on it. Each keeps a way off: to
// the sea if it can smell that, or else to the nearest open water, even through shut gates.
import ./delta { Delta }
import ./eel { Eel }
import ./grid
import ./land { Land }
import ./sluices { Gates }
import ./smell { Smell, Source }
import ./water { Water }

part stakes/proofs

// How the gates are taken to be, in looking for a way off. Shut ones may yet be opened.
pub type Gating = as_they_are | all_open

// `is_needed` says of each cell whether an eel is on it, or needs it as a way off. `cut_off` is how
// badly those eels are cut off. Each counts once if it can't smell the sea, again if it has no way
// to other water, and once more if opening the sluices wouldn't give it one.
pub data WaysOff { is_needed: List<Bool>, cut_off: Int }

pub fn find_ways_off(world: Delta) -> WaysOff {
  claim is_traced(result.is_needed, world.water.smell, none)
  claim every one in world.shoal.eels {
    cell = grid.cell_at(one.at)
    if one.is_in_delta() and world.water.is_staked[cell] { result.is_needed[cell] }
  }

  // No eel that has a way off is penned in, if all the other staked ground is taken from it. Nor is
  // one that would have a way with the sluices open.
  claim keeps_ways_off(world, :as_they_are, result.is_needed)
  claim keeps_ways_off(world, :all_open, result.is_needed)

  sea_smell = world.water.smell
  eel_cells = occupied(world.water, world.shoal.eels)
  var starts = eel_cells + beside_gates(world.water, eel_cells)
  scentless = starts.filter(cell => not sea_smell.reaches(cell))
  nearest = seek_open_water(world, :as_they_are, scentless)
  shut_in = eel_cells.filter(cell => nearest.stranded.has(cell))
  gated = seek_open_water(world, :all_open, shut_in)
  cut_off = eel_cells.count(cell => not sea_smell.reaches(cell))
    + shut_in.size
    + shut_in.count(cell => gated.stranded.has(cell))

  // If one of those ways crosses the smell, it goes on to the sea.
  starts.extend(world.water.stakes.filter(cell => nearest.is_on_way[cell] or gated.is_on_way[cell]))
  is_needed = trace_back(sea_smell, starts)
  prove every cell in 0..grid.cell_count {
    if nearest.is_on_way[cell] or gated.is_on_way[cell] { is_needed[cell] }
  }

  prove every cell in eel_cells {
    if not shut_in.has(cell) { not is_penned(cell, world, :as_they_are, is_needed) }
  } by {
    if sea_smell.reaches(cell) {
      traced_way_is_no_pen(
        cell, world, :as_they_are, sea_smell, :sea, world.water.is_open, is_needed,
      )
    } else {
      more_room_is_no_pen(cell, world, :as_they_are, nearest.is_on_way, :as_they_are, is_needed)
    }
  }

  prove every way: List<Int> {
    if is_way_off(way, world.land, world.plan, world.gates, :all_open) and eel_cells.has(way[0]) {
      not is_penned(way[0], world, :all_open, is_needed)
    }
  } by {
    if shut_in.has(way[0]) {
      more_room_is_no_pen(way[0], world, :all_open, gated.is_on_way, :all_open, is_needed)
    } else {
      // It has a way with the gates as they are, and opening them takes none away.
      more_room_is_no_pen(way[0], world, :as_they_are, is_needed, :all_open, is_needed)
    }
  }

  WaysOff { is_needed, cut_off }
}

// The cell of each eel that's inside the stakes.
fn occupied(water: Water, eels: [Eel]) -> List<Int> {
  claim every cell in result { 0 <= cell < grid.cell_count and water.is_staked[cell] }
  claim every one in eels {
    if one.is_in_delta() and water.is_staked[grid.cell_at(one.at)] {
      result.has(grid.cell_at(one.at))
    }
  }

  var cells = List<Int>()
  for one in eels {
    cell = grid.cell_at(one.at)
    if one.is_in_delta() and water.is_staked[cell] { cells.push(cell) }
  }

  cells
}

// No smell gets under shut gates, so an eel that's caught there also keeps the ways that start
// beside it, in case it slips out.
fn beside_gates(water: Water, cells: [Int]) -> List<Int> {
  cells.filter(cell => not water.is_open[cell]).flat_map(cell => grid.neighbors(cell))
}

// `stranded` has the starts from which no way was found.
data Search {
  is_on_way: List<Bool> = List.filled(grid.cell_count, false),
  stranded: Set<Int> = Set(),
}

// Finds the way from each of some cells to whatever water outside the stakes is nearest to it.
fn seek_open_water(world: Delta, gating: Gating, starts: [Int]) -> Search {
  claim result.is_on_way.size == grid.cell_count
  claim every cell in 0..grid.cell_count {
    not result.is_on_way[cell] or world.water.is_staked[cell]
  }

  claim every way: List<Int> {
    if is_way_off(way, world.land, world.plan, world.gates, gating) {
      not result.stranded.has(way[0])
    }
  }

  claim every start in starts {
    if world.water.is_staked[start] and not result.stranded.has(start) {
      not is_penned(start, world, gating, result.is_on_way)
    }
  }

  if starts.is_empty() { return Search {} }
  is_searched = cells_to_search(world, gating)
  trace = Smell(world.land, is_searched, world.water.is_staked, source: :open_water)
  is_on_way = trace_back(trace, starts)
  prove every way: List<Int> {
    if is_way_off(way, world.land, world.plan, world.gates, gating) { trace.reaches(way[0]) }
  } by {
    way_off_is_found(way, world, gating, trace, is_searched)
  }

  prove every start in starts {
    if world.water.is_staked[start] and trace.reaches(start) {
      not is_penned(start, world, gating, is_on_way)
    }
  } by {
    traced_way_is_no_pen(start, world, gating, trace, :open_water, is_searched, is_on_way)
  }

  Search { is_on_way, stranded: Set.of(starts.filter(cell => not trace.reaches(cell))) }
}

// Says of each cell whether it's open, and staked or beside one that is. No way off goes farther.
fn cells_to_search(world: Delta, gating: Gating) -> List<Bool> {
  claim covers_stakes(result, world, gating)

  var is_searched = List.filled(grid.cell_count, false)
  for cell in world.water.stakes {
    if not is_open(world, gating, cell) { continue }
    is_searched[cell] = true
    for next in grid.neighbors(cell) { is_searched[next] = is_open(world, gating, next) }
  }

  is_searched
}

fn is_open(world: Delta, gating: Gating, cell: Int) -> Bool {
  claim result == lets_water_in(cell, world.land, world.gates, gating)

  if world.water.is_open[cell] { return true }
  gating == :all_open
    and world.land.can_flood(cell)
    and sluices.gateways.has(cell)
    and water.is_simulated(cell)
}

// Follows a smell toward its source from each start, until it's past the stakes or joins an earlier
// way. Says of each cell whether it was passed.
fn trace_back(smell: Smell, starts: [Int]) -> List<Bool> {
  claim is_traced(result, smell, none)
  claim every start in starts {
    0 <= start < grid.cell_count and (result[start] or not smell.is_staked[start])
  }

  var is_on_way = List.filled(grid.cell_count, false)
  for start in starts {
    var cell = start
    while smell.is_staked[cell] and not is_on_way[cell] {
      invariant is_traced(is_on_way, smell, cell)
      invariant cell == start or (0 <= start < grid.cell_count and is_on_way[start])

      is_on_way[cell] = true
      cell = smell.came_from[cell]
    }
  }

  is_on_way
}
