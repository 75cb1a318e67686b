// Which staked ground has to go on waiting, for the eels that are on it.
import ./eel { Eel }
import ./grid { width }
import ./land { Land }
import ./smell { Smell, Source }
import ./water { Water }

// Says of each cell whether an eel is on it, or needs it as a way off. That's the way to the sea,
// or for an eel that can't smell that, to the nearest open water.
pub fn needed(land: Land, water: Water, eels: [Eel]) -> List<Bool> {
  proved require water.smell.fits(land, water.is_open, :sea)
  claim is_traced(result, water.smell, water.is_staked, none)
  claim every one in eels {
    if one.is_in_delta() and water.is_staked[grid.cell_at(one.at)] { result[grid.cell_at(one.at)] }
  }

  // No eel that has a way off is penned in, if all the other staked ground is taken from it.
  claim every way: List<Int> {
    if is_way_off(way, land, water) and has_eel(eels, way[0]) {
      not is_penned(way[0], water.is_open, water.is_staked, result)
    }
  }

  var starts = footholds(water, eels)
  scentless = starts.filter(cell => not water.smell.reaches(cell))
  if not scentless.is_empty() {
    is_on_way = nearest_ways(land, water, scentless)
    starts.extend(water.stakes.filter(cell => is_on_way[cell]))
  }

  // If one of those ways crosses the smell, it goes on to the sea.
  is_needed = ways_off(water.smell, water.is_staked, starts)
  prove every cell in 0..grid.cell_count {
    if is_needed[cell] and water.smell.reaches(cell) {
      not is_penned(cell, water.is_open, water.is_staked, is_needed)
    }
  } by {
    traced_way_is_no_pen(cell, water.smell, :sea, land, water.is_open, water, is_needed)
  }

  is_needed
}

// The ways from some cells to whatever open water is nearest to each.
fn nearest_ways(land: Land, water: Water, starts: [Int]) -> List<Bool> {
  claim result.size == grid.cell_count
  claim every cell in 0..grid.cell_count { not result[cell] or water.is_staked[cell] }
  claim every way: List<Int> {
    if is_way_off(way, land, water) and starts.has(way[0]) {
      not is_penned(way[0], water.is_open, water.is_staked, result)
    }
  }

  is_near = open_by_stakes(water)
  nearest = Smell(land, is_near, water.is_staked, source: :open_water)
  is_on_way = ways_off(nearest, water.is_staked, starts)
  prove every way: List<Int> {
    if is_way_off(way, land, water) and starts.has(way[0]) {
      not is_penned(way[0], water.is_open, water.is_staked, is_on_way)
    }
  } by {
    way_off_is_found(way, nearest, land, is_near, water)
    traced_way_is_no_pen(way[0], nearest, :open_water, land, is_near, water, is_on_way)
  }

  is_on_way
}

// How many eels are inside the stakes, and can't smell the sea.
pub fn cut_off(water: Water, eels: [Eel]) -> Int {
  eels.count(one => {
    cell = grid.cell_at(one.at)
    one.is_in_delta() and water.is_staked[cell] and not water.smell.reaches(cell)
  })
}

// The staked cells that eels are in. No smell gets under shut gates, so the way off for an eel
// that's caught there starts beside it.
fn footholds(water: Water, eels: [Eel]) -> List<Int> {
  claim every one in eels {
    if one.is_in_delta() and water.is_staked[grid.cell_at(one.at)] {
      result.has(grid.cell_at(one.at))
    }
  }

  var cells = List<Int>()
  for one in eels {
    cell = grid.cell_at(one.at)
    if not one.is_in_delta() or not water.is_staked[cell] { continue }
    cells.push(cell)
    if not water.is_open[cell] {
      cells.extend([cell - 1, cell + 1, cell - width, cell + width])
    }
  }

  cells
}

// Says of each cell whether it's open, and staked or beside one that is. No way off goes farther.
fn open_by_stakes(water: Water) -> List<Bool> {
  claim is_open_by(result, water.stakes, water)

  var is_near = List.filled(grid.cell_count, false)
  for cell in water.stakes {
    if not water.is_open[cell] { continue }
    for next in [cell, cell - 1, cell + 1, cell - width, cell + width] {
      is_near[next] = water.is_open[next]
    }
  }

  is_near
}

// Traces a smell back from each start, until it's past the stakes or joins an earlier way.
fn ways_off(smell: Smell, is_staked: [Bool], starts: [Int]) -> List<Bool> {
  proved require is_staked.size == grid.cell_count
  claim is_traced(result, smell, is_staked, none)
  claim every start in starts {
    0 <= start < grid.cell_count and (result[start] or not is_staked[start])
  }

  var is_on_way = List.filled(grid.cell_count, false)
  for start in starts {
    var cell = start
    while is_staked[cell] and not is_on_way[cell] {
      invariant is_traced(is_on_way, smell, is_staked, cell)
      invariant cell == start or (0 <= start < grid.cell_count and is_on_way[start])

      is_on_way[cell] = true
      cell = smell.came_from[cell]
    }
  }

  is_on_way
}

// ## Proofs

pub spec fn has_eel(eels: [Eel], cell: Int) -> Bool {
  any one in eels { one.is_in_delta() and grid.cell_at(one.at) == cell }
}

// A run of open cells, side by side, that's staked until its last. After its first, it never gets
// too high for the lowest tides to cover.
pub spec fn is_way_off(way: [Int], land: Land, water: Water) -> Bool {
  way.size >= 2
    and every k, cell in way {
      0 <= cell < grid.cell_count
        and water.is_open[cell]
        and water.is_staked[cell] == (k < way.size - 1)
    }
    and every k in 1..way.size {
      grid.share_a_side(way[k - 1], way[k]) and land.bed[way[k]] < 0.25
    }
}

// Whether a cell would have no way past the stakes, if only those in `is_kept` were left open.
pub spec fn is_penned(start: Int, is_open: [Bool], is_staked: [Bool], is_kept: [Bool]) -> Bool {
  any pen: Set<Int> { pen.has(start) and is_pen(pen, is_open, is_staked, is_kept) }
}

spec fn is_pen(pen: Set<Int>, is_open: [Bool], is_staked: [Bool], is_kept: [Bool]) -> Bool {
  is_open.size == is_staked.size == is_kept.size == grid.cell_count
    and every cell in 0..grid.cell_count {
      every next in 0..grid.cell_count {
        is_left_open = is_open[next] and (is_kept[next] or not is_staked[next])
        if pen.has(cell) and grid.share_a_side(cell, next) and is_left_open {
          pen.has(next) and is_staked[next]
        }
      }
    }
}

spec fn is_open_by(is_near: [Bool], cells: [Int], water: Water) -> Bool {
  is_near.size == grid.cell_count
    and every cell in 0..grid.cell_count { not is_near[cell] or water.is_open[cell] }
    and every cell in cells {
      0 <= cell < grid.cell_count and every next in 0..grid.cell_count {
        if water.is_open[cell]
            and water.is_open[next]
            and (next == cell or grid.share_a_side(cell, next)) {
          is_near[next]
        }
      }
    }
}

// The trace of open water spreads all along a way off, from its end.
proof fn way_off_is_found(way: [Int], nearest: Smell, land: Land, is_near: [Bool], water: Water) {
  require is_way_off(way, land, water), is_open_by(is_near, water.stakes, water)
  require nearest.fits(land, is_near, :open_water), nearest.is_staked == water.is_staked

  claim nearest.reaches(way[0])

  if way.size > 2 { way_off_is_found(way[1..], nearest, land, is_near, water) }
}

// A pen would have to hold the next cell of the way, where the smell is stronger, and so on
// without end.
proof fn traced_way_is_no_pen(
  cell: Int,
  smell: Smell,
  source: Source,
  land: Land,
  is_open: [Bool],
  water: Water,
  is_on_way: [Bool],
) {
  require smell.fits(land, is_open, source), smell.is_staked == water.is_staked
  require every other in 0..grid.cell_count { not is_open[other] or water.is_open[other] }
  require is_traced(is_on_way, smell, water.is_staked, none)
  require 0 <= cell < grid.cell_count, is_on_way[cell], smell.reaches(cell)

  claim not is_penned(cell, water.is_open, water.is_staked, is_on_way)
  decreases smell.faintness_in(cell)

  next = smell.came_from[cell]
  if is_on_way[next] {
    traced_way_is_no_pen(next, smell, source, land, is_open, water, is_on_way)
  }
}

// Whether some ways are all staked, and each follows a smell until it's past the stakes, or at
// least as far as the cell in hand.
pub spec fn is_traced(is_on_way: [Bool], smell: Smell, is_staked: [Bool], in_hand: Int?) -> Bool {
  is_on_way.size == is_staked.size == grid.cell_count and every cell in 0..grid.cell_count {
    next = smell.came_from[cell]
    if is_on_way[cell] {
      is_staked[cell] and (is_on_way[next] or not is_staked[next] or in_hand == next)
    }
  }
}

// A pen would have to hold each cell of a way off in turn, and the last isn't staked.
pub proof fn way_off_is_no_pen(way: [Int], land: Land, water: Water) {
  require is_way_off(way, land, water)

  claim not is_penned(way[0], water.is_open, water.is_staked, water.is_staked)

  if way.size > 2 { way_off_is_no_pen(way[1..], land, water) }
}

// What's said of the cells to be kept is true of the water, once the rest have risen.
pub proof fn kept_way_is_no_pen(start: Int, was: Water, is_kept: [Bool], water: Water) {
  require is_kept.size == grid.cell_count, not is_penned(start, was.is_open, was.is_staked, is_kept)
  require every cell in 0..grid.cell_count {
    water.is_staked[cell] == is_kept[cell]
      and (was.is_staked[cell] or not is_kept[cell])
      and if is_kept[cell] or not was.is_staked[cell] { water.is_open[cell] == was.is_open[cell] }
  }

  claim not is_penned(start, water.is_open, water.is_staked, water.is_staked)
}
