// Which staked ground has to go on waiting, for the eels that are on it.
import ./eel { Eel }
import ./grid
import ./land { Land }
import ./sluices
import ./smell { Smell, Source }
import ./water { Water }

// Says of each cell whether an eel is on it, or needs it as a way off. That's the way to the sea,
// or for an eel that can't smell that, to the nearest open water, even if it's through shut gates.
pub fn needed(land: Land, water: Water, eels: [Eel]) -> List<Bool> {
  proved require water.smell.fits(land, water.is_open, :sea)
  claim is_traced(result, water.smell, water.is_staked, none)
  claim every one in eels {
    if one.is_in_delta() and water.is_staked[grid.cell_at(one.at)] { result[grid.cell_at(one.at)] }
  }

  // No eel that has a way off is penned in, if all the other staked ground is taken from it. Nor is
  // one that would have a way with the sluices open.
  claim keeps_ways_off(result, land, water.is_open, water, eels)
  claim keeps_ways_off(result, land, with_gates_open(land, water), water, eels)

  eel_cells = occupied(water, eels)
  var starts = eel_cells + beside_gates(water, eel_cells)
  scentless = starts.filter(cell => not water.smell.reaches(cell))
  nearest = nearest_ways(land, water.is_open, water, scentless)
  shut_in = nearest.stranded.filter(cell => eel_cells.has(cell))
  all_open = with_gates_open(land, water)
  gated = nearest_ways(land, all_open, water, shut_in)
  starts.extend(water.stakes.filter(cell => nearest.is_on_way[cell] or gated.is_on_way[cell]))

  // If one of those ways crosses the smell, it goes on to the sea.
  is_needed = ways_off(water.smell, water.is_staked, starts)
  prove every cell in 0..grid.cell_count {
    if nearest.is_on_way[cell] or gated.is_on_way[cell] { is_needed[cell] }
  }

  prove every cell in eel_cells {
    if not shut_in.has(cell) {
      not is_penned(cell, water.is_open, water.is_staked, is_needed)
    }
  } by {
    if water.smell.reaches(cell) {
      traced_way_is_no_pen(cell, water.smell, :sea, land, water.is_open, water.is_open, is_needed)
    } else {
      more_room_is_no_pen(cell, water.is_open, nearest.is_on_way, water.is_open, is_needed, water)
    }
  }

  prove every way: List<Int> {
    if is_way_off(way, land, all_open, water) and eel_cells.has(way[0]) {
      not is_penned(way[0], all_open, water.is_staked, is_needed)
    }
  } by {
    if shut_in.has(way[0]) {
      more_room_is_no_pen(way[0], all_open, gated.is_on_way, all_open, is_needed, water)
    } else {
      more_room_is_no_pen(way[0], water.is_open, is_needed, all_open, is_needed, water)
    }
  }

  is_needed
}

// `stranded` lists the starts that have no way.
data Ways { is_on_way: List<Bool> = List.filled(grid.cell_count, false), stranded: List<Int> = [] }

// The ways from some cells to whatever open water is nearest to each.
fn nearest_ways(land: Land, is_open: [Bool], water: Water, starts: [Int]) -> Ways {
  proved require is_open.size == grid.cell_count
  proved require every cell in 0..grid.cell_count { not is_open[cell] or grid.is_inner(cell) }
  claim result.is_on_way.size == grid.cell_count
  claim every cell in 0..grid.cell_count { not result.is_on_way[cell] or water.is_staked[cell] }
  claim every way: List<Int> {
    if is_way_off(way, land, is_open, water) { not result.stranded.has(way[0]) }
  }

  claim every start in starts {
    if water.is_staked[start] and not result.stranded.has(start) {
      not is_penned(start, is_open, water.is_staked, result.is_on_way)
    }
  }

  if starts.is_empty() { return Ways {} }
  is_near = open_by_stakes(is_open, water)
  nearest = Smell(land, is_near, water.is_staked, source: :open_water)
  is_on_way = ways_off(nearest, water.is_staked, starts)
  prove every way: List<Int> {
    if is_way_off(way, land, is_open, water) { nearest.reaches(way[0]) }
  } by {
    way_off_is_found(way, nearest, land, is_near, is_open, water)
  }

  prove every start in starts {
    if water.is_staked[start] and nearest.reaches(start) {
      not is_penned(start, is_open, water.is_staked, is_on_way)
    }
  } by {
    traced_way_is_no_pen(start, nearest, :open_water, land, is_near, is_open, is_on_way)
  }

  Ways { is_on_way, stranded: starts.filter(cell => not nearest.reaches(cell)) }
}

// How badly the eels inside the stakes are cut off. Each counts once if it can't smell the sea,
// again if it has no way to other water, and once more if opening the sluices wouldn't give it one.
pub fn cut_off(land: Land, water: Water, eels: [Eel]) -> Int {
  scentless = occupied(water, eels).filter(cell => not water.smell.reaches(cell))
  shut_in = nearest_ways(land, water.is_open, water, scentless).stranded
  walled_in = nearest_ways(land, with_gates_open(land, water), water, shut_in).stranded
  scentless.size + shut_in.size + walled_in.size
}

// The cell of each eel that's inside the stakes.
fn occupied(water: Water, eels: [Eel]) -> List<Int> {
  claim every cell in result { 0 <= cell < grid.cell_count and water.is_staked[cell] }
  claim every one in eels {
    if one.is_in_delta() and water.is_staked[grid.cell_at(one.at)] {
      result.has(grid.cell_at(one.at))
    }
  }

  var cells = List<Int>()
  for one in eels {
    cell = grid.cell_at(one.at)
    if one.is_in_delta() and water.is_staked[cell] { cells.push(cell) }
  }

  cells
}

// No smell gets under shut gates, so an eel that's caught there also keeps the ways that start
// beside it, in case it slips out.
fn beside_gates(water: Water, cells: [Int]) -> List<Int> {
  cells.filter(cell => not water.is_open[cell]).flat_map(cell => grid.neighbors(cell))
}

// Says of each cell whether it would be open to the water, if every sluice were.
pub fn with_gates_open(land: Land, water: Water) -> List<Bool> {
  claim result.size == grid.cell_count
  claim every cell in 0..grid.cell_count {
    is_gateway = sluices.gateways.has(cell) and grid.is_inner(cell)
    result[cell] == (water.is_open[cell] or (is_gateway and land.can_flood(cell)))
  }

  var is_open = copy water.is_open
  for cell in sluices.gateways {
    if grid.is_inner(cell) and land.can_flood(cell) { is_open[cell] = true }
  }

  is_open
}

// Says of each cell whether it's open, and staked or beside one that is. No way off goes farther.
fn open_by_stakes(is_open: [Bool], water: Water) -> List<Bool> {
  proved require is_open.size == grid.cell_count
  claim is_open_by(result, water.stakes, is_open)

  var is_near = List.filled(grid.cell_count, false)
  for cell in water.stakes {
    if not is_open[cell] { continue }
    is_near[cell] = true
    for next in grid.neighbors(cell) { is_near[next] = is_open[next] }
  }

  is_near
}

// Traces a smell back from each start, until it's past the stakes or joins an earlier way.
fn ways_off(smell: Smell, is_staked: [Bool], starts: [Int]) -> List<Bool> {
  proved require is_staked.size == grid.cell_count
  claim is_traced(result, smell, is_staked, none)
  claim every start in starts {
    0 <= start < grid.cell_count and (result[start] or not is_staked[start])
  }

  var is_on_way = List.filled(grid.cell_count, false)
  for start in starts {
    var cell = start
    while is_staked[cell] and not is_on_way[cell] {
      invariant is_traced(is_on_way, smell, is_staked, cell)
      invariant cell == start or (0 <= start < grid.cell_count and is_on_way[start])

      is_on_way[cell] = true
      cell = smell.came_from[cell]
    }
  }

  is_on_way
}

// ## Proofs

pub spec fn has_eel(eels: [Eel], cell: Int) -> Bool {
  any one in eels { one.is_in_delta() and grid.cell_at(one.at) == cell }
}

// A run of open cells, side by side, that's staked until its last. After its first, it never gets
// too high for the lowest tides to cover.
pub spec fn is_way_off(way: [Int], land: Land, is_open: [Bool], water: Water) -> Bool {
  way.size >= 2
    and is_open.size == grid.cell_count
    and every k, cell in way {
      0 <= cell < grid.cell_count and is_open[cell] and water.is_staked[cell] == (k < way.size - 1)
    }
    and every k in 1..way.size {
      grid.share_a_side(way[k - 1], way[k]) and land.bed[way[k]] < 0.25
    }
}

// Whether each eel that has a way off would still have one, if only some staked cells were kept.
pub spec fn keeps_ways_off(
  is_kept: [Bool],
  land: Land,
  is_open: [Bool],
  water: Water,
  eels: [Eel],
) -> Bool {
  every way: List<Int> {
    if is_way_off(way, land, is_open, water) and has_eel(eels, way[0]) {
      not is_penned(way[0], is_open, water.is_staked, is_kept)
    }
  }
}

// Whether a cell would have no way past the stakes, if only those in `is_kept` were left open.
pub spec fn is_penned(start: Int, is_open: [Bool], is_staked: [Bool], is_kept: [Bool]) -> Bool {
  any pen: Set<Int> { pen.has(start) and is_pen(pen, is_open, is_staked, is_kept) }
}

spec fn is_pen(pen: Set<Int>, is_open: [Bool], is_staked: [Bool], is_kept: [Bool]) -> Bool {
  is_open.size == is_staked.size == is_kept.size == grid.cell_count
    and every cell in 0..grid.cell_count {
      every next in 0..grid.cell_count {
        is_left_open = is_open[next] and (is_kept[next] or not is_staked[next])
        if pen.has(cell) and grid.share_a_side(cell, next) and is_left_open {
          pen.has(next) and is_staked[next]
        }
      }
    }
}

spec fn is_open_by(is_near: [Bool], cells: [Int], is_open: [Bool]) -> Bool {
  is_near.size == is_open.size == grid.cell_count
    and every cell in 0..grid.cell_count { not is_near[cell] or is_open[cell] }
    and every cell in cells {
      0 <= cell < grid.cell_count and every next in 0..grid.cell_count {
        if is_open[cell] and is_open[next] and (next == cell or grid.share_a_side(cell, next)) {
          is_near[next]
        }
      }
    }
}

// The trace of open water spreads all along a way off, from its end.
proof fn way_off_is_found(
  way: [Int],
  nearest: Smell,
  land: Land,
  is_near: [Bool],
  is_open: [Bool],
  water: Water,
) {
  require is_way_off(way, land, is_open, water), is_open_by(is_near, water.stakes, is_open)
  require nearest.fits(land, is_near, :open_water), nearest.is_staked == water.is_staked

  claim nearest.reaches(way[0])

  if way.size > 2 {
    way_off_is_found(way[1..], nearest, land, is_near, is_open, water)
  }
}

// A pen would have to hold the next cell of the way, where the smell is stronger, and so on
// without end.
proof fn traced_way_is_no_pen(
  cell: Int,
  smell: Smell,
  source: Source,
  land: Land,
  is_near: [Bool],
  is_open: [Bool],
  is_on_way: [Bool],
) {
  require smell.fits(land, is_near, source), is_open.size == grid.cell_count
  require every other in 0..grid.cell_count { not is_near[other] or is_open[other] }
  require is_traced(is_on_way, smell, smell.is_staked, none)
  require 0 <= cell < grid.cell_count, is_on_way[cell], smell.reaches(cell)

  claim not is_penned(cell, is_open, smell.is_staked, is_on_way)
  decreases smell.faintness_in(cell)

  next = smell.came_from[cell]
  if is_on_way[next] {
    traced_way_is_no_pen(next, smell, source, land, is_near, is_open, is_on_way)
  }
}

// Whether some ways are all staked, and each follows a smell until it's past the stakes, or at
// least as far as the cell in hand.
pub spec fn is_traced(is_on_way: [Bool], smell: Smell, is_staked: [Bool], in_hand: Int?) -> Bool {
  is_on_way.size == is_staked.size == grid.cell_count and every cell in 0..grid.cell_count {
    next = smell.came_from[cell]
    if is_on_way[cell] {
      is_staked[cell] and (is_on_way[next] or not is_staked[next] or in_hand == next)
    }
  }
}

// A pen would have to hold each cell of a way off in turn, and the last isn't staked.
pub proof fn way_off_is_no_pen(way: [Int], land: Land, is_open: [Bool], water: Water) {
  require is_way_off(way, land, is_open, water)

  claim not is_penned(way[0], is_open, water.is_staked, water.is_staked)

  if way.size > 2 { way_off_is_no_pen(way[1..], land, is_open, water) }
}

// Opening more cells, or keeping more, pens no eel that wasn't penned.
proof fn more_room_is_no_pen(
  start: Int,
  was_open: [Bool],
  was_kept: [Bool],
  is_open: [Bool],
  is_kept: [Bool],
  water: Water,
) {
  require was_open.size == was_kept.size == grid.cell_count
  require not is_penned(start, was_open, water.is_staked, was_kept)
  require is_open.size == is_kept.size == grid.cell_count
  require every cell in 0..grid.cell_count {
    (is_open[cell] or not was_open[cell]) and (is_kept[cell] or not was_kept[cell])
  }

  claim not is_penned(start, is_open, water.is_staked, is_kept)
}

// What's said of the cells to be kept is true of the water, once the rest have risen.
pub proof fn kept_way_is_no_pen(
  start: Int,
  was_open: [Bool],
  was: Water,
  is_kept: [Bool],
  is_open: [Bool],
  water: Water,
) {
  require is_kept.size == was_open.size == is_open.size == grid.cell_count
  require not is_penned(start, was_open, was.is_staked, is_kept)
  require every cell in 0..grid.cell_count {
    water.is_staked[cell] == is_kept[cell]
      and (was.is_staked[cell] or not is_kept[cell])
      and if is_kept[cell] or not was.is_staked[cell] { is_open[cell] == was_open[cell] }
  }

  claim not is_penned(start, is_open, water.is_staked, water.is_staked)
}
