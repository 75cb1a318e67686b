// Which staked ground has to go on waiting, for the eels that are on it.
import ./eel { Eel }
import ./grid { width }
import ./land { Land }
import ./smell { Smell }
import ./water { Water }

// Says of each cell whether an eel is on it, or needs it as a way off. That's the way to the sea,
// or for an eel that can't smell that, to the nearest open water.
pub fn needed(land: Land, water: Water, eels: [Eel]) -> List<Bool> {
  claim is_traced(result, water.smell, water.is_staked, none)
  claim every one in eels {
    if one.is_in_delta() and water.is_staked[grid.cell_at(one.at)] { result[grid.cell_at(one.at)] }
  }

  var starts = footholds(water, eels)
  scentless = starts.filter(cell => not water.smell.reaches(cell))
  if not scentless.is_empty() {
    nearest = Smell(land, open_by_stakes(water), water.is_staked, source: :open_water)
    is_on_way = ways_off(nearest, water.is_staked, scentless)
    starts.extend(water.stakes.filter(cell => is_on_way[cell]))
  }

  // If one of those ways crosses the smell, it goes on to the sea.
  ways_off(water.smell, water.is_staked, starts)
}

// How many eels are inside the stakes, and can't smell the sea.
pub fn cut_off(water: Water, eels: [Eel]) -> Int {
  eels.count(one => {
    cell = grid.cell_at(one.at)
    one.is_in_delta() and water.is_staked[cell] and not water.smell.reaches(cell)
  })
}

// The staked cells that eels are in. No smell gets under shut gates, so the way off for an eel
// that's caught there starts beside it.
fn footholds(water: Water, eels: [Eel]) -> List<Int> {
  claim every one in eels {
    if one.is_in_delta() and water.is_staked[grid.cell_at(one.at)] {
      result.has(grid.cell_at(one.at))
    }
  }

  var cells = List<Int>()
  for one in eels {
    cell = grid.cell_at(one.at)
    if not one.is_in_delta() or not water.is_staked[cell] { continue }
    cells.push(cell)
    if not water.is_open[cell] {
      cells.extend([cell - 1, cell + 1, cell - width, cell + width])
    }
  }

  cells
}

// Says of each cell whether it's open, and staked or beside one that is. No way off goes farther.
fn open_by_stakes(water: Water) -> List<Bool> {
  var is_near = List.filled(grid.cell_count, false)
  for cell in water.stakes {
    if not water.is_open[cell] { continue }
    for next in [cell, cell - 1, cell + 1, cell - width, cell + width] {
      is_near[next] = water.is_open[next]
    }
  }

  is_near
}

// Traces a smell back from each start, until it's past the stakes or joins an earlier way.
fn ways_off(smell: Smell, is_staked: [Bool], starts: [Int]) -> List<Bool> {
  proved require is_staked.size == grid.cell_count
  claim is_traced(result, smell, is_staked, none)
  claim every start in starts {
    0 <= start < grid.cell_count and (result[start] or not is_staked[start])
  }

  var is_on_way = List.filled(grid.cell_count, false)
  for done, start in starts {
    invariant is_traced(is_on_way, smell, is_staked, none)
    invariant every earlier in starts[..done] {
      0 <= earlier < grid.cell_count and (is_on_way[earlier] or not is_staked[earlier])
    }

    var cell = start
    while is_staked[cell] and not is_on_way[cell] {
      invariant is_traced(is_on_way, smell, is_staked, cell)
      invariant cell == start or (0 <= start < grid.cell_count and is_on_way[start])
      invariant every earlier in starts[..done] {
        0 <= earlier < grid.cell_count and (is_on_way[earlier] or not is_staked[earlier])
      }

      is_on_way[cell] = true
      cell = smell.came_from[cell]
    }
  }

  is_on_way
}

// ## Proofs

// Whether some ways are all staked, and each follows a smell until it's past the stakes, or at
// least as far as the cell in hand.
pub spec fn is_traced(is_on_way: [Bool], smell: Smell, is_staked: [Bool], in_hand: Int?) -> Bool {
  is_on_way.size == is_staked.size == grid.cell_count and every cell in 0..grid.cell_count {
    next = smell.came_from[cell]
    if is_on_way[cell] {
      is_staked[cell] and (is_on_way[next] or not is_staked[next] or in_hand == next)
    }
  }
}
