// Which staked ground has to go on waiting, for the eels that are on it.
import ./eel { Eel }
import ./grid { width }
import ./land { Land }
import ./smell { Smell }
import ./water { Water }

// Says of each cell whether an eel is on it, or needs it as a way off. That's the way to the sea,
// or for an eel that can't smell that, to the nearest open water.
pub fn needed(land: Land, water: Water, eels: [Eel]) -> List<Bool> {
  var starts = footholds(water, eels)
  scentless = starts.filter(cell => not water.smell.reaches(cell))
  if not scentless.is_empty() {
    nearest = Smell(land, open_by_stakes(water), water.is_staked, source: :open_water)
    is_on_way = ways_off(nearest, water.is_staked, scentless)
    starts.extend(water.stakes.filter(cell => is_on_way[cell]))
  }

  // If one of those ways crosses the smell, it goes on to the sea.
  ways_off(water.smell, water.is_staked, starts)
}

// How many eels are inside the stakes, and can't smell the sea.
pub fn cut_off(water: Water, eels: [Eel]) -> Int {
  eels.count(one => {
    cell = grid.cell_at(one.at)
    one.is_in_delta() and water.is_staked[cell] and not water.smell.reaches(cell)
  })
}

// The staked cells that eels are in. No smell gets under shut gates, so the way off for an eel
// that's caught there starts beside it.
fn footholds(water: Water, eels: [Eel]) -> List<Int> {
  var cells = List<Int>()
  for one in eels {
    cell = grid.cell_at(one.at)
    if not one.is_in_delta() or not water.is_staked[cell] { continue }
    cells.push(cell)
    if not water.is_open[cell] {
      cells.extend([cell - 1, cell + 1, cell - width, cell + width])
    }
  }

  cells
}

// Says of each cell whether it's open, and staked or beside one that is. No way off goes farther.
fn open_by_stakes(water: Water) -> List<Bool> {
  var is_near = List.filled(grid.cell_count, false)
  for cell in water.stakes {
    if not water.is_open[cell] { continue }
    for next in [cell, cell - 1, cell + 1, cell - width, cell + width] {
      is_near[next] = water.is_open[next]
    }
  }

  is_near
}

// Traces a smell back from each start, until it's past the stakes or joins an earlier way.
fn ways_off(smell: Smell, is_staked: [Bool], starts: [Int]) -> List<Bool> {
  var is_on_way = List.filled(grid.cell_count, false)
  for start in starts {
    var cell = start
    while is_staked[cell] and not is_on_way[cell] {
      is_on_way[cell] = true
      cell = smell.came_from[cell]
    }
  }

  is_on_way
}
