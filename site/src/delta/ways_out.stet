// Proofs that the sea can be smelled all along a way out, and never in water that's shut in.
part of delta

// ## Ways out

spec fn Delta.is_seaway(self, cell: Int) -> Bool {
  require 0 <= cell < grid.cell_count

  water.is_simulated(cell) and @land.bed[cell] < 0.0 and not @gates.block(cell)
}

// The sea can be smelled all along a way out, which is listed here from the sea inward.
pub proof fn way_out_is_smelled(delta: Delta, way: [Int]) {
  require every cell in way { 0 <= cell < grid.cell_count and delta.is_seaway(cell) }
  require way.size > 0, smell.is_sea(way[0]), not delta.water.is_staked[way[0]]
  require every k in 1..way.size { grid.share_a_side(way[k - 1], way[k]) }

  // An eel that takes it may leave stakes behind, but never has to get in past them.
  require every k in 1..way.size {
    not delta.water.is_staked[way[k - 1]] or delta.water.is_staked[way[k]]
  }

  claim every cell in way { delta.water.smell.reaches(cell) }

  if way.size > 1 { way_out_is_smelled(delta, way[..way.size - 1]) }
}

// ## Water that's shut in

// Walls are marsh, banks, piers and shut gates. Stakes only stop an eel that's outside them.
type Barriers = walls | walls_and_stakes

spec fn Delta.bars(self, cell: Int, barriers: Barriers) -> Bool {
  require 0 <= cell < grid.cell_count

  @land.bed[cell] >= land.marsh_height
    or @gates.block(cell)
    or (barriers == :walls_and_stakes and @water.is_staked[cell])
}

// Whether some cells have nothing but barriers beside them. They may touch other water at a corner.
spec fn Delta.shuts_in(self, pound: Set<Int>, barriers: Barriers) -> Bool {
  every cell in 0..grid.cell_count {
    every next in 0..grid.cell_count {
      if pound.has(cell) and grid.share_a_side(cell, next) {
        pound.has(next) or @bars(next, barriers)
      }
    }
  }
}

spec fn has_no_sea(pound: Set<Int>) -> Bool {
  every cell in 0..grid.cell_count { not (pound.has(cell) and smell.is_sea(cell)) }
}

// The sea can't be smelled anywhere that walls part from it, nor behind stakes.
pub proof fn shut_in_water_has_no_smell(
  delta: Delta,
  pound: Set<Int>,
  barriers: Barriers,
  cell: Int,
) {
  require delta.shuts_in(pound, barriers), has_no_sea(pound)
  require 0 <= cell < grid.cell_count, pound.has(cell)
  require barriers == :walls or not delta.water.is_staked[cell]

  claim not delta.water.smell.reaches(cell)
  decreases delta.water.smell.faintness_in(cell)

  // If there were any, there would be more next door, and so on without end.
  scent = delta.water.smell
  if scent.reaches(cell) {
    shut_in_water_has_no_smell(delta, pound, barriers, scent.came_from[cell])
  }
}
