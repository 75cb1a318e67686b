import ./chart
import ./land { Land }

// Every cell that an eel could get to from a place at any tide, even by cutting corners.
fn reachable(from: Vec2, gates: Gates) -> Set<Int> {
  (ground, walls) = (Land(), gates.walls())
  var seen = Set.of([grid.cell_at(from)]), frontier: List<Int> = [grid.cell_at(from)]
  while frontier.pop() is some(cell) {
    for next in grid.cells_near(grid.center(cell), grid.center(cell), 1.5) {
      if seen.has(next) or walls.has(next) or not ground.can_flood(next) { continue }
      if chart.inland(grid.center(next)) < 25.0 { continue }
      seen.add(next)
      frontier.push(next)
    }
  }

  seen
}

test "a shut sluice leaves no way round, and an open one lets eels through" {
  sluice = each(Sluice.all)
  var gates = Gates { all: Sluice.all.map(one => Gate { sluice: one, is_open: false, swing: 0.0 }) }
  along = sluice.half_wall().perpendicular().normalize_or_zero() * 3.0
  (below, above) = (sluice.middle() + along, sluice.middle() - along)

  // The two sides of the cross cut also meet at sea, so that's left out of the search.
  expect not reachable(below, gates).has(grid.cell_at(above))
  gates.toggle(sluice)
  expect reachable(below, gates).has(grid.cell_at(above))
}
