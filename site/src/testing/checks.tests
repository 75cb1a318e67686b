// What the tests of several modules ask of a delta. The searches here are slow models, which are
// kept apart from the code that they check.
import shading { Vec2, vec2 }
import ../delta { Delta }
import ../eel { Eel }
import ../grid
import ../land

pub fn smells_sea(world: Delta, at: Vec2) -> Bool { world.senses_at(at).sea_smell is not none }

// How many of the eels that are on their way are older than this.
pub fn older_than(world: Delta, minutes: F32) -> Int {
  world.shoal.eels.count(one => one.is_in_delta() and one.age > minutes * 60.0)
}

// The water has stayed within its bounds, and no eel that's on its way is on dry land.
pub fn expect_calm(world: Delta) {
  expect world.water.depth.all(depth => 0.0 <= depth < 5.0)
  expect world.water.salt.all(salt => 0.0 <= salt <= 1.0001)
  for one in world.shoal.eels.filter(Eel.is_in_delta) {
    expect world.land.can_flood(grid.cell_at(one.at))
  }
}

// The models' own idea of which cells share a side with one.
pub fn cells_beside(cell: Int) -> [Int; 4] {
  [cell - 1, cell + 1, cell - grid.width, cell + grid.width]
}

// The cells that no wall parts from the sea, and no ground that's as high as `highest`.
pub fn seaways(world: Delta, highest: F32 = land.marsh_height) -> Set<Int> {
  walls = Set.of(world.gates.walls())
  var frontier: List<Int> = [grid.cell_at(vec2(5, 50))]
  var seen = Set.of(frontier)
  while frontier.pop() is some(cell) {
    for next in grid.cells_near(grid.center(cell), grid.center(cell), 1.0) {
      if seen.has(next) or walls.has(next) or world.land.bed[next] >= highest { continue }

      // The map's rim holds no water, however it's dug.
      if not grid.is_inner(next) { continue }
      seen.add(next)
      frontier.push(next)
    }
  }

  seen
}
