// The map is a grid of square cells, which lists keep in rows from the top. A cell is 1.0 across.
import shading { Vec2, mix, saturate, vec2 }

pub const width = 160
pub const height = 100
pub const cell_count = width * height
pub const size: Vec2 = vec2(F32(width), F32(height))

// A place that's off the map counts as the nearest cell on it.
pub fn cell_at(at: Vec2) -> Int {
  claim 0 <= result < cell_count

  at.y.to_int_clamped(0, height - 1) * width + at.x.to_int_clamped(0, width - 1)
}

pub fn center(cell: Int) -> Vec2 { vec2(F32(cell % width) + 0.5, F32(cell / width) + 0.5) }

// Nothing flows or swims in the outermost cells, so every cell that matters has four neighbors.
pub fn is_inner(cell: Int) -> Bool {
  0 < cell % width < width - 1 and 0 < cell / width < height - 1
}

// The cells whose centers are within `reach` of the line from one place to another.
pub fn cells_near(from: Vec2, to: Vec2, reach: F32) -> List<Int> {
  first = cell_at(from.min(to) - vec2(reach, reach))
  last = cell_at(from.max(to) + vec2(reach, reach))
  var cells = List<Int>()
  for y in first / width..=last / width {
    for x in first % width..=last % width {
      cell = y * width + x
      if distance_to_line(center(cell), from, to) <= reach { cells.push(cell) }
    }
  }

  cells
}

pub fn distance_to_line(at: Vec2, from: Vec2, to: Vec2) -> F32 {
  along = saturate((at - from).dot(to - from) / max((to - from).length_squared(), 0.000001))
  (at - from.mix(to, along)).length()
}

// Blends the values of the four cells that are nearest to a place.
pub fn sample(values: [F32], at: Vec2) -> F32 {
  corner = (at - vec2(0.5, 0.5)).max(Vec2.zero()).min(size - vec2(1.001, 1.001))
  cell = cell_at(corner)
  (across, down) = (corner.x - corner.x.floor(), corner.y - corner.y.floor())
  upper = mix(values[cell], values[cell + 1], across)
  lower = mix(values[cell + width], values[cell + width + 1], across)
  mix(upper, lower, down)
}

// How much the values rise over one cell to the right, and over one cell down.
pub fn slope(values: [F32], at: Vec2) -> Vec2 {
  (right, down) = (vec2(0.5, 0), vec2(0, 0.5))
  vec2(
    sample(values, at + right) - sample(values, at - right),
    sample(values, at + down) - sample(values, at - down),
  )
}
