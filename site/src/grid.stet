// The map is a grid of square cells, which lists keep in rows from the top. A cell is 1.0 across.
import shading { Vec2, mix, saturate, vec2 }

pub const width = 160
pub const height = 100
pub const cell_count = width * height
pub const size: Vec2 = vec2(F32(width), F32(height))

// A place that's off the map counts as the nearest cell on it.
pub fn cell_at(at: Vec2) -> Int {
  claim 0 <= result < cell_count

  at.y.to_int_clamped(0, height - 1) * width + at.x.to_int_clamped(0, width - 1)
}

pub fn center(cell: Int) -> Vec2 { vec2(F32(cell % width) + 0.5, F32(cell / width) + 0.5) }

// Nothing flows or swims in the outermost cells, so every cell that matters has four neighbors.
pub fn is_inner(cell: Int) -> Bool {
  0 < cell % width < width - 1 and 0 < cell / width < height - 1
}

// The four cells that share a side with an inner one.
pub fn neighbors(cell: Int) -> [Int; 4] { [cell - 1, cell + 1, cell - width, cell + width] }

// Whether a move from one cell to another leads in past stakes, which no eel can do.
pub fn is_fenced(is_staked: [Bool], from: Int, to: Int) -> Bool {
  is_staked[to] and not is_staked[from]
}

pub spec fn share_a_side(cell: Int, other: Int) -> Bool {
  (cell % width - other % width).abs() + (cell / width - other / width).abs() == 1
}

pub spec fn is_on_map(at: Vec2) -> Bool { 0.0 <= at.x <= 160.0 and 0.0 <= at.y <= 100.0 }

// Whether a cell is at most two columns and two rows from the one that a place is in.
pub spec fn is_nearby(cell: Int, at: Vec2) -> Bool {
  (cell % width - cell_at(at) % width).abs() <= 2
    and (cell / width - cell_at(at) / width).abs() <= 2
}

// The cells whose centers are within `reach` of the line from one place to another.
pub fn cells_near(from: Vec2, to: Vec2, reach: F32) -> List<Int> {
  first = cell_at(from.min(to) - vec2(reach, reach))
  last = cell_at(from.max(to) + vec2(reach, reach))
  var cells = List<Int>()
  for y in first / width..=last / width {
    for x in first % width..=last % width {
      cell = y * width + x
      if distance_to_line(center(cell), from, to) <= reach { cells.push(cell) }
    }
  }

  cells
}

pub fn distance_to_line(at: Vec2, from: Vec2, to: Vec2) -> F32 {
  along = saturate((at - from).dot(to - from) / max((to - from).length_squared(), 0.000001))
  (at - from.mix(to, along)).length()
}

// Blends the values of the four cells that are nearest to a place.
pub fn sample(values: [F32], at: Vec2) -> F32 {
  corner = (at - vec2(0.5, 0.5)).max(Vec2.zero()).min(size - vec2(1.001, 1.001))
  cell = cell_at(corner)
  (across, down) = (corner.x - corner.x.floor(), corner.y - corner.y.floor())
  upper = mix(values[cell], values[cell + 1], across)
  lower = mix(values[cell + width], values[cell + width + 1], across)
  mix(upper, lower, down)
}

// How much the values rise over one cell to the right, and over one cell down.
pub fn slope(values: [F32], at: Vec2) -> Vec2 {
  (right, down) = (vec2(0.5, 0), vec2(0, 0.5))
  vec2(
    sample(values, at + right) - sample(values, at - right),
    sample(values, at + down) - sample(values, at - down),
  )
}

// ## Proofs

pub spec fn agree_near(values: [F32], others: [F32], at: Vec2) -> Bool {
  values.size == others.size == cell_count and every cell in 0..cell_count {
    not is_nearby(cell, at) or identical(values[cell], others[cell])
  }
}

// A sample from about half a cell away only reads the cells that are nearby.
pub proof fn sample_is_local(values: [F32], others: [F32], at: Vec2, spot: Vec2) {
  require is_on_map(at), agree_near(values, others, at)
  require at.x - 0.6 <= spot.x <= at.x + 0.6, at.y - 0.6 <= spot.y <= at.y + 0.6

  claim identical(sample(values, spot), sample(others, spot))

  corner = (spot - vec2(0.5, 0.5)).max(Vec2.zero()).min(size - vec2(1.001, 1.001))
  (x, y) = (corner.x.to_int_clamped(0, width - 1), corner.y.to_int_clamped(0, height - 1))
  prove 0.0 <= corner.x < 159.0
  prove at.x - 1.2 <= corner.x <= at.x + 0.2
  prove x <= width - 2
  prove y <= height - 2
  prove -2 <= x - at.x.to_int_clamped(0, width - 1) <= 1
  prove -2 <= y - at.y.to_int_clamped(0, height - 1) <= 1
  cell = cell_at(corner)
  prove is_nearby(cell, at) and is_nearby(cell + 1, at)
  prove is_nearby(cell + width, at) and is_nearby(cell + width + 1, at)
}

pub proof fn slope_is_local(values: [F32], others: [F32], at: Vec2) {
  require is_on_map(at), agree_near(values, others, at)

  claim if slope(values, at) returns mine and slope(others, at) returns theirs {
    identical(mine, theirs)
  }

  sample_is_local(values, others, at, at + vec2(0.5, 0))
  sample_is_local(values, others, at, at - vec2(0.5, 0))
  sample_is_local(values, others, at, at + vec2(0, 0.5))
  sample_is_local(values, others, at, at - vec2(0, 0.5))
}
