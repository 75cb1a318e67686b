// The shape of the ground: sea bed, mudflats, marsh and the channels through them.
import shading { Vec2, mix, noise, smoothstep, vec2 }
import ./chart { Channel }
import ./grid
import ./places { Headwater }
import ./sluices { Sluice }

// No tide reaches ground that's this high.
pub const marsh_height: F32 = 0.85

const channel_depth: F32 = 1.8
const cut_depth: F32 = 1.6
const cut_half_width: F32 = 1.8

// A cut is this wide where its sides meet the marsh, so one stroke along it fills it.
const bank_half_width: F32 = 3.0

// `bed` is the height of each cell, in meters above the mean level of the sea.
pub type Land { pub readonly bed: List<F32> }
  claim @bed.size == grid.cell_count

pub fn Land.new() -> Land {
  var land = Land { bed: List.filled_by(grid.cell_count, cell => plain(grid.center(cell))) }
  for channel in chart.channels { land.carve_channel(channel) }
  for home in Headwater.all { land.carve_pool(chart.pool(home)) }
  land
}

// It's none unless every height is between the deepest sea and the highest marsh. Water that was
// much deeper wouldn't stay calm.
pub fn Land.of(take bed: List<F32>) -> Land? {
  if bed.size != grid.cell_count or not bed.all(height => -3.5 <= height <= 1.5) { return none }
  Land { bed }
}

pub fn Land.height_at(self, at: Vec2) -> F32 { grid.sample(@bed, at) }

pub fn Land.can_flood(self, cell: Int) -> Bool { @bed[cell] < marsh_height }

// Cuts a straight length of channel. Digging never raises the ground.
pub fn Land.dig(edit self, from: Vec2, to: Vec2) {
  for cell in grid.cells_near(from, to, cut_half_width + 3.0) {
    distance = grid.distance_to_line(grid.center(cell), from, to)
    @lower(cell, cross_section(distance, cut_half_width, cut_depth, 0.9))
  }
}

// Raises a straight length of bank, to just `marsh_height`. Filling never lowers the ground.
pub fn Land.fill(edit self, from: Vec2, to: Vec2) {
  claim every cell in 0..grid.cell_count {
    identical(@bed[cell], old @bed[cell])
      or (old @bed[cell] < @bed[cell] and @bed[cell] == marsh_height and not is_spared(cell))
  }

  // A bank has no hole that an eel could be left in, short of the open sea and the pools.
  claim every cell in grid.cells_near(from, to, 3.0) { @is_sound_in(cell) }

  stroke = grid.cells_near(from, to, bank_half_width)
  for done, cell in stroke {
    invariant every earlier in stroke[..done] { @is_sound_in(earlier) }

    if @can_flood(cell) and not is_spared(cell) { @bed[cell] = marsh_height }
  }
}

// Whether a cell is dry land, a pier, the open sea or a headwater's pool.
spec fn Land.is_sound_in(self, cell: Int) -> Bool {
  0 <= cell < grid.cell_count
    and (not @can_flood(cell)
      or sluices.piers.has(cell)
      or spared_water_at(grid.center(cell)) is not none)
}

// Ground that's at just this height has been filled, and not dug since.
pub fn is_bank(height: F32) -> Bool { (height - marsh_height).abs() < 0.000001 }

// Lowers whatever is higher than in a plan, and returns the cells that are lower.
pub fn Land.lower_to(edit self, plan: Land) -> List<Int> {
  claim every cell in result { 0 <= cell < grid.cell_count }
  claim every cell in 0..grid.cell_count {
    is_lower = old @bed[cell] < plan.bed[cell]
    result.has(cell) == is_lower
      and identical(@bed[cell], if is_lower { old @bed[cell] } else { plan.bed[cell] })
  }

  var lower = List<Int>()
  for cell in 0..grid.cell_count {
    if @bed[cell] < plan.bed[cell] { lower.push(cell) } else { @bed[cell] = plan.bed[cell] }
  }

  lower
}

// Takes down any bank that has been raised since the ground was as in `before`.
pub fn Land.reopen(edit self, before: Land) {
  claim every cell in 0..grid.cell_count {
    identical(@bed[cell], old @bed[cell]) or (not (old self).can_flood(cell) and @can_flood(cell))
  }

  for cell in 0..grid.cell_count {
    if not @can_flood(cell) and before.can_flood(cell) { @bed[cell] = before.bed[cell] }
  }
}

pub fn Land.raise_to(edit self, plan: Land, cells: [Int]) {
  claim every cell in 0..grid.cell_count {
    identical(@bed[cell], if cells.has(cell) { plan.bed[cell] } else { old @bed[cell] })
  }

  for cell in cells { @bed[cell] = plan.bed[cell] }
}

// Where a tap of Fill does nothing. A stroke spares the same water, but of a sluice only its piers.
pub type Spared = open_sea | pool(Headwater) | sluice(Sluice)

// The one that a tap is on, if any.
pub fn spared_at(at: Vec2) -> Spared? {
  if sluices.near(at) is some(sluice) { :sluice(sluice) } else { spared_water_at(at) }
}

fn is_spared(cell: Int) -> Bool {
  sluices.piers.has(cell) or spared_water_at(grid.center(cell)) is not none
}

fn spared_water_at(at: Vec2) -> Spared? {
  if chart.region(at) == :open_sea { return :open_sea }
  :pool(try Headwater.all.first_where(home => (at - chart.pool(home)).length() < pool_radius(at)))
}

// The ground before any channel is cut. It shelves up from the sea, through banks of mud, to marsh.
fn plain(at: Vec2) -> F32 {
  lumps = noise(at * 0.09) * 0.6 + noise(at * 0.23 + vec2(7, 3)) * 0.4 - 0.5
  inland = chart.inland(at) + lumps * 13.0 * smoothstep(-12.0, 0.0, chart.inland(at))
  -3.4
    + smoothstep(-15.0, 2.0, inland) * 3.1
    + smoothstep(-2.0, 17.0, inland) * (1.45 + lumps * 0.4)
}

fn Land.carve_channel(edit self, channel: Channel) {
  course = channel.course()
  for k in 1..course.size {
    half_width = mix(channel.upper_width, channel.lower_width, F32(k) / F32(course.size))
    for cell in grid.cells_near(course[k - 1], course[k], half_width + 8.0) {
      at = grid.center(cell)
      distance = grid.distance_to_line(at, course[k - 1], course[k])
      @lower(cell, cross_section(distance, half_width, channel_depth, bank_slope(at)))
    }
  }
}

fn Land.carve_pool(edit self, middle: Vec2) {
  for cell in grid.cells_near(middle, middle, chart.pool_radius + 8.0) {
    at = grid.center(cell)
    @lower(cell, cross_section((at - middle).length(), pool_radius(at), channel_depth, 0.5))
  }
}

// A pool's shore is ragged.
fn pool_radius(at: Vec2) -> F32 { chart.pool_radius + noise(at * 0.2) * 3.0 }

fn Land.lower(edit self, cell: Int, height: F32) { @bed[cell] = min(@bed[cell], height) }

// The height of the ground at some distance from the middle of a channel.
fn cross_section(distance: F32, half_width: F32, depth: F32, bank_slope: F32) -> F32 {
  if distance < half_width {
    return ((distance / half_width).powi(3) - 1.0) * (depth - 0.2) - 0.2
  }

  (distance - half_width) * bank_slope - 0.2
}

// Banks are steep upriver. Toward the coast, many are wide shelves of mud that the tide covers.
fn bank_slope(at: Vec2) -> F32 {
  shelving = smoothstep(0.3, 0.7, noise(at * 0.11 + vec2(3, 9)))
  mix(0.7, 0.2, shelving * smoothstep(85.0, 35.0, chart.inland(at)))
}
