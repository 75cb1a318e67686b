// The water, which runs downhill from cell to cell and carries its salt with it. Only the open sea
// is told how high the tide is, so the flood has to travel up the delta as a wave.
import shading { Vec2, abs, mix, smoothstep, vec2 }
import ./chart
import ./eel { Change, Waterway }
import ./grid { is_fenced, width }
import ./land { Land }
import ./places { Headwater }
import ./smell { Smell }

// These two are chosen for the picture's pace. A wave takes about ten seconds to cross the map.
const gravity: F32 = 105.0
const drag: F32 = 0.28

// At this speed and 30 ticks a second, a cell can't lose more water than it has, even by all four
// of its sides.
const top_speed: F32 = 6.0

const mixing: F32 = 3.0
const film: F32 = 0.01

// In meters for each cell, which is about the slope of a steep bank.
const shelving: F32 = 0.8

// A cell that a spring holds near its own level, and keeps fresh. `grip` is a rate, per second.
data Spring { cell: Int, level: F32, grip: F32 }

const sea_grip: F32 = 12.0

// The flow out through one side of every cell, into the cell that's `stride` farther on. `volume`
// is the water that crossed in the last tick. Plain lists of numbers are what a browser runs
// fastest.
pub type Flows { stride: Int, pub readonly speed: List<F32>, volume: List<F32> }

fn Flows.new(stride: Int) -> Flows {
  still = List.filled(grid.cell_count, F32(0))
  Flows { stride, speed: still, volume: still }
}

// `open_cells` lists the cells for which `is_open` is true, which are those that water moves in.
// `stakes` does the same for `is_staked`. Water passes those freely, and eels only on the way out.
pub type Water {
  pub readonly depth: List<F32>,
  last_depth: List<F32>,
  pub readonly salt: List<F32>,
  last_salt: List<F32>,
  pub readonly east: Flows = Flows(1),
  pub readonly south: Flows = Flows(width),
  pub readonly is_open: List<Bool> = List.filled(grid.cell_count, false),
  pub readonly is_staked: List<Bool> = List.filled(grid.cell_count, false),
  pub readonly smell: Smell = Smell.absent(),
  pub readonly stakes: List<Int> = [],
  open_cells: List<Int> = [],
  sea_cells: List<Int> = sea_cells(),
  springs: List<Spring> = springs(),
}
  claim @depth.size == @last_depth.size == @is_open.size == @is_staked.size == grid.cell_count
  claim @salt.size == @last_salt.size == grid.cell_count
  claim every cell in 0..grid.cell_count {
    not @is_open[cell] or (grid.is_inner(cell) and @open_cells.has(cell))
  }
  claim every cell in @open_cells { 0 <= cell < grid.cell_count }
  claim every cell in @stakes { 0 <= cell < grid.cell_count }
  claim every cell in 0..grid.cell_count { @is_staked[cell] == @stakes.has(cell) }
  claim every cell in 0..grid.cell_count { @is_staked[cell] == @smell.is_staked[cell] }
  claim every later in 0..@open_cells.size {
    every earlier in 0..later { @open_cells[earlier] < @open_cells[later] }
  }

pub fn Water.new(land: Land, walls: [Int] = []) -> Water {
  claim result.is_shaped_by(land, walls) and result.smell.fits(land, result.is_open, :sea)
  claim result.stakes.is_empty()

  salt = List.filled_by(grid.cell_count, cell => usual_salt(grid.center(cell)))
  depth = land.bed.map(height => max(-height, 0.0))
  var water = Water { depth, last_depth: depth, salt, last_salt: salt }
  water.reshape(land, walls)
  water
}

// Salt takes many tides to settle, so it starts near where it will end up.
fn usual_salt(at: Vec2) -> F32 {
  inland = chart.inland(at)
  1.0 - smoothstep(-14.0, 5.0, inland) / (1.0 + ((38.0 - inland) * 0.06).exp())
}

// Farther out than this, the sea is only scenery.
fn is_near_land(cell: Int) -> Bool { chart.inland(grid.center(cell)) > -15.0 }

pub fn is_simulated(cell: Int) -> Bool { grid.is_inner(cell) and is_near_land(cell) }

fn sea_cells() -> List<Int> {
  List
    .filled_by(grid.cell_count, cell => cell)
    .filter(cell => is_near_land(cell) and chart.region(grid.center(cell)) == :open_sea)
}

// The headwaters stand above the mean sea, which is why the ebb outweighs the flood.
fn springs() -> List<Spring> {
  Headwater.all.flat_map(home => {
    (level, grip): (F32, F32) = if home == :river { (0.2, 1.6) } else { (0.13, 1.0) }
    grid.cells_near(chart.pool(home), chart.pool(home), chart.pool_radius)
      .map(cell => Spring { cell, level, grip })
  })
}

// Call this whenever the ground, walls or stakes change. Nothing flows through a cell in `walls`.
pub fn Water.reshape(edit self, land: Land, walls: [Int], stakes: [Int] = []) {
  claim @is_shaped_by(land, walls) and @smell.fits(land, @is_open, :sea) and @stakes == stakes

  @is_open = List.filled_by(grid.cell_count, cell => land.can_flood(cell) and is_simulated(cell))
  for cell in walls { @is_open[cell] = false }
  @stakes = stakes
  @is_staked.fill(false)
  for cell in stakes { @is_staked[cell] = true }
  for cell in @open_cells {
    if @is_open[cell] { continue }
    @east.stop(cell)
    @south.stop(cell)
    @last_salt[cell] = @salt[cell]
  }

  @open_cells.clear()
  for cell, is_open in @is_open {
    if is_open { @open_cells.push(cell) }
  }

  @smell = Smell(land, @is_open, @is_staked)
}

// This does the same as `reshape`, if all that has changed is that some staked cells have become
// marsh, and the smell hadn't spread from those to any others. It's many times quicker.
pub fn Water.reshape_filled(edit self, cells: [Int]) {
  claim @smell.has_left(old @smell, cells)
  claim every cell in 0..grid.cell_count {
    @is_open[cell] == (old @is_open[cell] and not cells.has(cell))
  }

  for done, cell in cells {
    invariant every other in 0..grid.cell_count {
      is_shut = cells[..done].has(other)
      @is_open[other] == (old @is_open[other] and not is_shut)
        and @is_staked[other] == (old @is_staked[other] and not is_shut)
    }

    (@is_open[cell], @is_staked[cell], @last_salt[cell]) = (false, false, @salt[cell])
    @east.stop(cell)
    @south.stop(cell)
  }

  @smell.leave(cells)
  @open_cells.retain(cell => @is_open[cell])
  @stakes.retain(cell => @is_staked[cell])
}

// Call this before some cells of the land rise to their heights in a plan. The water that was in
// their place is gone.
pub fn Water.displace(edit self, cells: [Int], land: Land, plan: Land) {
  claim identical(self, Water { ..old self, depth: @depth })

  for cell in cells {
    rise = plan.bed[cell] - land.bed[cell]
    @depth[cell] = if plan.can_flood(cell) { max(@depth[cell] - rise, 0.0) } else { 0.0 }
  }
}

pub spec fn Water.is_shaped_by(self, land: Land, walls: [Int]) -> Bool {
  every cell in 0..grid.cell_count {
    @is_open[cell] == (land.can_flood(cell) and is_simulated(cell) and not walls.has(cell))
  }
}

// ## What can be felt in it

// Whether an eel from the sea could be at a place.
pub fn Water.can_swim_at(self, at: Vec2) -> Bool {
  cell = grid.cell_at(at)
  @is_wet(cell) and not @is_staked[cell]
}

pub Water is Waterway {
  fn room(self, from: Vec2, to: Vec2) -> F32 {
    claim if result > 0.0 { @leads(grid.cell_at(from), grid.cell_at(to)) }
    claim if result > 0.0 and @is_staked[grid.cell_at(to)] { @is_staked[grid.cell_at(from)] }

    if @has_way(grid.cell_at(from), grid.cell_at(to)) { @room_at(to) } else { 0.0 }
  }
}

// Whether open water leads from a cell to itself, to one beside it, or by way of one to the next.
// From outside the stakes, it doesn't cut their corner.
pub spec fn Water.leads(self, from: Int, to: Int) -> Bool {
  from == to or @opens(from, to) or any by_way_of in 0..grid.cell_count {
    @opens(from, by_way_of) and @opens(by_way_of, to) and not is_fenced(@is_staked, from, by_way_of)
  }
}

spec fn Water.opens(self, from: Int, to: Int) -> Bool {
  0 <= to < grid.cell_count and grid.share_a_side(from, to) and @is_open[to] and @depth[to] > 0.0
}

// Water only runs through the sides of cells. So there's no way between two that touch at a corner,
// unless it's by a wet cell beside them.
fn Water.has_way(self, from: Int, to: Int) -> Bool {
  if from == to { return true }
  (across, down) = (to % width - from % width, to / width - from / width)
  if across.abs() > 1 or down.abs() > 1 or is_fenced(@is_staked, from, to) { return false }
  across == 0 or down == 0 or @can_pass(from, from + across) or @can_pass(from, to - across)
}

fn Water.can_pass(self, from: Int, to: Int) -> Bool {
  @is_wet(to) and not is_fenced(@is_staked, from, to)
}

// The depth that there is to swim in at a place. It's never more than the cell's, and it shelves
// toward any shallower cell nearby, so that a bank has no sharp edge for eels to line up on.
fn Water.room_at(self, at: Vec2) -> F32 {
  cell = grid.cell_at(at)
  if not @is_wet(cell) { return 0.0 }

  var room = @depth[cell]
  offset = at - grid.center(cell)
  for down in -1..=1 {
    for across in -1..=1 {
      near = cell + down * width + across
      if not @is_open[near] or @depth[near] >= room { continue }
      gap = (vec2(F32(across), F32(down)) - offset).map(abs) - vec2(0.5, 0.5)
      room = min(room, @depth[near] + gap.max(Vec2.zero()).length() * shelving)
    }
  }

  room
}

fn Water.is_wet(self, cell: Int) -> Bool { @is_open[cell] and @depth[cell] > eel.dry_depth }

// Each speed belongs to a side of its cell, which is half a cell from the center.
pub fn Water.current_at(self, at: Vec2) -> Vec2 {
  if not @is_open[grid.cell_at(at)] { return Vec2.zero() }
  vec2(grid.sample(@east.speed, at - vec2(0.5, 0)), grid.sample(@south.speed, at - vec2(0, 0.5)))
}

// How much deeper a cell got in the last tick. It's negative where the water is falling.
pub fn Water.deepening_in(self, cell: Int) -> F32 {
  if @is_open[cell] { @depth[cell] - @last_depth[cell] } else { 0.0 }
}

// Which way a cell's salt went in the last tick.
pub fn Water.salt_change_in(self, cell: Int) -> Change {
  if not @is_open[cell] { return :steady }
  (now, before) = (@salt[cell], @last_salt[cell])
  if now > before { :rising } else if now < before { :falling } else { :steady }
}

// The way to the fresher of the wet cells that touch this one.
pub fn Water.toward_fresh(self, cell: Int) -> Vec2 {
  if not @is_open[cell] { return Vec2.zero() }
  vec2(
    @saltier_by(cell, cell - 1) - @saltier_by(cell, cell + 1),
    @saltier_by(cell, cell - width) - @saltier_by(cell, cell + width),
  ).normalize_or_zero()
}

fn Water.saltier_by(self, cell: Int, other: Int) -> F32 {
  if @is_wet(other) { @salt[other] - @salt[cell] } else { 0.0 }
}

// ## Flowing

// `seconds` has to be at most a tick.
pub fn Water.step(edit self, land: Land, sea_level: F32, seconds: F32) {
  claim identical((@is_open, @is_staked, @smell), old (@is_open, @is_staked, @smell))

  // What an eel feels of a cell's changes is just what has happened to that cell in this tick.
  claim every cell in 0..grid.cell_count { @tells_change_since(old self, cell) }

  @flow(land.bed, seconds)
  for cell in @sea_cells {
    @depth[cell] = mix(@depth[cell], max(sea_level - land.bed[cell], 0.0), sea_grip * seconds)
    @salt[cell] = mix(@salt[cell], 1.0, sea_grip * seconds)
  }

  for spring in @springs {
    (cell, share) = (spring.cell, spring.grip * seconds)
    @depth[cell] = mix(@depth[cell], max(spring.level - land.bed[cell], 0.0), share)
    @salt[cell] = mix(@salt[cell], 0.0, share)
  }
}

pub spec fn Water.tells_change_since(self, was: Water, cell: Int) -> Bool {
  require 0 <= cell < grid.cell_count

  deepening = if @is_open[cell] { @depth[cell] - was.depth[cell] } else { 0.0 }
  identical(@deepening_in(cell), deepening)
    and (@salt_change_in(cell) == :rising) == (@is_open[cell] and @salt[cell] > was.salt[cell])
    and (@salt_change_in(cell) == :falling) == (@is_open[cell] and @salt[cell] < was.salt[cell])
}

// Moves water between cells, and neither adds any nor takes any away.
fn Water.flow(edit self, bed: [F32], seconds: F32) {
  spec was = old self

  claim identical((@is_open, @is_staked, @smell), (was.is_open, was.is_staked, was.smell))
  claim identical(@last_salt, was.salt)
  claim every cell in @open_cells { identical(@last_depth[cell], was.depth[cell]) }

  @east.advance(@open_cells, @is_open, bed, @depth, seconds)
  @south.advance(@open_cells, @is_open, bed, @depth, seconds)
  for done, cell in @open_cells {
    invariant every k, other in @open_cells {
      identical(if k < done { @last_depth[other] } else { @depth[other] }, was.depth[other])
    }

    gained = @east.volume[cell - 1]
      - @east.volume[cell]
      + @south.volume[cell - width]
      - @south.volume[cell]
    @last_depth[cell] = @depth[cell]
    @depth[cell] = max(@depth[cell] + gained, 0.0)
    @last_salt[cell] = @mixed_salt(cell, seconds)
  }

  // Each blend needed its neighbors' old salt, so the new salt only takes its place now.
  swap(edit @salt, edit @last_salt)
}

// The slope of the surface speeds the water up, and the bed slows it, most of all in the shallows.
fn Flows.advance(edit self, cells: [Int], is_open: [Bool], bed: [F32], depth: [F32], seconds: F32) {
  for from in cells {
    to = from + @stride
    (here, there) = (bed[from] + depth[from], bed[to] + depth[to])
    pushed = @speed[from] + (here - there) * gravity * seconds
    opening = (if pushed > 0.0 { here } else { there }) - max(bed[from], bed[to])
    if opening < film or not is_open[to] {
      @stop(from)
      continue
    }

    friction = drag * (0.5 + 0.2 * @speed[from].abs()) / opening
    @speed[from] = (pushed / (1.0 + friction * seconds)).clamp(-top_speed, top_speed)
    @volume[from] = @speed[from] * opening * seconds
  }
}

fn Flows.stop(edit self, cell: Int) {
  @speed[cell] = 0.0
  @volume[cell] = 0.0
}

// A cell's new salt is a blend of its own and its neighbors', so it stays from 0.0 to 1.0.
fn Water.mixed_salt(self, cell: Int, seconds: F32) -> F32 {
  @salt[cell]
    + @salt_from(cell, cell - 1, @east.volume[cell - 1], seconds)
    + @salt_from(cell, cell + 1, -@east.volume[cell], seconds)
    + @salt_from(cell, cell - width, @south.volume[cell - width], seconds)
    + @salt_from(cell, cell + width, -@south.volume[cell], seconds)
}

fn Water.salt_from(self, cell: Int, other: Int, inflow: F32, seconds: F32) -> F32 {
  if inflow == 0.0 { return 0.0 }
  share = max(inflow, 0.0) / max(@depth[cell], film) + mixing * seconds
  (@salt[other] - @salt[cell]) * min(share, 0.25)
}

// ## Proofs

// Whether two waters are the same round a place, now and a tick ago.
pub spec fn Water.agrees_near(self, other: Water, at: Vec2) -> Bool {
  grid.agree_near(@depth, other.depth, at)
    and grid.agree_near(@last_depth, other.last_depth, at)
    and grid.agree_near(@salt, other.salt, at)
    and grid.agree_near(@last_salt, other.last_salt, at)
    and grid.agree_near(@east.speed, other.east.speed, at)
    and grid.agree_near(@south.speed, other.south.speed, at)
    and every cell in 0..grid.cell_count {
      not grid.is_nearby(cell, at) or @is_open[cell] == other.is_open[cell]
    }
}

pub proof fn only_nearby_water_is_felt(one: Water, other: Water, at: Vec2) {
  require grid.is_on_map(at), one.agrees_near(other, at)

  spec cell = grid.cell_at(at)

  claim identical(one.current_at(at), other.current_at(at))
  claim identical(one.toward_fresh(cell), other.toward_fresh(cell))
  claim identical(one.deepening_in(cell), other.deepening_in(cell))
  claim one.salt_change_in(cell) == other.salt_change_in(cell)

  grid.sample_is_local(one.east.speed, other.east.speed, at, at - vec2(0.5, 0))
  grid.sample_is_local(one.south.speed, other.south.speed, at, at - vec2(0, 0.5))
}
