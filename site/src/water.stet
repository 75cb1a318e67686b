// The water, which runs downhill from cell to cell and carries its salt with it. Only the open sea
// is told how high the tide is, so the flood has to travel up the delta as a wave.
import shading { Vec2, mix, vec2 }
import ./chart
import ./grid { width }
import ./land { Land }

// These two are chosen for the picture's pace. A wave takes about ten seconds to cross the map.
const gravity: F32 = 105.0
const drag: F32 = 0.28

// At this speed and 30 steps a second, a cell can't lose more water than it has, even by all four
// of its sides.
const top_speed: F32 = 6.0

const mixing: F32 = 3.0
const film: F32 = 0.01

// The headwaters stand this far above the mean sea, which is why the ebb outweighs the flood.
const spring_level: F32 = 0.2

// A cell that the sea or a spring holds near its own level and salt. `grip` is a rate, per second.
data Source { cell: Int, is_sea: Bool, grip: F32 }

// The flow through one side of a cell: its speed, and the water that crossed in the last step.
data Flow { speed: F32 = 0.0, volume: F32 = 0.0 }

// `east` and `south` are the flows out through those sides of each cell. `open_cells` lists the
// cells for which `is_open` is true, which are those that water can get into.
pub type Water {
  pub readonly depth: List<F32>,
  pub readonly salt: List<F32>,
  spare_salt: List<F32>,
  east: List<Flow>,
  south: List<Flow>,
  is_open: List<Bool> = [],
  open_cells: List<Int> = [],
  sources: List<Source>,
}

pub fn Water.new(land: Land) -> Water {
  salt = List.filled_by(grid.cell_count, cell => usual_salt(grid.center(cell)))
  still = List.filled(grid.cell_count, Flow {})
  depth = land.bed.map(height => max(-height, 0.0))
  var water = Water { depth, salt, spare_salt: salt, east: still, south: still, sources: sources() }
  water.reshape(land, [])
  water
}

// Salt takes many tides to settle, so it starts near where it will end up.
fn usual_salt(at: Vec2) -> F32 { 1.0 / (1.0 + ((chart.inland(at) - 22.0) * 0.075).exp()) }

fn sources() -> List<Source> {
  var found = List<Source>()
  for cell in 0..grid.cell_count {
    at = grid.center(cell)
    match chart.region(at) {
      :open_sea => found.push(Source { cell, is_sea: true, grip: 8.0 })
      :headwater(_) => found.push(Source { cell, is_sea: false, grip: 1.6 })
      :delta => {}
    }
  }

  found
}

// Call this whenever the ground or the walls change. Nothing flows through a cell in `walls`.
pub fn Water.reshape(edit self, land: Land, walls: [Int]) {
  @is_open = List.filled_by(grid.cell_count, cell => grid.is_inner(cell) and land.can_flood(cell))
  for cell in walls { @is_open[cell] = false }
  @open_cells.clear()
  for cell, is_open in @is_open {
    if is_open {
      @open_cells.push(cell)
    } else {
      (@east[cell], @south[cell], @spare_salt[cell]) = (Flow {}, Flow {}, @salt[cell])
    }
  }
}

// ## What can be felt in it

pub fn Water.can_swim_at(self, at: Vec2) -> Bool { @is_wet(grid.cell_at(at)) }

fn Water.is_wet(self, cell: Int) -> Bool { @is_open[cell] and @depth[cell] > 0.05 }

pub fn Water.current_in(self, cell: Int) -> Vec2 {
  if not @is_open[cell] { return Vec2.zero() }
  vec2(@east[cell - 1].speed + @east[cell].speed, @south[cell - width].speed + @south[cell].speed)
    * 0.5
}

pub fn Water.currents(self) -> List<Vec2> {
  List.filled_by(grid.cell_count, cell => @current_in(cell))
}

// The way to the fresher of the wet cells that touch this one.
pub fn Water.toward_fresh(self, cell: Int) -> Vec2 {
  if not @is_open[cell] { return Vec2.zero() }
  vec2(
    @saltier_by(cell, cell - 1) - @saltier_by(cell, cell + 1),
    @saltier_by(cell, cell - width) - @saltier_by(cell, cell + width),
  ).normalize_or_zero()
}

fn Water.saltier_by(self, cell: Int, other: Int) -> F32 {
  if @is_wet(other) { @salt[other] - @salt[cell] } else { 0.0 }
}

// ## Flowing

// A step has to be at most a thirtieth of a second.
pub fn Water.step(edit self, land: Land, sea_level: F32, seconds: F32) {
  @flow(land.bed, seconds)
  for source in @sources {
    (level, salt) = if source.is_sea { (sea_level, F32(1)) } else { (spring_level, F32(0)) }
    cell = source.cell
    @depth[cell] = mix(@depth[cell], max(level - land.bed[cell], 0.0), source.grip * seconds)
    @salt[cell] = mix(@salt[cell], salt, source.grip * seconds)
  }
}

// Moves water between cells, and neither adds any nor takes any away.
fn Water.flow(edit self, bed: [F32], seconds: F32) {
  for cell in @open_cells {
    @east[cell] = @flow_between(bed, cell, cell + 1, @east[cell].speed, seconds)
    @south[cell] = @flow_between(bed, cell, cell + width, @south[cell].speed, seconds)
  }

  for cell in @open_cells {
    gained = @east[cell - 1].volume
      - @east[cell].volume
      + @south[cell - width].volume
      - @south[cell].volume
    @depth[cell] = max(@depth[cell] + gained, 0.0)
    @spare_salt[cell] = @mixed_salt(cell, seconds)
  }

  swap(edit @salt, edit @spare_salt)
}

// The slope of the surface speeds the water up, and the bed slows it, most of all in the shallows.
fn Water.flow_between(self, bed: [F32], from: Int, to: Int, speed: F32, seconds: F32) -> Flow {
  if not @is_open[to] { return Flow {} }
  (here, there) = (bed[from] + @depth[from], bed[to] + @depth[to])
  pushed = speed + (here - there) * gravity * seconds
  opening = (if pushed > 0.0 { here } else { there }) - max(bed[from], bed[to])
  if opening < film { return Flow {} }

  friction = drag * (0.5 + 0.2 * speed.abs()) / opening
  slowed = (pushed / (1.0 + friction * seconds)).clamp(-top_speed, top_speed)
  Flow { speed: slowed, volume: slowed * opening * seconds }
}

// A cell's new salt is a blend of its own and its neighbors', so it stays from 0.0 to 1.0.
fn Water.mixed_salt(self, cell: Int, seconds: F32) -> F32 {
  @salt[cell]
    + @salt_from(cell, cell - 1, @east[cell - 1].volume, seconds)
    + @salt_from(cell, cell + 1, -@east[cell].volume, seconds)
    + @salt_from(cell, cell - width, @south[cell - width].volume, seconds)
    + @salt_from(cell, cell + width, -@south[cell].volume, seconds)
}

fn Water.salt_from(self, cell: Int, other: Int, inflow: F32, seconds: F32) -> F32 {
  if inflow == 0.0 { return 0.0 }
  share = max(inflow, 0.0) / max(@depth[cell], film) + mixing * seconds
  (@salt[other] - @salt[cell]) * min(share, 0.25)
}
