// The smell of the open sea, which spreads from cell to cell and gets fainter as it goes. It only
// depends on the ground, walls and stakes, so it has nothing to tell of the tide.
import shading { Vec2, vec2 }
import ./chart
import ./eel { Whiff }
import ./grid { is_fenced, width }
import ./land { Land }
import ./places { Region }

// The lowest tides leave too little water to swim over ground that's this high.
const highest_lip: F32 = 0.25

// Eels only ever smell the sea. But a trace that spreads in the same way from all of the water
// that's outside the stakes shows the shortest way off waiting ground.
pub type Source = sea | open_water

// `faintness` is 0 at sea, and none in a cell that the smell doesn't reach. `came_from` is the cell
// that it spread from, or else the cell itself.
pub type Smell {
  faintness: List<Int?> = List.filled(grid.cell_count, none),
  pub readonly came_from: List<Int> = List.filled_by(grid.cell_count, cell => cell),
  pub readonly is_staked: List<Bool> = List.filled(grid.cell_count, false),
}
  claim @faintness.size == @came_from.size == @is_staked.size == grid.cell_count
  claim every from in @came_from { 0 <= from < grid.cell_count }

// Where the smell has got to, and has yet to spread from.
data Waft { faintness: Int, cell: Int }

fn is_stronger(one: Waft, other: Waft) -> Bool { one.faintness < other.faintness }

pub fn Smell.absent() -> Smell { Smell {} }

// Spreads the smell through the cells that are open to water, from wherever it's strongest first.
pub fn Smell.new(land: Land, is_open: [Bool], is_staked: [Bool], source: Source = :sea) -> Smell {
  proved require is_open.size == is_staked.size == grid.cell_count
  proved require every cell in 0..grid.cell_count { not is_open[cell] or grid.is_inner(cell) }
  claim result.fits(land, is_open, source) and result.is_staked == is_staked

  var smell = Smell { is_staked }, wafts = Heap<Waft>()
  for cell in 0..grid.cell_count {
    invariant smell.is_spreading(land, is_open, source, wafts.items(), none)

    if not is_open[cell] or is_staked[cell] or not source.is_in(land, cell) { continue }
    faintness = if source == :sea { 0 } else { fading_over(land.bed[cell]) }
    smell.enter(Waft { faintness, cell }, cell, edit wafts)
  }

  while wafts.pop(is_stronger) is some(Waft { faintness, cell }) {
    invariant smell.is_spreading(land, is_open, source, wafts.items(), none)
    invariant smell.fills(land, is_open, source, grid.cell_count) and smell.is_staked == is_staked

    sides = grid.neighbors(cell)
    for done, next in sides {
      invariant smell.is_spreading(land, is_open, source, wafts.items(), cell)
      invariant smell.faintness[cell] == faintness
      invariant every k in 0..done {
        if is_open[sides[k]]
            and land.bed[cell] < 0.25
            and not is_fenced(smell.is_staked, sides[k], cell) {
          smell.reaches(sides[k])
        }
      }

      if smell.reaches(next) or not is_open[next] or is_over_lip(land, cell, next) { continue }

      // No eel gets in past stakes, so the smell mustn't lure one there.
      if is_fenced(smell.is_staked, next, cell) { continue }
      fainter = faintness + fading_in(land, next)
      smell.enter(Waft { faintness: fainter, cell: next }, cell, edit wafts)
    }
  }

  smell
}

fn Smell.enter(edit self, waft: Waft, from: Int, edit wafts: Heap<Waft>) {
  proved require 0 <= from < grid.cell_count

  @faintness[waft.cell] = waft.faintness
  @came_from[waft.cell] = from
  wafts.push(waft, is_stronger)
}

// Takes the smell out of staked cells that have been filled.
pub fn Smell.leave(edit self, cells: [Int]) {
  claim @has_left(old self, cells)

  for cell in cells { (@faintness[cell], @is_staked[cell]) = (none, false) }
}

fn Source.is_in(self, land: Land, cell: Int) -> Bool {
  if self == :sea { is_sea(cell) } else { land.bed[cell] < highest_lip }
}

// The smell spreads again at each move of a stroke, so these are worked out ahead.
const regions: List<Region> =
  List.filled_by(grid.cell_count, cell => chart.region(grid.center(cell)))

pub fn is_sea(cell: Int) -> Bool { regions[cell] is :open_sea }

// The smell climbs any bank, but it mustn't lure an eel over one that could strand it.
fn is_over_lip(land: Land, from: Int, to: Int) -> Bool {
  land.bed[from] >= highest_lip and land.bed[to] < land.bed[from]
}

// Deep water carries the smell best, so it leads down the middle of a channel, and round a
// headwater's pool if it can. One cell above the mean sea takes more from it than all of those
// below could, so no short cut over the flats ever smells better than a way out.
fn fading_in(land: Land, cell: Int) -> Int {
  claim result > 0

  bed = land.bed[cell]
  if bed < 0.0 and regions[cell] is :headwater(_) { return 2000 }
  fading_over(bed)
}

fn fading_over(bed: F32) -> Int {
  claim result > 0

  if bed >= 0.0 {
    return 100_000_000 * (bed * bed * 1000.0 + 1.0).to_int_clamped(1, 1000)
  }

  (16.0 / (0.02 - bed)).to_int_clamped(1, 800)
}

pub fn Smell.reaches(self, cell: Int) -> Bool { @faintness[cell] is not none }

pub fn Smell.whiff_in(self, cell: Int) -> Whiff? {
  faintness = try @faintness[cell]
  Whiff { faintness, seaward: vec2(@pull(cell, 1), @pull(cell, width)).normalize_or_zero() }
}

// Along a row or a column, only the stronger side pulls, so two ways out can't cancel each other.
fn Smell.pull(self, cell: Int, stride: Int) -> F32 {
  (back, on) = (@gain(cell, cell - stride), @gain(cell, cell + stride))
  F32(if on > back { on } else { -back })
}

fn Smell.gain(self, from: Int, to: Int) -> Int {
  (some(here), some(there)) = (@faintness[from], @faintness[to]) else return 0
  if is_fenced(@is_staked, from, to) { 0 } else { max(here - there, 0) }
}

// ## Proofs

// Whether the smell fills the open water that leads to the sea, and no other.
pub spec fn Smell.fits(self, land: Land, is_open: [Bool], source: Source) -> Bool {
  @is_spreading(land, is_open, source, [], none) and @fills(land, is_open, source, grid.cell_count)
}

// Whether it's all over its source, in the cells before `end`.
spec fn Smell.fills(self, land: Land, is_open: [Bool], source: Source, end: Int) -> Bool {
  is_open.size == grid.cell_count and every cell in 0..grid.cell_count {
    if cell < end and is_open[cell] and not @is_staked[cell] and source.is_in(land, cell) {
      @reaches(cell)
    }
  }
}

// The smell has spread from every cell that it's in, except for the `wafts` and the one in hand.
spec fn Smell.is_spreading(
  self,
  land: Land,
  is_open: [Bool],
  source: Source,
  wafts: [Waft],
  in_hand: Int?,
) -> Bool {
  is_open.size == grid.cell_count
    and every waft in wafts {
      0 <= waft.cell < grid.cell_count and @faintness[waft.cell] == waft.faintness
    }
    and every cell in 0..grid.cell_count {
      if @reaches(cell) { is_open[cell] and @has_source(cell, land, source) }
    }
    and every cell in 0..grid.cell_count {
      if @faintness[cell] is some(faintness) and in_hand != cell {
        wafts.has(Waft { faintness, cell }) or @has_spread_from(cell, land, is_open)
      }
    }
}

// Short of the sea there's always a stronger smell next door, so there's no false peak to hold an
// eel.
spec fn Smell.has_source(self, cell: Int, land: Land, source: Source) -> Bool {
  require 0 <= cell < grid.cell_count

  @faintness_in(cell) >= 0
    and ((source.is_in(land, cell) and not @is_staked[cell]) or @feeds(@came_from[cell], cell))
}

spec fn Smell.feeds(self, from: Int, to: Int) -> Bool {
  require 0 <= from < grid.cell_count, 0 <= to < grid.cell_count

  grid.share_a_side(to, from)
    and @reaches(from)
    and @faintness_in(from) < @faintness_in(to)
    and not is_fenced(@is_staked, to, from)
}

pub spec fn Smell.faintness_in(self, cell: Int) -> Int {
  require 0 <= cell < grid.cell_count

  @faintness[cell] else 0
}

spec fn Smell.has_spread_from(self, cell: Int, land: Land, is_open: [Bool]) -> Bool {
  require 0 <= cell < grid.cell_count, is_open.size == grid.cell_count

  every next in 0..grid.cell_count {
    if grid.share_a_side(cell, next)
        and is_open[next]
        and land.bed[cell] < 0.25
        and not is_fenced(@is_staked, next, cell) {
      @reaches(next)
    }
  }
}

pub spec fn Smell.has_left(self, was: Smell, cells: [Int]) -> Bool {
  @came_from == was.came_from and every cell in 0..grid.cell_count {
    if cells.has(cell) {
      @faintness[cell] is none and not @is_staked[cell]
    } else {
      @faintness[cell] == was.faintness[cell] and @is_staked[cell] == was.is_staked[cell]
    }
  }
}

// Filling staked cells leaves the rest of the smell right, unless it had spread on from them.
pub proof fn still_fits(
  smell: Smell,
  was: Smell,
  cells: [Int],
  land: Land,
  old_land: Land,
  is_open: [Bool],
  was_open: [Bool],
) {
  require was.fits(old_land, was_open, :sea),
    smell.has_left(was, cells),
    is_open.size == grid.cell_count
  require every cell in 0..grid.cell_count {
    if cells.has(cell) {
      was.is_staked[cell] and not is_open[cell]
    } else {
      is_open[cell] == was_open[cell]
        and identical(land.bed[cell], old_land.bed[cell])
        and not (was.is_staked[cell] and cells.has(was.came_from[cell]))
    }
  }

  claim smell.fits(land, is_open, :sea)
}

pub spec fn Smell.agrees_near(self, other: Smell, at: Vec2) -> Bool {
  every cell in 0..grid.cell_count {
    not grid.is_nearby(cell, at)
      or (@faintness[cell] == other.faintness[cell] and @is_staked[cell] == other.is_staked[cell])
  }
}

pub proof fn only_nearby_smell_is_felt(one: Smell, other: Smell, at: Vec2) {
  require grid.is_on_map(at), one.agrees_near(other, at)
  require if one.reaches(grid.cell_at(at)) { grid.is_inner(grid.cell_at(at)) }

  spec cell = grid.cell_at(at)

  claim if one.whiff_in(cell) returns mine and other.whiff_in(cell) returns theirs {
    identical(mine, theirs)
  }

  unfold Smell.whiff_in
  unfold Smell.pull
  unfold Smell.gain
  unfold is_fenced
}
