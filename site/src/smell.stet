// The smell of the open sea, which spreads from cell to cell and gets fainter as it goes. It only
// depends on the ground and the walls, so it has nothing to tell of the tide.
import shading { vec2 }
import ./chart
import ./eel { Whiff }
import ./grid { width }
import ./land { Land }

// The lowest tides leave too little water to swim over ground that's this high.
const highest_lip: F32 = 0.25

// `faintness` is 0 at sea, and none in a cell that the smell doesn't reach.
pub type Smell { faintness: List<Int?> = List.filled(grid.cell_count, none) }
  claim @faintness.size == grid.cell_count

// Where the smell has got to, and has yet to spread from.
data Waft { faintness: Int, cell: Int }

fn is_stronger(one: Waft, other: Waft) -> Bool { one.faintness < other.faintness }

pub fn Smell.absent() -> Smell { Smell {} }

// Spreads the smell through the cells that are open to water, from wherever it's strongest first.
pub fn Smell.new(land: Land, is_open: [Bool]) -> Smell {
  var smell = Smell.absent(), wafts = Heap<Waft>()
  for cell in 0..grid.cell_count {
    if is_open[cell] and is_sea(cell) {
      smell.faintness[cell] = 0
      wafts.push(Waft { faintness: 0, cell }, is_stronger)
    }
  }

  while wafts.pop(is_stronger) is some(Waft { faintness, cell }) {
    for next in [cell - 1, cell + 1, cell - width, cell + width] {
      if smell.reaches(next) or not is_open[next] or is_over_lip(land, cell, next) { continue }
      fainter = faintness + fading_in(land, next)
      smell.faintness[next] = fainter
      wafts.push(Waft { faintness: fainter, cell: next }, is_stronger)
    }
  }

  smell
}

fn is_sea(cell: Int) -> Bool { chart.region(grid.center(cell)) == :open_sea }

// The smell climbs any bank, but it mustn't lure an eel over one that could strand it.
fn is_over_lip(land: Land, from: Int, to: Int) -> Bool {
  land.bed[from] >= highest_lip and land.bed[to] < land.bed[from]
}

// Deep water carries the smell best, so it leads down the middle of a channel, and round a
// headwater's pool if it can. One cell above the mean sea takes more from it than all of those
// below could, so no short cut over the flats ever smells better than a way out.
fn fading_in(land: Land, cell: Int) -> Int {
  bed = land.bed[cell]
  if bed >= 0.0 {
    return 100_000_000 * (bed * bed * 1000.0 + 1.0).to_int_clamped(1, 1000)
  }

  if chart.region(grid.center(cell)) is :headwater(_) { return 2000 }
  (16.0 / (0.02 - bed)).to_int_clamped(1, 800)
}

pub fn Smell.reaches(self, cell: Int) -> Bool { @faintness[cell] is not none }

pub fn Smell.whiff_in(self, cell: Int) -> Whiff? {
  faintness = try @faintness[cell]
  Whiff { faintness, seaward: vec2(@pull(cell, 1), @pull(cell, width)).normalize_or_zero() }
}

// Along a row or a column, only the stronger side pulls, so two ways out can't cancel each other.
fn Smell.pull(self, cell: Int, stride: Int) -> F32 {
  (back, on) = (@gain(cell, cell - stride), @gain(cell, cell + stride))
  F32(if on > back { on } else { -back })
}

fn Smell.gain(self, from: Int, to: Int) -> Int {
  (some(here), some(there)) = (@faintness[from], @faintness[to]) else return 0
  max(here - there, 0)
}
