// The marks that resting eels leave. Each is a rung across the channel, and eels that rest side by
// side share one, which is brighter for it.
import math { pi }
import shading { Vec2, direction, exp, vec2 }
import ./grid
import ./land { Land }

// Every resting place is within this distance of its rung.
pub const reach: F32 = 1.5

// A shorter rung than this would hardly show.
const least_length: F32 = 1.0

const fading_seconds: F32 = 45.0
const faintest: F32 = 0.08

// A rung ends where the ground rises to this height.
const waterline: F32 = -0.5

// Each rest adds 1.0 to `wear`, which then fades. `age` is the time since the latest one.
pub data Rung { from: Vec2, to: Vec2, wear: F32 = 0.0, age: F32 = 0.0 }

pub type Ladder { pub readonly rungs: List<Rung> = [] }
  claim every rung in @rungs { rung.wear >= 0.0 }

pub fn Ladder.new() -> Ladder { Ladder {} }

// Whether a rung beside a place has been laid or renewed since the ladder last faded.
pub spec fn Ladder.has_marked(self, at: Vec2) -> Bool {
  any rung in @rungs {
    rung.age == 0.0 and rung.wear >= 1.0 and grid.distance_to_line(at, rung.from, rung.to) <= 1.5
  }
}

// `course` is the way that the eel was going.
pub fn Ladder.mark(edit self, at: Vec2, course: Vec2, ground: Land) {
  claim @has_marked(at)
  claim every place: Vec2 { not (old self).has_marked(place) or @has_marked(place) }

  if @rung_near(at, reach) is some(k) {
    @rungs[k].wear += 1.0
    @rungs[k].age = 0.0
  } else {
    rung = @new_rung(at, course, ground)
    is_beside = grid.distance_to_line(at, rung.from, rung.to) <= reach
    if not is_beside { panic("a new rung misses its eel") }
    @rungs.push(Rung { ..rung, wear: 1.0, age: 0.0 })
  }
}

fn Ladder.new_rung(self, at: Vec2, course: Vec2, ground: Land) -> Rung {
  // An eel that has only been in still water has no course.
  across = if course.length() > 0.5 { course.perpendicular() } else { vec2(0, 1) }
  whole = rung_through(at, across, ground)
  (from, to) = (@stop_short(at, whole.from), @stop_short(at, whole.to))
  if (to - from).length() >= least_length { return Rung { from, to } }

  half = across.normalize_or_zero() * (least_length / 2.0)
  Rung { from: at - half, to: at + half }
}

// Where channels meet, a new rung ends before it would cross an older one.
fn Ladder.stop_short(self, start: Vec2, end: Vec2) -> Vec2 {
  for k in 1..=12 {
    if @rung_near(start.mix(end, F32(k) / 12.0), 0.9) is not none {
      return start.mix(end, F32(k - 1) / 12.0)
    }
  }

  end
}

fn Ladder.rung_near(self, at: Vec2, distance: F32) -> Int? {
  @rungs.find_where(rung => grid.distance_to_line(at, rung.from, rung.to) <= distance)
}

pub fn Ladder.fade(edit self, seconds: F32) {
  kept = exp(-seconds / fading_seconds)
  for edit rung in @rungs {
    rung.wear *= kept
    rung.age += seconds
  }

  @rungs.retain(rung => rung.wear > faintest)
}

// Call this when ground has risen. Only the parts of a rung that water can still reach are left.
pub fn Ladder.cover(edit self, ground: Land) {
  @rungs = @rungs.flat_map(rung => rung.uncovered(ground))
}

fn Rung.uncovered(self, ground: Land) -> List<Rung> {
  claim every piece in result { identical(piece.wear, @wear) }

  var pieces = List<Rung>(), first = 0
  for k in 0..=last_mark + 1 {
    if k <= last_mark and ground.can_flood(grid.cell_at(@at_mark(k))) { continue }
    if first == 0 and k > last_mark { return [self] }
    if F32(k - 1 - first) * (@to - @from).length() >= least_length * F32(last_mark) {
      pieces.push(Rung { ..self, from: @at_mark(first), to: @at_mark(k - 1) })
    }

    first = k + 1
  }

  pieces
}

// A rung is looked at in this many equal parts, which are at most half a cell long.
const last_mark = 20

fn Rung.at_mark(self, k: Int) -> Vec2 { @from.mix(@to, F32(k) / F32(last_mark)) }

// In a channel, a rung takes the shortest way from bank to bank. In open water, it lies across the
// eel's course.
fn rung_through(at: Vec2, across: Vec2, ground: Land) -> Rung {
  var best = Rung { from: at - across * 1.2, to: at + across * 1.2 }, shortest: F32 = 10.0
  if ground.height_at(at) > waterline { return best }

  for k in 0..24 {
    way = direction(F32(k) * F32(pi) / 24.0)
    (ahead, behind) = (distance_to_bank(at, way, ground), distance_to_bank(at, -way, ground))
    if ahead + behind >= shortest { continue }
    shortest = ahead + behind
    best = Rung { from: at - way * behind, to: at + way * ahead }
  }

  best
}

fn distance_to_bank(at: Vec2, way: Vec2, ground: Land) -> F32 {
  var distance: F32 = 0.0
  while distance < 10.0 and ground.height_at(at + way * distance) < waterline { distance += 0.1 }
  distance
}
