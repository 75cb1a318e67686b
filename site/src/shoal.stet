// All of the eels, and the count of what became of them. Other modules can only change a Shoal
// through these methods, so its rules hold whatever the water and the viewer do.
import shading { Vec2 }
import ./eel { Eel, Senses, Stage, Waterway }
import ./places { Headwater }

pub const capacity = 1600

// Where each eel that has ever entered is now.
pub data Census { entered: Int, traveling: Int, resting: Int, arrived: Int, carried_out: Int }

pub fn Census.is_full(self) -> Bool { @traveling + @resting >= capacity }

// An eel keeps its place in `eels` for the whole of its journey. After that, a newcomer may have
// it. `arrivals` has a count for each headwater.
pub type Shoal {
  pub readonly eels: List<Eel> = [],
  entered: Int = 0,
  arrivals: [Int; 3] = [0, 0, 0],
  carried_out: Int = 0,
}
  // No eel is ever lost, or counted twice.
  claim @entered
    == count_in(@eels, :traveling) + count_in(@eels, :resting) + @arrivals.sum() + @carried_out
  claim @eels.size <= capacity

pub fn Shoal.new() -> Shoal { Shoal {} }

fn count_in(eels: [Eel], stage: Stage) -> Int { eels.count(one => one.stage == stage) }

pub fn Shoal.arrived_at(self, home: Headwater) -> Int { @arrivals[Int(home)] }

pub fn Shoal.census(self) -> Census {
  claim result.entered == result.traveling + result.resting + result.arrived + result.carried_out
  claim result.traveling == @eels.count(one => one.stage == :traveling)
  claim result.resting == @eels.count(one => one.stage == :resting)
  claim result.entered == @entered and result.carried_out == @carried_out

  Census {
    entered: @entered,
    traveling: count_in(@eels, :traveling),
    resting: count_in(@eels, :resting),
    arrived: @arrivals.sum(),
    carried_out: @carried_out,
  }
}

// Lets one eel in from the sea, unless the delta is full.
pub fn Shoal.admit(edit self, at: Vec2, senses: Senses) {
  spec before = old @eels
  spec has_room = before.size < 1600 or before.any(one => not one.is_in_delta())

  claim @entered == old @entered + (if has_room { 1 } else { 0 })
  claim (@entered == old @entered) == (old self).census().is_full()
  claim @arrivals == old @arrivals and @carried_out == old @carried_out

  // A newcomer never takes the place of an eel that's still on its way.
  claim @eels.size >= before.size
  claim every k, one in before { not one.is_in_delta() or identical(@eels[k], one) }

  // It comes in swimming, at that place.
  claim every k, one in @eels {
    (one.stage == :traveling and identical(one.at, at))
      or (k < before.size and identical(before[k], one))
  }

  newcomer = Eel(@entered + 1, at, senses)
  if @eels.size < capacity {
    @eels.push(newcomer)
  } else {
    @eels[@eels.find_where(one => not one.is_in_delta()) else return] = newcomer
  }

  @entered += 1
}

// Moves each eel on, by what `sense` gives for its own place. Returns those that have just dug in.
pub fn Shoal.step<W: Waterway>(
  edit self,
  seconds: F32,
  sense: pure fn(Vec2) -> Senses,
  way: W,
) -> List<Eel> {
  spec before = old @eels

  claim @eels.size == before.size and @entered == old @entered

  // Each eel moves on by one tick, by the senses of the place where it was, and by nothing else.
  claim every k, one in before {
    identical(@eels[k], one.stepped(sense(one.at), seconds, way))
  }

  // Buried eels never drift.
  claim every k, one in before { one.stage != :resting or identical(@eels[k].at, one.at) }

  // The others only move by open water.
  claim every k, one in before {
    identical(@eels[k].at, one.at) or way.room(one.at, @eels[k].at) > 0.0
  }

  // Every new rest is reported.
  claim every k, one in before {
    if one.stage != :resting and @eels[k].stage == :resting {
      any reported in result { identical(reported, @eels[k]) }
    }
  }

  // Each count goes up by just the number of eels whose journey has ended that way.
  claim @carried_out - old @carried_out
    == count_in(@eels, :carried_out) - count_in(before, :carried_out)
  claim every home: Headwater {
    @arrived_at(home) - old @arrived_at(home)
      == count_in(@eels, :arrived(home)) - count_in(before, :arrived(home))
  }

  var settled = List<Eel>()
  for edit one in @eels {
    was = copy one.stage
    one.step(sense(one.at), seconds, way)
    if one.stage == was { continue }
    match one.stage {
      :resting => settled.push(one)
      :arrived(home) => @arrivals[Int(home)] += 1
      :carried_out => @carried_out += 1
      :traveling => {}
    }
  }

  settled
}
