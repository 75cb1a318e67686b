// The counts as the viewer sees them. The delta's own never go back, since its eels' numbers and
// its elvers come from them. So a Tally remembers where those stood when it began, and subtracts.
import shading { Vec2 }
import ./eel { Senses, Stage, Waterway }
import ./places { Headwater }
import ./shoal { Census, Shoal }
import ./ticks { tick_seconds }

// `began` is the world's time. The earlier journeys are those that had ended by then.
pub type Tally { began: F64, earlier_arrivals: [Int; 3] = [0, 0, 0], earlier_carried_out: Int = 0 }

// The count of a new delta, which leaves out no eel.
pub fn Tally.new(time: F64) -> Tally {
  claim every all: Shoal { result.census(all) == all.census() }

  Tally { began: time }
}

pub fn Tally.afresh(all: Shoal, time: F64) -> Tally {
  claim every home: Headwater { result.arrived_at(all, home) == 0 }
  claim result.census(all).arrived == 0 and result.census(all).carried_out == 0

  Tally {
    began: time,
    earlier_arrivals: [
      all.arrived_at(:river),
      all.arrived_at(:alder_mere),
      all.arrived_at(:heron_pool),
    ],
    earlier_carried_out: all.census().carried_out,
  }
}

pub fn Tally.arrived_at(self, all: Shoal, home: Headwater) -> Int {
  all.arrived_at(home) - @earlier_arrivals[Int(home)]
}

// An eel that was on its way when the count began is among those that entered.
pub fn Tally.census(self, all: Shoal) -> Census {
  claim result.entered == result.traveling + result.resting + result.arrived + result.carried_out
  claim result.traveling == all.eels.count(one => one.stage == :traveling)
  claim result.resting == all.eels.count(one => one.stage == :resting)
  claim result.arrived
    == @arrived_at(all, :river) + @arrived_at(all, :alder_mere) + @arrived_at(all, :heron_pool)

  ever = all.census()
  Census {
    ..ever,
    entered: ever.entered - @earlier_arrivals.sum() - @earlier_carried_out,
    arrived: ever.arrived - @earlier_arrivals.sum(),
    carried_out: ever.carried_out - @earlier_carried_out,
  }
}

// How long the count has run, as in "12:05".
pub fn Tally.age(self, time: F64) -> Text {
  // The world's time is a sum of ticks, and rounding can leave it just short of a whole second.
  seconds = (time - @began + tick_seconds / 2.0).floor().to_int_clamped()
  "{seconds / 60}:{(seconds % 60).zero_pad(2)}"
}

// When the eels move, each count goes up by just the number whose journey has now ended that way.
pub proof fn keeps_count<W: Waterway>(
  tally: Tally,
  was: Shoal,
  seconds: F32,
  sense: pure fn(Vec2) -> Senses,
  way: W,
) {
  claim if stepped(was, seconds, sense, way) returns now {
    every home: Headwater {
      tally.arrived_at(now, home) - tally.arrived_at(was, home) == newly(:arrived(home), was, now)
    }
  }

  claim if stepped(was, seconds, sense, way) returns now {
    tally.census(now).carried_out - tally.census(was).carried_out == newly(:carried_out, was, now)
  }
}

fn stepped<W: Waterway>(all: Shoal, seconds: F32, sense: pure fn(Vec2) -> Senses, way: W) -> Shoal {
  var after = all
  _ = after.step(seconds, sense, way)
  after
}

spec fn newly(stage: Stage, was: Shoal, now: Shoal) -> Int {
  now.eels.count(one => one.stage == stage) - was.eels.count(one => one.stage == stage)
}
