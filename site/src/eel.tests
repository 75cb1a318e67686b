import ./ticks { tick, ticks_in }

const dark_stream = Senses { salt: 0.5, current: vec2(2, 0), depth: 1.5, light: 0.05 }
const flood = Senses { ..dark_stream, salt: 0.55, salt_change: :rising }

// Keeps an eel in the same water for a while. Each second, the salt is multiplied by `salting`.
fn live(edit eel: Eel, senses: Senses, seconds: Int, salting: F32 = 1.0) {
  for k in 0..ticks_in(seconds) {
    salt = senses.salt * salting.pow(F32(k) * tick)
    salt_change: Change = if salting > 1.0 {
      :rising
    } else if salting < 1.0 {
      :falling
    } else {
      :steady
    }

    eel.step(Senses { ..senses, salt, salt_change }, tick, OpenWater {})
  }
}

fn buried(number: Int = 1, salt: F32 = 0.5) -> Eel {
  Eel { ..Eel(number, vec2(10, 10), Senses { ..dark_stream, salt }), stage: :resting }
}

test "it rises into a dark current that's getting saltier, even if the salt is only a trace" {
  salt: F32 = each(0.9, 0.5, 0.001)
  var eel = buried(salt: salt)
  live(edit eel, Senses { ..dark_stream, salt }, 2, salting: 1.03)
  expect eel.stage == :traveling and eel.at.x > 11.0
}

test "it stays put through an ebb, however hard that runs" {
  var eel = buried()
  ebb = Senses { ..dark_stream, current: vec2(-6, 0) }
  live(edit eel, ebb, 10, salting: 0.95)
  expect eel.stage == :resting and eel.at == vec2(10, 10)
}

test "it isn't fooled by an ebb that's saltier than the water that it has just come from" {
  var eel = buried(salt: 0.3)
  live(edit eel, Senses { ..dark_stream, current: vec2(-2, 0) }, 5, salting: 0.99)
  expect eel.stage == :resting and eel.at == vec2(10, 10)
}

test "each thing that holds it back is named" {
  expect buried().doubt(flood) is none
  expect buried().doubt(Senses { ..flood, depth: 0.05 }) == :too_shallow
  expect buried().doubt(Senses { ..flood, current: vec2(0.1, 0) }) == :slack_water
  expect buried().doubt(Senses { ..dark_stream, salt: 0.45 }) == :wrong_salt
  expect buried().doubt(Senses { ..flood, salt_change: :steady }) == :wrong_salt
  expect buried().doubt(Senses { ..flood, salt: 0.5001 }) == :faint_salt
  expect buried().doubt(Senses { ..flood, light: 1.2 }) == :too_bright
}

test "all of them rise in the dark, some at dusk, and only the boldest by day" {
  risers = [F32(0.1), 0.35, 0.6].map(light => {
    eels = List.filled_by(200, number => buried(number))
    eels.count(eel => eel.doubt(Senses { ..flood, light }) is none)
  })

  expect risers[0] == 200 and 70 < risers[1] < 120 and 5 < risers[2] < 40
}

test "it settles when the current slackens or turns, or when it's lit or stranded" {
  var eel = Eel(1, vec2(10, 10), dark_stream)
  live(edit eel, dark_stream, 3)
  expect eel.stage == :traveling

  change = each(
    Senses { ..dark_stream, current: vec2(0.05, 0) },
    Senses { ..dark_stream, current: vec2(-2, 0) },
    Senses { ..dark_stream, light: 1.2 },
    Senses { ..dark_stream, depth: 0.05 },
  )
  live(edit eel, change, 1)
  expect eel.stage == :resting
}

test "it can't swim against a river, so it dives when one carries it away from fresh water" {
  river = Senses { ..dark_stream, current: vec2(-1, 0), toward_fresh: vec2(1, 0) }
  var eel = Eel(each(0..20), vec2(10, 10), river)
  live(edit eel, river, 5)
  expect eel.at.x < 10.0 and eel.stage == :resting
}

test "it steers toward fresh water, but a light counts for more" {
  scented = Senses { ..dark_stream, toward_fresh: vec2(0, 1) }
  var eel = Eel(each(0..20), vec2(10, 10), scented)
  var dazzled = copy eel
  live(edit eel, scented, 5)
  live(edit dazzled, Senses { ..scented, toward_dark: vec2(0, -1) }, 5)
  expect eel.at.y > 11.0 and dazzled.at.y < 9.0
}

test "a spent eel sits out the flood, and leaves on the ebb" {
  spent = Eel { ..buried(), age: endurance + 1.0 }
  expect spent.doubt(flood) == :wrong_salt
  expect spent.doubt(Senses { ..dark_stream, salt: 0.45 }) is none
}

test "a spent eel swims out of still water, toward the salt" {
  still = Senses { ..dark_stream, current: Vec2.zero(), toward_fresh: vec2(1, 0) }
  var spent = Eel { ..buried(), age: endurance + 1.0 }
  live(edit spent, still, 10, salting: 0.99)
  expect spent.stage == :traveling and spent.at.x < 7.0
}

test "a spent eel rises into a glare on its ebb, and one that isn't stays down on its flood" {
  lit = Senses { ..dark_stream, light: 2.0 }
  var spent = Eel { ..buried(), age: endurance + 1.0 }, climber = buried()
  live(edit spent, Senses { ..lit, current: vec2(-2, 0) }, 3, salting: 0.95)
  live(edit climber, lit, 3, salting: 1.03)
  expect spent.stage == :traveling and spent.at.x < 6.0
  expect climber.stage == :resting and climber.at == vec2(10, 10)
}

test "a spent eel leaves a dead end on falling water, whatever the salt says, and sits out a rise" {
  salting: F32 = each(0.99, 1.0, 1.01)
  toward_fresh = each(vec2(1, 0), vec2(-1, 0), Vec2.zero())
  falling = Senses { ..dark_stream, current: vec2(-0.1, 0), swell: -0.1, toward_fresh }
  var spent = spent_at(1, vec2(10, 10), falling)
  live(edit spent, falling, 10, salting: salting)
  expect spent.stage == :traveling and spent.at.x < 6.0

  rising = Senses { ..falling, current: vec2(0.1, 0), swell: 0.1 }
  live(edit spent, rising, 3, salting: salting)
  expect spent.stage == :resting and spent.doubt(rising) == :no_ebb
}

test "a spent eel gains on the sea, whichever way the deeper water lies" (number: u16, turn: u8) {
  depth: F32 = each(0.15, 0.6, 1.5)
  toward_deep = direction(F32(turn))
  draining = Senses { ..dark_stream, current: vec2(-0.01, 0), swell: -0.1, depth, toward_deep }
  var spent = spent_at(number, Vec2.zero(), draining)
  live(edit spent, draining, 3 * 60)
  expect spent.at.x < -1.0
}

test "an eel is spent after six minutes, and no sooner" {
  var eel = buried()
  live(edit eel, dark_stream, 359)
  expect not eel.is_spent()
  live(edit eel, dark_stream, 2)
  expect eel.is_spent()
}

// ## The smell of the sea

const westward: Vec2 = vec2(-1, 0)

test "a spent eel follows the smell at its own speed, though the falling water runs the other way" {
  inward = Senses { ..dark_stream, current: vec2(0.1, 0), swell: -0.1, sea_smell: from_west }
  var spent = spent_at(each(0..20), Vec2.zero(), inward)
  live(edit spent, inward, 60)
  expect -60.0 * (0.6 - 0.1) < spent.at.x < -15.0
}

test "a spent eel that gets no nearer the sea for a minute swims downstream, then tries again" {
  stream = Senses { ..dark_stream, current: vec2(0.6, 0), swell: -0.1, sea_smell: from_west }
  is_gaining = each(false, true)
  var spent = spent_at(1, Vec2.zero(), stream), is_downstream = List<Bool>()
  for minute in 0..3 {
    from = copy spent.at.x
    for second in 0..60 {
      faintness = if is_gaining { 500 - minute * 60 - second } else { 500 }
      live(edit spent, Senses { ..stream, sea_smell: Whiff { ..from_west, faintness } }, 1)
    }

    is_downstream.push(spent.at.x - from > 60.0 * 0.6)
  }

  expect is_downstream == [false, not is_gaining, false]
}

test "a spent eel that's out of patience goes with the current whether the water rises or falls" {
  stream = Senses { ..dark_stream, current: vec2(0.6, 0), swell: -0.1, sea_smell: from_west }
  var spent = spent_at(1, Vec2.zero(), stream)
  live(edit spent, stream, 70)
  live(edit spent, Senses { ..stream, swell: 0.1 }, 10, salting: 1.01)
  expect spent.stage == :traveling and spent.seconds_in_stage > 75.0
}

test "a spent eel that smells the sea only dives from a salty flood that it can't swim against" {
  (current, salting, stage): (F32, F32, Stage) =
    each((0.7, 1.01, :resting), (0.5, 1.01, :traveling), (0.7, 0.99, :traveling))
  falling = Senses { ..dark_stream, current: westward, swell: -0.1, sea_smell: from_west }
  var spent = spent_at(1, Vec2.zero(), falling)
  live(edit spent, falling, 1)
  live(edit spent, Senses { ..falling, current: vec2(current, 0), swell: 0.1 }, 3, salting: salting)
  expect spent.stage == stage
}

test "eels that aren't spent, and are alike in all but the smell, rise, dive and steer alike" {
  var plain = buried(each(0..20)), stages = List<Stage>()
  var scented = copy plain
  sea_smell = Whiff { faintness: 500, seaward: each(westward, -westward, vec2(0, 1)) }
  for senses in [dark_stream, Senses { ..dark_stream, current: Vec2.zero() }] {
    live(edit plain, senses, 3, salting: 1.03)
    live(edit scented, Senses { ..senses, sea_smell }, 3, salting: 1.03)
    expect scented == plain
    stages.push(plain.stage)
  }

  expect stages == [:traveling, :resting]
}
