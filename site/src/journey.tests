import shading { vec2 }
import ./delta { Delta }
import ./sluices { Sluice }
import ./testing/checks { older_than }
import ./ticks { tick, ticks_in }

const stream = Senses { salt: 0.5, current: vec2(2, 0), depth: 1.5, light: 0.0 }

fn swim(edit all: Shoal, edit followed: Journey, senses: Senses) {
  for _ in 0..ticks_in(3) {
    _ = all.step(tick, _ => senses, eel.OpenWater {})
    followed.keep_up(all)
  }
}

test "a journey follows the nearest eel through a rest to its end, and says why" {
  var all = Shoal()
  for x in [F32(0), 10, 20] { all.admit(vec2(x, 0), stream) }
  expect Journey.nearest(all, vec2(15, 9), 4.0) is none
  var followed = Journey.nearest(all, vec2(11, 1), 4.0) else panic("no eel is near")
  expect followed.swimmer.number == 2

  swim(edit all, edit followed, stream)
  expect followed.story(stream) == "Up, and riding the current." and followed.trail.size > 4

  slack = Senses { ..stream, current: Vec2.zero() }
  swim(edit all, edit followed, slack)
  expect followed.story(slack) == "Buried. The water is too still."
  expect followed.story(stream) == "Buried. The water isn't getting saltier."
  expect followed.story(Senses { ..stream, salt_change: :rising })
    == "Buried. The water is getting saltier, but it can't taste that yet."
  expect followed.story(Senses { ..stream, salt: 0.6, salt_change: :rising, light: 2.0 })
    == "Buried. The tide is right, but it's too bright."
  expect followed.trail.count(step => step.is_rest) == 1

  swim(edit all, edit followed, Senses {
    ..stream,
    salt: 0.6,
    salt_change: :rising,
    region: :headwater(:alder_mere),
  })

  expect followed.story(stream) == "It has reached Alder Mere."
}

fn following(swimmer: Eel) -> Journey { Journey { slot: 0, swimmer, trail: [] } }

test "a spent eel's story says that it's spent, and why it waits" {
  spent = following(eel.spent_at(1, vec2(0, 0), stream))
  expect spent.story(Senses { ..stream, depth: 0.1, swell: -0.1 })
    == "Spent, and buried. It can't smell the sea. There's too little water over it."
  expect spent.story(Senses { ..stream, salt: 0.4, swell: 0.1, light: 2.0 })
    == "Spent, and buried. It can't smell the sea. It's waiting for the water to fall."
  expect spent.story(Senses { ..stream, current: Vec2.zero() })
    == "Spent, and buried. It can't smell the sea. It's waiting for the water to fall."
  expect spent.story(Senses { ..stream, salt: 0.6, swell: -0.1 })
    == "Spent, and buried. It can't smell the sea. The current still tastes of the flood."
  expect spent.story(Senses { ..stream, swell: -0.1, light: 2.0 })
    == "Spent, and buried. It can't smell the sea. It's about to rise."
}

test "a spent eel's story says whether it can smell the sea, and only then that it's heading there" {
  falling = Senses { ..stream, swell: -0.1 }
  scented = Senses { ..falling, sea_smell: eel.from_west }
  var spent = eel.spent_at(1, vec2(0, 0), stream)
  expect following(spent).story(scented)
    == "Spent, and buried. It can smell the sea. It's about to rise."

  spent.step(falling, tick, eel.OpenWater {})
  expect following(spent).story(scented) == "Spent, and heading back to sea. It can smell the sea."
  expect following(spent).story(falling) == "Spent, and swimming. It can't smell the sea."

  // The smell gets no stronger, so it runs out of patience.
  for _ in 0..ticks_in(70) { spent.step(scented, tick, eel.OpenWater {}) }
  expect following(spent).story(scented) == "Spent, and swimming. It can smell the sea."
}

// The stories of the spent eels that are in some part of a delta.
fn spent_stories(world: Delta, is_there: fn(Vec2) -> Bool) -> List<Text> {
  spent = world.shoal.eels.filter(one => one.is_in_delta() and one.is_spent() and is_there(one.at))
  spent.map(one => following(one).story(world.senses_at(one.at)))
}

fn is_in_trunk(at: Vec2) -> Bool { at.x > 115.0 and at.y < 40.0 }

test "spent eels above two shut sluices can't smell the sea until those open, and then they leave" {
  set_time_limit(10m)
  var world = Delta.at_dusk(1)
  for sluice in [Sluice.north, :south] { world.toggle(sluice) }
  world.run_for(12 * 60)
  trunk = spent_stories(world, is_in_trunk)
  expect trunk.size > 20
  expect trunk.all(story => story.contains("can't smell the sea") and not story.contains("heading"))

  // Spent eels come down the outlets in pulses, so this watches for a while.
  var below = List<Text>()
  for _ in 0..12 * 60 {
    below.append(spent_stories(world, at => at.x < 96.0))
    world.run_for(1)
  }

  expect below.size > 1000 and below.all(story => story.contains("can smell the sea"))

  for sluice in [Sluice.north, :south] { world.toggle(sluice) }
  expect spent_stories(world, is_in_trunk).size == trunk.size
  for _ in 0..60 {
    expect spent_stories(world, is_in_trunk).all(story => story.contains("can smell the sea"))
    world.run_for(1)
  }

  world.run_for(11 * 60)
  expect older_than(world, 20.0) == 0
}
