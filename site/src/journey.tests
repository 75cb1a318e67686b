import shading { vec2 }

const stream = Senses { salt: 0.5, current: vec2(2, 0), depth: 1.5, light: 0.0 }

fn swim(edit all: Shoal, edit followed: Journey, senses: Senses) {
  for _ in 0..90 {
    _ = all.step(1.0 / 30.0, _ => senses, eel.OpenWater {})
    followed.keep_up(all)
  }
}

test "a journey follows the nearest eel through a rest to its end, and says why" {
  var all = Shoal()
  for x in [F32(0), 10, 20] { all.admit(vec2(x, 0), stream) }
  expect Journey.nearest(all, vec2(15, 9), 4.0) is none
  var followed = Journey.nearest(all, vec2(11, 1), 4.0) else panic("no eel is near")
  expect followed.swimmer.number == 2

  swim(edit all, edit followed, stream)
  expect followed.story(stream) == "Up, and riding the current." and followed.trail.size > 4

  slack = Senses { ..stream, current: Vec2.zero() }
  swim(edit all, edit followed, slack)
  expect followed.story(slack) == "Buried. The water is too still."
  expect followed.story(stream) == "Buried. The water isn't getting saltier."
  expect followed.story(Senses { ..stream, salt_change: :rising })
    == "Buried. The water is getting saltier, but it can't taste that yet."
  expect followed.story(Senses { ..stream, salt: 0.6, salt_change: :rising, light: 2.0 })
    == "Buried. The tide is right, but it's too bright."
  expect followed.trail.count(step => step.is_rest) == 1

  swim(edit all, edit followed, Senses {
    ..stream,
    salt: 0.6,
    salt_change: :rising,
    region: :headwater(:alder_mere),
  })

  expect followed.story(stream) == "It has reached Alder Mere."
}

fn following(swimmer: Eel) -> Journey { Journey { slot: 0, swimmer, trail: [] } }

test "a spent eel's story says that it's spent, and why it waits" {
  spent = following(eel.spent_at(1, vec2(0, 0), stream))
  expect spent.story(Senses { ..stream, depth: 0.1, swell: -0.1 })
    == "Spent, and buried. There's too little water over it."
  expect spent.story(Senses { ..stream, salt: 0.4, swell: 0.1, light: 2.0 })
    == "Spent, and buried. It's waiting for the water to fall."
  expect spent.story(Senses { ..stream, current: Vec2.zero() })
    == "Spent, and buried. It's waiting for the water to fall."
  expect spent.story(Senses { ..stream, salt: 0.6, swell: -0.1 })
    == "Spent, and buried. The current still tastes of the flood."
  expect spent.story(Senses { ..stream, swell: -0.1, light: 2.0 })
    == "Spent, and buried. It's about to rise."
}
