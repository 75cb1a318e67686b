import random
import shading { vec2 }
import ./chart

test "a lamp stands on the bank, hangs over the channel, and goes at a second tap" {
  ground = Land()
  tap = each(vec2(100, 14), vec2(100, 21), vec2(57, 33), vec2(126, 32))
  var lamps = Lamps()
  expect lamps.toggle(tap, ground) == :hung
  lamp = copy lamps.all[0]
  expect ground.height_at(lamp.post) > 0.4 and ground.height_at(lamp.lantern) < 0.1
  expect grid.sample(lamps.light, lamp.lantern) > 1.8
  expect grid.sample(lamps.light, lamp.lantern + vec2(10, 0)) == 0.0

  expect lamps.toggle(tap, ground) == :taken_down
  expect lamps.all.is_empty() and lamps.light.all(light => light == 0.0)
}

test "of two lamps that face each other across the cross cut, a tap takes down the one it's on" {
  ground = Land()
  var lamps = Lamps()
  for bank in [vec2(79, 42.5), vec2(86, 44.5)] { expect lamps.toggle(bank, ground) == :hung }
  (first, second) = (copy lamps.all[0], copy lamps.all[1])
  expect lamps.toggle(second.lantern, ground) == :taken_down
  expect lamps.all == [first]
}

test "however lamps are crowded, a tap on a flame or a post takes down that lamp and no other" {
  ground = Land()
  var chance = random.new(1), crowded = 0
  for middle in chart.channels.flat_map(channel => channel.course()) {
    var lamps = Lamps()
    for _ in 0..8 {
      offset = vec2(F32(chance.float()) - 0.5, F32(chance.float()) - 0.5) * 14.0
      _ = lamps.toggle(middle + offset, ground)
    }

    if lamps.all.size > 2 { crowded += 1 }
    for tapped in lamps.all {
      for at in [tapped.lantern, tapped.post] {
        var left = copy lamps
        expect left.toggle(at, ground) == :taken_down
        expect left.all == lamps.all.filter(lamp => lamp != tapped)
      }
    }
  }

  expect crowded > 100
}

test "there's no bank far out at sea, or in the middle of the fields" {
  var lamps = Lamps()
  expect lamps.toggle(each(vec2(5, 80), vec2(125, 95), vec2(-50, 300)), Land()) == :no_bank
}

test "the lamps run out" {
  ground = Land()
  var lamps = Lamps {
    ..Lamps(),
    all: List.filled(most_lamps, Lamp { post: vec2(1, 1), lantern: vec2(2, 2) }),
  }

  expect lamps.toggle(vec2(100, 21), ground) == :none_left
}
