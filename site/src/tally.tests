import random
import shading { vec2 }
import ./delta { Delta }
import ./eel
import ./testing/scenes { dig_to_heron_pool }
import ./ticks { ticks_in }

// The page opens on this delta.
fn opening() -> (Delta, Tally) {
  world = Delta.at_dusk(1)
  (world, Tally(world.time))
}

fn arrivals(tally: Tally, world: Delta) -> List<Int> {
  Headwater.all.map(home => tally.arrived_at(world.shoal, home))
}

fn afresh(world: Delta) -> Tally { Tally.afresh(world.shoal, world.time) }

test "left alone, a count that's begun at minute 6 or 12 has just the later arrivals" {
  set_time_limit(10m)
  var (world, first) = opening()
  world.run_for(6 * 60)
  expect arrivals(first, world) == [1015, 0, 0] and first.age(world.time) == "6:00"

  second = afresh(world)
  expect arrivals(second, world) == [0, 0, 0] and second.age(world.time) == "0:00"
  world.run_for(6 * 60)
  third = afresh(world)
  world.run_for(12 * 60)
  expect arrivals(second, world) == [4774, 0, 0] and second.age(world.time) == "18:00"
  expect arrivals(third, world) == [3183, 0, 0] and third.age(world.time) == "12:00"
}

test "a fresh count shows what a cut to Heron Pool did" {
  set_time_limit(10m)
  var world = Delta.at_dusk(1)
  world.run_for(6 * 60)
  dig_to_heron_pool(edit world)
  tally = afresh(world)
  world.run_for(18 * 60)
  expect arrivals(tally, world) == [4206, 0, 820]
}

test "a fresh count shows what a lamp on the trunk did" {
  set_time_limit(10m)
  var world = Delta.at_dusk(1)
  world.run_for(6 * 60)
  expect world.toggle_lamp(vec2(128, 27)) == :hung
  tally = afresh(world)
  world.run_for(18 * 60)
  expect arrivals(tally, world) == [850, 0, 0]
}

// This spells out README.md's 30 ticks to a second, so that it fails if that changes.
test "a count's age turns over on the very tick of each second, and goes on past an hour" {
  set_time_limit(40m)
  var (world, tally) = opening()
  for minutes in 0..=75 {
    for seconds in 0..(if minutes == 75 { 9 } else { 60 }) {
      for _ in 0..30 {
        expect tally.age(world.time) == "{minutes}:{seconds.zero_pad(2)}"
        world.advance()
      }
    }
  }

  expect tally.age(world.time) == "75:09"
}

// This model looks at no count. It watches each eel, and notes its number.
data Watch { seen: Set<Int>, gone_before: Set<Int>, fates: Map<Int, eel.Stage> = Map() }

fn Watch.new(all: Shoal) -> Watch {
  Watch {
    seen: Set.of(all.eels.filter(one => one.is_in_delta()).map(one => one.number)),
    gone_before: Set.of(all.eels.filter(one => not one.is_in_delta()).map(one => one.number)),
  }
}

fn Watch.look(edit self, all: Shoal) {
  for one in all.eels {
    if @gone_before.has(one.number) { continue }
    @seen.add(one.number)
    if not one.is_in_delta() { @fates[one.number] = one.stage }
  }
}

fn Watch.ended(self, fate: eel.Stage) -> Int { @fates.count((_, stage) => stage == fate) }

test "whenever it's begun, a count has exactly the eels that were seen to arrive or leave since" {
  set_time_limit(5m)
  var world = Delta.at_dusk(2), chance = random.new(2), busy_counts = 0
  world.toggle(:mere)
  dig_to_heron_pool(edit world)

  // By the end, newcomers have taken the places of eels that were counted earlier.
  for _ in 0..12 {
    tally = afresh(world)
    var watch = Watch(world.shoal)
    for _ in 0..chance.below(ticks_in(80)) {
      world.advance()
      watch.look(world.shoal)
    }

    (counts, ends) =
      (tally.census(world.shoal), Headwater.all.map(home => watch.ended(:arrived(home))))
    expect arrivals(tally, world) == ends and counts.arrived == ends.sum()
    expect counts.carried_out == watch.ended(:carried_out) and counts.entered == watch.seen.size
    if ends.all(count => count > 0) and counts.carried_out > 0 { busy_counts += 1 }
  }

  expect busy_counts >= 3 and world.shoal.census().entered > shoal.capacity
}
