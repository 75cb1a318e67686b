import ./delta { Delta }
import ./testing/scenes { dam_trunk, dug_about }

fn worked() -> Delta {
  var world = dug_about(13)
  dam_trunk(edit world)
  world
}

test "works come back exactly, even when the whole map has been dug" {
  var world = worked()
  expect world.lamps.all.size > 3 and from_text(to_text(world.works())) == world.works()
  expect from_text(to_text(Works.at_first())) == Works.at_first()

  for y in 0..=100 by 3 { world.dig(vec2(0, F32(y)), vec2(160, F32(y))) }
  text = to_text(world.works())
  expect from_text(text) == world.works() and text.size < 90_000
}

test "a delta that's made from kept works is at dusk, has no stakes, and has no eel on earth" {
  was = worked()
  expect not was.water.stakes.is_empty()
  world = Delta.at_dusk(1, from_text(to_text(was.works())) else panic("it can't be read"))
  expect world.works() == was.works() and world.land == was.plan and world.water.stakes.is_empty()
  expect world.lamps == was.lamps and world.time == Delta.at_dusk(1).time
  expect world.gates.all.all(gate => gate.swing == if gate.is_open { 1.0 } else { 0.0 })
  expect world.shoal.eels.size > 300
  expect world.shoal.eels.all(one => world.land.can_flood(grid.cell_at(one.at)))
}

// Fill once spared the bed under a sluice's gates, and some browsers still keep such work.
test "a kept dam that has a slit between a sluice's piers opens as it was left" {
  first = Works.at_first()
  var dammed = copy first.ground
  dammed.fill(vec2(108, 38), vec2(112, 50))
  var bed = copy dammed.bed
  for cell in sluices.Gates([]).walls() { bed[cell] = first.ground.bed[cell] }
  slit = Works { ..first, ground: Land.of(bed) else panic("it isn't ground") }

  world = Delta.at_dusk(1, from_text(to_text(slit)))
  expect world.works() == slit and world.land == slit.ground and world.land != dammed
}

fn with_height(kept: Kept, height: F32) -> Kept {
  var bytes = List<u8>()
  for _ in 0..grid.cell_count { bytes.put_le32(height.bits()) }
  Kept { ..kept, ground: codec.base64(bytes) }
}

test "nonsense can't be read, even if it's the right shape" {
  text = to_text(worked().works())
  kept = json.try_decode<Kept>(text) else panic("it can't be read")
  for nonsense in [
    "",
    "eels",
    "null",
    "[]",
    "\{}",
    text[..text.size / 2],
    text.replace("post", ""),
  ] {
    expect from_text(nonsense) is none
  }

  wrong = [
    Kept { ..kept, ground: "" },
    Kept { ..kept, ground: "not base64!" },
    Kept { ..kept, ground: kept.ground[4..] },
    with_height(kept, F32.nan()),
    with_height(kept, -1000.0),
    with_height(kept, F32.infinity()),
    Kept { ..kept, lamps: List.filled(25, kept.lamps[0]) },
    Kept { ..kept, lamps: [KeptLamp { post: (1e30, 0.0), lantern: (1e30, 0.0) }] },
    Kept { ..kept, lamps: [KeptLamp { post: (5.0, 5.0), lantern: (1e30, 0.0) }] },
  ]
  for one in wrong { expect from_text(json.encode(one)) is none }
  expect from_text(json.encode(with_height(kept, 0.5))) is not none
}
