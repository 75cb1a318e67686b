// What an eel senses, which is all that it knows of the delta.
part of delta

pub fn Delta.senses_at(self, at: Vec2) -> Senses {
  claim (result.sea_smell is not none) == @water.smell.reaches(grid.cell_at(at))

  sense(@land, @water, @lamps, @sky().light(), at)
}

// The light and the current, which stop an eel, change smoothly from place to place. If they were
// the same all over a cell, eels would dive in rows along its edges.
fn sense(ground: Land, flow: Water, lit: Lamps, daylight: F32, at: Vec2) -> Senses {
  cell = grid.cell_at(at)
  lamplight = grid.sample(lit.light, at)
  Senses {
    salt: flow.salt[cell],
    salt_change: flow.salt_change_in(cell),
    current: flow.current_at(at),
    depth: flow.depth[cell],
    swell: flow.deepening_in(cell) / tick,
    light: daylight + lamplight,
    toward_fresh: flow.toward_fresh(cell),
    toward_dark: if lamplight > 0.0 {
      -grid.slope(lit.light, at).normalize_or_zero()
    } else {
      Vec2.zero()
    },
    toward_deep: -grid.slope(ground.bed, at).normalize_or_zero(),
    sea_smell: flow.smell.whiff_in(cell),
    region: chart.region(at),
  }
}

// ## Proofs

// Two deltas give an eel the same senses if they have the same daylight, and the same water, smell,
// ground and lamplight within two cells of it. So their clocks, their tides at sea and all the rest
// of their water make no difference.
pub proof fn senses_are_local(one: Delta, other: Delta, at: Vec2) {
  require grid.is_on_map(at)
  require identical(one.sky().daylight, other.sky().daylight)
  require one.water.agrees_near(other.water, at)
  require one.water.smell.agrees_near(other.water.smell, at)
  require grid.agree_near(one.land.bed, other.land.bed, at)
  require grid.agree_near(one.lamps.light, other.lamps.light, at)

  claim if one.senses_at(at) returns here and other.senses_at(at) returns there {
    identical(here, there)
  }

  water.only_nearby_water_is_felt(one.water, other.water, at)
  smell.only_nearby_smell_is_felt(one.water.smell, other.water.smell, at)
  grid.sample_is_local(one.lamps.light, other.lamps.light, at, at)
  grid.slope_is_local(one.lamps.light, other.lamps.light, at)
  grid.slope_is_local(one.land.bed, other.land.bed, at)
  unfold Delta.senses_at
  unfold sense
  prove grid.is_nearby(grid.cell_at(at), at)
}
