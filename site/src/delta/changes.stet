// What the viewer can do to the delta. None of it moves an eel or changes one in any way, raises
// the ground under it, or takes its last way off. What becomes of the plan never depends on the
// eels.
part of delta

pub fn Delta.toggle(edit self, sluice: Sluice) {
  claim @has_spared_eels_since(old self)
  claim identical((@plan, @lamps), old (@plan, @lamps))

  var gates = @gates
  gates.toggle(sluice)
  @rework(@plan, gates)
}

pub fn Delta.dig(edit self, from: Vec2, to: Vec2) {
  claim @has_spared_eels_since(old self)
  claim identical(@plan, dug(old @plan, from, to))

  var plan = @plan
  plan.dig(from, to)
  @rework(plan, @gates)
}

pub fn Delta.fill(edit self, from: Vec2, to: Vec2) {
  claim @has_spared_eels_since(old self)
  claim identical(@plan, filled(old @plan, from, to))
  claim every cell in 0..grid.cell_count { not (@land.bed[cell] < old @land.bed[cell]) }
  claim identical((@lamps, @gates), old (@lamps, @gates))

  var plan = @plan
  plan.fill(from, to)
  @rework(plan, @gates)
}

// Call this when a drag ends, with the ground that it began on. A bank that's drawn bit by bit can
// close an eel's way off before it gets to the eel. If so, it's laid again all at once.
pub fn Delta.finish_stroke(edit self, before: Land) {
  claim @has_spared_eels_since(old self)
  claim identical((@plan, @lamps, @gates), old (@plan, @lamps, @gates))

  proof doing_nothing_spares_eels(self)
  cut_off = stakes.find_ways_off(self).cut_off
  if cut_off == 0 { return }
  var relaid = self
  relaid.lay_again(before)
  if stakes.find_ways_off(relaid).cut_off < cut_off { self = relaid }
}

pub fn Delta.toggle_lamp(edit self, at: Vec2) -> Outcome {
  claim identical(self, Delta { ..old self, lamps: @lamps })

  @lamps.toggle(at, @land)
}

// Puts the ground, the lamps and the sluices back as they once were.
pub fn Delta.restore(edit self, works: Works) {
  claim @has_spared_eels_since(old self)
  claim identical(@plan, works.ground) and identical(@lamps.all, works.lamps)
  claim @gates.all.size == old @gates.all.size
  claim every k, gate in old @gates.all {
    identical(@gates.all[k], Gate { ..gate, is_open: works.open_sluices.has(gate.sluice) })
  }

  @lamps = Lamps(works.lamps)
  var gates = @gates
  gates.open_only(works.open_sluices)
  @rework(works.ground, gates)
}

// The gates swing by the viewer's clock, so they answer even while the world is paused.
pub fn Delta.swing_gates(edit self, seconds: F32) {
  claim identical(self, Delta { ..old self, gates: @gates })

  @gates.swing(seconds)
}

// ## Bringing the ground into line with the plan

// Takes up a new plan, or new gates.
fn Delta.rework(edit self, take plan: Land, take gates: Gates) {
  claim @has_spared_eels_since(old self)
  claim identical((@plan, @gates, @lamps, @time), (plan, gates, old @lamps, old @time))
  claim every cell in 0..grid.cell_count {
    not (@land.bed[cell] < old @land.bed[cell]) or plan.bed[cell] < old @land.bed[cell]
  }

  (@plan, @gates) = (plan, gates)
  stake_out(edit @land, edit @water, @plan, @gates)
  prove closes_no_way(old @land, @land, @plan, @gates)
  @raise_ground()
}

// Takes down the banks that have risen since the ground was as in `before`, and raises them again
// all at once.
fn Delta.lay_again(edit self, before: Land) {
  claim @has_spared_eels_since(old self)
  claim identical((@plan, @gates, @lamps, @time), old (@plan, @gates, @lamps, @time))

  @land.reopen(before)
  stake_out(edit @land, edit @water, @plan, @gates)
  prove closes_no_way(old @land, @land, @plan, @gates)
  @raise_ground()
}

// Ground falls at once. All that's to rise is staked first, so that the smell of the sea shows each
// eel a way off that won't lead it back in.
fn stake_out(edit ground: Land, edit flow: Water, plan: Land, gates: Gates) {
  marked = ground.lower_to(plan)
  flow.reshape(ground, gates.walls(), marked)
}

// Raises the staked ground that no eel needs.
fn Delta.raise_ground(edit self) {
  claim @has_spared_eels_since(old self)
  claim identical((@plan, @gates, @lamps, @time), old (@plan, @gates, @lamps, @time))
  claim every cell in 0..grid.cell_count { not (@land.bed[cell] < old @land.bed[cell]) }

  proof doing_nothing_spares_eels(self)
  if @water.stakes.is_empty() { return }
  is_needed = stakes.find_ways_off(self).is_needed
  rising = @water.stakes.filter(cell => not is_needed[cell])
  if rising.is_empty() { return }

  @water.displace(rising, @land, @plan)
  @land.raise_to(@plan, rising)
  spec (old_land, was) = (old @land, old @water)
  if rising.any(cell => @plan.can_flood(cell)) {
    @water.reshape(@land, @gates.walls(), @water.stakes.filter(cell => is_needed[cell]))
  } else {
    @water.reshape_filled(rising)
    proof smell.still_fits(
      @water.smell, was.smell, rising, @land, old_land, @water.is_open, was.is_open,
    )
  }

  @ladder.cover(@land)
  proof stakes.kept_ways_lead_off(old self, is_needed, self)
}

// ## Proofs

// Whether the eels are as they were, the ground has risen under none of them, and each that had a
// way off what's now to rise can still get past the stakes. Shut gates may yet be opened, so that
// goes for a way through them too.
spec fn Delta.has_spared_eels_since(self, was: Delta) -> Bool {
  identical(@shoal, was.shoal)
    and every cell in 0..grid.cell_count {
      if stakes.has_eel(@shoal.eels, cell) { not (@land.bed[cell] > was.land.bed[cell]) }
    }
    and every way: List<Int> {
      every gating: Gating {
        if is_way_off(way, was.land, @plan, @gates, gating)
            and stakes.has_eel(@shoal.eels, way[0]) {
          not is_penned(way[0], self, gating, @water.is_staked)
        }
      }
    }
}

// An eel that has a way off isn't penned in, so to do nothing spares them all.
proof fn doing_nothing_spares_eels(delta: Delta) {
  claim delta.has_spared_eels_since(delta)

  prove every way: List<Int> {
    every gating: Gating {
      if is_way_off(way, delta.land, delta.plan, delta.gates, gating) {
        not is_penned(way[0], delta, gating, delta.water.is_staked)
      }
    }
  } by {
    stakes.way_off_is_no_pen(way, delta, gating)
  }
}

// Whether every way off the ground as it was is still one.
spec fn closes_no_way(was: Land, ground: Land, plan: Land, gates: Gates) -> Bool {
  every way: List<Int> {
    every gating: Gating {
      if is_way_off(way, was, plan, gates, gating) { is_way_off(way, ground, plan, gates, gating) }
    }
  }
}

spec fn dug(ground: Land, from: Vec2, to: Vec2) -> Land {
  var after = ground
  after.dig(from, to)
  after
}

spec fn filled(ground: Land, from: Vec2, to: Vec2) -> Land {
  var after = ground
  after.fill(from, to)
  after
}
