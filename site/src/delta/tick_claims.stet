// What the claims about a tick mean.
part of delta

// Whether senses report a cell's own salt and depth, and how those have changed since `was`.
spec fn Delta.is_true_since(self, was: Delta, senses: Senses, cell: Int) -> Bool {
  require 0 <= cell < grid.cell_count

  (salt, depth, is_open) = (@water.salt[cell], @water.depth[cell], @water.is_open[cell])
  deepening = if is_open { depth - was.water.depth[cell] } else { 0.0 }
  identical((senses.salt, senses.depth, senses.swell), (salt, depth, deepening / tick))
    and (senses.salt_change == :rising) == (is_open and salt > was.water.salt[cell])
    and (senses.salt_change == :falling) == (is_open and salt < was.water.salt[cell])
}

spec fn Delta.has_marked_rests_since(self, was: Delta) -> Bool {
  every k, one in @shoal.eels {
    was_resting = k < was.shoal.eels.size and was.shoal.eels[k].stage == :resting
    if one.stage == :resting and not was_resting { @ladder.has_marked(one.at) }
  }
}

spec fn stepped(delta: Delta) -> Delta {
  var after = delta
  after.step()
  after
}
