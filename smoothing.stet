// Pulls each step of the best fit toward the overall rate, and keeps the steps rising.

part of isotonic

// Smoothing takes rates or probabilities that are closer than this for equal. Otherwise rounding,
// or a faded sample, could split a step, and each part would be pulled further than the whole.
const tolerance = 0.000001

// What smoothing adds to each step: that many samples of weight 1, at this rate.
data Padding { count: Smoothing, rate: Probability }

// The padding is never kept in a pool, so a pool that's made of several still gets it only once.
fn Pool.probability(self, padding: Padding?) -> Probability {
  Padding { count, rate } = padding else return @rate()
  padded = Pool {
    from: @from,
    positive: @positive + F64(count) * rate,
    negative: @negative + F64(count) * (1.0 - rate),
  }

  padded.rate()
}

fn smoothed(best: [Pool], smoothing: Smoothing) -> Curve {
  proved require not best.is_empty() and is_in_order(best)

  padding = Padding { count: smoothing, rate: overall_rate(best) }
  distinct = join_equal_rates(best)
  curve_of(join_overtaken(distinct, padding), padding)
}

// The first pass joins neighbors whose own rates count as equal, so that they're pulled as one.
fn join_equal_rates(pools: [Pool]) -> List<Pool> {
  proved require is_in_order(pools)

  join_neighbors(pools, min_rise: tolerance, padding: none)
}

// A light pool is pulled further than a heavy one, and may reach or pass it. The second pass joins
// those.
fn join_overtaken(pools: [Pool], padding: Padding) -> List<Pool> {
  proved require is_in_order(pools)

  join_neighbors(pools, min_rise: tolerance, padding: padding)
}

fn overall_rate(pools: [Pool]) -> Probability {
  require not pools.is_empty()

  var whole = pools[0]
  for pool in pools[1..] { whole = whole.joined(pool) }
  whole.rate()
}
