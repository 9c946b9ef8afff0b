// Weighted isotonic regression: the rising step function that's closest to a set of outcomes.

part smoothing

must only panic explicitly

import json { Json }

// Any finite number will do, since only the order of scores matters.
pub type Score = F64 where it.is_finite()
pub type Probability = F64 where 0.0 <= it <= 1.0
pub type Weight = F64 where 0.0 < it <= 1.0
pub type Smoothing = Int where it >= 0
pub type Outcome = negative | positive

pub Outcome is Json

pub data Sample { score: Score, outcome: Outcome, weight: Weight }

// A step runs from its score up to the next step's.
pub data Step { from: Score, probability: Probability }

// A map from scores to probabilities.
pub type Curve { pub readonly steps: List<Step> }
  claim @steps.size > 0
  claim every j in 0..@steps.size {
    every i in 0..j {
      @steps[i].from < @steps[j].from and @steps[i].probability < @steps[j].probability
    }
  }

// The first step also covers all the scores below it.
pub fn Curve.probability(self, score: Score) -> Probability uses nothing {
  claim if score < @steps[0].from { result == @steps[0].probability }
  claim every i, step in @steps {
    if step.from <= score and (i == @steps.size - 1 or score < @steps[i + 1].from) {
      result == step.probability
    }
  }

  steps_reached = @steps.partition_point(step => step.from <= score)
  @steps[max(steps_reached - 1, 0)].probability
}

pub proof fn never_decreases(curve: Curve, low: Score, high: Score) {
  require low <= high

  claim curve.probability(low) <= curve.probability(high)
}

// Neighboring samples that share one probability, with the total weight of each outcome.
type Pool { from: Score, positive: F64, negative: F64 }
  claim @positive >= 0.0 and @negative >= 0.0 and (@positive > 0.0 or @negative > 0.0)

fn Pool.of(sample: Sample) -> Pool {
  match sample.outcome {
    :positive => Pool { from: sample.score, positive: sample.weight, negative: 0.0 }
    :negative => Pool { from: sample.score, positive: 0.0, negative: sample.weight }
  }
}

fn Pool.joined(self, next: Pool) -> Pool {
  Pool { from: @from, positive: @positive + next.positive, negative: @negative + next.negative }
}

fn Pool.rate(self) -> Probability {
  total = @positive + @negative
  if not total.is_finite() { panic("weights of at most 1 can't add up to infinity") }

  // Rounding can't take a part over its total, so this needs no clamp.
  prove 0.0 <= @positive / total <= 1.0
  @positive / total
}

// Finds the curve with the least weighted squared error, by pooling adjacent violators, and then
// smooths its steps.
pub fn fit(take samples: List<Sample>, smoothing: Smoothing = 0) -> Curve? {
  claim (result is none) == (old samples).is_empty()
  claim if result is some(curve) {
    every sample in old samples { curve.steps[0].from <= sample.score }
  }

  // With no smoothing, the steps are just those that the pooling finds.
  claim if smoothing == 0 and result is some(curve) {
    unsmoothed = join_neighbors(pools_by_score(old samples), 0.0, none)
    curve.steps.size == unsmoothed.size and every i, step in curve.steps {
      step.from == unsmoothed[i].from and step.probability == unsmoothed[i].rate()
    }
  }

  // Nothing is pooled again unless the smoothed steps would fail to rise.
  claim if smoothing > 0 and result is some(curve) {
    best = join_neighbors(pools_by_score(old samples), 0.0, none)
    distinct = join_neighbors(best, tolerance, none)
    padding = Padding { count: smoothing, rate: overall_rate(best) }
    if is_rising(distinct, tolerance, padding) { identical(curve, curve_of(distinct, padding)) }
  }

  // Smoothing leaves no two steps whose probabilities count as equal. The millionth is written out,
  // so that a slip in `tolerance` can't change the claim along with the code.
  claim if smoothing > 0 and result is some(curve) {
    every i in 1..curve.steps.size {
      curve.steps[i].probability - curve.steps[i - 1].probability >= 0.000001
    }
  }

  if samples.is_empty() { return none }
  best = best_fit(samples)
  if smoothing == 0 { curve_of(best, none) } else { smoothed(best, smoothing) }
}

fn best_fit(take samples: List<Sample>) -> List<Pool> {
  join_neighbors(pools_by_score(samples), min_rise: 0.0, padding: none)
}

fn curve_of(pools: [Pool], padding: Padding?) -> Curve {
  proved require not pools.is_empty() and is_rising(pools, 0.0, padding)

  Curve {
    steps: pools.map(pool => Step { from: pool.from, probability: pool.probability(padding) }),
  }
}

// Joins neighbors, lowest pair first, until each pool has a higher probability than the one before,
// by at least `min_rise`.
fn join_neighbors(parts: [Pool], min_rise: F64, padding: Padding?) -> List<Pool> {
  proved require is_in_order(parts)

  claim is_rising(result, min_rise, padding) and result.is_empty() == parts.is_empty()
  claim parts.is_empty() or result[0].from == parts[0].from
  claim if is_rising(parts, min_rise, padding) { identical(result, parts) }

  var pools = List<Pool>()
  for at, part in parts {
    invariant pools.is_empty() == (at == 0) and is_rising(pools, min_rise, padding)
    invariant at == 0 or pools[0].from == parts[0].from

    var pool = part
    while pools.last() is some(last)
        and not stay_apart(last.probability(padding), pool.probability(padding), min_rise) {
      decreases pools.size
      invariant is_rising(pools, min_rise, padding) and pool.from <= part.from
      invariant every earlier in pools { earlier.from < pool.from }
      invariant if is_rising(parts, min_rise, padding) {
        identical(pools, parts[..at]) and identical(pool, part)
      }

      pool = last.joined(pool)
      _ = pools.pop()
    }

    pools.push(pool)
  }

  pools
}

fn stay_apart(low: Probability, high: Probability, min_rise: F64) -> Bool {
  low < high and high - low >= min_rise
}

spec fn is_in_order(pools: [Pool]) -> Bool {
  every j in 0..pools.size {
    every i in 0..j { pools[i].from < pools[j].from }
  }
}

spec fn is_rising(pools: [Pool], min_rise: F64, padding: Padding?) -> Bool {
  every j in 0..pools.size {
    high = pools[j].probability(padding)
    (j == 0 or high - pools[j - 1].probability(padding) >= min_rise) and every i in 0..j {
      pools[i].from < pools[j].from and pools[i].probability(padding) < high
    }
  }
}

// Returns a pool for each distinct score, in order. Ties have to be pooled before any rates are
// compared, or the fit would depend on the order that they came in.
fn pools_by_score(take samples: List<Sample>) -> List<Pool> {
  claim result.is_empty() == (old samples).is_empty()
  claim is_in_order(result)

  // No sample is left out of its score's pool.
  claim every sample in old samples {
    any pool in result {
      pool.from == sample.score
        and (if sample.outcome is :positive { pool.positive > 0.0 } else { pool.negative > 0.0 })
    }
  }

  samples.sort_by(sample => sample.score)
  var pools = List<Pool>()
  for at, sample in samples {
    invariant at == 0 or pools[pools.size - 1].from == samples[at - 1].score

    if edit pools.last() is some(last) and last.from == sample.score {
      last = last.joined(Pool.of(sample))
    } else {
      pools.push(Pool.of(sample))
    }
  }

  pools
}
