// Smooths plain samples. tests/smoothing.tests does so through a Calibrator.

import ./tests/helpers { expect_steps }

// That many samples of each outcome, at one score.
fn tied(score: Score, positives: Size, negatives: Size) -> List<Sample> {
  List.filled(positives, sample(score, :positive))
    + List.filled(negatives, sample(score, :negative))
}

expect fit([], smoothing: 5) is none

test "smoothing pulls a light step further than a heavy one" {
  curve = fitted(tied(1.0, 0, 6) + tied(2.0, 2, 0), smoothing: 2)
  expect_steps(curve, [(1.0, 0.5 / 8.0), (2.0, 2.5 / 4.0)])
}

test "a top step that's pulled below its neighbor joins it, and no other step is affected" {
  // The overall rate is 5%. By themselves, the last two would give 31 / 120 and then 2 / 21.
  curve = fitted(tied(1.0, 0, 519) + tied(2.0, 30, 70) + tied(3.0, 1, 0), smoothing: 20)
  expect_steps(curve, [(1.0, 1.0 / 539.0), (2.0, 32.0 / 121.0)])
}

test "a bottom step that's pulled above two neighbors joins the first, and may then be low enough" {
  // The overall rate is 50%. By themselves, the first three would give 5 / 11, 7 / 110 and 8 / 110.
  low = tied(1.0, 0, 1) + tied(2.0, 2, 98) + tied(3.0, 3, 97)
  curve = fitted(low + tied(4.0, 191, 0), smoothing: 10)
  expect_steps(curve, [(1.0, 7.0 / 111.0), (3.0, 8.0 / 110.0), (4.0, 196.0 / 201.0)])
}

test "a joined step that's still too high joins its next neighbor too" {
  // The overall rate is 50%. The first two give 6 / 21 together, and the third 25 / 110.
  low = tied(1.0, 0, 1) + tied(2.0, 1, 9) + tied(3.0, 20, 80)
  curve = fitted(low + tied(4.0, 69, 0), smoothing: 10)
  expect_steps(curve, [(1.0, 26.0 / 121.0), (4.0, 74.0 / 79.0)])
}

test "steps that smoothing brings to the same probability are one step" {
  curve = fitted(tied(1.0, 0, 2) + tied(2.0, 1, 5) + tied(3.0, 6, 0), smoothing: 2)
  expect_steps(curve, [(1.0, 0.2), (3.0, 0.875)])  // By themselves, the first two give 0.25.
}

// The first two steps differ in weight, so that smoothing moves them apart.
test "rates that differ by under a millionth are one step, and by more are two" {
  for (gap, step_count) in [(0.99e-6, 2), (1.01e-6, 3)] {
    low = tied(1.0, 0, 100) + tied(2.0, 0, 1) + [sample(2.0, :positive, gap)]
    expect fitted(low + tied(3.0, 100, 0), smoothing: 1).steps.size == step_count
    expect fitted(low + tied(3.0, 100, 0)).steps.size == 3
  }
}

test "close rates are joined lowest pair first" {
  // The second is close to both its neighbors, but the third isn't close to the first two together.
  low = tied(1.0, 0, 100) + tied(2.0, 0, 10) + tied(3.0, 0, 1)
  faint = [sample(2.0, :positive, 7e-6), sample(3.0, :positive, 1.2e-6)]
  curve = fitted(low + faint + tied(4.0, 100, 0), smoothing: 1)
  expect curve.steps.map(step => step.from) == [1.0, 3.0, 4.0]
}

test "probabilities that smoothing brings within a millionth are one step" {
  samples = tied(1.0, 0, 1) + tied(2.0, 1, 0)  // They end up 1 / (smoothing + 1) apart.
  expect fitted(samples, smoothing: 999_000).steps.size == 2
  expect_steps(fitted(samples, smoothing: 1_001_000), [(1.0, 0.5)])
}

test "the largest smoothing gives every score the overall rate" {
  curve = fitted(tied(1.0, 0, 3) + tied(2.0, 1, 0), smoothing: Int.max_value())
  for score in [1.0, 2.0] { expect curve.probability(score).is_near(0.25, 1e-12) }
}

test "samples of one outcome give exactly 0 or 1" (samples: Samples, smoothing: Smoothing) {
  outcome = each(Outcome.all)
  curve = fit(samples.map(one => Sample { ..one, outcome }), smoothing) else return
  expect curve.steps.map(step => step.probability) == [if outcome is :positive { 1.0 } else { 0.0 }]
}

test "smoothing never moves the ends apart" (samples: Samples, smoothing: Smoothing) {
  best = fit(samples) else return
  lowest = best.steps[0].probability
  highest = best.steps[best.steps.size - 1].probability
  for step in fitted(samples, smoothing).steps {
    expect lowest - 1e-12 <= step.probability <= highest + 1e-12
    expect best.steps.any(earlier => earlier.from == step.from)
  }
}

type Count = Int where 0 <= it <= 4
type Added = Int where 1 <= it <= 20
type Copies = Int where 1 <= it <= 3

// There are few scores and small counts, so that neighbors often have the same rate.
data Batch { score: FewScores, positives: Count, negatives: Count }
type Batches = [Batch; 6]

fn samples_of(batches: [Batch], weight: Weight) -> List<Sample> {
  batches
    .flat_map(batch => tied(F64(batch.score), batch.positives, batch.negatives))
    .map(one => Sample { ..one, weight })
}

fn expect_same_answers(one: Curve, another: Curve, samples: [Sample]) {
  for sample in samples {
    expect one.probability(sample.score).is_near(another.probability(sample.score), 1e-12)
  }
}

test "more samples at a score's rate give the same map, at that score or just above it" (
  batches: Batches,
  copies: Copies,
  smoothing: Added,
) {
  samples = samples_of(batches, each(1.0, 0.97, 0.3))
  more = List.filled(copies, samples).flatten()
  together = fit(samples + more, smoothing) else return
  apart = samples + more.map(one => sample(one.score + 0.5, one.outcome, one.weight))
  expect_same_answers(together, fitted(apart, smoothing), samples)
}

test "faded samples don't move the scores that have current ones" (
  batches: Batches,
  old_batches: Batches,
  smoothing: Added,
) {
  current = samples_of(batches, each(1.0, 0.97))
  offset = each(0.0, 0.5)  // With an offset, they all have scores of their own.
  faded = samples_of(old_batches, each(1e-15, 1e-30, 1e-300))
    .map(one => sample(one.score + offset, one.outcome, one.weight))
  without = fit(current, smoothing) else return
  expect_same_answers(without, fitted(faded + current, smoothing), current)
}

fn worth_of(samples: [Sample]) -> F64 { samples.sum(one => one.weight) }

fn positive_worth_of(samples: [Sample]) -> F64 {
  worth_of(samples.filter(one => one.outcome is :positive))
}

test "every step has the formula's probability for the samples that it covers" (
  batches: Batches,
  others: Samples,
  smoothing: Added,
) {
  samples = samples_of(batches, 1.0) + others
  curve = fit(samples, smoothing) else return
  added = F64(smoothing)
  overall = positive_worth_of(samples) / worth_of(samples)
  for step in curve.steps {
    own = samples.filter(one => curve.probability(one.score) == step.probability)
    expected = (positive_worth_of(own) + added * overall) / (worth_of(own) + added)
    expect step.probability.is_near(expected, 1e-12)
  }
}
