fn sample(score: Score, outcome: Outcome, weight: Weight = 1.0) -> Sample {
  Sample { score, outcome, weight }
}

fn fitted(samples: [Sample], smoothing: Smoothing = 0) -> Curve {
  fit(samples, smoothing) else panic("there are no samples")
}

expect fit([]) is none

test "scores whose rates fall share one step" {
  curve = fitted([
    sample(4.0, :positive),
    sample(2.0, :positive),
    sample(1.0, :negative),
    sample(3.0, :negative),
  ])

  expect curve.steps.map(step => (step.from, step.probability))
    == [(1.0, 0.0), (2.0, 0.5), (4.0, 1.0)]
  expect [-1e300, 1.0, 1.9, 2.0, 3.9, 4.0, 1e300].map(score => curve.probability(score))
    == [0.0, 0.0, 0.0, 0.5, 0.5, 1.0, 1.0]
}

test "equal scores share a step, even 0 and -0" {
  curve = fitted([sample(-0.0, :negative, 0.75), sample(0.0, :positive, 0.25)])
  expect curve.steps == [Step { from: 0.0, probability: 0.25 }]
}

test "the smallest weights still give a rate" {
  tiny = F64.from_bits(1)
  curve = fitted([sample(1.0, :positive, tiny), sample(2.0, :negative, tiny)])
  expect curve.probability(1.0) == 0.5
}

// The textbook formula: the best fit at a score is the largest, over the ranges' starts, of the
// smallest, over their ends, of the mean outcome in a range around that score.
fn best_fit_at(samples: [Sample], score: F64) -> F64 {
  var largest = 0.0
  for start in samples.filter(each => each.score <= score) {
    var smallest = 1.0
    for end in samples.filter(each => each.score >= score) {
      var positive = 0.0, total = 0.0
      for inside in samples.filter(each => start.score <= each.score <= end.score) {
        total += inside.weight
        if inside.outcome is :positive { positive += inside.weight }
      }

      smallest = min(smallest, positive / total)
    }

    largest = max(largest, smallest)
  }

  largest
}

// The formula is too slow for long lists.
type Samples = List<Sample> where it.size <= 16
type FewScores = Int where -3 <= it <= 3
type TiedSamples = List<(FewScores, Outcome, u8)> where it.size <= 16

test "the fit is the best one, when scores often tie" (drawn: TiedSamples) {
  samples = drawn.map(((score, outcome, n)) => sample(F64(score), outcome, (F64(n) + 1.0) / 256.0))
  curve = fit(samples) else return
  for one in samples {
    expect curve.probability(one.score).is_near(best_fit_at(samples, one.score), 1e-12)
  }
}

test "the fit is the best one, for any scores and weights" (samples: Samples) {
  curve = fit(samples) else return
  for one in samples {
    expect curve.probability(one.score).is_near(best_fit_at(samples, one.score), 1e-12)
  }
}
