// Checks the fit at sizes that are too large for the plain model, by the conditions that only the
// best rising fit meets.

import calibrator { Calibrator, Curve, Label, LabelPage, LabelSource, Policy, Prediction }
import random

const prediction_count = 20_000

// The total weight at one score, and how much of that is positive.
data Total { weight: F64 = 0.0, positive: F64 = 0.0 }

// A rising fit is the best one if each step is at the mean of its outcomes, and no first part of a
// step has a lower mean than that.
fn expect_best_fit(curve: Curve, totals: [(F64, Total)]) {
  steps = totals.sorted_by(((score, _)) => score)
  for step in steps.chunks_by(((score, _)) => curve.probability(score).bits()) {
    probability = curve.probability(step[0].0)
    var weight = 0.0, positive = 0.0
    for (_, total) in step {
      weight += total.weight
      positive += total.positive
      expect positive / weight >= probability - 1e-9
    }

    expect (positive / weight).is_near(probability, 1e-9)
  }
}

test "the fit of many predictions is the best one, for a short or a long half-life"
    with calibrator {
  half_life = each(1m, 60 * 24h, 3650 * 24h)
  score_count = each(20, 1_000_000)
  var rng = random.new(1), predictions = List<Prediction>(), labels = List<Label>()
  var totals = Map<Int, Total>()
  now = Clock.now()
  for n in 0..prediction_count {
    level = rng.below(score_count)
    hundredths = rng.below(1200)  // Its age is up to 12 half-lives.
    predictions.push(Prediction {
      id: "{n}",
      score: F64(level),
      at: now - half_life / 100 * hundredths,
    })

    weight = 0.5.pow(F64(hundredths) / 100.0)
    edit total = totals.get_or_insert(level, Total {})
    total.weight += weight
    if rng.chance(F64(level) / F64(score_count)) {
      labels.push(Label { id: "{n}", outcome: :positive })
      total.positive += weight
    }
  }

  calibrator.record(predictions)
  LabelSource.fetch.answer_next(:page(LabelPage { labels, cursor: "end", has_more: false }))
  var maps = Calibrator.new(Policy { grace_period: 0s, half_life, early_labels: :hold })
  curve = maps.retrain(now).curve else panic("there's no curve")
  expect_best_fit(curve, totals.map((level, total) => (F64(level), total)))
}
