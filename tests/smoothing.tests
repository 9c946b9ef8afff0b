// A policy's smoothing pulls each step toward its map's overall rate.

import calibrator {
  Calibrator, Counts, Evidence, Fit, Label, LabelPage, LabelSource, Policy, Prediction, Score,
  Smoothing,
}
import random
import ./helpers { expect_steps, hour, label_positive, policy, predict }

with calibrator

// Logs some positives, and then some negatives, that are otherwise alike. An order that a test
// labels later needs an id of its own, so it's logged by `predict`.
fn log_orders(
  score: Score,
  positives: Size,
  negatives: Size,
  at: Moment = hour(0),
  model: Str = "",
  segment: Str = "",
) {
  ids = List.filled_by(positives + negatives, n => "{score} {at} {segment} {n}")
  calibrator.record(ids.map(id => Prediction { id, score, at, model, segment }))
  for id in ids[..positives] { label_positive(id) }
}

fn retrained(now: Moment, smoothing: Smoothing = 10) -> Fit {
  var maps = Calibrator.new(Policy { ..policy, smoothing })
  maps.retrain(now)
}

fn is_about(probability: F64?, expected: F64) -> Bool {
  probability is some(found) and found.is_near(expected, 1e-12)
}

test "the ends move in" {
  log_orders(0.2, 0, 1)
  log_orders(0.8, 1, 0)
  var maps = Calibrator.new(Policy { ..policy, smoothing: 2 }), plain = Calibrator.new(policy)
  expect_steps(maps.retrain(hour(48)).curve, [(0.2, 1.0 / 3.0), (0.8, 2.0 / 3.0)])
  _ = plain.retrain(hour(48))

  for low in [0.0, 0.2] {
    expect is_about(maps.probability(low), 1.0 / 3.0) and plain.probability(low) == 0.0
  }

  for high in [0.8, 1.0] {
    expect is_about(maps.probability(high), 2.0 / 3.0) and plain.probability(high) == 1.0
  }
}

test "added examples aren't evidence" {
  log_orders(0.1, 0, 90)
  log_orders(0.9, 5, 5)
  var maps = Calibrator.new(Policy { ..policy, smoothing: 20 })
  fit = maps.retrain(hour(48))
  expect is_about(maps.probability(0.1), 1.0 / 110.0) and is_about(maps.probability(0.9), 0.2)
  expect fit.counts == Counts { labeled_positive: 5, presumed_negative: 95 }
  expect fit.evidence == Evidence { positive: 5.0, negative: 95.0 }

  var with_minimum = Calibrator.new(Policy { ..policy, smoothing: 20, min_evidence: 6 })
  _ = with_minimum.retrain(hour(48))
  for score in [0.1, 0.9] { expect with_minimum.probability(score) is none }
}

test "equal neighbors are one step" {
  for score in [0.1, 0.2, 0.3] { log_orders(score, 0, 1) }
  log_orders(0.9, 1, 0)
  var maps = Calibrator.new(Policy { ..policy, smoothing: 1 })
  expect_steps(maps.retrain(hour(48)).curve, [(0.1, 1.0 / 16.0), (0.9, 5.0 / 8.0)])
  for score in [0.1, 0.2, 0.3] { expect is_about(maps.probability(score), 1.0 / 16.0) }
  expect is_about(maps.probability(0.9), 5.0 / 8.0)
}

test "an older example is pulled further" {
  log_orders(0.2, 0, 1)
  log_orders(0.8, 1, 0, at: hour(24))
  var maps = Calibrator.new(Policy { ..policy, smoothing: 1 })
  for now in [72, 500] {
    _ = maps.retrain(hour(now))
    expect is_about(maps.probability(0.2), 4.0 / 9.0) and is_about(maps.probability(0.8), 5.0 / 6.0)
  }
}

test "each map has its own rate and worths" {
  log_orders(0.2, 0, 1, model: "v1", segment: "uk")
  log_orders(0.8, 1, 0, model: "v1", segment: "uk")
  log_orders(0.2, 0, 2, at: hour(24), model: "v1")
  var maps = Calibrator.new(Policy { ..policy, smoothing: 2 })
  fit = maps.retrain(hour(72))

  for (segment, score, expected) in [
    ("uk", 0.2, 1.0 / 3.0),
    ("uk", 0.8, 2.0 / 3.0),
    ("fr", 0.2, 2.0 / 27.0),
    ("fr", 0.8, 1.0 / 3.0),
  ] {
    estimate = maps.lookup(score, "v1", segment) else panic("there's no map")
    expect is_about(estimate.probability, expected)
    expect (estimate.map is :segment) == (segment == "uk")
    expect fit.lookup(score, "v1", segment) == estimate
  }
}

test "one outcome, and then a late label" {
  log_orders(0.2, 0, 1)
  predict("b", 0.8)
  var maps = Calibrator.new(Policy { ..policy, smoothing: 5 })
  _ = maps.retrain(hour(48))
  for score in [0.2, 0.8] { expect maps.probability(score) == 0.0 }

  LabelSource.send("b", :positive, :twice(0s, 0s))
  _ = maps.retrain(hour(49))
  expect is_about(maps.probability(0.2), 5.0 / 12.0) and is_about(maps.probability(0.8), 7.0 / 12.0)
}

test "one order at the top never looks safer than the orders below it" {
  log_orders(0.8, 30, 70)
  log_orders(0.1, 0, 519)
  log_orders(0.9, 1, 0)
  var maps = Calibrator.new(Policy { ..policy, smoothing: 20 })
  expect_steps(maps.retrain(hour(48)).curve, [(0.1, 1.0 / 539.0), (0.8, 32.0 / 121.0)])
  expect maps.probability(0.9) == maps.probability(0.8)
}

test "a step that rests on one ancient example adds nothing to the step that it joins" {
  log_orders(0.1, 0, 1)
  log_orders(0.5, 1, 1, at: hour(20_000))
  log_orders(0.9, 1, 0, at: hour(20_000))
  var maps = Calibrator.new(Policy { ..policy, smoothing: 3 })
  expect_steps(maps.retrain(hour(20_048)).curve, [(0.1, 3.0 / 5.0), (0.9, 3.0 / 4.0)])
}

test "20,000 orders whose risk runs from 0.2% to 30% give ends that a team can use" {
  var rng = random.new(u64(each(0..5))), predictions = List<Prediction>(), labels = List<Label>()
  for n in 0..20_000 {
    score = rng.float()
    predictions.push(Prediction { id: "{n}", score, at: hour(0) })
    if rng.chance(0.002 * 150.0.pow(score)) { labels.push(Label { id: "{n}", outcome: :positive }) }
  }

  calibrator.record(predictions)
  LabelSource.fetch.answer_next(:page(LabelPage { labels, cursor: "end", has_more: false }))
  var plain = Calibrator.new(Policy { ..policy, min_evidence: 10 })
  _ = plain.retrain(hour(48))
  expect plain.probability(0.0) == 0.0

  var maps = Calibrator.new(Policy { ..plain.policy, smoothing: 10 })
  steps = (maps.refit(hour(48)).curve else panic("there's no map")).steps
  expect 0.0002 < steps[0].probability < 0.01
  expect 0.2 < steps[steps.size - 1].probability < 0.4
  for i in 1..steps.size { expect steps[i - 1].probability < steps[i].probability }
}

test "neighbors with the same rate are one step, however their rates round" {
  log_orders(0.1, 0, 20, at: hour(1))
  log_orders(0.5, 1, 2)
  log_orders(0.8, 3, 6)
  steps = (retrained(hour(49)).curve else panic("there's no map")).steps
  expect steps.map(step => "{step.from} {step.probability.to_fixed(4)}")
    == ["0.1 0.0409", "0.5 0.2361"]
}

test "one faded positive doesn't split a step" {
  log_orders(0.1, 0, 490, at: hour(2400))
  log_orders(0.3, 0, 10, at: hour(2400))
  log_orders(0.5, 30, 70, at: hour(2400))
  log_orders(0.3, 1, 0)
  expect_steps(retrained(hour(2448)).curve, [(0.1, 1.0 / 1020.0), (0.5, 61.0 / 220.0)])
  expect_steps(retrained(hour(2448), smoothing: 0).curve, [(0.1, 0.0), (0.3, 0.0), (0.5, 0.3)])
}

test "steps that rise once they're smoothed all stay" {
  for k in 0..=10 { log_orders(F64(k), k, 10 - k) }
  expect_steps(retrained(hour(48)).curve, List.filled_by(11, k => (F64(k), F64(k + 5) / 20.0)))
}

test "orders that have faded to nothing don't move the map, but are counted" {
  log_orders(0.1, 0, 500, at: hour(2400))
  log_orders(0.5, 30, 70, at: hour(2400))
  expected = [(0.1, 1.0 / 1020.0), (0.5, 61.0 / 220.0)]
  expect_steps(retrained(hour(2448)).curve, expected)

  for n, score in [0.66, 0.70, 0.74, 0.78, 0.82, 0.86, 0.90] { log_orders(score, 4 + n, 6 - n) }
  fit = retrained(hour(2448))
  expect_steps(fit.curve, expected)
  expect fit.counts == Counts { labeled_positive: 30 + 49, presumed_negative: 570 + 21 }
}

test "a late chargeback at the top raises the step that it joins" {
  log_orders(0.1, 0, 500)
  log_orders(0.5, 30, 70)
  predict("top", 0.9)
  var maps = Calibrator.new(Policy { ..policy, smoothing: 10 })
  _ = maps.retrain(hour(48))
  for score in [0.5, 0.9] { expect is_about(maps.probability(score), 6110.0 / 22237.0) }

  label_positive("top")
  _ = maps.retrain(hour(48))
  for score in [0.5, 0.9] { expect is_about(maps.probability(score), 18941.0 / 66711.0) }
}

test "steps that are equal once they're smoothed are smoothed as one" {
  log_orders(0.1, 0, 8)
  log_orders(0.5, 3, 7)
  log_orders(0.9, 1, 1)
  expect_steps(retrained(hour(48)).curve, [(0.1, 1.0 / 9.0), (0.5, 3.0 / 11.0)])
}

test "a thin segment falls back to its model's smoothed map" {
  log_orders(0.2, 0, 3, segment: "uk")
  log_orders(0.8, 1, 0, segment: "uk")
  for score in [0.2, 0.8] { log_orders(score, 0, 1, segment: "fr") }
  var maps = Calibrator.new(Policy { ..policy, min_evidence: 1, smoothing: 2 })
  _ = maps.retrain(hour(48))

  for (segment, score, expected) in [
    ("uk", 0.2, 1.0 / 10.0),
    ("uk", 0.8, 1.0 / 2.0),
    ("fr", 0.2, 1.0 / 18.0),
    ("fr", 0.8, 1.0 / 3.0),
  ] {
    estimate = maps.lookup(score, "", segment) else panic("there's no map")
    expect is_about(estimate.probability, expected)
    expect (estimate.map is :segment) == (segment == "uk")
  }
}
