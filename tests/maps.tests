// Each model has a map of its own.

import calibrator { Calibrator, LabelSource, Policy, Prediction, PredictionLog, Score, Tally }

with calibrator

const policy = Policy { grace_period: 48h, half_life: 24h, early_labels: :hold }

fn hour(n: Int) -> Moment { Moment.epoch() + 1h * n }

fn predict(model: Str, id: Str, score: Score, at: Moment = hour(0)) {
  calibrator.record([Prediction { id, score, at, model }])
}

fn label_positive(id: Str) { LabelSource.send(id, :positive, :late(0s)) }

test "one label serves two models, and no other model borrows their maps" {
  predict("v1", "a", 0.2)
  predict("v1", "b", 0.8)
  predict("v2", "a", 0.9)
  predict("v2", "b", 0.1)
  LabelSource.send("a", :positive, :twice(0s, 0s))
  var maps = Calibrator.new(policy)
  expect maps.lookup(0.5, "v1") is none
  fit = maps.retrain(hour(48))

  for score in [-1.0, 0.2, 0.5, 0.8, 9.0] { expect maps.lookup(score, "v1") == 0.5 }
  expect maps.lookup(0.1, "v2") == 0.0 and maps.lookup(0.9, "v2") == 1.0
  expect fit.models().keys() == ["v1", "v2"] and fit.counts.unmatched_labels == 0
  for _, model in fit.models() {
    expect model.counts == Tally { labeled_positive: 1, presumed_negative: 1 }
  }

  for model in ["V1", "v3", ""] { expect maps.lookup(0.5, model) is none }
  expect maps.probability(0.5) is none
}

test "models are listed in order of name, and the unnamed one is today's" {
  for model in ["é", "v2", "", "v10", "V3", " "] { predict(model, "a", 0.5) }
  predict("", "b", 0.5)
  label_positive("a")
  var maps = Calibrator.new(policy)
  fit = maps.retrain(hour(48))

  expect fit.models().keys() == ["", " ", "V3", "v10", "v2", "é"]
  expect fit.models()[""].counts == Tally { labeled_positive: 1, presumed_negative: 1 }
  expect fit.models()[""].curve == fit.curve
  expect maps.probability(0.5) == 0.5 and maps.lookup(0.5, "") == 0.5
}

test "a failure keeps every model's map" {
  for model in ["", "v1", "v2"] { predict(model, "a", 0.5) }
  var maps = Calibrator.new(policy)
  fit = maps.retrain(hour(48))

  label_positive("a")
  maps.pull()
  predict("v3", "a", 0.5)
  if each(false, true) { LabelSource.is_down = true } else { PredictionLog.is_down = true }
  expect maps.retrain(hour(49)) fails _
  expect maps.fit == fit and maps.lookup(0.5, "v3") is none
  for model in ["", "v1", "v2"] { expect maps.lookup(0.5, model) == 0.0 }
}
