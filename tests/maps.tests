// Each model, and each of its segments, has a map of its own.

import calibrator {
  Calibrator, Counts, Estimate, Evidence, LabelSource, Policy, PredictionLog, Probability, Tally,
}
import tasks
import ./helpers { hour, label_positive, policy, predict }

with calibrator

fn by_segment(probability: Probability) -> Estimate { Estimate { probability, map: :segment } }
fn by_model(probability: Probability) -> Estimate { Estimate { probability, map: :model } }

test "one label serves two models, and no other model borrows their maps" {
  predict("a", 0.2, model: "v1")
  predict("b", 0.8, model: "v1")
  predict("a", 0.9, model: "v2")
  predict("b", 0.1, model: "v2")
  LabelSource.send("a", :positive, :twice(0s, 0s))
  var maps = Calibrator.new(policy)
  expect maps.lookup(0.5, "v1") is none
  fit = maps.retrain(hour(48))

  for score in [-1.0, 0.2, 0.5, 0.8, 9.0] { expect maps.lookup(score, "v1")?.probability == 0.5 }
  expect maps.lookup(0.1, "v2")?.probability == 0.0 and maps.lookup(0.9, "v2")?.probability == 1.0
  expect fit.models().keys() == ["v1", "v2"] and fit.counts.unmatched_labels == 0
  for _, model in fit.models() {
    expect model.counts == Tally { labeled_positive: 1, presumed_negative: 1 }
  }

  for model in ["V1", "v3", ""] { expect maps.lookup(0.5, model) is none }
  expect maps.probability(0.5) is none
}

test "models are listed in order of name, and the Fit's own curve is the unnamed one's" {
  for model in ["é", "v2", "", "v10", "V3", " "] { predict("a", 0.5, model: model) }
  predict("b", 0.5)
  label_positive("a")
  var maps = Calibrator.new(policy)
  fit = maps.retrain(hour(48))

  expect fit.models().keys() == ["", " ", "V3", "v10", "v2", "é"]
  expect fit.models()[""].counts == Tally { labeled_positive: 1, presumed_negative: 1 }
  expect fit.models()[""].curve == fit.curve
  expect maps.probability(0.5) == 0.5 and maps.lookup(0.5, "")?.probability == 0.5
}

test "the unnamed model is listed only once it has a prediction" {
  predict("a", 0.5, model: "v1")
  label_positive("z")
  var maps = Calibrator.new(policy)
  first = maps.retrain(hour(48))
  expect first.models().keys() == ["v1"] and first.counts.unmatched_labels == 1

  predict("z", 0.5, at: hour(47), segment: "uk")
  second = maps.retrain(hour(48))
  expect second.models().keys() == ["", "v1"] and second.counts.unmatched_labels == 0
  unnamed = second.models()[""]
  uk = unnamed.segments["uk"]
  expect unnamed.counts == Tally { pending: 1 } and unnamed.curve is none
  expect uk.counts == Tally { pending: 1 } and uk.curve is none

  _ = maps.retrain(hour(95))
  expect maps.lookup(0.5, "", "uk") == by_segment(1.0) and maps.lookup(0.5, "v1") == by_model(0.0)
}

test "a failure keeps every model's map" {
  for model in ["", "v1", "v2"] { predict("a", 0.5, model: model) }
  var maps = Calibrator.new(policy)
  fit = maps.retrain(hour(48))

  label_positive("a")
  maps.pull()
  predict("a", 0.5, model: "v3")
  if each(false, true) { LabelSource.is_down = true } else { PredictionLog.is_down = true }
  expect maps.retrain(hour(49)) fails _
  expect maps.fit == fit and maps.lookup(0.5, "v3") is none
  for model in ["", "v1", "v2"] { expect maps.lookup(0.5, model)?.probability == 0.0 }
}

test "each model's first prediction stands, with its segment and its time" {
  predict("a", 0.5, model: "v1", segment: "uk")
  predict("a", 0.5, at: hour(24), model: "v2")
  predict("a", 0.9, model: "v1", segment: "fr")
  var maps = Calibrator.new(policy)
  models = maps.retrain(hour(48)).models()
  expect maps.standing("a", hour(48), model: "v1") == :presumed_negative
  expect maps.lookup(0.5, "v1") == by_model(0.0) and models["v1"].segments.keys() == ["uk"]
  expect maps.standing("a", hour(48), model: "v2") == :pending
  expect models["v2"].counts == Tally { pending: 1 } and models["v2"].curve is none

  label_positive("a")
  _ = maps.retrain(hour(72))
  for model in ["v1", "v2"] { expect maps.lookup(0.5, model) == by_model(1.0) }
}

test "a segment uses its own map once it has an example, and never another model's" {
  model = each("", "v1")
  predict("a", 0.5, model: model, segment: "uk")
  predict("b", 0.5, at: hour(1), model: model, segment: "fr")
  predict("c", 0.5, model: model)
  predict("a", 0.5, model: "v2", segment: "fr")
  label_positive("a")
  var maps = Calibrator.new(policy)
  segments = maps.retrain(hour(48)).models()[model].segments

  expect segments.keys() == ["fr", "uk"] and segments["fr"].counts == Tally { pending: 1 }
  expect maps.lookup(0.5, model, "uk") == by_segment(1.0)
  for segment in ["fr", "UK", ""] { expect maps.lookup(0.5, model, segment) == by_model(0.5) }
}

test "a segment that has gone quiet keeps the map of its own examples" {
  predict("a", 0.5, model: "v1", segment: "uk")
  predict("b", 0.5, model: "v1", segment: "uk")
  predict("c", 0.5, at: hour(50_000), model: "v1", segment: "fr")
  label_positive("a")
  var maps = Calibrator.new(policy)
  _ = maps.retrain(hour(60_000))
  expect maps.lookup(0.5, "v1", "uk") == by_segment(0.5)
  expect maps.lookup(0.5, "v1") == by_model(0.0)
}

test "a copy of the result gives scoring tasks the same lookups, whatever is refitted later" {
  predict("a", 0.5, model: "v1", segment: "uk")
  predict("b", 0.5, model: "v1")
  label_positive("a")
  var maps = Calibrator.new(policy)
  fit = maps.retrain(hour(48))
  label_positive("b")
  _ = maps.retrain(hour(49))

  segments: List<Text> = ["uk", "fr"]
  expect tasks.map(segments, segment => fit.lookup(0.5, "v1", segment))
    == [by_segment(1.0), by_model(0.5)]
}

test "a thin segment falls back to its model's map, and does so again when its evidence fades" {
  for n in 0..2 { predict("uk{n}", 0.5, model: "v1", segment: "uk") }
  for n in 0..4 { predict("fr{n}", 0.5, model: "v1", segment: "fr") }
  for n in 0..4 { predict("{n}", 0.5, model: "v1") }
  label_positive("uk0")
  var maps = Calibrator.new(Policy { ..policy, min_evidence: 1 })
  _ = maps.retrain(hour(48))
  expect maps.lookup(0.5, "v1", "uk") == by_segment(0.5)
  for segment in ["fr", "de", ""] { expect maps.lookup(0.5, "v1", segment) == by_model(0.1) }

  label_positive("fr0")
  _ = maps.retrain(hour(49))
  expect maps.lookup(0.5, "v1", "fr") == by_segment(0.25)
  expect maps.lookup(0.5, "v1", "de") == by_model(0.2)

  predict("new", 0.5, at: hour(24), model: "v1")
  _ = maps.retrain(hour(71))
  expect maps.lookup(0.5, "v1", "uk") == by_segment(0.5)
  expect maps.lookup(0.5, "v1", "fr") == by_segment(0.25)
  expect maps.lookup(0.5, "v1", "de") == by_model(0.2)

  v1 = maps.retrain(hour(72)).models()["v1"]
  expect v1.segments["fr"].evidence == Evidence { positive: 0.5, negative: 1.5 }
  expect v1.segments["uk"].evidence == Evidence { positive: 0.5, negative: 0.5 }
  expect v1.evidence == Evidence { positive: 1.0, negative: 5.0 }
  for segment in ["fr", "uk"] {
    expect v1.segments[segment].curve is none
    expect maps.lookup(0.5, "v1", segment) == by_model(1.0 / 6.0)
  }
}

test "positives alone aren't enough" {
  for id in ["a", "b", "c"] { predict(id, 0.5) }
  label_positive("a")
  counting = Policy { ..policy, early_labels: :count }
  var maps = Calibrator.new(Policy { ..counting, min_evidence: 1 })
  var without_minimum = Calibrator.new(counting)
  _ = maps.retrain(hour(1))
  _ = without_minimum.retrain(hour(1))
  expect maps.probability(0.5) is none and without_minimum.probability(0.5) == 1.0

  _ = maps.retrain(hour(48))
  expect maps.probability(0.5) == 1.0 / 3.0

  for id in ["b", "c"] { label_positive(id) }
  expect maps.retrain(hour(49)).evidence == Evidence { positive: 3.0 }
  expect maps.probability(0.5) is none
}

test "another model's newer examples fade nothing" {
  predict("a", 0.2, model: "v1")
  predict("b", 0.8, model: "v1")
  label_positive("b")
  predict("c", 0.5, at: hour(2000), model: "v2")
  var maps = Calibrator.new(Policy { ..policy, half_life: 1h, min_evidence: 1 })
  models = maps.retrain(hour(2048)).models()
  expect models["v1"].evidence == Evidence { positive: 1.0, negative: 1.0 }
  expect maps.lookup(0.2, "v1") == by_model(0.0) and maps.lookup(0.8, "v1") == by_model(1.0)
  expect models["v2"].evidence == Evidence { negative: 1.0 } and maps.lookup(0.5, "v2") is none
}

test "a minimum is met exactly, and a date far in the future fades nothing" {
  for n in 0..6 { predict("{n}", 0.5, model: "v1", segment: "uk") }
  predict("future", 0.5, at: hour(900_000), model: "v1", segment: "uk")
  for id in ["0", "1", "2", "future"] { label_positive(id) }
  min_evidence = each(0, 3, 4, Int.max_value())
  var maps = Calibrator.new(Policy { ..policy, early_labels: :count, min_evidence })
  _ = maps.retrain(hour(48))
  expect maps.lookup(0.5, "v1", "uk") == if min_evidence <= 3 { by_segment(0.5) } else { none }
}

test "a refit at a past time uses later labels, but no later prediction" {
  for id in ["a", "b"] { predict(id, 0.5) }
  predict("c", 0.5, at: hour(60))
  var maps = Calibrator.new(policy)
  _ = maps.retrain(hour(48))
  expect maps.probability(0.5) == 0.0

  for id in ["a", "c"] { label_positive(id) }
  _ = maps.retrain(hour(200))
  expect maps.refit(hour(48)).counts
    == Counts { labeled_positive: 1, presumed_negative: 1, pending: 1 }
  expect maps.probability(0.5) == 0.5
}
