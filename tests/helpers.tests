// Helpers that several files of tests share.

import calibrator { Curve, Fit, LabelSource, Policy, Prediction, Problem, Score }

with calibrator

pub const policy = Policy { grace_period: 48h, half_life: 24h, early_labels: :hold }

pub fn hour(n: Int) -> Moment { Moment.epoch() + 1h * n }

pub fn predict(id: Str, score: Score, at: Moment = hour(0), model: Str = "", segment: Str = "") {
  calibrator.record([Prediction { id, score, at, model, segment }])
}

pub fn label_positive(id: Str) { LabelSource.send(id, :positive, :late(0s)) }

// Each pair is the score where a step begins, and its probability.
pub fn expect_steps(curve: Curve?, expected: [(F64, F64)]) {
  steps = (curve else panic("there's no map")).steps
  expect steps.map(step => step.from) == expected.map(((from, _)) => from)
  for i, step in steps { expect step.probability.is_near(expected[i].1, 1e-12) }
}

// What a retrain or a refit says when it fails, or none if it succeeds.
pub fn problem_of(call: fn() -> Fit fails Problem) -> Text? {
  _ = call() catch problem { return "{problem}" }
  none
}
