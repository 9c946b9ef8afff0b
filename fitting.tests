import random
import ./history { Label, Prediction }
import ./isotonic { Curve, Outcome }

const start = Moment.from_seconds(1_800_000_000)
const policy = Policy { grace_period: 10h, half_life: 100h, early_labels: :count }

// Each row is a prediction's score, how long after the start it was made, and its label.
fn history_of(rows: [(Score, Duration, Outcome?)]) -> History {
  var history = History.new()
  for index, (score, offset, label) in rows {
    history.add_prediction(Prediction { id: "{index}", score, at: start + offset })
    if label is some(outcome) { history.add_label(Label { id: "{index}", outcome }) }
  }

  history
}

test "there's no curve until a prediction counts" {
  expect fit_history(history_of([(0.5, 0h, none)]), policy, start + 9h)
    == Fit { at: start + 9h, curve: none, counts: Counts { pending: 1 } }
}

test "an example that's two half-lives older has a quarter of the weight, however late the refit" {
  history = history_of([(0.5, 0h, :positive), (0.5, 200h, none)])
  fit = fit_history(history, policy, start + each(210h, 1_000_000h))
  expect fit.curve?.probability(0.5) == 0.2
}

test "an example that's too old to weigh is left out of the curve" {
  history = history_of([(0.1, 0h, none), (0.9, 200_000h, :positive)])
  expect fit_history(history, policy, start + 200_000h).curve?.probability(0.1) == 1.0
}

test "a labeled prediction with a date far in the future doesn't outweigh the rest" {
  history = history_of([(0.5, 0h, none), (0.5, 900_000h, :positive)])
  expect fit_history(history, policy, start + 10h).curve?.probability(0.5) == 0.0
}

test "the counts say how each prediction stands" {
  var history = history_of([
    (0.1, 0h, :positive),
    (0.2, 0h, :negative),
    (0.3, 9h, :negative),
    (0.4, 0h, none),
    (0.5, 0h, none),
    (0.6, 0h, none),
    (0.7, 9h, none),
  ])

  history.add_label(Label { id: "unknown", outcome: :positive })
  expect fit_history(history, policy, start + 10h).counts == Counts {
    labeled_positive: 1,
    labeled_negative: 2,
    presumed_negative: 3,
    pending: 1,
    unmatched_labels: 1,
  }
}

test "there's a curve whenever a prediction counts, unless there's a minimum and no positive" (
  predictions: List<Prediction>,
  drawn: Policy,
  now: Moment,
) {
  var history = History.new()
  for prediction in predictions { history.add_prediction(prediction) }
  fit = fit_history(history, Policy { ..drawn, min_evidence: 0 }, now)
  expect (fit.curve is none) == (fit.counts.presumed_negative == 0)
  for _, model in fit_history(history, drawn, now).models() {
    expect (model.curve is none) == (model.counts.presumed_negative == 0 or drawn.min_evidence > 0)
  }

  for _, model in fit.models() {
    expect (model.curve is none) == (model.counts.presumed_negative == 0)
  }
}

// The curve that these predictions would have if they were alone in a log, and had no names.
fn curve_alone(
  predictions: [Prediction],
  labels: [Label],
  smoothing: Smoothing,
  now: Moment,
) -> Curve? {
  var history = History.new()
  for one in predictions {
    history.add_prediction(Prediction { ..one, model: "", segment: "" })
  }

  for label in labels { history.add_label(label) }
  fit_history(history, Policy { ..policy, smoothing }, now).curve
}

test "each map is exactly what its own predictions would give alone" (seed: u64) {
  var rng = random.new(seed), history = History.new(), standing = List<Prediction>()
  span = each(300, 300_000)  // The second is long enough for examples to lose their weight.
  for _ in 0..100 {
    prediction = Prediction {
      id: "{rng.below(40)}",
      score: F64(rng.below(6)),
      at: start + 1h * rng.below(span),
      model: "m".repeat(rng.below(3)),
      segment: "s".repeat(rng.below(4)),
    }

    history.add_prediction(prediction)
    if not standing.any(one => one.id == prediction.id and one.model == prediction.model) {
      standing.push(prediction)
    }
  }

  labels = List.filled_by(20, _ => Label { id: "{rng.below(40)}", outcome: :positive })
  for label in labels { history.add_label(label) }
  now = start + 1h * (span - 20)
  smoothing = each(0, 3)
  for name, model in fit_history(history, Policy { ..policy, smoothing }, now).models() {
    own = standing.filter(one => one.model == name)
    expect model.curve == curve_alone(own, labels, smoothing, now)
    for segment, part in model.segments {
      expect part.curve
        == curve_alone(own.filter(one => one.segment == segment), labels, smoothing, now)
    }
  }
}
