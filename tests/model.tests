// Compares the package with a plain model of the spec, over generated steps.

import calibrator { Calibrator, Counts, Delivery, Label, LabelSource, Outcome, Policy, Prediction }
import sim
import tasks

// There are few of each, so that steps often share an id or a score, and land on a deadline.
type Id = a | b | c | d | e
type Level = Int where -1 <= it <= 2
type Ticks = Int where 0 <= it <= 4
type Step = predict(Id, Level) | send(Id, Outcome, List<Ticks>) | wait(Ticks) | retrain | restart
type Steps = List<Step> where it.size <= 40

// The units of time and score, since small numbers alone would miss a limit on either. The
// longest run has to fit in the test clock's 126 years.
table Scale | tick: Duration | score_unit: F64 {
  plain     | 1h             | 1.0
  tiny      | 1ms            | 1e-9
  monthly   | 720h           | 500.0
  huge      | 5000h          | 1e100
}

data World { predictions: List<Prediction> = [], arrivals: List<(Moment, Label)> = [] }
data Counted { score: F64, weight: F64, is_positive: Bool }

fn World.labels_by(self, now: Moment) -> List<Label> {
  @arrivals.filter(arrival => arrival.0 <= now).map(arrival => arrival.1)
}

fn World.counted(self, policy: Policy, now: Moment) -> (List<Counted>, Counts) {
  var counted = List<Counted>(), counts = Counts {}
  for prediction in @predictions {
    labels = @labels_by(now).filter(label => label.id == prediction.id)
    is_positive = labels.any(label => label.outcome is :positive)
    is_over = now >= prediction.at + policy.grace_period
    if not is_over and (labels.is_empty() or policy.early_labels is :hold) {
      counts.pending += 1
      continue
    }

    if is_positive {
      counts.labeled_positive += 1
    } else if labels.is_empty() {
      counts.presumed_negative += 1
    } else {
      counts.labeled_negative += 1
    }

    weight = 0.5.pow((now - prediction.at).float_seconds() / policy.half_life.float_seconds())
    counted.push(Counted { score: prediction.score, weight, is_positive })
  }

  ids = Set.of(@labels_by(now).map(label => label.id))
  counts.unmatched_labels = ids.count(id => not @predictions.any(known => known.id == id))
  (counted, counts)
}

// The max-min formula for isotonic regression.
fn best_fit_at(counted: [Counted], score: F64) -> F64 {
  var largest = 0.0
  for start in counted.filter(one => one.score <= score) {
    var smallest = 1.0
    for end in counted.filter(one => one.score >= score) {
      var positive = 0.0, total = 0.0
      for one in counted.filter(one => start.score <= one.score <= end.score) {
        total += one.weight
        if one.is_positive { positive += one.weight }
      }

      smallest = min(smallest, positive / total)
    }

    largest = max(largest, smallest)
  }

  largest
}

fn expect_agreement(edit model: Calibrator, world: World) {
  now = Clock.now()
  fit = model.retrain(now)
  (counted, counts) = world.counted(model.policy, now)
  expect fit.counts == counts
  expect (fit.curve is none) == counted.is_empty()
  for one in counted {
    expect model.probability(one.score) is some(probability)
      and probability.is_near(best_fit_at(counted, one.score), 1e-9)
  }
}

test "it agrees with a plain model" (steps: Steps, grace: Ticks, holds: Bool, scale: Scale)
    with calibrator {
  tick = scale.tick
  sim.set_max_delay(0ms)  // Calls take no time, so that a refit can land exactly on a deadline.
  early_labels: calibrator.EarlyLabels = if holds { :hold } else { :count }
  policy = Policy { grace_period: tick * grace, half_life: tick * 3, early_labels }
  var model = Calibrator.new(policy), world = World {}
  LabelSource.page_size = 2
  for step in steps {
    match step {
      :predict(id, level) => {
        prediction = Prediction {
          id: id.name,
          score: F64(level) * scale.score_unit,
          at: Clock.now(),
        }

        calibrator.record([prediction])
        if not world.predictions.any(known => known.id == id.name) {
          world.predictions.push(prediction)
        }
      }
      :send(id, outcome, delays) => {
        delivery: Delivery = match delays {
          [] => :lost
          [delay] => :late(tick * delay)
          [first, second, ..] => :twice(tick * first, tick * second)
        }

        LabelSource.send(id.name, outcome, delivery)
        for delay in delays.first_items(2) {
          world.arrivals.push((Clock.now() + tick * delay, Label { id: id.name, outcome }))
        }
      }
      :wait(ticks) => _ = tasks.sleep(tick * ticks)
      :retrain => expect_agreement(edit model, world)
      :restart => model = Calibrator.new(policy)
    }
  }

  expect_agreement(edit model, world)
}
