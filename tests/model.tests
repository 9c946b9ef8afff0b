// Compares the package with a plain model of the spec, over generated steps.

import calibrator {
  Calibrator, Counts, Delivery, Estimate, Evidence, Label, LabelSource, ModelFit, Outcome, Policy,
  Prediction, SegmentFit, Tally,
}
import sim
import tasks

// There are few of each, so that steps often share an id or a score, and land on a deadline.
type Id = a | b | c | d | e
type Level = Int where -1 <= it <= 2
type Ticks = Int where 0 <= it <= 4
type Name = Int where 0 <= it <= 2
type Minimum = Int where 0 <= it <= 2
type Added = Int where 1 <= it <= 20

type Step =
  | predict(id: Id, level: Level, model: Name, segment: Name, age: Ticks)
  | send(Id, Outcome, List<Ticks>)
  | wait(Ticks)
  | retrain
  | restart

type Steps = List<Step> where it.size <= 40

// Models and segments have the same names, so that a mix-up would show.
const names: List<Text> = ["", "y", "x"]

// The units of time and score, since small numbers alone would miss a limit on either. The
// longest run has to fit in the test clock's 126 years.
table Scale | tick: Duration | score_unit: F64 {
  plain     | 1h             | 1.0
  tiny      | 1ms            | 1e-9
  monthly   | 720h           | 500.0
  huge      | 5000h          | 1e100
}

data World { predictions: List<Prediction> = [], arrivals: List<(Moment, Label)> = [] }
data Counted { score: F64, at: Moment, weight: F64, is_positive: Bool }

fn World.labels_by(self, now: Moment) -> List<Label> {
  @arrivals.filter(arrival => arrival.0 <= now).map(arrival => arrival.1)
}

// Takes all the model's predictions if the segment is empty.
fn World.counted(
  self,
  model: Str,
  segment: Str,
  policy: Policy,
  now: Moment,
) -> (List<Counted>, Tally) {
  var counted = List<Counted>(), counts = Tally {}
  for prediction in @predictions {
    if prediction.model != model or (segment != "" and prediction.segment != segment) { continue }
    labels = @labels_by(now).filter(label => label.id == prediction.id)
    is_positive = labels.any(label => label.outcome is :positive)
    is_over = now >= prediction.at + policy.grace_period
    if not is_over and (labels.is_empty() or policy.early_labels is :hold) {
      counts.pending += 1
      continue
    }

    if is_positive {
      counts.labeled_positive += 1
    } else if labels.is_empty() {
      counts.presumed_negative += 1
    } else {
      counts.labeled_negative += 1
    }

    weight = 0.5.pow((now - prediction.at).float_seconds() / policy.half_life.float_seconds())
    counted.push(Counted { score: prediction.score, at: prediction.at, weight, is_positive })
  }

  (counted, counts)
}

fn World.unmatched_labels(self, now: Moment) -> Int {
  ids = Set.of(@labels_by(now).map(label => label.id))
  ids.count(id => not @predictions.any(known => known.id == id))
}

fn evidence_of(counted: [Counted], all_of_model: [Counted], policy: Policy) -> Evidence {
  var evidence = Evidence {}
  for one in counted {
    var age = 0s
    for other in all_of_model { age = max(age, other.at - one.at) }
    worth = 0.5.pow(F64(age.micros()) / F64(policy.half_life.micros()))
    if one.is_positive { evidence.positive += worth } else { evidence.negative += worth }
  }

  evidence
}

fn has_map(counted: [Counted], all_of_model: [Counted], policy: Policy) -> Bool {
  evidence = evidence_of(counted, all_of_model, policy)
  not counted.is_empty() and min(evidence.positive, evidence.negative) >= F64(policy.min_evidence)
}

// The max-min formula for isotonic regression.
fn best_fit_at(counted: [Counted], score: F64) -> F64 {
  var largest = 0.0
  for start in counted.filter(one => one.score <= score) {
    var smallest = 1.0
    for end in counted.filter(one => one.score >= score) {
      var positive = 0.0, total = 0.0
      for one in counted.filter(one => start.score <= one.score <= end.score) {
        total += one.weight
        if one.is_positive { positive += one.weight }
      }

      smallest = min(smallest, positive / total)
    }

    largest = max(largest, smallest)
  }

  largest
}

// The examples of one step, and what they're worth.
data Run { scores: List<F64>, positive: F64, total: F64 }

// Joins the lowest pair that doesn't rise by a millionth, and starts again, until there's none.
fn join_until_rising(edit runs: List<Run>, value_of: fn(Run) -> F64) {
  loop {
    rises = List.filled_by(runs.size - 1, at => value_of(runs[at + 1]) - value_of(runs[at]))
    at = rises.find_where(rise => rise < 0.000001) else return
    higher = runs.remove(at + 1)
    runs[at].scores += higher.scores
    runs[at].positive += higher.positive
    runs[at].total += higher.total
  }
}

// Returns the scores of each step of the smoothed map, and its probability.
fn smoothed_steps(counted: [Counted], smoothing: Int) -> List<(List<F64>, F64)> {
  var newest = 0.0
  for one in counted { newest = max(newest, one.weight) }

  // Each of these is a step of the best fit.
  by_score = counted.sorted_by(one => one.score)
  var runs = by_score.chunks_by(one => best_fit_at(counted, one.score).bits()).map(step => Run {
    scores: step.map(one => one.score),
    positive: step.sum(one => if one.is_positive { one.weight / newest } else { 0.0 }),
    total: step.sum(one => one.weight / newest),
  })

  overall = runs.sum(run => run.positive) / runs.sum(run => run.total)
  join_until_rising(edit runs, run => run.positive / run.total)
  join_until_rising(edit runs, run => formula(run, smoothing, overall))
  runs.map(run => (run.scores, formula(run, smoothing, overall)))
}

fn formula(run: Run, smoothing: Int, overall: F64) -> F64 {
  (run.positive + F64(smoothing) * overall) / (run.total + F64(smoothing))
}

// Compares a fresh calibrator that smooths with `plain`, which doesn't, and has just retrained.
fn expect_smoothing(plain: Calibrator, world: World, smoothing: Added, now: Moment) {
  var maps = Calibrator.new(Policy { ..plain.policy, smoothing })
  fit = maps.refit(now)
  before = plain.fit else panic("it hasn't retrained")
  expect fit.counts == before.counts and fit.models().keys() == before.models().keys()
  for model, best in before.models() {
    own = fit.models()[model]
    expect own.segments.keys() == best.segments.keys()
    for segment in [""] + best.segments.keys() {
      part = part_of(own, segment)
      best_part = part_of(best, segment)
      expect part.counts == best_part.counts and part.evidence == best_part.evidence
      expect (part.curve is none) == (best_part.curve is none)
      curve = part.curve else continue
      steps = smoothed_steps(world.counted(model, segment, maps.policy, now).0, smoothing)
      expect curve.steps.size == steps.size
      for (scores, expected) in steps {
        for score in scores {
          estimate = maps.lookup(score, model, segment) else panic("no map")
          expect estimate.probability.is_near(expected, 1e-9)
          expect curve.probability(score) == estimate.probability
        }
      }
    }
  }
}

// Takes the model's own counts, evidence and curve if the segment is empty.
fn part_of(model: ModelFit, segment: Str) -> SegmentFit {
  if segment != "" { return model.segments[segment] }
  SegmentFit { counts: model.counts, evidence: model.evidence, curve: model.curve }
}

fn expect_agreement(edit maps: Calibrator, world: World, smoothing: Added) {
  now = Clock.now()
  fit = maps.retrain(now)
  (_, unnamed) = world.counted("", "", maps.policy, now)
  expect fit.counts == Counts {
    labeled_positive: unnamed.labeled_positive,
    labeled_negative: unnamed.labeled_negative,
    presumed_negative: unnamed.presumed_negative,
    pending: unnamed.pending,
    unmatched_labels: world.unmatched_labels(now),
  }

  models = fit.models()
  expect fit.curve == models.get("")?.curve
  expect models.keys() == names.filter(name => world.predictions.any(p => p.model == name)).sorted()
  for name, model in models {
    expect_listing(part_of(model, ""), world, name, "", maps.policy, now)
    own = world.predictions.filter(p => p.model == name and p.segment != "")
    expect model.segments.keys() == Set.of(own.map(p => p.segment)).keys().sorted()
    for segment, part in model.segments {
      expect_listing(part, world, name, segment, maps.policy, now)
    }
  }

  for model in names {
    for segment in names { expect_lookups(maps, world, model, segment, now) }
  }

  expect_smoothing(maps, world, smoothing, now)
}

fn expect_listing(
  listed: SegmentFit,
  world: World,
  model: Str,
  segment: Str,
  policy: Policy,
  now: Moment,
) {
  (all_of_model, _) = world.counted(model, "", policy, now)
  (counted, counts) = world.counted(model, segment, policy, now)
  evidence = evidence_of(counted, all_of_model, policy)
  expect listed.counts == counts
  expect listed.evidence.positive.is_near(evidence.positive, 1e-9)
  expect listed.evidence.negative.is_near(evidence.negative, 1e-9)
  expect (listed.curve is not none) == has_map(counted, all_of_model, policy)
}

fn expect_lookups(maps: Calibrator, world: World, model: Str, segment: Str, now: Moment) {
  (all_of_model, _) = world.counted(model, "", maps.policy, now)
  (of_segment, _) = world.counted(model, segment, maps.policy, now)
  if not has_map(all_of_model, all_of_model, maps.policy) {
    expect maps.lookup(0.0, model, segment) is none
    return
  }

  is_own = segment != "" and has_map(of_segment, all_of_model, maps.policy)
  counted = if is_own { of_segment } else { all_of_model }
  for one in counted {
    Estimate { probability, map } = maps.lookup(one.score, model, segment) else panic("no map")
    expect probability.is_near(best_fit_at(counted, one.score), 1e-9)
    expect (map is :segment) == is_own
    if model == "" and segment == "" { expect maps.probability(one.score) == probability }
  }
}

// `last_model` limits how many models there are, so that some runs give one model many examples.
test "it agrees with a plain model" (
  steps: Steps,
  grace: Ticks,
  holds: Bool,
  scale: Scale,
  min_evidence: Minimum,
  last_model: Name,
  smoothing: Added,
) with calibrator {
  tick = scale.tick
  sim.set_max_delay(0ms)  // Calls take no time, so that a refit can land exactly on a deadline.
  early_labels: calibrator.EarlyLabels = if holds { :hold } else { :count }
  policy = Policy { grace_period: tick * grace, half_life: tick * 3, early_labels, min_evidence }
  var maps = Calibrator.new(policy), world = World {}
  LabelSource.page_size = 2
  for step in steps {
    match step {
      :predict(id, level, model, segment, age) => {
        prediction = Prediction {
          id: id.name,
          score: F64(level) * scale.score_unit,
          at: Clock.now() - tick * age,
          model: names[min(model, last_model)],
          segment: names[segment],
        }

        calibrator.record([prediction])
        if not world.predictions.any(p => p.id == id.name and p.model == prediction.model) {
          world.predictions.push(prediction)
        }
      }
      :send(id, outcome, delays) => {
        delivery: Delivery = match delays {
          [] => :lost
          [delay] => :late(tick * delay)
          [first, second, ..] => :twice(tick * first, tick * second)
        }

        LabelSource.send(id.name, outcome, delivery)
        for delay in delays.first_items(2) {
          world.arrivals.push((Clock.now() + tick * delay, Label { id: id.name, outcome }))
        }
      }
      :wait(ticks) => _ = tasks.sleep(tick * ticks)
      :retrain => expect_agreement(edit maps, world, smoothing)
      :restart => maps = Calibrator.new(policy)
    }
  }

  expect_agreement(edit maps, world, smoothing)
}

// Each batch's score is its rate, so the best fit has many steps, and smoothing has many to join.
data Batch { positives: Ticks, negatives: Ticks, half_lives_old: Ticks }

test "it joins the same steps as the plain model" (batches: [Batch; 6], smoothing: Added)
    with calibrator {
  policy = Policy { grace_period: 0s, half_life: 1h, early_labels: :hold }
  var plain = Calibrator.new(policy), world = World {}
  now = Clock.now()
  for batch in batches {
    size = batch.positives + batch.negatives
    for n in 0..size {
      id = "{world.predictions.size}"
      score = F64(batch.positives) / F64(size)
      world.predictions.push(Prediction { id, score, at: now - 1h * batch.half_lives_old })
      if n < batch.positives { world.arrivals.push((now, Label { id, outcome: :positive })) }
    }
  }

  calibrator.record(world.predictions)
  for label in world.labels_by(now) { LabelSource.send(label.id, label.outcome, :late(0s)) }
  _ = plain.retrain(now)
  expect_smoothing(plain, world, smoothing, now)
}
