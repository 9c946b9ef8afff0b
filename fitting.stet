// Fits a curve for each model and segment in a history, with older examples weighted down.

must only panic explicitly

import ./history {
  Example, Group, HalfLife, History, ModelHistory, Policy, examples_ignore_smoothing,
}
import ./isotonic { Curve, Outcome, Probability, Sample, Score, Smoothing, Weight }

// A float can't hold a weight that has been halved many more times than this.
const max_half_lives = 1000.0

// The result of a refit. The unnamed model's part is in the fields that name no model, and only
// there, so that a program that names none can still build a Fit or compare with one.
pub data Fit {
  at: Moment,
  curve: Curve?,
  counts: Counts,
  evidence: Evidence = Evidence {},
  segments: Map<Text, SegmentFit> = Map(),
  named_models: Map<Text, ModelFit> = Map(),
}

// The first four add up to the number of the unnamed model's predictions, and the unmatched labels
// are for the whole log. If those keep growing, the label source probably spells ids differently
// from the log.
pub data Counts {
  labeled_positive: Int = 0,
  labeled_negative: Int = 0,
  presumed_negative: Int = 0,
  pending: Int = 0,
  unmatched_labels: Int = 0,
}

// How a model's or a segment's predictions stood. These add up to the number of them.
pub data Tally {
  labeled_positive: Int = 0,
  labeled_negative: Int = 0,
  presumed_negative: Int = 0,
  pending: Int = 0,
}

// What the examples of each outcome are worth. One is worth 1 if it's as new as its model's newest
// example, and half as much for each half-life that it's older.
pub data Evidence { positive: F64 = 0.0, negative: F64 = 0.0 }

pub spec fn Evidence.meets(self, policy: Policy) -> Bool {
  @positive >= F64(policy.min_evidence) and @negative >= F64(policy.min_evidence)
}

// A model's counts, evidence and curve are of all its predictions, whatever their segment. It lists
// each segment that has one of them, in order of name.
pub data ModelFit {
  counts: Tally = Tally {},
  evidence: Evidence = Evidence {},
  curve: Curve? = none,
  segments: Map<Text, SegmentFit> = Map(),
}

// A segment or a model has no curve if it has no example, or less than the minimum of evidence.
pub data SegmentFit { counts: Tally, evidence: Evidence, curve: Curve? }

// A lookup's answer, and whose map it came from.
pub data Estimate { probability: Probability, map: MapKind }
pub type MapKind = segment | model

// Lists every model that has a prediction, in order of name. It copies their curves.
pub fn Fit.models(self) -> Map<Text, ModelFit> uses nothing {
  Counts { labeled_positive, labeled_negative, presumed_negative, pending, .. } = @counts
  counts = Tally { labeled_positive, labeled_negative, presumed_negative, pending }
  var models = Map<Text, ModelFit>()
  if counts != Tally {} {
    models[""] = ModelFit { counts, evidence: @evidence, curve: @curve, segments: @segments }
  }

  for name, model in @named_models { models[name] = model }
  models
}

// One model's part of the result, which is empty if it has no prediction.
pub spec fn Fit.of_model(self, model: Str) -> ModelFit {
  if not model.is_empty() { return @named_models.get(model) else ModelFit {} }
  Counts { labeled_positive, labeled_negative, presumed_negative, pending, .. } = @counts
  counts = Tally { labeled_positive, labeled_negative, presumed_negative, pending }
  ModelFit { counts, evidence: @evidence, curve: @curve, segments: @segments }
}

// Whether every map has the minimum of evidence.
pub spec fn Fit.has_no_thin_map(self, policy: Policy) -> Bool {
  every model: Text { @of_model(model).has_no_thin_map(policy) }
}

spec fn ModelFit.has_no_thin_map(self, policy: Policy) -> Bool {
  (@curve is none or @evidence.meets(policy))
    and every _, part in @segments { part.curve is none or part.evidence.meets(policy) }
}

// Uses the segment's map if it has one, or else the model's. Returns none if the model has no map.
pub fn Fit.lookup(self, score: Score, model: Str, segment: Str = "") -> Estimate? uses nothing {
  spec own = @of_model(model)

  claim (result is none) == (own.curve is none)
  claim if own.curve is some(fallback) {
    if own.segments.get(segment) is some(part) and part.curve is some(curve) {
      result == Estimate { probability: curve.probability(score), map: :segment }
    } else {
      result == Estimate { probability: fallback.probability(score), map: :model }
    }
  }

  if model.is_empty() { return estimate(score, @curve, @segments.get(segment)) }
  named = try @named_models.get(model)
  estimate(score, named.curve, named.segments.get(segment))
}

fn estimate(score: Score, model_curve: Curve?, segment: read SegmentFit?) -> Estimate? {
  fallback = try model_curve
  if segment is some(part) and part.curve is some(curve) {
    Estimate { probability: curve.probability(score), map: :segment }
  } else {
    Estimate { probability: fallback.probability(score), map: :model }
  }
}

pub fn fit_history(history: History, policy: Policy, now: Moment) -> Fit {
  claim result.at == now
  claim result.counts.unmatched_labels == history.unmatched_label_count()
  claim result.has_no_thin_map(policy)

  // Each model's part comes from its own history alone.
  claim every model: Text {
    if history.of_model(model) is some(known) {
      fit_model(known, policy, now) returns _
        and identical(result.of_model(model), fit_model(known, policy, now))
    } else {
      identical(result.of_model(model), ModelFit {})
    }
  }

  var unnamed = ModelFit {}, named_models = Map<Text, ModelFit>()
  names = history.model_names().sorted()
  for at, name in names {
    invariant every model: Text {
      so_far = if model.is_empty() { unnamed } else { named_models.get(model) else ModelFit {} }
      if names[..at].has(model) and history.of_model(model) is some(done) {
        fit_model(done, policy, now) returns _ and identical(so_far, fit_model(done, policy, now))
      } else {
        identical(so_far, ModelFit {})
      }
    }

    known = history.of_model(name) else panic("a listed model has predictions")
    fit = fit_model(known, policy, now)
    if name.is_empty() { unnamed = fit } else { named_models[name] = fit }
  }

  Tally { labeled_positive, labeled_negative, presumed_negative, pending } = unnamed.counts
  unmatched_labels = history.unmatched_label_count()
  Fit {
    at: now,
    curve: unnamed.curve,
    counts: Counts {
      labeled_positive,
      labeled_negative,
      presumed_negative,
      pending,
      unmatched_labels,
    },
    evidence: unnamed.evidence,
    segments: unnamed.segments,
    named_models,
  }
}

// If two histories agree on a model's predictions and on the labels, nothing else in them matters.
pub proof fn ignores_other_models(
  one: History,
  another: History,
  policy: Policy,
  now: Moment,
  score: Score,
  model: Str,
  segment: Str,
) {
  require identical(one.of_model(model), another.of_model(model))

  claim if fit_history(one, policy, now) returns first {
    if fit_history(another, policy, now) returns second {
      first.lookup(score, model, segment) == second.lookup(score, model, segment)
    }
  }
}

// Smoothing changes no count and no evidence, and neither gives a map nor takes one away.
pub proof fn smoothing_only_moves_steps(
  history: History,
  policy: Policy,
  smoothing: Smoothing,
  now: Moment,
  model: Text,
  segment: Text,
) {
  claim if fit_history(history, policy, now) returns first {
    if fit_history(history, Policy { ..policy, smoothing }, now) returns second {
      first.counts == second.counts
        and is_alike(first.of_model(model).whole(), second.of_model(model).whole())
        and is_alike(
          first.of_model(model).segments.get(segment),
          second.of_model(model).segments.get(segment),
        )
    }
  }

  if history.of_model(model) is some(known) {
    model_is_alike(known, policy, smoothing, now, segment)
  }

  if history.of_model("") is some(known) { model_is_alike(known, policy, smoothing, now, segment) }
}

proof fn model_is_alike(
  known: ModelHistory,
  policy: Policy,
  smoothing: Smoothing,
  now: Moment,
  segment: Text,
) {
  claim if fit_model(known, policy, now) returns first {
    if fit_model(known, Policy { ..policy, smoothing }, now) returns second {
      is_alike(first.whole(), second.whole())
        and is_alike(first.segments.get(segment), second.segments.get(segment))
    }
  }

  examples_ignore_smoothing(known.whole(), policy, smoothing, now)
  if known.of_segment(segment) is some(group) {
    examples_ignore_smoothing(group, policy, smoothing, now)
  }
}

spec fn ModelFit.whole(self) -> SegmentFit {
  SegmentFit { counts: @counts, evidence: @evidence, curve: @curve }
}

// Whether two parts are the same, apart from their curves' steps.
spec fn is_alike(one: SegmentFit?, another: SegmentFit?) -> Bool {
  one?.counts == another?.counts
    and identical(one?.evidence, another?.evidence)
    and (one?.curve is none) == (another?.curve is none)
}

fn fit_model(history: ModelHistory, policy: Policy, now: Moment) -> ModelFit {
  spec picked = history.whole().examples(policy, now)
  spec latest = picked.max_by(example => example.at)?.at else now
  spec overall = SegmentFit {
    counts: result.counts,
    evidence: result.evidence,
    curve: result.curve,
  }

  claim result.has_no_thin_map(policy)

  // The model's map comes from all its predictions, and a segment's from just those in it.
  claim fit_part(picked, history.whole().prediction_count(), latest, policy) returns _
    and identical(overall, fit_part(picked, history.whole().prediction_count(), latest, policy))
  claim every segment: Text {
    if history.of_segment(segment) is some(group) {
      result.segments.get(segment) is some(part)
        and fit_segment(group, latest, policy, now) returns _
        and identical(part, fit_segment(group, latest, policy, now))
    } else {
      not result.segments.has(segment)
    }
  }

  examples = history.whole().examples(policy, now)
  newest = examples.max_by(example => example.at)?.at else now  // With none, nothing is aged.
  whole = fit_part(examples, history.whole().prediction_count(), newest, policy)
  var segments = Map<Text, SegmentFit>()
  names = history.segment_names().sorted()
  for at, name in names {
    invariant every segment: Text {
      if names[..at].has(segment) and history.of_segment(segment) is some(done) {
        segments.get(segment) is some(part)
          and fit_segment(done, newest, policy, now) returns _
          and identical(part, fit_segment(done, newest, policy, now))
      } else {
        not segments.has(segment)
      }
    }

    group = history.of_segment(name) else panic("a listed segment has predictions")
    segments[name] = fit_segment(group, newest, policy, now)
  }

  ModelFit { counts: whole.counts, evidence: whole.evidence, curve: whole.curve, segments }
}

fn fit_segment(group: Group, newest: Moment, policy: Policy, now: Moment) -> SegmentFit {
  fit_part(group.examples(policy, now), group.prediction_count(), newest, policy)
}

// Fits the examples of one segment, or of a whole model. `newest` is the time of the model's newest
// example. The evidence fades from then, but the curve depends on these examples alone.
fn fit_part(
  examples: [Example],
  prediction_count: Size,
  newest: Moment,
  policy: Policy,
) -> SegmentFit {
  spec has_enough = result.evidence.meets(policy)

  claim identical(result.evidence, evidence_of(examples, newest, policy.half_life))
  claim if has_enough {
    identical(result.curve, isotonic.fit(weighted(examples, policy.half_life), policy.smoothing))
  }

  claim (result.curve is none) == (examples.is_empty() or not has_enough)
  claim result.counts.presumed_negative == examples.count(example => example.is_presumed)

  counts = Tally {
    labeled_positive: examples.count(example => example.outcome is :positive),
    labeled_negative: examples.count(
      example => example.outcome is :negative and not example.is_presumed
    ),
    presumed_negative: examples.count(example => example.is_presumed),
    pending: prediction_count - examples.size,
  }

  evidence = evidence_of(examples, newest, policy.half_life)
  least = F64(policy.min_evidence)
  is_enough = evidence.positive >= least and evidence.negative >= least
  curve = if is_enough {
    isotonic.fit(weighted(examples, policy.half_life), policy.smoothing)
  } else {
    none
  }

  SegmentFit { counts, evidence, curve }
}

// An example that's too old to have a weight gives no evidence.
fn evidence_of(examples: [Example], newest: Moment, half_life: HalfLife) -> Evidence {
  claim identical(result.positive, worth_of(examples, :positive, newest, half_life))
  claim identical(result.negative, worth_of(examples, :negative, newest, half_life))

  var evidence = Evidence {}
  for example in examples {
    worth = decayed_weight(newest - example.at, half_life) else continue
    match example.outcome {
      :positive => evidence.positive += worth
      :negative => evidence.negative += worth
    }
  }

  evidence
}

// The total weight of the examples that have this outcome.
spec fn worth_of(
  examples: [Example],
  outcome: Outcome,
  newest: Moment,
  half_life: HalfLife,
) -> F64 {
  last = examples.last() else return 0.0
  earlier = worth_of(examples[..examples.size - 1], outcome, newest, half_life)
  if last.outcome != outcome { return earlier }
  weight = decayed_weight(newest - last.at, half_life) else return earlier
  earlier + weight
}

// Ages are measured from the newest example, and not from the refit. So after a quiet spell the
// weights don't all round to 0, and smoothing pulls no harder than before.
fn weighted(examples: [Example], half_life: HalfLife) -> List<Sample> {
  // Each example that isn't too old gives one sample, which is weighted by its own age.
  claim if examples.max_by(example => example.at) is some(latest) {
    kept = examples.filter(example => decayed_weight(latest.at - example.at, half_life) is not none)
    result.size == kept.size and every i, sample in result {
      sample.score == kept[i].score
        and sample.outcome == kept[i].outcome
        and sample.weight == decayed_weight(latest.at - kept[i].at, half_life)
    }
  }

  claim result.is_empty() == examples.is_empty()

  newest = examples.max_by(example => example.at) else return []
  examples.filter_map(example => {
    weight = try decayed_weight(newest.at - example.at, half_life)
    Sample { score: example.score, outcome: example.outcome, weight }
  })
}

// Returns none if the weight is too small to hold.
fn decayed_weight(age: Duration, half_life: HalfLife) -> Weight? {
  half_lives = F64(age.micros()) / F64(half_life.micros())
  if half_lives > max_half_lives { return none }
  Weight.of((-half_lives).exp2()) else panic("no example is newer than the newest")
}
