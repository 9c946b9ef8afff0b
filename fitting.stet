// Fits a map for each model and segment in a history.

part fitting_laws

must only panic explicitly

import ./history { Example, Group, History, ModelHistory, Policy, examples_ignore_smoothing }
import ./isotonic { Score, Smoothing }
import ./results { Counts, Fit, ModelFit, SegmentFit, Tally }
import ./weights { evidence_of, weighted }

pub fn fit_history(history: History, policy: Policy, now: Moment) -> Fit {
  claim result.at == now
  claim result.counts.unmatched_labels == history.unmatched_label_count()
  claim result.has_no_thin_map(policy)

  // Each model's part comes from its own history alone.
  claim every model: Text {
    if history.of_model(model) is some(known) {
      fit_model(known, policy, now) returns _
        and identical(result.of_model(model), fit_model(known, policy, now))
    } else {
      identical(result.of_model(model), ModelFit {})
    }
  }

  var unnamed = ModelFit {}, named_models = Map<Text, ModelFit>()
  names = history.model_names().sorted()
  for at, name in names {
    invariant every model: Text {
      so_far = if model.is_empty() { unnamed } else { named_models.get(model) else ModelFit {} }
      if names[..at].has(model) and history.of_model(model) is some(done) {
        fit_model(done, policy, now) returns _ and identical(so_far, fit_model(done, policy, now))
      } else {
        identical(so_far, ModelFit {})
      }
    }

    known = history.of_model(name) else panic("a listed model has predictions")
    fit = fit_model(known, policy, now)
    if name.is_empty() { unnamed = fit } else { named_models[name] = fit }
  }

  Tally { labeled_positive, labeled_negative, presumed_negative, pending } = unnamed.counts
  unmatched_labels = history.unmatched_label_count()
  Fit {
    at: now,
    curve: unnamed.curve,
    counts: Counts {
      labeled_positive,
      labeled_negative,
      presumed_negative,
      pending,
      unmatched_labels,
    },
    evidence: unnamed.evidence,
    segments: unnamed.segments,
    named_models,
  }
}

fn fit_model(history: ModelHistory, policy: Policy, now: Moment) -> ModelFit {
  spec picked = history.whole().examples(policy, now)
  spec latest = picked.max_by(example => example.at)?.at else now

  claim result.has_no_thin_map(policy)

  // The model's map comes from all its predictions, and a segment's from just those in it.
  claim fit_part(picked, history.whole().prediction_count(), latest, policy) returns _
    and identical(
      result.whole(),
      fit_part(picked, history.whole().prediction_count(), latest, policy),
    )
  claim every segment: Text {
    if history.of_segment(segment) is some(group) {
      result.segments.get(segment) is some(part)
        and fit_segment(group, latest, policy, now) returns _
        and identical(part, fit_segment(group, latest, policy, now))
    } else {
      not result.segments.has(segment)
    }
  }

  examples = history.whole().examples(policy, now)
  newest = examples.max_by(example => example.at)?.at else now  // With none, nothing is aged.
  whole = fit_part(examples, history.whole().prediction_count(), newest, policy)
  var segments = Map<Text, SegmentFit>()
  names = history.segment_names().sorted()
  for at, name in names {
    invariant every segment: Text {
      if names[..at].has(segment) and history.of_segment(segment) is some(done) {
        segments.get(segment) is some(part)
          and fit_segment(done, newest, policy, now) returns _
          and identical(part, fit_segment(done, newest, policy, now))
      } else {
        not segments.has(segment)
      }
    }

    group = history.of_segment(name) else panic("a listed segment has predictions")
    segments[name] = fit_segment(group, newest, policy, now)
  }

  ModelFit { counts: whole.counts, evidence: whole.evidence, curve: whole.curve, segments }
}

fn fit_segment(group: Group, newest: Moment, policy: Policy, now: Moment) -> SegmentFit {
  fit_part(group.examples(policy, now), group.prediction_count(), newest, policy)
}

// Fits the examples of one segment, or of a whole model. Both give a SegmentFit, since a model is
// fitted as if it were one segment that had all its predictions.
//
// `newest` is the time of the model's newest example. The evidence fades from then, but the curve
// depends on these examples alone.
fn fit_part(
  examples: [Example],
  prediction_count: Size,
  newest: Moment,
  policy: Policy,
) -> SegmentFit {
  spec has_enough = result.evidence.meets(policy)

  claim identical(result.evidence, evidence_of(examples, newest, policy.half_life))
  claim if has_enough {
    identical(result.curve, isotonic.fit(weighted(examples, policy.half_life), policy.smoothing))
  }

  claim (result.curve is none) == (examples.is_empty() or not has_enough)
  claim result.counts.presumed_negative == examples.count(example => example.is_presumed)

  counts = Tally {
    labeled_positive: examples.count(example => example.outcome is :positive),
    labeled_negative: examples.count(
      example => example.outcome is :negative and not example.is_presumed
    ),
    presumed_negative: examples.count(example => example.is_presumed),
    pending: prediction_count - examples.size,
  }

  evidence = evidence_of(examples, newest, policy.half_life)
  least = F64(policy.min_evidence)
  is_enough = evidence.positive >= least and evidence.negative >= least
  curve = if is_enough {
    isotonic.fit(weighted(examples, policy.half_life), policy.smoothing)
  } else {
    none
  }

  SegmentFit { counts, evidence, curve }
}
