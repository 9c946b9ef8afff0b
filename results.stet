// What a refit returns, and how a score is looked up in that.

must only panic explicitly

import ./history { Policy }
import ./isotonic { Curve, Probability, Score }

// The result of a refit. The unnamed model's part is in the fields that name no model, and only
// there, so that a program that names none can still build a Fit or compare with one.
pub data Fit {
  at: Moment,
  curve: Curve?,
  counts: Counts,
  evidence: Evidence = Evidence {},
  segments: Map<Text, SegmentFit> = Map(),
  named_models: Map<Text, ModelFit> = Map(),
}

// The first four add up to the number of the unnamed model's predictions, and the unmatched labels
// are for the whole log. If those keep growing, the label source probably spells ids differently
// from the log.
pub data Counts {
  labeled_positive: Int = 0,
  labeled_negative: Int = 0,
  presumed_negative: Int = 0,
  pending: Int = 0,
  unmatched_labels: Int = 0,
}

// How a model's or a segment's predictions stood. These add up to the number of them.
pub data Tally {
  labeled_positive: Int = 0,
  labeled_negative: Int = 0,
  presumed_negative: Int = 0,
  pending: Int = 0,
}

// What the examples of each outcome are worth. One is worth 1 if it's as new as its model's newest
// example, and half as much for each half-life that it's older.
pub data Evidence { positive: F64 = 0.0, negative: F64 = 0.0 }

pub spec fn Evidence.meets(self, policy: Policy) -> Bool {
  @positive >= F64(policy.min_evidence) and @negative >= F64(policy.min_evidence)
}

// A model's counts, evidence and curve are of all its predictions, whatever their segment. It lists
// each segment that has one of them, in order of name.
pub data ModelFit {
  counts: Tally = Tally {},
  evidence: Evidence = Evidence {},
  curve: Curve? = none,
  segments: Map<Text, SegmentFit> = Map(),
}

// A segment or a model has no curve if it has no example, or less than the minimum of evidence.
pub data SegmentFit { counts: Tally, evidence: Evidence, curve: Curve? }

// A model's own counts, evidence and curve, as if it were one segment.
internal spec fn ModelFit.whole(self) -> SegmentFit {
  SegmentFit { counts: @counts, evidence: @evidence, curve: @curve }
}

// A lookup's answer, and whose map it came from.
pub data Estimate { probability: Probability, map: MapKind }
pub type MapKind = segment | model

// Lists every model that has a prediction, in order of name. It copies their curves.
pub fn Fit.models(self) -> Map<Text, ModelFit> uses nothing {
  Counts { labeled_positive, labeled_negative, presumed_negative, pending, .. } = @counts
  counts = Tally { labeled_positive, labeled_negative, presumed_negative, pending }
  var models = Map<Text, ModelFit>()
  if counts != Tally {} {
    models[""] = ModelFit { counts, evidence: @evidence, curve: @curve, segments: @segments }
  }

  for name, model in @named_models { models[name] = model }
  models
}

// One model's part of the result, which is empty if it has no prediction.
pub spec fn Fit.of_model(self, model: Str) -> ModelFit {
  if not model.is_empty() { return @named_models.get(model) else ModelFit {} }
  Counts { labeled_positive, labeled_negative, presumed_negative, pending, .. } = @counts
  counts = Tally { labeled_positive, labeled_negative, presumed_negative, pending }
  ModelFit { counts, evidence: @evidence, curve: @curve, segments: @segments }
}

// Whether every map has the minimum of evidence.
pub spec fn Fit.has_no_thin_map(self, policy: Policy) -> Bool {
  every model: Text { @of_model(model).has_no_thin_map(policy) }
}

internal spec fn ModelFit.has_no_thin_map(self, policy: Policy) -> Bool {
  (@curve is none or @evidence.meets(policy))
    and every _, part in @segments { part.curve is none or part.evidence.meets(policy) }
}

// Uses the segment's map if it has one, or else the model's. Returns none if the model has no map.
pub fn Fit.lookup(self, score: Score, model: Str, segment: Str = "") -> Estimate? uses nothing {
  spec own = @of_model(model)

  claim (result is none) == (own.curve is none)
  claim if own.curve is some(fallback) {
    if own.segments.get(segment) is some(part) and part.curve is some(curve) {
      result == Estimate { probability: curve.probability(score), map: :segment }
    } else {
      result == Estimate { probability: fallback.probability(score), map: :model }
    }
  }

  if model.is_empty() { return estimate(score, @curve, @segments.get(segment)) }
  named = try @named_models.get(model)
  estimate(score, named.curve, named.segments.get(segment))
}

fn estimate(score: Score, model_curve: Curve?, segment: read SegmentFit?) -> Estimate? {
  fallback = try model_curve
  if segment is some(part) and part.curve is some(curve) {
    Estimate { probability: curve.probability(score), map: :segment }
  } else {
    Estimate { probability: fallback.probability(score), map: :model }
  }
}
