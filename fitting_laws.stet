// Proofs that compare two refits, to show what other models and smoothing can't change.

part of fitting

// If two histories agree on a model's predictions and on the labels, nothing else in them matters.
pub proof fn ignores_other_models(
  one: History,
  another: History,
  policy: Policy,
  now: Moment,
  score: Score,
  model: Str,
  segment: Str,
) {
  require identical(one.of_model(model), another.of_model(model))

  claim if fit_history(one, policy, now) returns first {
    if fit_history(another, policy, now) returns second {
      first.lookup(score, model, segment) == second.lookup(score, model, segment)
    }
  }
}

// Smoothing changes no count and no evidence, and neither gives a map nor takes one away.
pub proof fn smoothing_only_moves_steps(
  history: History,
  policy: Policy,
  smoothing: Smoothing,
  now: Moment,
  model: Text,
  segment: Text,
) {
  claim if fit_history(history, policy, now) returns first {
    if fit_history(history, Policy { ..policy, smoothing }, now) returns second {
      first.counts == second.counts
        and is_alike(first.of_model(model).whole(), second.of_model(model).whole())
        and is_alike(
          first.of_model(model).segments.get(segment),
          second.of_model(model).segments.get(segment),
        )
    }
  }

  if history.of_model(model) is some(known) {
    model_is_alike(known, policy, smoothing, now, segment)
  }

  if history.of_model("") is some(known) { model_is_alike(known, policy, smoothing, now, segment) }
}

proof fn model_is_alike(
  known: ModelHistory,
  policy: Policy,
  smoothing: Smoothing,
  now: Moment,
  segment: Text,
) {
  claim if fit_model(known, policy, now) returns first {
    if fit_model(known, Policy { ..policy, smoothing }, now) returns second {
      is_alike(first.whole(), second.whole())
        and is_alike(first.segments.get(segment), second.segments.get(segment))
    }
  }

  examples_ignore_smoothing(known.whole(), policy, smoothing, now)
  if known.of_segment(segment) is some(group) {
    examples_ignore_smoothing(group, policy, smoothing, now)
  }
}

// Whether two parts are the same, apart from their curves' steps.
spec fn is_alike(one: SegmentFit?, another: SegmentFit?) -> Bool {
  one?.counts == another?.counts
    and identical(one?.evidence, another?.evidence)
    and (one?.curve is none) == (another?.curve is none)
}
