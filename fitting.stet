// Fits a curve to a history, with older examples weighted down.

must only panic explicitly

import ./history { Example, HalfLife, History, Policy }
import ./isotonic { Curve, Sample, Weight }

// A float can't hold a weight that has been halved many more times than this.
const max_half_lives = 1000.0

// The result of a refit. It has no curve if no prediction counted yet.
pub data Fit { at: Moment, curve: Curve?, counts: Counts }

// The first four add up to the number of predictions. If the unmatched labels keep growing, the
// label source probably spells ids differently from the log.
pub data Counts {
  labeled_positive: Int = 0,
  labeled_negative: Int = 0,
  presumed_negative: Int = 0,
  pending: Int = 0,
  unmatched_labels: Int = 0,
}

pub fn fit_history(history: History, policy: Policy, now: Moment) -> Fit {
  spec picked = history.of_model("")?.examples(policy, now) else []

  claim result.at == now
  claim identical(result.curve, isotonic.fit(weighted(picked, policy.half_life)))
  claim (result.curve is none) == picked.is_empty()
  claim result.counts.presumed_negative == picked.count(example => example.is_presumed)

  unnamed = history.of_model("")
  examples = unnamed?.examples(policy, now) else []
  counts = Counts {
    labeled_positive: examples.count(example => example.outcome is :positive),
    labeled_negative: examples.count(
      example => example.outcome is :negative and not example.is_presumed
    ),
    presumed_negative: examples.count(example => example.is_presumed),
    pending: (unnamed?.prediction_count() else 0) - examples.size,
    unmatched_labels: history.unmatched_label_count(),
  }

  Fit { at: now, curve: isotonic.fit(weighted(examples, policy.half_life)), counts }
}

// Ages are measured from the newest example, and not from the refit. That scales every weight
// alike, so the curve is the same, and it keeps them from all rounding to 0 after a quiet spell.
fn weighted(examples: [Example], half_life: HalfLife) -> List<Sample> {
  // Each example that isn't too old gives one sample, which is weighted by its own age.
  claim if examples.max_by(example => example.at) is some(latest) {
    kept = examples.filter(example => decayed_weight(latest.at - example.at, half_life) is not none)
    result.size == kept.size and every i, sample in result {
      sample.score == kept[i].score
        and sample.outcome == kept[i].outcome
        and sample.weight == decayed_weight(latest.at - kept[i].at, half_life)
    }
  }

  claim result.is_empty() == examples.is_empty()

  newest = examples.max_by(example => example.at) else return []
  examples.filter_map(example => {
    weight = try decayed_weight(newest.at - example.at, half_life)
    Sample { score: example.score, outcome: example.outcome, weight }
  })
}

// Returns none if the weight is too small to hold.
fn decayed_weight(age: Duration, half_life: HalfLife) -> Weight? {
  half_lives = F64(age.micros()) / F64(half_life.micros())
  if half_lives > max_half_lives { return none }
  Weight.of((-half_lives).exp2()) else panic("no example is newer than the newest")
}
