// Weighs examples by their age, both as evidence and as the samples that a curve is fitted from.

must only panic explicitly

import ./history { Example, HalfLife }
import ./isotonic { Outcome, Sample, Weight }
import ./results { Evidence }

// A float can't hold a weight that has been halved many more times than this.
const max_half_lives = 1000.0

// An example that's too old to have a weight gives no evidence.
pub fn evidence_of(examples: [Example], newest: Moment, half_life: HalfLife) -> Evidence {
  claim identical(result.positive, worth_of(examples, :positive, newest, half_life))
  claim identical(result.negative, worth_of(examples, :negative, newest, half_life))

  var evidence = Evidence {}
  for example in examples {
    worth = decayed_weight(newest - example.at, half_life) else continue
    match example.outcome {
      :positive => evidence.positive += worth
      :negative => evidence.negative += worth
    }
  }

  evidence
}

// The total weight of the examples that have this outcome.
spec fn worth_of(
  examples: [Example],
  outcome: Outcome,
  newest: Moment,
  half_life: HalfLife,
) -> F64 {
  last = examples.last() else return 0.0
  earlier = worth_of(examples[..examples.size - 1], outcome, newest, half_life)
  if last.outcome != outcome { return earlier }
  weight = decayed_weight(newest - last.at, half_life) else return earlier
  earlier + weight
}

// Ages are measured from the newest example, and not from the refit. So after a quiet spell the
// weights don't all round to 0, and smoothing pulls no harder than before.
pub fn weighted(examples: [Example], half_life: HalfLife) -> List<Sample> {
  // Each example that isn't too old gives one sample, which is weighted by its own age.
  claim if examples.max_by(example => example.at) is some(latest) {
    kept = examples.filter(example => decayed_weight(latest.at - example.at, half_life) is not none)
    result.size == kept.size and every i, sample in result {
      sample.score == kept[i].score
        and sample.outcome == kept[i].outcome
        and sample.weight == decayed_weight(latest.at - kept[i].at, half_life)
    }
  }

  claim result.is_empty() == examples.is_empty()

  newest = examples.max_by(example => example.at) else return []
  examples.filter_map(example => {
    weight = try decayed_weight(newest.at - example.at, half_life)
    Sample { score: example.score, outcome: example.outcome, weight }
  })
}

// Returns none if the weight is too small to hold.
fn decayed_weight(age: Duration, half_life: HalfLife) -> Weight? {
  half_lives = F64(age.micros()) / F64(half_life.micros())
  if half_lives > max_half_lives { return none }
  Weight.of((-half_lives).exp2()) else panic("no example is newer than the newest")
}
