// What's known about each prediction, and which of them count as examples at a given time.

must only panic explicitly

import json { Json }
import ./isotonic { Outcome, Score, Smoothing }

// An empty name means the unnamed model, or no segment.
pub data Prediction { id: Text, score: Score, at: Moment, model: Text = "", segment: Text = "" }

pub Prediction is Json { omits_defaults = true }

// The true outcome of every model's prediction that has this id.
pub data Label is Json { id: Text, outcome: Outcome }

// What to do with a label whose prediction is still in its grace period.
//
// `count` uses it at once. That overstates the rates if positives are reported sooner than
// negatives, or if only positives are. `hold` keeps it until the grace period ends, when the
// unlabeled predictions of the same age count too.
pub type EarlyLabels = count | hold

pub type GracePeriod = Duration where it >= 0s
pub type HalfLife = Duration where it > 0s

pub type MinEvidence = Int where it >= 0

pub data Policy {
  grace_period: GracePeriod,
  half_life: HalfLife,
  early_labels: EarlyLabels,
  min_evidence: MinEvidence = 0,  // what a map's positives must be worth, and its negatives too
  smoothing: Smoothing = 0,  // how many examples at its map's overall rate are added to each step
}

// How a prediction counts in a refit. One that's pending is left out.
pub type Standing = pending | labeled(Outcome) | presumed_negative

// A prediction that's dated after `now` is always pending. Otherwise one bad date would outweigh
// all the other examples.
fn Policy.standing(self, made_at: Moment, label: Outcome?, now: Moment) -> Standing {
  is_in_grace = now - made_at < @grace_period
  outcome = label else return if is_in_grace { :pending } else { :presumed_negative }
  if made_at > now or (is_in_grace and @early_labels is :hold) { return :pending }
  :labeled(outcome)
}

// Whether a prediction is in a refit. The claims judge the code by this, so the two share nothing.
spec fn Policy.counts(self, made_at: Moment, is_labeled: Bool, now: Moment) -> Bool {
  now - made_at >= @grace_period or (is_labeled and @early_labels is :count and made_at <= now)
}

type Scored { score: Score, at: Moment }
type ById = Map<Text, Scored>

// One model's predictions. Those that have a segment are kept a second time under its name, so that
// it can be fitted just as a model is, and the others cost nothing more.
type Logged { all: ById = Map(), segments: Map<Text, ById> = Map() }

// A label may arrive before its prediction is logged, so the two are kept apart.
pub type History {
  models: Map<Text, Logged>,
  labels: Map<Text, Outcome>,
  pub readonly added_predictions: ProofOnly<List<Prediction>> = proof_only([]),
  pub readonly added_labels: ProofOnly<List<Label>> = proof_only([]),
}
  // It has the first prediction that was added with each model and id, and no others.
  claim every model: Text, id: Text {
    if first_with(@added_predictions, model, id) is some(first) {
      @find(model, id) == Scored { score: first.score, at: first.at }
    } else {
      @find(model, id) is none
    }
  }

  // Each of those is in the segment that it named, and in no other.
  claim every model: Text, segment: Text, id: Text {
    if first_with(@added_predictions, model, id) is some(first)
        and first.segment == segment
        and segment != "" {
      @find_in(model, segment, id) == Scored { score: first.score, at: first.at }
    } else {
      @find_in(model, segment, id) is none
    }
  }

  // An id's outcome depends only on which labels were added, and not on how often or in what order.
  claim every id: Text {
    @labels.get(id)
      == if @added_labels.has(Label { id, outcome: :positive }) {
        some(Outcome.positive)
      } else if @added_labels.has(Label { id, outcome: :negative }) {
        some(Outcome.negative)
      } else {
        none
      }
  }

spec fn first_with(predictions: [Prediction], model: Str, id: Str) -> Prediction? {
  predictions.first_where(added => added.model == model and added.id == id)
}

spec fn History.find(self, model: Str, id: Str) -> Scored? { @models.get(model)?.all.get(id) }

spec fn History.find_in(self, model: Str, segment: Str, id: Str) -> Scored? {
  @models.get(model)?.segments.get(segment)?.get(id)
}

pub fn History.new() -> History {
  claim result.added_predictions.is_empty() and result.added_labels.is_empty()

  History { models: Map(), labels: Map() }
}

// The first prediction with a model and an id stands, so logging one again changes nothing.
pub fn History.add_prediction(edit self, prediction: Prediction) {
  spec model = prediction.model
  spec scored = Scored { score: prediction.score, at: prediction.at }

  claim identical(@labels, old @labels)
  claim if (old self).find(model, prediction.id) is not none {
    identical(@models, old @models)
  } else {
    @find(model, prediction.id) == scored
  }

  claim every other: Text {
    other == prediction.id or identical(@find(model, other), (old self).find(model, other))
  }

  // Nothing changes for any other model.
  claim every other: Text {
    other == model or identical(@of_model(other), (old self).of_model(other))
  }

  claim identical(@added_predictions, old @added_predictions + [prediction])
  claim @added_labels == old @added_labels

  @added_predictions = proof_only(@added_predictions + [prediction])
  Prediction { id, score, at, segment, .. } = prediction
  edit logged = @models.get_or_insert_by(prediction.model, () => Logged {})
  if logged.all.has(id) { return }
  logged.all[id] = Scored { score, at }
  if not segment.is_empty() {
    logged.segments.get_or_insert(segment, Map())[id] = Scored { score, at }
  }
}

// If labels disagree then the positive one wins, so neither repeats nor their order can matter.
pub fn History.add_label(edit self, label: Label) {
  spec known = (old @labels).get(label.id)

  claim identical(@models, old @models)
  claim @labels.get(label.id) == if known == :positive { Outcome.positive } else { label.outcome }
  claim every other: Text {
    other == label.id or @labels.get(other) == (old @labels).get(other)
  }

  claim @added_labels == old @added_labels + [label]
  claim identical(@added_predictions, old @added_predictions)

  @added_labels = proof_only(@added_labels + [label])
  if label.outcome is :positive or not @labels.has(label.id) { @labels[label.id] = label.outcome }
}

// For each model, this goes through its predictions or the labels, whichever are fewer. Asking
// every model about every label would be slow once there are many models.
pub fn History.unmatched_label_count(self) -> Int {
  var is_matched = List.filled(@labels.size, false)
  for _, logged in @models {
    if logged.all.size < @labels.size {
      for id, _ in logged.all {
        if @labels.position(id) is some(at) { is_matched[at] = true }
      }
    } else {
      for at in 0..@labels.size {
        if logged.all.has(@labels.key_at(at)) { is_matched[at] = true }
      }
    }
  }

  is_matched.count(matched => not matched)
}

pub fn History.model_names(self) -> List<Text> { @models.keys() }

// One model's predictions, and the labels. What's worked out from this can't depend on any other
// model's predictions.
pub type ModelHistory { logged: read Logged, labels: read Map<Text, Outcome> }

// Returns none if the model has no prediction.
pub fn History.of_model(self, model: Str) -> ModelHistory? {
  from self

  ModelHistory { logged: try @models.get(model), labels: @labels }
}

// The predictions that one map is fitted from, and the labels.
pub type Group { predictions: read ById, labels: read Map<Text, Outcome> }

pub fn ModelHistory.whole(self) -> Group { Group { predictions: @logged.all, labels: @labels } }

pub fn ModelHistory.segment_names(self) -> List<Text> { @logged.segments.keys() }

// Returns none if the model has no prediction in this segment.
pub fn ModelHistory.of_segment(self, segment: Str) -> Group? {
  from self

  Group { predictions: try @logged.segments.get(segment), labels: @labels }
}

// A group has just the predictions that History's claims put there, and all the labels.
pub proof fn groups_are_as_added(history: History, model: Str, segment: Str, id: Str) {
  spec whole = history.of_model(model)?.whole()
  spec part = history.of_model(model)?.of_segment(segment)

  claim identical(whole?.predictions.get(id), history.find(model, id))
  claim identical(part?.predictions.get(id), history.find_in(model, segment, id))
  claim if whole is some(group) { identical(group.labels, history.labels) }
  claim if part is some(group) { identical(group.labels, history.labels) }
}

// Returns none if no prediction has this id.
pub fn Group.standing(self, id: Str, policy: Policy, now: Moment) -> Standing? {
  claim (result is none) == not @predictions.has(id)
  claim if @predictions.get(id) is some(scored) {
    if not policy.counts(scored.at, @labels.has(id), now) {
      result == :pending
    } else if @labels.get(id) is some(outcome) {
      result == :labeled(outcome)
    } else {
      result == :presumed_negative
    }
  }

  scored = try @predictions.get(id)
  policy.standing(scored.at, @labels.get(id), now)
}

pub fn Group.prediction_count(self) -> Size { @predictions.size }

// A prediction that counts in a refit.
pub data Example { id: Str, score: Score, at: Moment, outcome: Outcome, is_presumed: Bool }

pub fn Group.examples(self, policy: Policy, now: Moment) -> List<Example> {
  // Nothing is taken for a negative while its label may still be on the way.
  claim every example in result {
    @labels.has(example.id)
      or (example.outcome is :negative and now - example.at >= policy.grace_period)
  }

  // A label always has the last word.
  claim every example in result {
    if @labels.get(example.id) is some(outcome) { example.outcome == outcome }
  }

  // Each example is a logged prediction, and none counts twice.
  claim every example in result {
    @predictions.get(example.id) == Scored { score: example.score, at: example.at }
  }

  claim every j in 0..result.size {
    every i in 0..j { result[i].id != result[j].id }
  }

  // Until its grace period has passed, only a label can bring one in, and only if the policy says
  // so.
  claim every example in result {
    policy.counts(example.at, @labels.has(example.id), now)
      and example.is_presumed == not @labels.has(example.id)
  }

  // None is left out once its grace period has passed, or once such a label has brought it in.
  claim every id, scored in @predictions {
    if policy.counts(scored.at, @labels.has(id), now) {
      any example in result { example.id == id }
    }
  }

  var examples = List<Example>()
  for id, scored in @predictions {
    // No id comes round twice. Without this step, the proof of that takes a long search.
    invariant every example in examples { not _rest.has(example.id) }

    (outcome, is_presumed) = match policy.standing(scored.at, @labels.get(id), now) {
      :pending => continue
      :labeled(labeled) => (labeled, false)
      :presumed_negative => (Outcome.negative, true)
    }

    examples.push(Example { id, score: scored.score, at: scored.at, outcome, is_presumed })
  }

  examples
}

// Smoothing has no say in which predictions count, or how.
pub proof fn examples_ignore_smoothing(
  group: Group,
  policy: Policy,
  smoothing: Smoothing,
  now: Moment,
) {
  claim identical(group.examples(policy, now), group.examples(Policy { ..policy, smoothing }, now))
}
