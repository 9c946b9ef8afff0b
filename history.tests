const start = Moment.from_seconds(1_800_000_000)
const counting = Policy { grace_period: 10h, half_life: 100h, early_labels: :count }
const holding = Policy { ..counting, early_labels: :hold }

fn history_of_one(at: Moment = start) -> History {
  var history = History.new()
  history.add_prediction(Prediction { id: "a", score: 0.5, at })
  history
}

// These ask about the unnamed model.
fn History.standing(self, id: Str, policy: Policy, now: Moment) -> Standing? {
  @of_model("")?.whole().standing(id, policy, now)
}

fn History.examples(self, policy: Policy, now: Moment) -> List<Example> {
  (@of_model("") else panic("it has no predictions")).whole().examples(policy, now)
}

test "an unlabeled prediction is pending until the last microsecond of its grace period" {
  policy = each(counting, holding)
  history = history_of_one()
  expect history.standing("a", policy, start + 10h - 1us) == :pending
  expect history.examples(policy, start + 10h - 1us).is_empty()
  expect history.standing("a", policy, start + 10h) == :presumed_negative
  expect history.examples(policy, start + 10h).map(example => example.outcome) == [:negative]
}

test "a late label replaces the presumed negative" {
  var history = history_of_one()
  history.add_label(Label { id: "a", outcome: :positive })
  expect history.examples(each(counting, holding), start + 999h)
    == [Example { id: "a", score: 0.5, at: start, outcome: :positive, is_presumed: false }]
}

test "an early label counts at once, or is held until the grace period ends" {
  outcome = each(Outcome.all)
  var history = history_of_one()
  history.add_label(Label { id: "a", outcome })
  expect history.standing("a", counting, start) == :labeled(outcome)
  expect history.standing("a", holding, start + 10h - 1us) == :pending
  expect history.standing("a", holding, start + 10h) == :labeled(outcome)
}

test "a positive label wins over a negative one, in any order" {
  var history = history_of_one()
  for outcome in each([Outcome.positive, :negative], [Outcome.negative, :positive]) {
    history.add_label(Label { id: "a", outcome })
  }

  expect history.standing("a", counting, start) == :labeled(:positive)
}

test "a label waits for a prediction that's logged after it" {
  var history = History.new()
  history.add_label(Label { id: "a", outcome: :positive })
  expect history.standing("a", counting, start) is none and history.unmatched_label_count() == 1
  history.add_prediction(Prediction { id: "a", score: 0.5, at: start })
  expect history.standing("a", counting, start) == :labeled(:positive)
  expect history.unmatched_label_count() == 0
}

test "logging an id again doesn't change its score or restart its grace period" {
  var history = history_of_one()
  history.add_prediction(Prediction { id: "a", score: 0.9, at: start + 9h })
  expect history.examples(counting, start + 10h).map(example => example.score) == [0.5]
}

test "a prediction from the future is pending, with or without a label" {
  var history = history_of_one(start + 1us)
  if each(false, true) { history.add_label(Label { id: "a", outcome: :positive }) }
  expect history.standing("a", Policy { ..counting, grace_period: 0s }, start) == :pending
}

test "a grace period that ends beyond the last date never ends" {
  last_date = start + 1h * Int.max_value()
  expect history_of_one(last_date - 1h).standing("a", counting, last_date) == :pending
}

test "a label serves every model, and is unmatched only while none has its id" {
  var history = History.new()
  for id in ["a", "b"] { history.add_label(Label { id, outcome: :positive }) }
  for model in ["v1", "v2"] {
    history.add_prediction(Prediction { id: "a", score: 0.5, at: start, model })
    expect history.of_model(model)?.whole().standing("a", counting, start) == :labeled(:positive)
    expect history.unmatched_label_count() == 1
  }

  expect history.of_model(each("", "V1", "v1 ")) is none
}
