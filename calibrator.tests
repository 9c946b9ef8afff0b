import tasks
import ./tests/helpers { problem_of }

with calibrator

const policy = Policy { grace_period: 10h, half_life: 100h, early_labels: :count }

fn predict(id: Str, score: Score = 0.5) { record([Prediction { id, score, at: Clock.now() }]) }

fn wait(time: Duration) { _ = tasks.sleep(time) }

test "a logged prediction becomes a negative when its grace period ends" {
  start = Clock.now()
  record([Prediction { id: "a", score: 0.5, at: start }])
  var maps = Calibrator.new(policy)
  expect maps.probability(0.5) is none

  expect maps.refit(start + 10h - 1us).counts == Counts { pending: 1 }
  expect maps.probability(0.5) is none

  expect maps.refit(start + 10h).counts == Counts { presumed_negative: 1 }
  expect maps.probability(0.5) == 0.0
}

test "no call cuts a grace period short, however long it is" {
  grace_period = each(1us, 1s, 90 * 24h, 50 * 365 * 24h)
  start = Clock.now()
  record([Prediction { id: "a", score: 0.5, at: start }])
  var maps = Calibrator.new(Policy { ..policy, grace_period })

  early = start + grace_period - 1us
  expect maps.refit(early).counts == Counts { pending: 1 }
  expect maps.retrain(early).counts == Counts { pending: 1 }
  expect maps.retrain_if_due(early, 0s)?.counts == Counts { pending: 1 }
  expect maps.standing("a", early) == :pending and maps.probability(0.5) is none

  expect maps.retrain_if_due(early + 1us, 0s)?.counts == Counts { presumed_negative: 1 }
  expect maps.standing("a", early + 1us) == :presumed_negative
}

test "each model's prediction of an id has its own standing" {
  start = Clock.now()
  record([
    Prediction { id: "a", score: 0.5, at: start, model: "v1" },
    Prediction { id: "a", score: 0.5, at: start + 5h, model: "v2" },
    Prediction { id: "a", score: 0.5, at: start + 5h, model: "v1", segment: "uk" },
  ])

  var maps = Calibrator.new(policy)
  now = start + 10h
  expect maps.refit(now).counts == Counts {}
  expect maps.standing("a", now, model: "v1") == :presumed_negative
  expect maps.standing("a", now, model: "v2") == :pending
  expect maps.standing("a", now) is none and maps.standing("b", now, model: "v1") is none
}

test "scores may be on any scale" {
  unit = each(1e-300, 0.001, 1.0, 250.0, 1e300)
  for n in -4..=4 {
    predict("{n}", F64(n) * unit)
    if n >= 2 or n == -1 { LabelSource.send("{n}", :positive, :late(0s)) }
  }

  var maps = Calibrator.new(policy)
  wait(10h)
  _ = maps.retrain(Clock.now())
  scores = [-F64.max_value(), -2.0 * unit, -unit, 1.5 * unit, 2.0 * unit, F64.max_value()]
  expected = [0.0, 0.0, 1.0 / 3.0, 1.0 / 3.0, 1.0, 1.0]
  for at, score in scores {
    expect maps.probability(score) is some(probability) and probability.is_near(expected[at], 1e-6)
  }
}

test "a refit reads every page of the log, and each only once" {
  var maps = Calibrator.new(policy)
  for n in 0..20 { predict("{n}") }
  expect maps.refit(Clock.now()).counts.pending == 20
  predict("one more")
  expect maps.refit(Clock.now()).counts.pending == 21
  expect PredictionLog.read.calls.map(call => call.args.from) == [0, 8, 16, 20]
}

test "every prediction of a large batch counts, and every label of a large page" {
  at = Clock.now()
  record(List.filled_by(12_000, n => Prediction { id: "{n}", score: 0.5, at }))
  labels = List.filled_by(9000, n => Label { id: "{n + 3000}", outcome: :positive })
  LabelSource.fetch.answer_next(:page(LabelPage { labels, cursor: "end", has_more: false }))

  var maps = Calibrator.new(policy), restarted = Calibrator.new(policy)
  fit = maps.retrain(at + 10h)
  expect fit.counts == Counts { labeled_positive: 9000, presumed_negative: 3000 }
  expect maps.probability(0.5) == 0.75
  expect restarted.refit(at + 10h) == fit
}

test "a refit that fails partway through the log carries on from there" {
  for n in 0..20 { predict("{n}") }
  var maps = Calibrator.new(policy)
  PredictionLog.read.answer_next(PredictionLog.read(0))
  PredictionLog.read.answer_next(each(:failed("down"), :timed_out, :malformed))
  expect maps.refit(Clock.now()) fails :prediction_log(_)
  expect maps.fit is none
  expect maps.refit(Clock.now()).counts == Counts { pending: 20 }
}

test "a prediction that may not have been saved is reported, and is safe to record again" {
  PredictionLog.append.answer_next(each(:failed("full"), :timed_out, :malformed))
  expect predict("a") fails :prediction_log(_)
  predict("a")
  predict("a")
  var maps = Calibrator.new(policy)
  expect maps.refit(Clock.now()).counts == Counts { pending: 1 }
}

test "the previous fit stays if the log can't be read" {
  predict("a")
  var maps = Calibrator.new(policy)
  fit = maps.refit(Clock.now() + 10h)
  PredictionLog.is_down = true
  expect maps.refit(Clock.now() + 20h) fails :prediction_log("the stand-in is down")
  expect maps.fit == fit
}

test "outcomes that come late, twice or never" {
  at = Clock.now()
  record(["late", "twice", "never"].map(id => Prediction { id, score: 0.5, at }))
  LabelSource.send("late", :positive, :late(15h))
  LabelSource.send("twice", :positive, :twice(1h, 12h))
  LabelSource.send("never", :positive, :lost)
  var maps = Calibrator.new(policy)

  wait(9h)
  expect maps.retrain(Clock.now()).counts == Counts { labeled_positive: 1, pending: 2 }

  wait(4h)
  expect maps.retrain(Clock.now()).counts == Counts { labeled_positive: 1, presumed_negative: 2 }
  expect maps.standing("late", Clock.now()) == :presumed_negative
  expect maps.probability(0.5) == 1.0 / 3.0

  wait(3h)
  expect maps.retrain(Clock.now()).counts == Counts { labeled_positive: 2, presumed_negative: 1 }
  expect maps.standing("late", Clock.now()) == :labeled(:positive)
  expect maps.probability(0.5) == 2.0 / 3.0
  expect LabelSource.delivered.map(label => label.id) == ["twice", "twice", "late"]
}

test "a pull takes every page, and a restart carries on from the last one" {
  LabelSource.page_size = 2
  for n in 0..5 {
    predict("{n}")
    LabelSource.send("{n}", :positive, :late(0s))
  }

  var first = Calibrator.new(policy), restarted = Calibrator.new(policy)
  now = Clock.now()
  fit = first.retrain(now)
  expect fit.counts == Counts { labeled_positive: 5 }
  logged = PredictionLog.entries.size
  expect restarted.retrain(now) == fit
  expect LabelSource.fetch.calls.map(call => call.args.cursor) == ["", "2", "4", "5"]
  expect PredictionLog.entries.size == logged
}

test "an outage of the label source doesn't turn its labels into negatives" {
  predict("a")
  LabelSource.send("a", :positive, :late(1h))
  var maps = Calibrator.new(policy)
  fit = maps.retrain(Clock.now())

  wait(20h)
  LabelSource.fetch.answer_next(each(:failed("down"), :timed_out, :malformed))
  expect maps.retrain(Clock.now()) fails :label_source(_)
  expect maps.fit == fit
  expect maps.retrain(Clock.now()).counts == Counts { labeled_positive: 1 }
}

test "labels that couldn't be saved are pulled again" {
  predict("a")
  LabelSource.send("a", :positive, :late(0s))
  var maps = Calibrator.new(policy)
  PredictionLog.append.answer_next(:failed("full"))
  expect maps.pull() fails :prediction_log("full")
  maps.pull()
  expect maps.standing("a", Clock.now()) == :labeled(:positive)
}

test "a last page's labels are saved, even if its cursor hasn't moved" {
  for id in ["a", "b"] { predict(id) }
  var maps = Calibrator.new(policy), restarted = Calibrator.new(policy)
  cursor = each("", "today")
  for id in ["a", "b"] {
    labels: List<Label> = [Label { id, outcome: :positive }]
    LabelSource.fetch.answer_next(:page(LabelPage { labels, cursor, has_more: false }))
    maps.pull()
    expect maps.standing(id, Clock.now()) == :labeled(:positive)
  }

  expect restarted.refit(Clock.now()).counts == Counts { labeled_positive: 2 }
}

test "an empty page doesn't end a pull, and its cursor is kept" {
  LabelSource.fetch.answer_next(:page(LabelPage { labels: [], cursor: "x", has_more: true }))
  for _ in 0..2 {
    LabelSource.fetch.answer_next(:page(LabelPage { labels: [], cursor: "y", has_more: false }))
  }

  for _ in 0..2 {
    var restarted = Calibrator.new(policy)
    restarted.pull()
  }

  expect LabelSource.fetch.calls.map(call => call.args.cursor) == ["", "x", "y"]
}

test "logging an empty cursor pulls again the labels of a deleted entry" {
  var maps = Calibrator.new(policy), restarted = Calibrator.new(policy)
  for id in ["a", "b"] {
    predict(id)
    LabelSource.send(id, :positive, :late(0s))
    maps.pull()
  }

  _ = PredictionLog.entries.remove(1)
  expect restarted.retrain(Clock.now()).counts == Counts { labeled_positive: 1, pending: 1 }
  expect PredictionLog.append(:labels(Pulled { labels: [], cursor: "" })) == :saved
  expect restarted.retrain(Clock.now()).counts == Counts { labeled_positive: 2 }
}

test "a canceled call is reported as canceled, and not as a success or an outage" {
  var maps = Calibrator.new(policy)
  PredictionLog.append.answer_next(:canceled)
  expect predict("a") fails :canceled
  PredictionLog.read.answer_next(:canceled)
  expect maps.refit(Clock.now()) fails :canceled
  LabelSource.fetch.answer_next(:canceled)
  expect maps.retrain(Clock.now()) fails :canceled
  expect maps.fit is none
}

test "a source whose pages go round in a circle is given up on" {
  for cursor in ["x", "y", "x"] {
    LabelSource.fetch.answer_next(:page(LabelPage { labels: [], cursor, has_more: true }))
  }

  var maps = Calibrator.new(policy)
  expect maps.pull() fails :label_source("its pages go round in a circle")
}

test "an hourly timer retrains once an interval, and makes up for an outage as soon as it can" {
  start = Clock.now()
  var maps = Calibrator.new(policy), retrained = List<Int>()
  for hour in 0..24 {
    LabelSource.is_down = 11 <= hour < 14
    fit = maps.retrain_if_due(start + 1h * hour, 6h) catch :label_source(_) { continue }
    if fit is not none { retrained.push(hour) }
  }

  expect retrained == [0, 6, 14, 20]
}

test "neither a clock that was set back nor a refit puts off retraining" {
  now = Clock.now()
  var maps = Calibrator.new(policy)
  _ = maps.retrain(now + 9000h)
  expect maps.retrain_if_due(now, 6h) is not none
  _ = maps.refit(now + 5h)
  expect maps.retrain_if_due(now + 6h, 6h) is not none
}

test "an empty batch is recorded even while the log is down" {
  PredictionLog.is_down = true
  expect record([]) succeeds
}

test "a problem says what failed, and why" {
  var maps = Calibrator.new(policy)
  LabelSource.is_down = true
  expect problem_of(() => maps.retrain(Clock.now()))
    == "the label source failed: the stand-in is down"

  PredictionLog.is_down = true
  expect problem_of(() => maps.refit(Clock.now()))
    == "the prediction log failed: the stand-in is down"
}
