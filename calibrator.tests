with calibrator

const policy = Policy { grace_period: 10h, half_life: 100h, early_labels: :count }

fn predict(id: Str, score: Score = 0.5) { record([Prediction { id, score, at: Clock.now() }]) }

test "a logged prediction becomes a negative when its grace period ends" {
  start = Clock.now()
  record([Prediction { id: "a", score: 0.5, at: start }])
  var model = Calibrator.new(policy)
  expect model.probability(0.5) is none

  expect model.refit(start + 10h - 1us).counts == Counts { pending: 1 }
  expect model.probability(0.5) is none

  expect model.refit(start + 10h).counts == Counts { presumed_negative: 1 }
  expect model.probability(0.5) == 0.0
}

test "a refit reads every page of the log, and each only once" {
  var model = Calibrator.new(policy)
  for n in 0..20 { predict("{n}") }
  expect model.refit(Clock.now()).counts.pending == 20
  predict("one more")
  expect model.refit(Clock.now()).counts.pending == 21
  expect PredictionLog.read.calls.map(call => call.args.from) == [0, 8, 16, 20]
}

test "a prediction that may not have been saved is reported, and is safe to record again" {
  PredictionLog.append.answer_next(each(:failed("full"), :timed_out, :malformed))
  expect predict("a") fails :prediction_log(_)
  predict("a")
  predict("a")
  var model = Calibrator.new(policy)
  expect model.refit(Clock.now()).counts == Counts { pending: 1 }
}

test "the previous fit stays if the log can't be read" {
  predict("a")
  var model = Calibrator.new(policy)
  fit = model.refit(Clock.now() + 10h)
  PredictionLog.is_down = true
  expect model.refit(Clock.now() + 20h) fails :prediction_log("the stand-in is down")
  expect model.fit == fit
}
