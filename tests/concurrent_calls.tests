// Runs scorers and trainers at the same time, while calls fail and the service crashes.

import calibrator { Calibrator, Counts, LabelSource, Policy, Prediction }
import sim
import tasks

const policy = Policy { grace_period: 1h, half_life: 100h, early_labels: :count }
const ids: List<Text> = ["a", "b", "c"]

fn prediction(id: Str) -> Prediction { Prediction { id, score: 0.5, at: Moment.epoch() } }

test "no label is lost or counted twice, whatever fails" with calibrator {
  LabelSource.page_size = 2
  calibrator.record(ids.map(id => prediction(id)))
  for id in ids { LabelSource.send(id, :positive, :twice(0s, 0s)) }
  now = Clock.now()
  _ = LabelSource.fetch("")  // This puts them in the feed, so a jump of the date can't delay them.

  simulate(() => sim.with_crashes(() => {
    _ = tasks.map_index(2, _ => {
      var maps = Calibrator.new(policy)
      for _ in 0..2 {
        // A retrain may fail, but one that succeeds has every label.
        fit = maps.retrain(now) catch _ { continue }
        expect fit.counts == Counts { labeled_positive: 3 }
      }
    })
  }))

  var maps = Calibrator.new(policy)
  expect maps.retrain(now).counts == Counts { labeled_positive: 3 }
}

test "a recorded prediction is kept, while others record and retrain" with calibrator {
  now = Clock.now()
  were_recorded = simulate(() => tasks.map(ids, id => {
    calibrator.record([prediction(id)]) catch _ { return false }
    var maps = Calibrator.new(policy)
    _ = maps.retrain(now) catch _ { return true }
    expect maps.standing(id, now) == :presumed_negative
    true
  }))

  // The scorers that were told of a failure try again, though their first try may have landed.
  for index, id in ids {
    if not were_recorded[index] { calibrator.record([prediction(id)]) }
  }

  var maps = Calibrator.new(policy)
  expect maps.retrain(now).counts == Counts { presumed_negative: 3 }
}

test "models that score one id at the same time each keep their own prediction" with calibrator {
  models: List<Text> = ["", "v1", "v2"]
  LabelSource.send("a", :positive, :late(0s))
  now = Clock.now()
  _ = simulate(only: [], () => tasks.map(models, model => {
    calibrator.record([Prediction { ..prediction("a"), model, segment: "{model}-uk" }])
    var maps = Calibrator.new(policy)
    expect maps.retrain(now).models()[model].segments.keys() == ["{model}-uk"]
    expect maps.lookup(0.5, model, "{model}-uk")?.probability == 1.0
  }))

  var restarted = Calibrator.new(policy)
  expect restarted.refit(now).models().keys() == models
}
