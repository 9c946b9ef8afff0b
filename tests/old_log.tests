// Opens a log that was written before predictions had models or segments.

import calibrator { Calibrator, Counts, Fit, LabelSource, Prediction, PredictionLog }
import grants { fake_folder }
import system { Disk, FakeDisk, Fs }
import unix { FileControl, FileInfo }
import calibrator/folder_log { FolderLog }
import ./helpers { policy }

with Fs, Disk, FileInfo, FileControl = FakeDisk.new()
with PredictionLog = FolderLog.new(fake_folder())

// These lines are exactly as that version wrote them.
const old_lines: List<Text> = [
  `bd199625 {"predictions":[{"id":"a","score":0.2,"at":"1970-01-01T00:00:00.000Z"}]}`,
  `0c6efebb {"predictions":[{"id":"b","score":0.8,"at":"1970-01-01T00:00:00.000Z"}]}`,
  `03a48ec3 {"labels":{"labels":[{"id":"b","outcome":"positive"},`
    + `{"id":"z","outcome":"positive"}],"cursor":"2"}}`,
]

fn expect_old_answers(fit: Fit, maps: Calibrator, unmatched_labels: Int) {
  expect maps.probability(0.2) == 0.0 and maps.probability(0.8) == 1.0
  expect fit.counts == Counts { labeled_positive: 1, presumed_negative: 1, unmatched_labels }
}

test "a new model is rolled out on an old log" {
  fake_folder().save("predictions.log", old_lines.join("\n") + "\n")
  at = Moment.epoch()
  var maps = Calibrator.new(policy), restarted = Calibrator.new(policy)
  expect_old_answers(maps.refit(at + 100h), maps, unmatched_labels: 1)

  calibrator.record([
    Prediction { id: "a", score: 10.0, at, model: "v2" },
    Prediction { id: "b", score: 30.0, at, model: "v2" },
    Prediction { id: "z", score: 20.0, at, model: "v2" },
  ])

  LabelSource.fetch.answer_next(:failed("down"))
  expect maps.retrain(at + 101h) fails :label_source("down")
  expect maps.lookup(10.0, "v2") is none

  fit = maps.refit(at + 101h)
  expect maps.lookup(10.0, "v2")?.probability == 0.0 and maps.lookup(20.0, "v2")?.probability == 1.0
  expect_old_answers(fit, maps, unmatched_labels: 0)
  expect restarted.refit(at + 101h) == fit
}
