// What a calibrator makes of the files that it finds in its log's folder, and what it leaves there.

import calibrator { Calibrator, LabelSource, PredictionLog }
import grants { fake_folder }
import system { Disk, FakeDisk, Fs }
import unix { FileControl, FileInfo }
import /folder_log { FolderLog, contents, overwrite }
import ./helpers { hour, label_positive, policy, predict, problem_of }

with calibrator
with Fs, Disk, FileInfo, FileControl = FakeDisk.new()
with PredictionLog = FolderLog.new(fake_folder())

const line_of_a: Text =
  `bd199625 {"predictions":[{"id":"a","score":0.2,"at":"1970-01-01T00:00:00.000Z"}]}` + "\n"

test "the log's own file is a whole backup" {
  predict("a", 0.2)
  predict("b", 0.8)
  label_positive("b")
  var original = Calibrator.new(policy), restored = Calibrator.new(policy)
  _ = original.retrain(hour(48))
  backup = contents()

  with Fs, Disk, FileInfo, FileControl = FakeDisk.new() {
    overwrite(backup)
    with PredictionLog = FolderLog.new(fake_folder()) {
      _ = restored.refit(hour(48))
      expect restored.probability(0.2) == 0.0 and restored.probability(0.8) == 1.0
      restored.pull()
      expect LabelSource.fetch.calls.map(call => call.args.cursor) == ["", "1"]

      predict("c", 0.8)
      _ = restored.refit(hour(48))
      expect restored.probability(0.8) == 0.5
    }
  }
}

test "someone else's file with no newline reads as an empty log, and the first writer replaces it" {
  overwrite("hello")
  var maps = Calibrator.new(policy)
  expect maps.refit(hour(48)).models().is_empty()
  expect contents() == "hello".bytes
  predict("a", 0.2)
  expect contents() == line_of_a.bytes
}

test "someone else's file with a newline is kept, and is reported as damage" {
  overwrite("hello\n")
  predict("a", 0.2)
  expect contents() == concat(["hello\n", line_of_a])
  var maps = Calibrator.new(policy)
  expect problem_of(() => maps.refit(hour(48)))
    == "the prediction log failed: predictions.log is damaged at byte 0"
}

test "an empty batch leaves the folder empty" {
  expect calibrator.record([]) succeeds
  expect Fs.files.is_empty()
}
