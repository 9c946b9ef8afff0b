// What a calibrator makes of the files that it finds in its log's folder, and what it leaves there.

import calibrator { Calibrator, LabelSource, Policy, Prediction, PredictionLog, Score }
import grants { fake_folder }
import system { Disk, FakeDisk, Fs }
import unix { FileControl, FileInfo }
import calibrator/folder_log { FolderLog }
import ./helpers { problem_of }

with calibrator
with Fs, Disk, FileInfo, FileControl = FakeDisk.new()
with PredictionLog = FolderLog.new(fake_folder())

const policy = Policy { grace_period: 48h, half_life: 24h, early_labels: :hold }
const now = Moment.epoch() + 48h
const log_name = "predictions.log"

const line_of_a: Text =
  `bd199625 {"predictions":[{"id":"a","score":0.2,"at":"1970-01-01T00:00:00.000Z"}]}` + "\n"

fn predict(id: Str, score: Score) {
  calibrator.record([Prediction { id, score, at: Moment.epoch() }])
}

fn contents() -> List<u8> { fake_folder().readable.read(log_name) }
fn overwrite(bytes: [u8]) { fake_folder().save(log_name, bytes) }

test "the log's own file is a whole backup" {
  predict("a", 0.2)
  predict("b", 0.8)
  LabelSource.send("b", :positive, :late(0s))
  var original = Calibrator.new(policy), restored = Calibrator.new(policy)
  _ = original.retrain(now)
  backup = contents()

  with Fs, Disk, FileInfo, FileControl = FakeDisk.new() {
    overwrite(backup)
    with PredictionLog = FolderLog.new(fake_folder()) {
      _ = restored.refit(now)
      expect restored.probability(0.2) == 0.0 and restored.probability(0.8) == 1.0
      restored.pull()
      expect LabelSource.fetch.calls.map(call => call.args.cursor) == ["", "1"]

      predict("c", 0.8)
      _ = restored.refit(now)
      expect restored.probability(0.8) == 0.5
    }
  }
}

test "someone else's file with no newline reads as an empty log, and the first writer replaces it" {
  overwrite("hello")
  var trainer = Calibrator.new(policy)
  expect trainer.refit(now).models().is_empty()
  expect contents() == "hello".bytes
  predict("a", 0.2)
  expect contents() == line_of_a.bytes
}

test "someone else's file with a newline is kept, and is reported as damage" {
  overwrite("hello\n")
  predict("a", 0.2)
  expect contents() == concat(["hello\n", line_of_a])
  var trainer = Calibrator.new(policy)
  expect problem_of(() => trainer.refit(now))
    == "the prediction log failed: predictions.log is damaged at byte 0"
}

test "an empty batch leaves the folder empty" {
  expect calibrator.record([]) succeeds
  expect Fs.files.is_empty()
}
