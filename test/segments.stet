// Refits a million predictions from the real disk, in a thousand segments and in a thousand models.

import calibrator { Calibrator, Entry, Label, Policy, Prediction, PredictionLog, Pulled, Tally }
import grants
import io
import calibrator/folder_log { FolderLog }

const name_count = 1000
const predictions_per_name = 1000
const policy = Policy { grace_period: 24h, half_life: 1000h, early_labels: :hold, min_evidence: 10 }

// Each batch has one prediction for every name, and name n has n positives, with the top scores.
fn log_batch(number: Int, names_models: Bool) {
  calibrator.record(List.filled_by(name_count, n => Prediction {
    id: "{number}-{n}",
    score: F64(-number),
    at: Moment.epoch(),
    model: if names_models { "{n}" } else { "v1" },
    segment: "{n}",
  }))

  var labels = List<Label>()
  for n in number + 1..name_count {
    labels.push(Label { id: "{number}-{n}", outcome: :positive })
  }

  entry: Entry = :labels(Pulled { labels, cursor: "" })
  if PredictionLog.append(entry) is not :saved { panic("the labels weren't saved") }
}

fn check_large_log(names_models: Bool) {
  for number in 0..predictions_per_name { log_batch(number, names_models) }

  var maps = Calibrator.new(policy)
  started = Clock.monotonic()
  fit = maps.refit(Moment.epoch() + 24h)
  took = Clock.monotonic() - started
  Console.print("reading the log and refitting took {took}")
  if took > 30s { panic("that's too slow") }
  if fit.counts.unmatched_labels != 0 { panic("some labels are unmatched") }

  models = fit.models()
  for n in 0..name_count {
    model = if names_models { "{n}" } else { "v1" }
    segment = models[model].segments["{n}"]
    expected = Tally { labeled_positive: n, presumed_negative: predictions_per_name - n }
    if segment.counts != expected { panic("segment {n} has the counts {segment.counts}") }

    is_thin = min(n, predictions_per_name - n) < policy.min_evidence
    if (segment.curve is none) != is_thin { panic("segment {n} ignores the minimum") }
    if is_thin { continue }
    rates = [1 - n, -n].map(score => maps.lookup(F64(score), model, "{n}")?.probability)
    if rates != [some(1.0), some(0.0)] { panic("segment {n} has the wrong map") }
  }
}

fn main() {
  for names_models in [false, true] {
    io.with_temp_folder(folder => {
      with PredictionLog = FolderLog.new(grants.writable(folder)) { check_large_log(names_models) }
    })
  }
}
