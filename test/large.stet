// Logs a million predictions on the real disk, from many tasks at once, and fits them.

import calibrator {
  Calibrator, Counts, Label, LabelPage, LabelSource, Policy, Prediction, PredictionLog,
}
import grants
import io
import random
import tasks
import calibrator/folder_log { FolderLog }

const batch_count = 500
const batch_size = 2000
const policy = Policy { grace_period: 24h, half_life: 1000h, early_labels: :hold }

// A batch's predictions and its labels. A score's true rate is its square.
fn batch(number: Int) -> (List<Prediction>, List<Label>) {
  var rng = random.new(u64(number)), predictions = List<Prediction>(), labels = List<Label>()
  for n in 0..batch_size {
    prediction = Prediction {
      id: "{number}-{n}",
      score: rng.float(),
      at: Moment.epoch() + 1m * number,
    }

    if rng.chance(prediction.score.powi(2)) {
      labels.push(Label { id: prediction.id, outcome: :positive })
    }

    predictions.push(prediction)
  }

  (predictions, labels)
}

// Has a page for each batch, and then repeats them all.
data RepeatingSource {}

RepeatingSource is LabelSource {
  fn fetch(self, cursor: Str) -> LabelSource.fetch {
    page = if cursor.is_empty() { 0 } else { cursor.to_int() else panic("bad cursor") }
    if page == 2 * batch_count {
      return :page(LabelPage { labels: [], cursor, has_more: false })
    }

    :page(LabelPage { labels: batch(page % batch_count).1, cursor: "{page + 1}", has_more: true })
  }
}

fn check_large_log() {
  positives = tasks
    .map_index(batch_count, max_tasks: 16, number => {
      (predictions, labels) = batch(number)
      calibrator.record(predictions)
      labels.size
    })
    .sum()

  now = Moment.epoch() + 100h
  var maps = Calibrator.new(policy), restarted = Calibrator.new(policy)
  fit = maps.retrain(now)
  expected = Counts {
    labeled_positive: positives,
    presumed_negative: batch_count * batch_size - positives,
  }

  if fit.counts != expected { panic("the counts are {fit.counts}, and not {expected}") }
  if restarted.refit(now) != fit { panic("a restart changed the fit") }
  check_rates(maps)

  var smooth = Calibrator.new(Policy { ..policy, smoothing: 5 })
  smoothed = smooth.refit(now)
  if smoothed.counts != fit.counts or smoothed.evidence != fit.evidence {
    panic("smoothing changed the counts or the evidence")
  }

  if smooth.probability(0.0) == 0.0 or smooth.probability(1.0) == 1.0 {
    panic("smoothing left an end where it was")
  }

  check_rates(smooth)
}

fn check_rates(maps: Calibrator) {
  for tenths in 0..=10 {
    score = F64(tenths) / 10.0
    probability = maps.probability(score) else panic("there's no curve")
    if not probability.is_near(score.powi(2), 0.02) { panic("{score} maps to {probability}") }
  }
}

fn main() {
  io.with_temp_folder(folder => {
    with PredictionLog = FolderLog.new(grants.writable(folder)), LabelSource = RepeatingSource {} {
      check_large_log()
    }
  })
}
