// A shop scores its payments for fraud, and only hears of the fraud weeks later, by chargebacks. On
// day 60 fraud doubles, and the model's scores don't show it. The calibrator follows.

import calibrator { Calibrator, Label, LabelPage, LabelSource, Policy, Prediction, PredictionLog }
import grants
import io
import random
import calibrator/folder_log { FolderLog }

const day = 24h
const payments_per_day = 500
const shown_score = 0.8

fn true_rate(score: F64, today: Int) -> F64 {
  score * if today < 60 { 0.25 } else { 0.5 }
}

// The bank's feed of chargebacks. A real service would use HttpLabels, or ask its own database.
data Bank { feed: List<Label> }

Bank is LabelSource {
  fn fetch(self, cursor: Str) -> LabelSource.fetch {
    from = if cursor.is_empty() { 0 } else { cursor.to_int() else return :failed("bad cursor") }
    :page(LabelPage { labels: @feed[from..], cursor: "{@feed.size}", has_more: false })
  }
}

fn percent(probability: F64?) -> Text {
  text = if probability is some(known) { "{(known * 100.0).to_fixed(0)}%" } else { "-" }
  text.pad_start(8)
}

fn run_shop() {
  // The bank only reports fraud, so :hold is the right choice. :count is here to show why.
  policy = Policy { grace_period: 21 * day, half_life: 14 * day, early_labels: :hold }
  var holding = Calibrator.new(policy)
  var counting = Calibrator.new(Policy { ..policy, early_labels: :count })
  var bank = Bank { feed: [] }, chargebacks_by_day = Map<Int, List<Label>>(), rng = random.new(1)

  Console.print("The chance of fraud at a score of {shown_score}:")
  Console.print("day    true   :hold  :count")
  for today in 0..=150 {
    now = Moment.epoch() + today * day
    payments = List.filled_by(payments_per_day, n => {
      Prediction { id: "{today}-{n}", score: F64(rng.between(0, 10)) / 10.0, at: now }
    })

    calibrator.record(payments)
    for payment in payments {
      if not rng.chance(true_rate(payment.score, today)) { continue }
      chargeback = Label { id: payment.id, outcome: :positive }
      chargebacks_by_day.get_or_insert(today + rng.between(1, 20), []).push(chargeback)
    }

    bank.feed += chargebacks_by_day.swap_remove(today) else []
    with LabelSource = bank {
      fit = holding.retrain_if_due(now, 15 * day)
      if fit is none { continue }
    }

    _ = counting.refit(now)  // The labels are in the log already.
    rates = [
      some(true_rate(shown_score, today)),
      holding.probability(shown_score),
      counting.probability(shown_score),
    ]
    Console.print("{today}".pad_start(3) + rates.map(rate => percent(rate)).join(""))
  }
}

fn main() {
  io.with_temp_folder(folder => {
    with PredictionLog = FolderLog.new(grants.writable(folder)) { run_shop() }
  })
}
