// Turns a model's raw scores into probabilities, when the true outcomes arrive late.
//
// Any task or process may `record` predictions in the log. A Calibrator copies labels from their
// source to the same log, and refits from it. It knows nothing that isn't in the log, so a restart
// loses nothing.

pub module

must only panic explicitly

import json { Json }
import ./fitting
import ./history { History }
import ./isotonic
import ./results

pub type Score = isotonic.Score
pub type Probability = isotonic.Probability
pub type Outcome = isotonic.Outcome
pub type Curve = isotonic.Curve
pub type Step = isotonic.Step
pub type Prediction = history.Prediction
pub type Label = history.Label
pub type Policy = history.Policy
pub type GracePeriod = history.GracePeriod
pub type HalfLife = history.HalfLife
pub type EarlyLabels = history.EarlyLabels
pub type MinEvidence = history.MinEvidence
pub type Smoothing = isotonic.Smoothing
pub type Standing = history.Standing
pub type Fit = results.Fit
pub type Counts = results.Counts
pub type ModelFit = results.ModelFit
pub type SegmentFit = results.SegmentFit
pub type Tally = results.Tally
pub type Evidence = results.Evidence
pub type Estimate = results.Estimate
pub type MapKind = results.MapKind

// `cursor` stands for the place just after these labels, and `has_more` says that there are more
// there now.
pub data LabelPage is Json { labels: List<Label>, cursor: Text, has_more: Bool }

// A feed of labels in the order that they became known. It may repeat a label.
pub port LabelSource {
  // The first cursor is empty, and the others mean whatever the provider likes.
  fetch(cursor: Str) within 30s -> page(LabelPage) | failed(Text)
}

// Labels share an entry with their cursor, so that a crash can't keep the cursor and lose them.
pub type Entry = predictions(List<Prediction>) | labels(Pulled)
pub data Pulled is Json { labels: List<Label>, cursor: Text }

pub Entry is Json { is_saved = true }

// `next` is the position to read from next, and `has_more` says that there are entries there now.
pub data LogPage { entries: List<Entry>, next: Size, has_more: Bool }

// An append-only log. An entry is saved whole or not at all, and it does no harm if it's saved
// twice. One that has been read must never vanish or move, even if its `append` failed.
pub port PredictionLog {
  append(entry: Entry) keeps within 30s -> saved | failed(Text)

  // The first position is 0, and the others mean whatever the provider likes, as long as they rise.
  read(from: Size) within 30s -> page(LogPage) | failed(Text)
    guarded claim if result is :page(page) and page.has_more { page.next > from }
}

// Says what failed, and why. Every call of this package is safe to repeat after one of these.
pub type Problem = prediction_log(Text) | label_source(Text) | canceled

Problem is Shown {
  fn text(self) -> Text {
    match self {
      :prediction_log(reason) => "the prediction log failed: {reason}"
      :label_source(reason) => "the label source failed: {reason}"
      :canceled => "the calibrator's task was canceled"
    }
  }
}

const no_answer = "no complete answer came in time"

// Adds predictions to the log. The first with a model and an id stands, and later ones are ignored.
pub fn record(take predictions: List<Prediction>) fails Problem uses PredictionLog {
  claim succeeds == ((old predictions).is_empty() or PredictionLog.append returned :saved)
  claim (old predictions).is_empty() or PredictionLog.append called
  claim before PredictionLog.append(entry) {
    entry is :predictions(batch) and identical(batch, old predictions)
  }

  if not predictions.is_empty() { save(:predictions(predictions)) }
}

fn save(entry: Entry) fails Problem {
  claim if succeeds { PredictionLog.append returned :saved }

  match PredictionLog.append(entry) {
    :saved => {}
    :failed(reason) => fail :prediction_log(reason)
    :canceled => fail :canceled
    :timed_out | :malformed | :cut_short(_) => fail :prediction_log(no_answer)
  }
}

fn read_log(from: Size) -> LogPage fails Problem {
  match PredictionLog.read(from) {
    :page(page) => page
    :failed(reason) => fail :prediction_log(reason)
    :canceled => fail :canceled
    :timed_out | :malformed | :cut_short(_) => fail :prediction_log(no_answer)
  }
}

fn fetch_labels(cursor: Str) -> LabelPage fails Problem {
  match LabelSource.fetch(cursor) {
    :page(page) => page
    :failed(reason) => fail :label_source(reason)
    :canceled => fail :canceled
    :timed_out | :malformed | :cut_short(_) => fail :label_source(no_answer)
  }
}

pub type Calibrator {
  pub readonly policy: Policy,
  pub readonly fit: Fit? = none,  // the latest one
  known: History = History.new(),
  log_position: Size = 0,
  label_cursor: Text = "",
  retrained_at: Moment? = none,
  applied: ProofOnly<List<Entry>> = proof_only([]),  // the log, as far as it has been read
}
  claim every method { @policy == old @policy }
  claim if @fit is some(fit) { fit.has_no_thin_map(@policy) }

  // It knows every prediction and label in those entries, and no others.
  claim identical(@known.added_predictions, @applied.flat_map(entry => predictions_in(entry)))
  claim @known.added_labels == @applied.flat_map(entry => labels_in(entry))

  // Its cursor is one that was saved, so it's never ahead of the labels in the log.
  claim @label_cursor == last_cursor(@applied)

  // Each call reads on from where the last one stopped. It applies all that it reads, even if it
  // then fails, and nothing else.
  claim every pub method {
    identical(@applied, old @applied + entries_read())
      and @log_position == read_up_to(old @log_position)
  }

spec fn predictions_in(entry: Entry) -> [Prediction] {
  if entry is :predictions(predictions) { predictions } else { [] }
}

spec fn labels_in(entry: Entry) -> [Label] {
  if entry is :labels(pulled) { pulled.labels } else { [] }
}

spec fn last_cursor(entries: [Entry]) -> Str {
  last = entries.last() else return ""
  if last is :labels(pulled) { pulled.cursor } else { last_cursor(entries[..entries.size - 1]) }
}

// The entries that the current call has read from the log so far.
spec fn entries_read() -> [Entry] {
  PredictionLog.read.calls.flat_map(call => if call.result is some(:page(page)) {
    page.entries
  } else {
    []
  })
}

// The position after those entries, if the call began at `start`.
spec fn read_up_to(start: Size) -> Size {
  answered = PredictionLog.read.calls.filter(call => call.result is some(:page(_)))
  if answered.last() is some(call) and call.result is some(:page(page)) { page.next } else { start }
}

spec fn has_read_to_end() -> Bool {
  last PredictionLog.read returned :page(page) and not page.has_more
}

pub fn Calibrator.new(policy: Policy) -> Calibrator {
  claim result.policy == policy and result.fit is none and result.retrained_at is none
  claim result.applied.is_empty() and result.log_position == 0

  Calibrator { policy }
}

// Whether this is the fit of all that has been read, by the service's own policy and time.
spec fn Calibrator.is_fit_at(self, fit: Fit, now: Moment) -> Bool {
  identical(fit, fitting.fit_history(@known, @policy, now))
}

// Looks a score up in the latest fit, by the segment's map if it has one, or else by the model's.
// Returns none if the model has no map there.
pub fn Calibrator.lookup(self, score: Score, model: Str, segment: Str = "") -> Estimate? {
  claim result == @fit?.lookup(score, model, segment)

  // No probability comes from a map with less than the minimum of evidence.
  claim if result is some(estimate) and @fit is some(fit) {
    own = fit.of_model(model)
    match estimate.map {
      :model => own.evidence.meets(@policy)
      :segment => own.segments.get(segment) is some(part) and part.evidence.meets(@policy)
    }
  }

  (try @fit).lookup(score, model, segment)
}

// Looks a score up in the unnamed model's map. Returns none if the latest fit has no such map.
pub fn Calibrator.probability(self, score: Score) -> Probability? {
  claim if @fit is some(fit) and fit.curve is some(curve) {
    result == curve.probability(score)
  } else {
    result is none
  }

  claim if result is not none and @fit is some(fit) { fit.evidence.meets(@policy) }

  fit = try @fit
  (try fit.curve).probability(score)
}

pub proof fn never_decreases(maps: Calibrator, low: Score, high: Score) {
  require low <= high

  claim if maps.probability(low) is some(lower) {
    maps.probability(high) is some(higher) and 0.0 <= lower <= higher <= 1.0
  }
}

// This holds of any Fit, so it covers a scoring task's copy too.
pub proof fn lookup_never_decreases(fit: Fit, low: Score, high: Score, model: Str, segment: Str) {
  require low <= high

  claim if fit.lookup(low, model, segment) is some(lower) {
    fit.lookup(high, model, segment) is some(higher)
      and higher.map == lower.map
      and 0.0 <= lower.probability <= higher.probability <= 1.0
  }
}

// Says how a model's prediction would count in a refit at this time, going by what has been read
// from the log so far. Returns none if that doesn't have the prediction.
pub fn Calibrator.standing(self, id: Str, now: Moment, model: Str = "") -> Standing? {
  claim result == @known.of_model(model)?.whole().standing(id, @policy, now)

  @known.of_model(model)?.whole().standing(id, @policy, now)
}

// Retrains unless that last succeeded less than `interval` ago, and returns the new fit if it did.
// Call it from any timer that ticks more often than that, so that a failure is soon tried again.
pub fn Calibrator.retrain_if_due(edit self, now: Moment, interval: Duration) -> Fit? fails Problem
    uses LabelSource, PredictionLog {
  spec is_recent = old @retrained_at is some(at) and at <= now and now - at < interval

  claim if is_recent { succeeds and result is none and identical(self, old self) }
  claim if succeeds and not is_recent {
    result is some(fit)
      and @is_fit_at(fit, now)
      and identical(@fit, result)
      and @retrained_at == now
  }

  claim if fails {
    identical(@fit, old @fit) and @retrained_at == old @retrained_at
  }

  claim if succeeds and not is_recent { Calibrator.retrain returned _ }

  // If the clock has been set back, waiting for it to catch up could stop retraining for years.
  if @retrained_at is some(last) and 0s <= now - last < interval { return none }
  @retrain(now)
}

// Pulls labels and then refits. If the pull fails then the previous fit stays, since a refit would
// take the labels that are stuck in the source for negatives.
pub fn Calibrator.retrain(edit self, now: Moment) -> Fit fails Problem
    uses LabelSource, PredictionLog {
  claim before Calibrator.refit(_, _) { Calibrator.pull returned _ }
  claim if succeeds { identical(@fit, some(result)) } else { identical(@fit, old @fit) }
  claim if succeeds { Calibrator.refit returned _ and @is_fit_at(result, now) }
  claim @retrained_at == if succeeds { some(now) } else { old @retrained_at }

  @pull()
  fit = @refit(now)
  @retrained_at = now
  fit
}

// Copies every new label from the source to the log. If it fails, the next pull carries on from the
// last page that was saved.
pub fn Calibrator.pull(edit self) fails Problem uses LabelSource, PredictionLog {
  claim if succeeds {
    last LabelSource.fetch returned :page(page) and not page.has_more
  }

  claim before PredictionLog.read(from) { from == read_up_to(old @log_position) }
  claim identical(@fit, old @fit) and @retrained_at == old @retrained_at

  // It starts from the log's last cursor, and skips no page.
  claim before LabelSource.fetch(cursor) {
    if LabelSource.fetch never called {
      cursor == last_cursor(old @applied + entries_read())
    } else {
      last LabelSource.fetch returned :page(page) and cursor == page.cursor
    }
  }

  // It saves only what the source gave, and doesn't move on until that's saved.
  claim before PredictionLog.append(entry) {
    last LabelSource.fetch returned :page(page) and is_entry_of(entry, page)
  }

  claim before LabelSource.fetch(_) { has_saved_every_label() }
  claim if succeeds { has_saved_every_label() }

  // It reads back what it saved.
  claim if succeeds {
    after PredictionLog.append(_) returned _ { has_read_to_end() }
  }

  @catch_up()
  var cursor = copy @label_cursor, asked = Set<Text>()
  loop {
    if asked.has(cursor) { fail :label_source("its pages go round in a circle") }
    asked.add(cursor)
    page = fetch_labels(cursor)
    if page.cursor != cursor or not page.labels.is_empty() {
      save(:labels(Pulled { labels: page.labels, cursor: page.cursor }))
    }

    if not page.has_more { break }
    cursor = page.cursor
  }

  @catch_up()
}

spec fn is_entry_of(entry: Entry, page: LabelPage) -> Bool {
  entry is :labels(pulled) and pulled.labels == page.labels and pulled.cursor == page.cursor
}

spec fn has_saved_every_label() -> Bool {
  after LabelSource.fetch(_) returned :page(page) {
    page.labels.is_empty()
      or any PredictionLog.append(entry) returned :saved { is_entry_of(entry, page) }
  }
}

// Refits from what's in the log, without asking the label source. If the log can't be read, the
// previous fit stays.
pub fn Calibrator.refit(edit self, now: Moment) -> Fit fails Problem uses PredictionLog.read {
  claim if succeeds { identical(@fit, some(result)) } else { identical(@fit, old @fit) }
  claim succeeds == has_read_to_end() and PredictionLog.read called
  claim if succeeds { @is_fit_at(result, now) }
  claim @retrained_at == old @retrained_at
  claim before PredictionLog.read(from) { from == read_up_to(old @log_position) }

  @catch_up()
  fit = fitting.fit_history(@known, @policy, now)
  @fit = fit
  fit
}

fn Calibrator.catch_up(edit self) fails Problem {
  claim identical(@applied, old @applied + entries_read())
  claim before PredictionLog.read(from) { from == read_up_to(old @log_position) }
  claim @log_position == read_up_to(old @log_position)
  claim succeeds == has_read_to_end() and PredictionLog.read called

  loop {
    invariant identical(@applied, old @applied + entries_read())
    invariant @log_position == read_up_to(old @log_position)

    page = read_log(@log_position)
    spec earlier = @applied
    for at, entry in page.entries {
      invariant identical(@applied, earlier + page.entries[..at])

      @apply(entry)
    }

    @log_position = page.next
    if not page.has_more { return }
  }
}

fn Calibrator.apply(edit self, entry: Entry) {
  claim identical(@applied, old @applied + [entry])

  @applied = proof_only(@applied + [entry])
  match entry {
    :predictions(predictions) => for prediction in predictions { @known.add_prediction(prediction) }
    :labels(pulled) => {
      for label in pulled.labels { @known.add_label(label) }
      @label_cursor = pulled.cursor
    }
  }
}
