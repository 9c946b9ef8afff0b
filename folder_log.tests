// FolderLog's format. Its other tests are in turns.tests, tests/damage.tests and
// tests/power_cuts.tests, which import the helpers here.

import grants { fake_folder }
import system { Disk, FakeDisk, Fs }
import unix { FileControl, FileInfo }
import ./calibrator { Label, Prediction, Pulled }

with Fs, Disk, FileInfo, FileControl = FakeDisk.new()
with PredictionLog = FolderLog.new(fake_folder())

// The other files can't see the module's private names.
pub const log_name = file_name
pub const page_size = page_bytes
pub const search_size = search_bytes

pub fn line_for(entry: Entry) -> Text { line_of(entry) }
pub fn line_with_body(body: Str) -> Text { "{checksum(body)} {body}\n" }

pub fn entry_of(id: Str) -> Entry {
  :predictions([Prediction { id, score: 0.25, at: Moment.from_seconds(1_800_000_000) }])
}

pub fn add(id: Str) { expect PredictionLog.append(entry_of(id)) == :saved }

pub fn read_all() -> List<Entry> {
  var entries = List<Entry>(), position: Size = 0
  loop {
    answer = PredictionLog.read(position)
    :page(page) = answer else panic("the log can't be read: {answer}")
    entries += page.entries
    position = page.next
    if not page.has_more { return entries }
  }
}

pub fn contents() -> List<u8> fails io.Error { fake_folder().readable.read(file_name) }
pub fn overwrite(bytes: [u8]) fails io.Error { fake_folder().save(file_name, bytes) }

test "a new log is empty" { expect read_all().is_empty() }

test "any entries read back as they were" (entries: List<Entry>) {
  for one in entries.first_items(4) { expect PredictionLog.append(one) == :saved }
  expect read_all() == entries.first_items(4)
}

test "the file has a line for each entry" {
  add("a")
  labels: Entry = :labels(Pulled { labels: [Label { id: "a", outcome: :positive }], cursor: "1" })
  expect PredictionLog.append(labels) == :saved
  expect contents().utf8_lossy().lines() == [
    `5c65b6bf {"predictions":[{"id":"a","score":0.25,"at":"2027-01-15T08:00:00.000Z"}]}`,
    `05be92bf {"labels":{"labels":[{"id":"a","outcome":"positive"}],"cursor":"1"}}`,
  ]
}

test "a line has a prediction's model and segment, if it names them" {
  at = Moment.from_seconds(1_800_000_000)
  named = Prediction { id: "a", score: 0.25, at, model: "v2", segment: "uk" }
  expect PredictionLog.append(:predictions([named])) == :saved
  expect contents().utf8_lossy().ends_with(`00.000Z","model":"v2","segment":"uk"}]}` + "\n")
}

test "lines that are longer than a page are read whole" {
  ids = ["a".repeat(page_bytes), "b", "c".repeat(2 * search_bytes), "d"]
  for id in ids { add(id) }
  expect read_all() == ids.map(id => entry_of(id))
}

test "a log of many short lines, or of one large batch, is read whole" {
  at = Moment.epoch()
  predictions = List.filled_by(15_000, n => Prediction { id: "{n}", score: 0.25, at })
  entries = predictions.map(prediction => Entry.predictions([prediction]))
  overwrite(entries.map(one => line_of(one)).join(""))
  expect contents().size > page_bytes

  labels = predictions.map(prediction => Label { id: prediction.id, outcome: :positive })
  batches: List<Entry> = [:predictions(predictions), :labels(Pulled { labels, cursor: "1" })]
  for batch in batches { expect PredictionLog.append(batch) == :saved }
  expect read_all() == entries + batches
}

test "extreme scores, dates and ids read back as they were" {
  at = Moment.epoch() + each(1us, -1us, 1h * Int.max_value(), 1h * Int.min_value())
  score = each(F64.max_value(), F64.from_bits(1), 0.1 + 0.2)
  extreme: Entry = :predictions([Prediction { id: "\n\"\u{0}é", score, at }])
  expect PredictionLog.append(extreme) == :saved
  expect read_all() == [extreme]
}
