import cores
import grants { fake_folder }
import sim
import system { Disk, FakeDisk, Fs, OpenFile }
import unix { FileControl, FileInfo }
import ./calibrator { Label, Prediction, Pulled }

with Fs, Disk, FileInfo, FileControl = FakeDisk.new()
with PredictionLog = FolderLog.new(fake_folder())

fn entry(id: Str) -> Entry {
  :predictions([Prediction { id, score: 0.25, at: Moment.from_seconds(1_800_000_000) }])
}

fn add(id: Str) { expect PredictionLog.append(entry(id)) == :saved }

fn read_all() -> List<Entry> {
  var entries = List<Entry>(), position: Size = 0
  loop {
    answer = PredictionLog.read(position)
    :page(page) = answer else panic("the log can't be read: {answer}")
    entries += page.entries
    position = page.next
    if not page.has_more { return entries }
  }
}

fn contents() -> List<u8> { fake_folder().readable.read(file_name) }
fn overwrite(bytes: [u8]) { fake_folder().save(file_name, bytes) }

// Stands for another process.
fn hold_lock(time: Duration) {
  fake_folder().with_open(file_name, durable: false, file => {
    file.lock(:exclusive)
    _ = tasks.sleep(time)
  })
}

test "a new log is empty" { expect read_all().is_empty() }

test "any entries read back as they were" (entries: List<Entry>) {
  for one in entries.first_items(4) { expect PredictionLog.append(one) == :saved }
  expect read_all() == entries.first_items(4)
}

test "the file has a line for each entry" {
  add("a")
  labels: Entry = :labels(Pulled { labels: [Label { id: "a", outcome: :positive }], cursor: "1" })
  expect PredictionLog.append(labels) == :saved
  expect contents().utf8_lossy().lines() == [
    `5c65b6bf {"predictions":[{"id":"a","score":0.25,"at":"2027-01-15T08:00:00.000Z"}]}`,
    `05be92bf {"labels":{"labels":[{"id":"a","outcome":"positive"}],"cursor":"1"}}`,
  ]
}

test "a line has a prediction's model and segment, if it names them" {
  at = Moment.from_seconds(1_800_000_000)
  named = Prediction { id: "a", score: 0.25, at, model: "v2", segment: "uk" }
  expect PredictionLog.append(:predictions([named])) == :saved
  expect contents().utf8_lossy().ends_with(`00.000Z","model":"v2","segment":"uk"}]}` + "\n")
}

test "lines that are longer than a page are read whole" {
  ids = ["a".repeat(page_bytes), "b", "c".repeat(2 * search_bytes), "d"]
  for id in ids { add(id) }
  expect read_all() == ids.map(id => entry(id))
}

test "a log of many short lines, or of one large batch, is read whole" {
  at = Moment.epoch()
  predictions = List.filled_by(15_000, n => Prediction { id: "{n}", score: 0.25, at })
  entries = predictions.map(prediction => Entry.predictions([prediction]))
  overwrite(entries.map(one => line_of(one)).join(""))
  expect contents().size > page_bytes

  labels = predictions.map(prediction => Label { id: prediction.id, outcome: :positive })
  batches: List<Entry> = [:predictions(predictions), :labels(Pulled { labels, cursor: "1" })]
  for batch in batches { expect PredictionLog.append(batch) == :saved }
  expect read_all() == entries + batches
}

test "a last line that's cut anywhere is ignored, and then replaced" {
  add("a")
  whole = contents()
  torn = line_of(entry("torn"))
  for size in 0..torn.size {
    overwrite(concat([whole, torn.bytes[..size]]))
    expect read_all() == [entry("a")]
    add("b")
    expect read_all() == [entry("a"), entry("b")]
  }
}

test "damage before the last line is reported, and is never cut off" {
  for id in ["a", "b", "c"] { add(id) }
  damaged = contents().replace(`"b"`, `"x"`)
  overwrite(damaged)
  add("d")
  expect contents().starts_with(damaged)
  expect PredictionLog.read(0)
    == :failed("predictions.log is damaged at byte {line_of(entry("a")).size}")
}

test "a damaged newline doesn't take the last two entries with it" {
  for id in ["a", "b", "c"] { add(id) }
  line_size = line_of(entry("a")).size
  var damaged = contents()
  damaged[2 * line_size - 1] = '\t'
  overwrite(damaged)
  expect PredictionLog.read(0) == :failed("predictions.log is damaged at byte {line_size}")
  add("d")
  expect contents().starts_with(damaged)
}

// Only the last newline is spared, since a line without one can't be told from a torn one.
test "damage anywhere is reported at its line, and no writer erases it" (
  place: u16,
  length: u8,
  filler: u8,
) {
  for id in ["a", "b", "c"] { add(id) }
  whole = contents()
  start = Int(place) % (whole.size - 1)
  var damaged = copy whole
  for at in start..min(start + Int(length) + 1, whole.size - 1) { damaged[at] = filler }
  first_change = List.filled_by(whole.size, at => damaged[at] == whole[at]).find(false) else return
  line_start = first_change - first_change % line_of(entry("a")).size

  overwrite(damaged)
  expect PredictionLog.read(0) == :failed("predictions.log is damaged at byte {line_start}")
  add("d")
  expect contents() == concat([damaged, line_of(entry("d"))])
}

test "a whole line that isn't an entry is damage, even at the end" {
  overwrite(each("{checksum("[]")} []\n", "\n", line_of(entry("a")).replace(`"a"`, `"x"`)))
  expect PredictionLog.read(0) == :failed("predictions.log is damaged at byte 0")
}

// Stands for a writer on another core, which replaces the file's end after some reads.
data Rewriter { after_reads: Int, at: Size, lines: Text }

Rewriter is Disk {
  fn read_at(self, file: OpenFile, at: Int, edit into: [u8]) -> Disk.read_at {
    if Disk.read_at.calls.size == @after_reads {
      expect Disk.resize(file, @at) == :done and Disk.write_at(file, @at, @lines) == :done
    }

    Disk.read_at(file, at, edit into)
  }

  forward open, open_like, open_to_change, open_above, save_target, draft, draft_in_turn, draft_like
  forward create_to_replace, publish, copy_range, read_at_yielding, write_at, sync, sync_yielding
  forward resize, reserve, truncate_and_reopen, size, stat_file, lock, is_locked, sync_parent
  forward unlink, keep_open, free_space, close, real_path
}

test "a read isn't misled by a writer that replaces an unsaved line while it looks" {
  first = entry("a".repeat(page_bytes - 1000))
  unsaved = line_of(entry("u".repeat(2 * search_bytes)))

  // It's either torn, or has a newline that a failed sync will lose, and a torn line after that.
  tail = each(unsaved.trim_end(), unsaved) + "t".repeat(2 * search_bytes)
  overwrite(line_of(first) + tail)
  added = [each(1, 3 * search_bytes), search_bytes].map(size => entry("b".repeat(size)))
  lines = added.map(one => line_of(one)).join("")
  with Disk = Rewriter { after_reads: each(0..4), at: line_of(first).size, lines } {
    with PredictionLog = FolderLog.new(fake_folder()) { expect read_all() == [first] + added }
  }
}

test "a log that has shrunk under its reader is reported" {
  add("a")
  expect PredictionLog.read(contents().size + 1) is :failed(_)
}

test "a lock that's never released ends in a timeout" {
  fake_folder().with_open(file_name, file => {
    file.lock(:exclusive)
    expect PredictionLog.append(entry("a")) == :timed_out
    expect PredictionLog.read(0) == :timed_out
  })
}

test "writers at the same time all get their turn" {
  ids: List<Text> = ["a", "b", "c"]
  simulate(only: [], () => { _ = tasks.map(ids, id => add(id)) })
  entries = read_all()
  expect entries.size == 3 and ids.all(id => entries.has(entry(id)))
}

test "a task that writes in a loop doesn't shut out another" {
  _ = tasks.all(
    () => add("live"),
    () => {
      for n in 0..50 { add("{n}") }
    },
  )
  expect read_all().first_items(3).has(entry("live"))
}

// A try for the lock takes no time here. On a real machine, enough of them starve its holder.
test "a burst of writers doesn't crowd out the one that has the lock" {
  ids = List.filled_by(100, n => "{n}")
  _ = tasks.all(() => tasks.map(ids, id => add(id)), () => hold_lock(100ms))

  // Each call tries the log's lock up to three times, and its cohort's files' four times. One of
  // them also tries every 2 ms, after a few quicker tries.
  expect Disk.lock.calls.size <= (3 + 4) * ids.size + 50
  expect read_all().size == ids.size
}

// The system goes through all of a file's locks at each call, so thousands would make calls time
// out.
test "a long queue of waiters keeps few files open and locked" {
  _ = tasks.all(
    () => {
      _ = tasks.sleep(90ms)
      expect Disk.open_count() <= 3  // That's the log, and a waiter in each cohort.
    },
    () => tasks.each_index(100, n => add("{n}")),
    () => hold_lock(100ms),
  )
}

test "a waiter that gives up doesn't hold up the ones before it" {
  started = Clock.now()
  _ = tasks.all(
    () => {
      _ = tasks.sleep(10ms)
      _ = tasks.within(10ms, () => PredictionLog.append(entry("impatient")))
    },
    () => add("patient"),
    () => hold_lock(50ms),
  )

  expect Clock.now() - started < 100ms
  expect read_all() == [entry("patient")]
}

type Millis = Int where 0 <= it <= 10
type Calls = Int where 1 <= it <= 30
data Caller { starts_after: Millis, calls: Calls, is_reader: Bool }
type Callers = List<Caller> where it.size <= 6

fn calls_done() -> Int {
  PredictionLog.append.calls.size + PredictionLog.read.calls.size
}

// A call also lasts while it passes the lock on, when each of the others may have a third turn.
test "no call waits for more than two turns of each other caller" (callers: Callers, held: Millis) {
  _ = tasks.all(
    () => tasks.map(callers, caller => {
      _ = tasks.sleep(1ms * caller.starts_after)
      for n in 0..caller.calls {
        earlier = calls_done()
        started = Clock.now()
        if caller.is_reader { expect PredictionLog.read(0) is :page(_) } else { add("{n}") }
        expect calls_done() - earlier <= 1 + 3 * (callers.size - 1)
        expect Clock.now() - started < 100ms
      }
    }),
    () => hold_lock(1ms * held),
  )
}

locked port Finished = Counter { add_one, total }

type Counter { count: Int = 0 }

fn Counter.add_one(edit self) { @count += 1 }
fn Counter.total(self) -> Int { @count }

type Few = Int where 1 <= it <= 3

// Makes one call after another, and checks how many others get through during each.
fn call_in_turn(others: Int) {
  for n in 0..12 {
    earlier = Finished.total()
    if n % 4 == 3 { expect PredictionLog.read(0) is :page(_) } else { add("{n}") }
    expect Finished.total() - earlier <= 3 * others
    Finished.add_one()
  }
}

test "no call is passed over, whichever core it's on" (core_count: Few, task_count: Few)
    with Finished = Counter {} {
  cores.each(core_count, _ => {
    tasks.each_index(task_count, _ => call_in_turn(core_count * task_count - 1))
  })
}

// A FolderLog of its own stands for another process.
test "no call is passed over, whichever process it's in" (process_count: Few, task_count: Few)
    with Finished = Counter {} {
  tasks.each_index(process_count, _ => {
    with PredictionLog = FolderLog.new(fake_folder()) {
      tasks.each_index(task_count, _ => call_in_turn(process_count * task_count - 1))
    }
  })
}

// If the writers add more than a page in each round, a reader that waits for each page never ends.
test "reading a whole log waits for its writers just once, however much it and they write"
    with Finished = Counter {} {
  line_size = each(1, page_bytes / 2, page_bytes)
  earlier = List.filled_by(each(1, 8), n => entry("{n}".pad_end(line_size)))
  overwrite(earlier.map(one => line_of(one)).join(""))
  added_size = each(1, page_bytes / 2)
  writer_count = each(1, 3)
  _ = tasks.all(
    () => {
      _ = tasks.sleep(1ms)
      expect read_all().first_items(earlier.size) == earlier
      expect Finished.total() <= 3 * writer_count
    },
    () => tasks.each_index(writer_count, _ => {
      for _ in 0..6 {
        add("a".repeat(added_size))
        Finished.add_one()
      }
    }),
  )
}

test "writers on several cores all get through, in any order of events" {
  simulate(only: [], () => cores.each(2, core => tasks.each_index(2, task => add("{core}-{task}"))))
  entries = read_all()
  expect entries.size == 4 and ["0-0", "0-1", "1-0", "1-1"].all(id => entries.has(entry(id)))
}

test "waiters that are stopped don't keep their places" {
  sim.allow_panics(1)
  _ = tasks.all(
    () => tasks.isolated(() => tasks.each_index(3, n => {
      _ = tasks.sleep(10ms * (n + 1))
      if n == 2 { panic("both cohorts have a waiter now") }
      add("stopped")
    })) catch tasks.StopReport(_) {},
    () => hold_lock(100ms),
  )

  started = Clock.now()
  add("last")
  expect Clock.now() - started < 50ms
  expect read_all() == [entry("last")]
}

test "if the waiter that keeps trying is stopped, another soon takes over" {
  sim.allow_panics(1)
  held = each(20ms, 100ms)
  started = Clock.now()
  _ = tasks.all(
    () => tasks.each_index(3, n => {
      _ = tasks.sleep(1ms)
      add("{n}")
    }),
    () => tasks.isolated(() => tasks.each_index(2, n => {
      _ = tasks.sleep(if n == 0 { 5ms } else { held / 2 })
      if n == 1 { panic("the other task was the last to try") }
      add("stopped")
    })) catch tasks.StopReport(_) {},
    () => hold_lock(held),
  )

  expect Clock.now() - started < 300ms
  expect read_all().size == 3
}

test "a caller that's lent only the log's own file can share it with others" {
  ids: List<Text> = ["a", "b", "c"]
  _ = tasks.all(
    () => {
      with PredictionLog = FolderLog.new(fake_folder().restrict_to([file_name])) {
        _ = tasks.map(ids, id => add(id))
        expect ids.all(id => read_all().has(entry(id)))
      }
    },
    () => add("other"),
  )

  expect read_all().size == 4
}

test "the log works whatever has become of a cohort's file" {
  name = each("predictions.turn-0", "predictions.turn-1")
  match each(0..3) {
    0 => fake_folder().make_folders(name)
    1 => fake_folder().save(name, "x")
    else => fake_folder().save(name, "something else")
  }

  _ = tasks.map_index(3, n => add("{n}"))
  expect read_all().size == 3
}

// Remembers which entries were confirmed, through a crash.
port Confirmed {
  add(id: Str)
}

shared type Confirmations { ids: List<Text> = [] }

Confirmations is Confirmed {
  fn add(edit self, id: Str) { @ids.push(id) }
}

test "a confirmed entry survives crashes, a failing disk and a power cut"
    with Confirmed = Confirmations {} {
  add("first")
  simulate(() => sim.with_crashes(() => {
    for id in ["a", "b".repeat(5000), "c"] {
      if PredictionLog.append(entry(id)) is :saved { Confirmed.add(id) }
    }
  }))

  Disk.restart(Sim.below(9))
  add("last")
  entries = read_all()
  expect entries.first() == entry("first") and entries.last() == entry("last")
  expect Confirmed.ids.all(id => entries.has(entry(id)))
}

test "a line whose sync failed is dropped, and doesn't spoil the next" {
  add("first")
  Disk.syncs_before_failure = 0
  expect PredictionLog.append(entry("a".repeat(5000))) is :failed(_)
  Disk.syncs_before_failure = none
  add("last")
  Disk.restart(0)
  expect read_all() == [entry("first"), entry("last")]
}

test "a line isn't confirmed if its newline's sync failed, but it's kept whole" {
  add("first")
  Disk.syncs_before_failure = 1
  expect PredictionLog.append(entry("a".repeat(5000))) is :failed(_)
  Disk.syncs_before_failure = none
  add("last")
  Disk.restart(0)
  expect read_all() == [entry("first"), entry("a".repeat(5000)), entry("last")]
}

test "the first entry survives a power cut, even if a reader made the file" {
  if each(false, true) { expect read_all().is_empty() }
  add("first")
  Disk.restart(0)
  expect read_all() == [entry("first")]
}

test "extreme scores, dates and ids read back as they were" {
  at = Moment.epoch() + each(1us, -1us, 1h * Int.max_value(), 1h * Int.min_value())
  score = each(F64.max_value(), F64.from_bits(1), 0.1 + 0.2)
  extreme: Entry = :predictions([Prediction { id: "\n\"\u{0}é", score, at }])
  expect PredictionLog.append(extreme) == :saved
  expect read_all() == [extreme]
}

test "a power cut at any point in a write leaves a log that works" {
  add("first")
  long = entry("a".repeat(9000))
  Disk.power_loss_after = each(0..6)
  was_confirmed = PredictionLog.append(long) is :saved
  Disk.restart(each(0..9))
  add("last")
  entries = read_all()
  if was_confirmed or entries.has(long) {
    expect entries == [entry("first"), long, entry("last")]
  } else {
    expect entries == [entry("first"), entry("last")]
  }
}

test "a power cut while a torn line is being replaced doesn't turn it into damage" {
  add("first")
  torn = line_of(entry("t".repeat(1000))).replace("tt", "\u{0}\u{0}").replace("\n", " ")
  overwrite(concat([contents(), torn]))
  long = entry("a".repeat(9000))
  Disk.power_loss_after = each(0..8)
  was_confirmed = PredictionLog.append(long) is :saved
  Disk.restart(each(0..200))  // Few seeds lose the cut and keep just part of the new line.
  entries = read_all()
  if was_confirmed or entries.has(long) {
    expect entries == [entry("first"), long]
  } else {
    expect entries == [entry("first")]
  }
}
