// What FolderLog keeps through power cuts, failed syncs and killed writers.

import calibrator {
  Calibrator, Entry, Label, LabelSource, Policy, Prediction, PredictionLog, Pulled,
}
import grants { fake_folder }
import sim
import system { Disk, FakeDisk, Fs }
import unix { FileControl, FileInfo }
import /folder_log { FolderLog, add, contents, entry_of, line_for, overwrite, read_all }

with Fs, Disk, FileInfo, FileControl = FakeDisk.new()
with PredictionLog = FolderLog.new(fake_folder())

// Remembers which entries were confirmed, through a crash.
port Confirmed {
  add(id: Str)
}

shared type Confirmations { ids: List<Text> = [] }

Confirmations is Confirmed {
  fn add(edit self, id: Str) { @ids.push(id) }
}

test "a confirmed entry survives crashes, a failing disk and a power cut"
    with Confirmed = Confirmations {} {
  add("first")
  simulate(() => sim.with_crashes(() => {
    for id in ["a", "b".repeat(5000), "c"] {
      if PredictionLog.append(entry_of(id)) is :saved { Confirmed.add(id) }
    }
  }))

  Disk.restart(Sim.below(9))
  add("last")
  entries = read_all()
  expect entries.first() == entry_of("first") and entries.last() == entry_of("last")
  expect Confirmed.ids.all(id => entries.has(entry_of(id)))
}

test "a line whose sync failed is dropped, and doesn't spoil the next" {
  add("first")
  Disk.syncs_before_failure = 0
  expect PredictionLog.append(entry_of("a".repeat(5000))) is :failed(_)
  Disk.syncs_before_failure = none
  add("last")
  Disk.restart(0)
  expect read_all() == [entry_of("first"), entry_of("last")]
}

test "a line isn't confirmed if its newline's sync failed, but it's kept whole" {
  add("first")
  Disk.syncs_before_failure = 1
  expect PredictionLog.append(entry_of("a".repeat(5000))) is :failed(_)
  Disk.syncs_before_failure = none
  add("last")
  Disk.restart(0)
  expect read_all() == [entry_of("first"), entry_of("a".repeat(5000)), entry_of("last")]
}

test "the first entry survives a power cut, even if a reader made the file" {
  if each(false, true) { expect read_all().is_empty() }
  add("first")
  Disk.restart(0)
  expect read_all() == [entry_of("first")]
}

test "a power cut at any point in a write leaves a log that works" {
  add("first")
  long = entry_of("a".repeat(9000))
  Disk.power_loss_after = each(0..6)
  was_confirmed = PredictionLog.append(long) is :saved
  Disk.restart(each(0..9))
  add("last")
  entries = read_all()
  if was_confirmed or entries.has(long) {
    expect entries == [entry_of("first"), long, entry_of("last")]
  } else {
    expect entries == [entry_of("first"), entry_of("last")]
  }
}

test "a power cut while a torn line is being replaced doesn't turn it into damage" {
  add("first")
  torn = line_for(entry_of("t".repeat(1000))).replace("tt", "\u{0}\u{0}").replace("\n", " ")
  overwrite(concat([contents(), torn]))
  long = entry_of("a".repeat(9000))
  Disk.power_loss_after = each(0..8)
  was_confirmed = PredictionLog.append(long) is :saved
  Disk.restart(each(0..200))  // Few seeds lose the cut and keep just part of the new line.
  entries = read_all()
  if was_confirmed or entries.has(long) {
    expect entries == [entry_of("first"), long]
  } else {
    expect entries == [entry_of("first")]
  }
}

// The remaining tests give writers several faults in a row, which a simulation seldom does.

// The lines end at the edges of the disk's blocks, since a failed sync loses whole blocks.
table Length  | bytes: Int {
  short       | 128
  under_block | 4095
  block       | 4096
  over_block  | 4097
  long        | 9000
}

type Syncs = Int where 0 <= it <= 3
type Changes = Int where 0 <= it <= 8
type Seed = Int where 0 <= it <= 8

// One append. Its syncs fail after `good_syncs`, and it's killed after some changes to the disk.
data Writer { length: Length, good_syncs: Syncs? = none, killed_after: Changes? = none }

data Machine {
  disk: FakeDisk,
  tried: List<Entry> = [],
  confirmed: List<Entry> = [],
  seen: List<Entry> = [],
}

// Each of these two calls has a FolderLog of its own, as a new process would. They can't share a
// helper that takes a closure, since its `with` wouldn't reach the closure's calls.
fn append_to(edit disk: FakeDisk, entry: Entry) -> PredictionLog.append {
  with Fs, Disk, FileInfo, FileControl = edit disk, PredictionLog = FolderLog.new(fake_folder()) {
    PredictionLog.append(entry)
  }
}

fn read_from(edit disk: FakeDisk) -> PredictionLog.read {
  with Fs, Disk, FileInfo, FileControl = edit disk, PredictionLog = FolderLog.new(fake_folder()) {
    PredictionLog.read(0)
  }
}

const bytes_around_id = 82

fn Machine.write(edit self, writer: Writer) {
  id = "{@tried.size}".pad_end(writer.length.bytes - bytes_around_id)
  @append(:predictions([Prediction { id, score: 0.25, at: Moment.epoch() }]), writer)
}

fn Machine.append(edit self, entry: Entry, writer: Writer) {
  @tried.push(entry)

  @disk.syncs_before_failure = writer.good_syncs
  @disk.snapshot_at = writer.killed_after else -1
  is_saved = append_to(edit @disk, entry) is :saved
  if writer.good_syncs is none { expect is_saved }
  if @disk.has_snapshot() {
    @disk = @disk.at_snapshot()
  } else if is_saved {
    @confirmed.push(entry)
  }

  @disk.syncs_before_failure = none
  @disk.snapshot_at = -1
}

fn Machine.read_all(edit self) -> List<Entry> {
  answer = read_from(edit @disk)
  :page(page) = answer else panic("the log can't be read: {answer}")
  expect not page.has_more
  page.entries
}

// One read, whose syncs fail after `good_syncs`. Only then may it fail.
fn Machine.read(edit self, good_syncs: Syncs?) {
  @disk.syncs_before_failure = good_syncs
  if read_from(edit @disk) is :page(page) {
    @seen = page.entries
  } else {
    expect good_syncs is not none
  }

  @disk.syncs_before_failure = none
}

// The log has every confirmed entry, and may have others that were tried, in the order of trying.
// What a reader has been given stays in its place, whether or not it was confirmed.
//
// This looks at a copy, so that it can't mend what the next step should meet.
fn Machine.expect_nothing_lost(self) {
  var machine = copy self
  entries = machine.read_all()
  expect @confirmed.all(entry => entries.has(entry))
  expect entries == @tried.filter(entry => entries.has(entry))
  expect entries.first_items(@seen.size) == @seen

  machine.disk.restart(0)
  expect machine.read_all() == entries
}

test "the lines are as long as these tests mean them to be" {
  var machine = Machine { disk: FakeDisk.new() }
  machine.write(Writer { length: :block })
  expect machine.disk.files["predictions.log"].size == 4096
}

test "a writer that's killed, and then one whose sync fails, don't spoil the next line" {
  var machine = Machine { disk: FakeDisk.new() }
  machine.write(Writer { length: each(Length.short, :block) })
  machine.write(Writer { length: each(Length.over_block, :long), killed_after: each(0..8) })
  machine.write(Writer { length: :short, good_syncs: each(0..4) })
  if each(false, true) { machine.disk.drop_cache() }
  machine.write(Writer { length: :short })
  machine.disk.restart(0)
  machine.expect_nothing_lost()
}

test "a writer that's killed just after its sync fails doesn't spoil the next line" {
  var machine = Machine { disk: FakeDisk.new() }
  machine.write(Writer { length: each(Length.short, :block) })
  machine.write(Writer {
    length: each(Length.over_block, :long),
    good_syncs: each(0..4),
    killed_after: each(0..8),
  })

  if each(false, true) { machine.disk.drop_cache() }
  machine.write(Writer { length: :short })
  machine.disk.restart(0)
  machine.expect_nothing_lost()
}

test "after a failed sync, what a reader has seen stays in its place" {
  var machine = Machine { disk: FakeDisk.new() }
  machine.write(Writer { length: :short })
  machine.write(Writer { length: each(Length.short, :long), killed_after: each(0..8) })
  first_seen = machine.read_all()
  machine.write(Writer { length: :block, good_syncs: each(0..4) })
  seen = machine.read_all()
  machine.disk.drop_cache()
  machine.write(Writer { length: :block })
  entries = machine.read_all()
  expect seen.first_items(first_seen.size) == first_seen and entries.first_items(seen.size) == seen
}

test "what a reader has seen stays, even if its page ends just before a torn line" {
  var machine = Machine { disk: FakeDisk.new() }
  id = "long".pad_end(1 << 20)  // A page ends with the line that takes it past 1 MiB.
  long: Entry = :predictions([Prediction { id, score: 0.25, at: Moment.epoch() }])
  machine.append(long, Writer { length: :short, good_syncs: 2 })
  machine.write(Writer { length: :short, good_syncs: 0 })
  machine.read(none)
  expect machine.seen == [long]

  machine.disk.restart(0)
  machine.read(none)
  expect machine.seen == [long]
}

test "a label isn't lost when a running calibrator has read a page that was never confirmed"
    with calibrator {
  policy = Policy { grace_period: 0s, half_life: 1h, early_labels: :hold }
  var machine = Machine { disk: FakeDisk.new() }, running = Calibrator.new(policy)
  machine.write(Writer { length: :short })

  // Another process pulls the first label. Its sync fails, and it's killed.
  LabelSource.send("a", :positive, :late(0s))
  page = Pulled { labels: [Label { id: "a", outcome: :positive }], cursor: "1" }
  machine.append(:labels(page), Writer { length: :short, good_syncs: 1, killed_after: each(0..8) })

  // The running calibrator keeps one FolderLog throughout.
  with Fs, Disk, FileInfo, FileControl = edit machine.disk,
      PredictionLog = FolderLog.new(fake_folder()) {
    _ = running.refit(Clock.now())
    Disk.drop_cache()
    calibrator.record(["a", "b"].map(id => Prediction { id, score: 0.5, at: Moment.epoch() }))
    LabelSource.send("b", :positive, :late(0s))
    fit = running.retrain(Clock.now())

    var restarted = Calibrator.new(policy)
    expect restarted.retrain(Clock.now()).counts.labeled_positive == 2
    expect restarted.fit?.counts == fit.counts
  }
}

type Step = write(Writer) | read(Syncs?) | drop_cache | power_cut(Seed)
type Steps = List<Step> where it.size <= 12

test "nothing confirmed or read is lost, after any run of kills, failed syncs and power cuts" (
  steps: Steps,
  seed: Seed,
) {
  var machine = Machine { disk: FakeDisk.new() }
  for step in steps {
    match step {
      :write(writer) => machine.write(writer)
      :read(good_syncs) => machine.read(good_syncs)
      :drop_cache => machine.disk.drop_cache()
      :power_cut(torn) => machine.disk.restart(torn)
    }

    machine.expect_nothing_lost()
  }

  machine.write(Writer { length: :short })
  machine.disk.restart(seed)
  machine.expect_nothing_lost()
}
