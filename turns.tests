// How calls take turns at a FolderLog, across tasks, cores and processes.

import cores
import grants { fake_folder }
import sim
import system { Disk, FakeDisk, Fs }
import unix { FileControl, FileInfo }
import ./calibrator { PredictionLog }
import ./folder_log { FolderLog, add, entry_of, line_for, log_name, overwrite, page_size, read_all }

with Fs, Disk, FileInfo, FileControl = FakeDisk.new()
with PredictionLog = FolderLog.new(fake_folder())

// Stands for another process.
fn hold_lock(time: Duration) {
  fake_folder().with_open(log_name, durable: false, file => {
    file.lock(:exclusive)
    _ = tasks.sleep(time)
  })
}

test "a lock that's never released ends in a timeout" {
  fake_folder().with_open(log_name, file => {
    file.lock(:exclusive)
    expect PredictionLog.append(entry_of("a")) == :timed_out
    expect PredictionLog.read(0) == :timed_out
  })
}

test "writers at the same time all get their turn" {
  ids: List<Text> = ["a", "b", "c"]
  simulate(only: [], () => { _ = tasks.map(ids, id => add(id)) })
  entries = read_all()
  expect entries.size == 3 and ids.all(id => entries.has(entry_of(id)))
}

test "a task that writes in a loop doesn't shut out another" {
  _ = tasks.all(
    () => add("live"),
    () => {
      for n in 0..50 { add("{n}") }
    },
  )
  expect read_all().first_items(3).has(entry_of("live"))
}

// A try for the lock takes no time here. On a real machine, enough of them starve its holder.
test "a burst of writers doesn't crowd out the one that has the lock" {
  ids = List.filled_by(100, n => "{n}")
  _ = tasks.all(() => tasks.map(ids, id => add(id)), () => hold_lock(100ms))

  // Each call tries the log's lock up to three times, and its cohort's files' four times. One of
  // them also tries every 2 ms, after a few quicker tries.
  expect Disk.lock.calls.size <= (3 + 4) * ids.size + 50
  expect read_all().size == ids.size
}

// The system goes through all of a file's locks at each call, so thousands would make calls time
// out.
test "a long queue of waiters keeps few files open and locked" {
  _ = tasks.all(
    () => {
      _ = tasks.sleep(90ms)
      expect Disk.open_count() <= 3  // That's the log, and a waiter in each cohort.
    },
    () => tasks.each_index(100, n => add("{n}")),
    () => hold_lock(100ms),
  )
}

test "a waiter that gives up doesn't hold up the ones before it" {
  started = Clock.now()
  _ = tasks.all(
    () => {
      _ = tasks.sleep(10ms)
      _ = tasks.within(10ms, () => PredictionLog.append(entry_of("impatient")))
    },
    () => add("patient"),
    () => hold_lock(50ms),
  )

  expect Clock.now() - started < 100ms
  expect read_all() == [entry_of("patient")]
}

// Counts the calls that have finished, on any core.
locked port Finished = Counter { add_one, total }

type Counter { count: Int = 0 }

fn Counter.add_one(edit self) { @count += 1 }
fn Counter.total(self) -> Int { @count }

// Reads the log or adds to it, and checks how many other calls get through meanwhile. Each of the
// others may have two turns while it waits, and a third while it passes the lock on.
fn call_in_turn(id: Str, is_reader: Bool, others: Int) {
  earlier = Finished.total()
  if is_reader { expect PredictionLog.read(0) is :page(_) } else { add(id) }
  expect Finished.total() - earlier <= 3 * others
  Finished.add_one()
}

type Millis = Int where 0 <= it <= 10
type Calls = Int where 1 <= it <= 30
data Caller { starts_after: Millis, calls: Calls, is_reader: Bool }
type Callers = List<Caller> where it.size <= 6

test "no call waits for more than two turns of each other caller" (callers: Callers, held: Millis)
    with Finished = Counter {} {
  _ = tasks.all(
    () => tasks.map(callers, caller => {
      _ = tasks.sleep(1ms * caller.starts_after)
      for n in 0..caller.calls {
        started = Clock.now()
        call_in_turn("{n}", caller.is_reader, others: callers.size - 1)
        expect Clock.now() - started < 100ms
      }
    }),
    () => hold_lock(1ms * held),
  )
}

type Few = Int where 1 <= it <= 3

fn keep_calling(others: Int) {
  for n in 0..12 { call_in_turn("{n}", is_reader: n % 4 == 3, others: others) }
}

test "no call is passed over, whichever core it's on" (core_count: Few, task_count: Few)
    with Finished = Counter {} {
  cores.each(core_count, _ => {
    tasks.each_index(task_count, _ => keep_calling(core_count * task_count - 1))
  })
}

// A FolderLog of its own stands for another process.
test "no call is passed over, whichever process it's in" (process_count: Few, task_count: Few)
    with Finished = Counter {} {
  tasks.each_index(process_count, _ => {
    with PredictionLog = FolderLog.new(fake_folder()) {
      tasks.each_index(task_count, _ => keep_calling(process_count * task_count - 1))
    }
  })
}

// If the writers add more than a page in each round, a reader that waits for each page never ends.
test "reading a whole log waits for its writers just once, however much it and they write"
    with Finished = Counter {} {
  line_size = each(1, page_size / 2, page_size)
  earlier = List.filled_by(each(1, 8), n => entry_of("{n}".pad_end(line_size)))
  overwrite(earlier.map(one => line_for(one)).join(""))
  added_size = each(1, page_size / 2)
  writer_count = each(1, 3)
  _ = tasks.all(
    () => {
      _ = tasks.sleep(1ms)
      expect read_all().first_items(earlier.size) == earlier
      expect Finished.total() <= 3 * writer_count
    },
    () => tasks.each_index(writer_count, _ => {
      for _ in 0..6 {
        add("a".repeat(added_size))
        Finished.add_one()
      }
    }),
  )
}

test "writers on several cores all get through, in any order of events" {
  simulate(only: [], () => cores.each(2, core => tasks.each_index(2, task => add("{core}-{task}"))))
  entries = read_all()
  expect entries.size == 4 and ["0-0", "0-1", "1-0", "1-1"].all(id => entries.has(entry_of(id)))
}

test "waiters that are stopped don't keep their places" {
  sim.allow_panics(1)
  _ = tasks.all(
    () => tasks.isolated(() => tasks.each_index(3, n => {
      _ = tasks.sleep(10ms * (n + 1))
      if n == 2 { panic("both cohorts have a waiter now") }
      add("stopped")
    })) catch tasks.StopReport(_) {},
    () => hold_lock(100ms),
  )

  started = Clock.now()
  add("last")
  expect Clock.now() - started < 50ms
  expect read_all() == [entry_of("last")]
}

test "if the waiter that keeps trying is stopped, another soon takes over" {
  sim.allow_panics(1)
  held = each(20ms, 100ms)
  started = Clock.now()
  _ = tasks.all(
    () => tasks.each_index(3, n => {
      _ = tasks.sleep(1ms)
      add("{n}")
    }),
    () => tasks.isolated(() => tasks.each_index(2, n => {
      _ = tasks.sleep(if n == 0 { 5ms } else { held / 2 })
      if n == 1 { panic("the other task was the last to try") }
      add("stopped")
    })) catch tasks.StopReport(_) {},
    () => hold_lock(held),
  )

  expect Clock.now() - started < 300ms
  expect read_all().size == 3
}

test "a caller that's lent only the log's own file can share it with others" {
  ids: List<Text> = ["a", "b", "c"]
  _ = tasks.all(
    () => {
      with PredictionLog = FolderLog.new(fake_folder().restrict_to([log_name])) {
        _ = tasks.map(ids, id => add(id))
        expect ids.all(id => read_all().has(entry_of(id)))
      }
    },
    () => add("other"),
  )

  expect read_all().size == 4
}

test "the log works whatever has become of a cohort's file" {
  name = each("predictions.turn-0", "predictions.turn-1")
  match each(0..3) {
    0 => fake_folder().make_folders(name)
    1 => fake_folder().save(name, "x")
    else => fake_folder().save(name, "something else")
  }

  _ = tasks.map_index(3, n => add("{n}"))
  expect read_all().size == 3
}
