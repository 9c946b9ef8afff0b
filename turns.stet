// Lets callers on any core, and in any process, take turns at a lock that can only be tried.
//
// They wait in two groups. Newcomers join the open group, which waits for the closed one to empty,
// and is then closed in its turn. A closed group only shrinks, so each of its members gets through,
// whoever wins each race for the lock.
//
// A package has no memory that cores share, so the groups are kept in two files. A member holds a
// shared lock on its group's file, which ends even if it's killed. The first file's size says which
// group is open, and either will do after a crash. They only decide the order, and never who may
// have the lock.

must only panic explicitly

import grants
import io
import system
import tasks

const group_files: [Str; 2] = ["predictions.turn-0", "predictions.turn-1"]
const first_delay = 100us
const longest_delay = 2ms
const longest_wait = 1s  // This covers a wake that's missed, as when a task is stopped by a panic.

type Group = Int where 0 <= it <= 1

pub type Turns { lines: [Line; 2] }

pub fn Turns.new() -> Turns { Turns { lines: [Line.new(), Line.new()] } }

// Calls `attempt` in the caller's turn, and again whenever it finds the lock busy and returns none.
// Returns its answer, or none if the task is canceled or out of time first.
pub fn Turns.wait_for<T: Owned>(
  self,
  folder: grants.Writable,
  attempt: fn() -> T? fails io.Error,
) -> T? fails io.Error {
  group = open_group(folder) catch _ { 0 }  // `wait_in` deals with files that can't be used.
  answer = @wait_in(group, folder, attempt) catch e {
    @pass_on(group, folder)
    fail e
  }

  @pass_on(group, folder)
  answer
}

fn Turns.wait_in<T: Owned>(
  self,
  group: Group,
  folder: grants.Writable,
  attempt: fn() -> T? fails io.Error,
) -> T? fails io.Error {
  folder.with_open(group_files[group], durable: false, file => {
    // This only has to wait while someone looks at whether the group is empty.
    while not try_lock(file, :shared) {
      if tasks.sleep(first_delay) is not :woke { return none }
    }

    @lines[group].retry(() => attempt_in_turn(group, folder, attempt))
  }) catch e {
    if not group_files.any(name => e.path.starts_with(name)) { fail e }

    // A caller may be allowed the log and no other file. It goes without a place in a group.
    @lines[group].retry(attempt)
  }
}

fn attempt_in_turn<T: Owned>(
  group: Group,
  folder: grants.Writable,
  attempt: fn() -> T? fails io.Error,
) -> T? fails io.Error {
  if open_group(folder) != group { return attempt() }
  other = 1 - group
  if not is_empty(other, folder) { return none }

  // The group is only closed once a member has to wait, so a lone caller writes nothing here.
  answer = attempt()
  if answer is none {
    folder.with_open(group_files[0], durable: false, file => file.resize(other))
  }

  answer
}

fn Turns.pass_on(self, group: Group, folder: grants.Writable) {
  @lines[group].wake_next()
  was_last = is_empty(group, folder) catch _ { true }  // A needless wake does no harm.
  if was_last { @lines[1 - group].wake_next() }
  _ = tasks.sleep(0s)  // Otherwise a task in a loop would have the lock again before the next runs.
}

fn open_group(folder: grants.Writable) -> Group fails io.Error {
  if folder.readable.stat(group_files[0])?.size == 1 { 1 } else { 0 }
}

// It may return false for an empty group, while someone else is asking the same.
fn is_empty(group: Group, folder: grants.Writable) -> Bool fails io.Error {
  folder.with_open(group_files[group], durable: false, file => try_lock(file, :exclusive))
}

// The lock lasts until the file is closed.
pub fn try_lock(file: grants.File, mode: system.Lock) -> Bool fails io.Error {
  file.lock(mode) catch io.Error { reason: :busy, .. } { return false }
  true
}

// The members of a group that share a Turns. Each wakes the next, on every core, when it's done.
// Another process wakes nobody, so the task that tried last keeps trying. If they all did, a burst
// of them would use up the CPU.
type Line { freed: tasks.Notify, tried: tasks.Notify }

fn Line.new() -> Line {
  Line { freed: tasks.Notify.new(), tried: tasks.Notify.new() }
}

fn Line.wake_next(self) { @freed.wake_one() }

fn Line.retry<T: Owned>(self, attempt: fn() -> T? fails io.Error) -> T? fails io.Error {
  var delay = first_delay
  loop {
    if attempt() is some(answer) { return answer }
    @tried.wake_all()
    is_relieved = @tried.watch(others => @freed.wait(delay) is :timed_out and others.was_woken())
    if is_relieved { _ = @freed.wait(longest_wait) }
    if not tasks.may_wait() { return none }
    delay = min(delay * 2, longest_delay)
  }
}
