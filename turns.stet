// Lets callers on any core, and in any process, take turns at a lock that can only be tried.
//
// They wait in two groups. Newcomers join the open group, which waits for the closed one to empty,
// and is then closed in its turn. A closed group only shrinks, so each of its members gets through,
// whoever wins each race for the lock.
//
// A package has no memory that cores share, so the groups are kept in two files. A member holds a
// shared lock on its group's file, which ends even if it's killed. The first file's size says which
// group is open, and either will do after a crash. They only decide the order, and never who may
// have the lock.
//
// The system goes through all of a file's locks at each call, so thousands of them would be slow.
// A newcomer that has to wait only locks the file once it tries again, and a member that sleeps for
// long closes it. Those that are awake keep the group from looking empty.

must only panic explicitly

import grants
import io
import system
import tasks

const group_files: [Str; 2] = ["predictions.turn-0", "predictions.turn-1"]
const first_delay = 100us
const longest_delay = 2ms
const first_rest = 25ms
const longest_rest = 1s

type Group = Int where 0 <= it <= 1

pub type Turns { lines: [Line; 2] }

pub fn Turns.new() -> Turns { Turns { lines: [Line.new(), Line.new()] } }

// Calls `attempt` in the caller's turn, and again whenever it finds the lock busy and returns none.
// Returns its answer, or none if the task is canceled or out of time first.
pub fn Turns.wait_for<T: Owned>(
  self,
  folder: grants.Writable,
  attempt: fn() -> T? fails io.Error,
) -> T? fails io.Error {
  // Only `attempt` opens any file but the groups' own.
  claim before grants.Writable.with_open(name: name) { group_files.has(name) } except [attempt]

  group = open_group(folder) catch _ { 0 }  // `wait_in` deals with files that can't be used.
  answer = @wait_in(group, folder, attempt) catch e {
    @leave(group, folder)
    fail e
  }

  @leave(group, folder)
  answer
}

fn Turns.wait_in<T: Owned>(
  self,
  group: Group,
  folder: grants.Writable,
  attempt: fn() -> T? fails io.Error,
) -> T? fails io.Error {
  line = @lines[group]
  loop {
    answer = folder.with_open(group_files[group], durable: false, file => {
      var member = Member { group }
      line.retry(() => member.attempt_in_turn(folder, file, attempt))
    }) catch e {
      if not group_files.any(name => e.path.starts_with(name)) { fail e }

      // A caller may be allowed the log and no other file. It goes without a place in a group.
      line.retry(attempt)
    }

    if answer is not none or not tasks.may_wait() { return answer }
    line.rest()
  }
}

type Member { group: Group, is_newcomer: Bool = true, has_lock: Bool = false }

fn Member.attempt_in_turn<T: Owned>(
  edit self,
  folder: grants.Writable,
  group_file: grants.File,
  attempt: fn() -> T? fails io.Error,
) -> T? fails io.Error {
  other = 1 - @group
  is_open = open_group(folder) == @group
  is_turn = not is_open or is_empty(other, folder)

  // This lock is only busy while someone looks at whether the group is empty.
  if not @has_lock and (is_turn or not @is_newcomer) { @has_lock = try_lock(group_file, :shared) }
  @is_newcomer = false
  if not (is_turn and @has_lock) { return none }

  // The group is only closed once a member has to wait, so a lone caller writes nothing here.
  answer = attempt()
  if answer is none and is_open {
    folder.with_open(group_files[0], durable: false, file => file.resize(other))
  }

  answer
}

fn Turns.leave(self, group: Group, folder: grants.Writable) {
  was_last = is_empty(group, folder) catch _ { true }  // A needless wake does no harm.
  if was_last { @lines[1 - group].pass_on() }
}

fn open_group(folder: grants.Writable) -> Group fails io.Error {
  if folder.readable.stat(group_files[0])?.size == 1 { 1 } else { 0 }
}

// It may return false for an empty group, while someone else is asking the same.
fn is_empty(group: Group, folder: grants.Writable) -> Bool fails io.Error {
  folder.with_open(group_files[group], durable: false, file => try_lock(file, :exclusive))
}

// The lock lasts until the file is closed.
pub fn try_lock(file: grants.File, mode: system.Lock) -> Bool fails io.Error {
  file.lock(mode) catch io.Error { reason: :busy, .. } { return false }
  true
}

// The members of a group that share a Turns. Each wakes the next, on every core, when it's done.
// Another process wakes nobody, so the task that tried last keeps trying. If they all did, a burst
// of them would use up the CPU.
type Line { freed: tasks.Notify, tried: tasks.Notify }

fn Line.new() -> Line {
  Line { freed: tasks.Notify.new(), tried: tasks.Notify.new() }
}

// Returns none if the task is canceled or out of time, or if it may rest, since another is trying.
fn Line.retry<T: Owned>(self, attempt: fn() -> T? fails io.Error) -> T? fails io.Error {
  var delay = first_delay, answer: T? = none
  while tasks.may_wait() {
    answer = attempt() catch e {
      @pass_on()
      fail e
    }

    if answer is not none { break }
    @tried.wake_all()

    // Two tasks that try at once on different cores can each take the other for its relief.
    if @is_relieved_after(delay) and @is_relieved_after(first_rest) { return none }
    delay = min(delay * 2, longest_delay)
  }

  @pass_on()
  answer
}

// It ends if nobody is trying any more, as when a wake was missed, or a panic stopped a task.
fn Line.rest(self) {
  var time = first_rest
  while @is_relieved_after(time) { time = min(time * 2, longest_rest) }
}

// Waits to be woken. Returns true if the time ran out, and another task tried meanwhile.
fn Line.is_relieved_after(self, time: Duration) -> Bool {
  @tried.watch(others => @freed.wait(time) is :timed_out and others.was_woken())
}

// The next task on this core runs before this returns. So it has its lock on the group's file
// before this one's ends, and a task in a loop can't have another turn first.
fn Line.pass_on(self) {
  @freed.wake_one()
  _ = tasks.sleep(0s)
}
