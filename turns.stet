// Lets callers on any core, and in any process, take turns at the log's lock, which can only be
// tried.
//
// They wait in two cohorts. Newcomers join the open cohort, which waits for the closed one to
// empty, and is then closed in its turn. A closed cohort only shrinks, so each of its members gets
// through, whoever wins each race for the log's lock.
//
// A package has no memory that cores share, so the cohorts are kept in two files. A member's place
// is a shared lock on its cohort's file, which ends even if it's killed. The files only decide the
// order, and never who may have the log's lock.
//
// The system goes through all of a file's locks at each call, so thousands of places would be slow.
// A newcomer that has to wait only takes its place once it tries again, and a member that rests
// gives its place up. Those that are awake keep the cohort from looking empty.

must only panic explicitly

import grants
import io
import system
import tasks

const cohort_files: [Str; 2] = ["predictions.turn-0", "predictions.turn-1"]
const first_delay = 100us
const longest_delay = 2ms
const first_rest = 25ms
const longest_rest = 1s

type Cohort = Int where 0 <= it <= 1

fn other(cohort: Cohort) -> Cohort { 1 - cohort }

pub type Turns { queues: [Queue; 2] }

pub fn Turns.new() -> Turns { Turns { queues: [Queue.new(), Queue.new()] } }

// Calls `attempt` in the caller's turn, and again whenever it finds the log's lock busy and returns
// none. Returns its answer, or fails with `:canceled` if the task is canceled or out of time first.
pub fn Turns.wait_for<T: Owned>(
  self,
  folder: grants.Writable,
  attempt: fn() -> T? fails io.Error,
) -> T fails io.Error {
  // Only `attempt` opens any file but the cohorts' own.
  claim before grants.Writable.with_open(name: name) { cohort_files.has(name) } except [attempt]

  cohort = which_is_open(folder) catch _ { 0 }  // `try_in` deals with files that can't be used.
  answer = @wait_in(cohort, folder, attempt) catch e {
    @leave(cohort, folder)
    fail e
  }

  @leave(cohort, folder)
  answer
}

fn Turns.wait_in<T: Owned>(
  self,
  cohort: Cohort,
  folder: grants.Writable,
  attempt: fn() -> T? fails io.Error,
) -> T fails io.Error {
  loop {
    match @try_in(cohort, folder, attempt) {
      :answered(answer) => return answer
      :relieved => @queues[cohort].rest()
      :canceled => fail io.Error { path: cohort_files[cohort], reason: :canceled }
    }
  }
}

// One spell of trying. The member's place ends with it, since that closes the cohort's file.
fn Turns.try_in<T: Owned>(
  self,
  cohort: Cohort,
  folder: grants.Writable,
  attempt: fn() -> T? fails io.Error,
) -> Ending<T> fails io.Error {
  queue = @queues[cohort]
  folder.with_open(cohort_files[cohort], durable: false, file => {
    var member = Member { cohort }
    queue.retry(() => member.attempt_in_turn(folder, file, attempt))
  }) catch e {
    if not is_about_cohort_file(e) { fail e }

    // A caller may be allowed the log and no other file. It goes without a place in a cohort.
    queue.retry(attempt)
  }
}

// An error's path may have a note after the file's name, so only its start is compared.
fn is_about_cohort_file(error: io.Error) -> Bool {
  cohort_files.any(name => error.path.starts_with(name))
}

fn Turns.leave(self, cohort: Cohort, folder: grants.Writable) {
  was_last = is_empty(cohort, folder) catch _ { true }  // A needless wake does no harm.
  if was_last { @queues[other(cohort)].pass_on() }
}

type Member { cohort: Cohort, is_newcomer: Bool = true, has_place: Bool = false }

// Like `attempt`, this returns none if it has to be called again.
fn Member.attempt_in_turn<T: Owned>(
  edit self,
  folder: grants.Writable,
  cohort_file: grants.File,
  attempt: fn() -> T? fails io.Error,
) -> T? fails io.Error {
  is_open = which_is_open(folder) == @cohort
  is_turn = not is_open or is_empty(other(@cohort), folder)

  // A place is only refused while someone looks at whether the cohort is empty.
  if not @has_place and (is_turn or not @is_newcomer) {
    @has_place = try_lock(cohort_file, :shared)
  }

  @is_newcomer = false
  if not (is_turn and @has_place) { return none }

  // The cohort is only closed once a member has to wait, so a lone caller writes nothing here.
  answer = attempt()
  if answer is none and is_open { close_cohort(@cohort, folder) }
  answer
}

// The first file's size is the number of the open cohort, and either will do after a crash.
fn which_is_open(folder: grants.Writable) -> Cohort fails io.Error {
  if folder.readable.stat(cohort_files[0])?.size == 1 { 1 } else { 0 }
}

// Sends newcomers to the other cohort, by setting the size that `which_is_open` reads.
fn close_cohort(cohort: Cohort, folder: grants.Writable) fails io.Error {
  folder.with_open(cohort_files[0], durable: false, file => file.resize(other(cohort)))
}

// It may return false for an empty cohort, while someone else is asking the same.
fn is_empty(cohort: Cohort, folder: grants.Writable) -> Bool fails io.Error {
  folder.with_open(cohort_files[cohort], durable: false, file => try_lock(file, :exclusive))
}

// A file's lock lasts until the file is closed.
pub fn try_lock(file: grants.File, mode: system.Lock) -> Bool fails io.Error {
  file.lock(mode) catch io.Error { reason: :busy, .. } { return false }
  true
}

// The members of a cohort that share a Turns. Each wakes the next, on every core, when it's done.
// Another process wakes nobody, so the task that tried last keeps trying. If they all did, a burst
// of them would use up the CPU.
type Queue { freed: tasks.Notify, tried: tasks.Notify }

fn Queue.new() -> Queue {
  Queue { freed: tasks.Notify.new(), tried: tasks.Notify.new() }
}

// How a spell of trying ends.
type Ending<T: Owned> =
  | answered(T)
  | relieved  // Another task is trying now, so this one may rest.
  | canceled  // The task was canceled, or is out of time.

// Calls `attempt` again and again while it returns none, unless the task is relieved or canceled.
fn Queue.retry<T: Owned>(self, attempt: fn() -> T? fails io.Error) -> Ending<T> fails io.Error {
  var delay = first_delay
  while tasks.may_wait() {
    attempted = attempt() catch e {
      @pass_on()
      fail e
    }

    if take attempted is some(answer) {
      @pass_on()
      return :answered(answer)
    }

    @tried.wake_all()

    // Two tasks that try at once on different cores can each take the other for its relief.
    if @is_relieved_after(delay) and @is_relieved_after(first_rest) {
      return if tasks.may_wait() { :relieved } else { :canceled }
    }

    delay = min(delay * 2, longest_delay)
  }

  @pass_on()
  :canceled
}

// It ends if nobody is trying any more, as when a wake was missed, or a panic stopped a task.
fn Queue.rest(self) {
  var time = first_rest
  while @is_relieved_after(time) { time = min(time * 2, longest_rest) }
}

// Waits to be woken. Returns true if the time ran out, and another task tried meanwhile.
fn Queue.is_relieved_after(self, time: Duration) -> Bool {
  @tried.watch(others => @freed.wait(time) is :timed_out and others.was_woken())
}

// The next task on this core runs before this returns. So it has its lock on the group's file
// before this one's ends, and a task in a loop can't have another turn first.
fn Queue.pass_on(self) {
  @freed.wake_one()
  _ = tasks.sleep(0s)
}
