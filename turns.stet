// Lets tasks take turns at a lock that can only be tried, and that other processes may hold too.
//
// They wait in line, and each wakes the next when it's done. Another process wakes nobody, so the
// task that tried last keeps trying. If they all did, a burst of them would use up the CPU.

must only panic explicitly

import tasks

const retry_delay = 2ms
const longest_wait = 1s  // This covers a wake that's missed, as when a task is stopped by a panic.

pub type Turns { freed: tasks.Notify, tried: tasks.Notify }

pub fn Turns.new() -> Turns {
  Turns { freed: tasks.Notify.new(), tried: tasks.Notify.new() }
}

// Call this after finding the lock busy. Returns true when it's time to try again, or false if the
// task is canceled or out of time.
pub fn Turns.wait(self) -> Bool {
  @tried.wake_all()
  is_relieved =
    @tried.watch(others => @freed.wait(retry_delay) is :timed_out and others.was_woken())
  if is_relieved { _ = @freed.wait(longest_wait) }
  tasks.may_wait()
}

// Call this after freeing the lock, or giving up on it.
pub fn Turns.pass_on(self) {
  @freed.wake_one()
  _ = tasks.sleep(0s)  // Otherwise a task in a loop would have the lock again before the next runs.
}
