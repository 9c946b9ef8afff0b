// Four cores share one FolderLog on a slow disk, and each has eight tasks that log without a pause.
// It runs for as many seconds as its argument says, or else for 8.

import calibrator { Calibrator, Policy, Prediction, PredictionLog }
import cores
import grants
import io
import system { Disk }
import tasks
import calibrator/folder_log { FolderLog }
import ./support/slow_disk { SlowDisk }

const core_count = 4
const tasks_per_core = 8

// How long each call of each task took.
locked port Results = Timings { add, all }

type Timings { by_task: List<List<Duration>> = [] }

fn Timings.add(edit self, take calls: List<Duration>) { @by_task.push(calls) }
fn Timings.all(self) -> List<List<Duration>> { @by_task }

fn log_until(end: MonotonicTime, name: Str) -> List<Duration> {
  var calls = List<Duration>()
  while Clock.monotonic() < end {
    started = Clock.monotonic()
    calibrator.record([Prediction { id: "{name}-{calls.size}", score: 0.5, at: Moment.epoch() }])
    calls.push(Clock.monotonic() - started)
  }

  calls
}

fn check_busy_log(time: Duration) {
  end = Clock.monotonic() + time
  cores.each(core_count, core => {
    tasks.each_index(tasks_per_core, task => Results.add(log_until(end, "{core}-{task}")))
  })

  counts = Results.all().map(calls => calls.size).sorted()
  (fewest, most) = (counts[0], counts[counts.size - 1])
  longest = Results.all().flatten().max() else panic("nothing was logged")
  Console.print("each task made {fewest} to {most} calls, and the longest took {longest}")
  if most > fewest + fewest / 2 + 2 { panic("some tasks were passed over") }
  if longest > 5s { panic("that's too slow") }

  var maps = Calibrator.new(Policy { grace_period: 0s, half_life: 24h, early_labels: :hold })
  counted = maps.refit(Moment.epoch()).counts.presumed_negative
  if counted != counts.sum() {
    panic("the refit has {counted} of {counts.sum()} predictions")
  }
}

fn main() {
  seconds = if Env.args() is [arg] { arg.to_int() else panic("that's not a number") } else { 8 }
  io.with_temp_folder(folder => {
    with Disk = SlowDisk {}, Results = Timings {} {
      with PredictionLog = FolderLog.new(grants.writable(folder)) { check_busy_log(1s * seconds) }
    }
  })
}
