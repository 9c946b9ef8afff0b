// Refits a million predictions while eight tasks keep the log busy on a slow disk. The refit has
// its own core and its own FolderLog, so it shares only the folder with them, as a process would.

import calibrator { Calibrator, Policy, Prediction, PredictionLog }
import cores
import grants
import io
import system { Disk }
import tasks
import calibrator/folder_log { FolderLog }
import ./support/slow_disk { SlowDisk }

const batch_count = 1000
const batch_size = 1000
const writer_count = 8

locked port Progress = Run { confirm, confirmed, finish, is_finished }

type Run { count: Int = 0, is_over: Bool = false }

fn Run.confirm(edit self, count: Int) { @count += count }
fn Run.confirmed(self) -> Int { @count }
fn Run.finish(edit self) { @is_over = true }
fn Run.is_finished(self) -> Bool { @is_over }

fn log_batch(name: Str, size: Size) {
  calibrator.record(List.filled_by(size, n => Prediction {
    id: "order-{name}-{n}",
    score: F64(n),
    at: Moment.epoch(),
  }))

  Progress.confirm(size)
}

fn keep_logging(writer: Int) {
  var calls = 0
  while not Progress.is_finished() {
    log_batch("{writer}-{calls}", 1)
    calls += 1
  }
}

// Returns how long it took.
fn check_refit() -> Duration {
  var maps = Calibrator.new(Policy { grace_period: 0s, half_life: 24h, early_labels: :hold })
  confirmed = Progress.confirmed()
  started = Clock.monotonic()
  counted = maps.refit(Moment.epoch()).counts.presumed_negative
  if counted < confirmed { panic("the refit has {counted} of {confirmed} predictions") }
  Clock.monotonic() - started
}

fn check_busy_refit(alone: Duration) {
  _ = tasks.sleep(100ms)  // By then the writers have begun.
  earlier = Progress.confirmed()
  took = check_refit()
  logged = Progress.confirmed() - earlier
  Progress.finish()

  Console.print("a refit took {alone} alone, and {took} while {logged} predictions were logged")
  if took > alone * 2 + 2s { panic("that's too slow") }
  if logged < writer_count { panic("the writers were held up") }
}

fn main() {
  io.with_temp_folder(folder => {
    with Progress = Run {} {
      var alone = 0s
      with PredictionLog = FolderLog.new(grants.writable(folder)) {
        for number in 0..batch_count { log_batch("{number}", batch_size) }
        alone = check_refit()
      }

      cores.each(2, core => {
        with Disk = SlowDisk {}, PredictionLog = FolderLog.new(grants.writable(folder)) {
          if core == 0 {
            check_busy_refit(alone)
          } else {
            tasks.each_index(writer_count, keep_logging)
          }
        }
      })
    }
  })
}
