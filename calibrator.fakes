// Stand-ins for the package's ports. A test gets them by saying `with calibrator`.

import sim

with PredictionLog = replaceable(FakePredictionLog {})

// A log in memory. It returns few entries at a time, so that small tests cross pages too.
pub shared data FakePredictionLog { entries: List<Entry> = [], is_down: Bool = false }

const entries_per_page = 8

pub FakePredictionLog is PredictionLog {
  fn append(edit self, entry: Entry) -> PredictionLog.append {
    if @is_down or sim.should_fail("append") { return :failed("the stand-in is down") }
    @entries.push(entry)
    :saved
  }

  fn read(self, from: Size) -> PredictionLog.read {
    if @is_down or sim.should_fail("read") { return :failed("the stand-in is down") }
    next = min(from + entries_per_page, @entries.size)
    :page(LogPage { entries: @entries[from..next], next, has_more: next < @entries.size })
  }
}
