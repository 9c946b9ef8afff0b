// Stand-ins for the package's ports. A test gets them by saying `with calibrator`.

import sim

with LabelSource = replaceable(FakeLabelSource.new())
with PredictionLog = replaceable(FakePredictionLog {})

// How a label reaches the feed. The delays run from when it's sent, by the test's clock.
pub type Delivery = late(Duration) | twice(Duration, Duration) | lost

type Delayed { due: Moment, label: Label }

// A label source that delivers outcomes late, twice or never.
pub shared type FakeLabelSource {
  pub is_down: Bool = false,
  pub page_size: Int where it > 0 = 100,
  pub readonly delivered: List<Label> = [],  // the feed, as of the latest fetch
  delayed: List<Delayed> = [],
}

pub fn FakeLabelSource.new() -> FakeLabelSource { FakeLabelSource {} }

pub fn FakeLabelSource.send(edit self, id: Str, outcome: Outcome, delivery: Delivery) {
  delays: List<Duration> = match delivery {
    :late(delay) => [delay]
    :twice(first, second) => [first, second]
    :lost => []
  }

  for delay in delays {
    @delayed.push(Delayed { due: Clock.now() + delay, label: Label { id, outcome } })
  }
}

pub FakeLabelSource is LabelSource {
  fn fetch(edit self, cursor: Str) -> LabelSource.fetch {
    if @is_down or sim.should_fail("fetch") { return :failed("the stand-in is down") }
    @deliver_due(Clock.now())
    position = if cursor.is_empty() { some(0) } else { cursor.to_int() }
    from = position else return :failed("unknown cursor")
    if not 0 <= from <= @delivered.size { return :failed("unknown cursor") }
    labels = @delivered[from..].first_items(@page_size)
    next = from + labels.size
    :page(LabelPage { labels, cursor: "{next}", has_more: next < @delivered.size })
  }
}

fn FakeLabelSource.deliver_due(edit self, now: Moment) {
  for one in @delayed.filter(one => one.due <= now).sorted_by(one => one.due) {
    @delivered.push(one.label)
  }

  @delayed.retain(one => one.due > now)
}

// A log in memory. It returns few entries at a time, so that small tests cross pages too.
pub shared data FakePredictionLog { entries: List<Entry> = [], is_down: Bool = false }

const entries_per_page = 8

pub FakePredictionLog is PredictionLog {
  fn append(edit self, entry: Entry) -> PredictionLog.append {
    if @is_down or sim.should_fail("append") { return :failed("the stand-in is down") }
    @entries.push(entry)
    :saved
  }

  fn read(self, from: Size) -> PredictionLog.read {
    if @is_down or sim.should_fail("read") { return :failed("the stand-in is down") }
    next = min(from + entries_per_page, @entries.size)
    :page(LogPage { entries: @entries[from..next], next, has_more: next < @entries.size })
  }
}
