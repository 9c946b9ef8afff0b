// A prediction log in a file, which several tasks and processes can share.
//
// Each entry is a line of JSON after its checksum. Writers take turns, and a line only gets its
// newline once the rest of it is on the disk. So whatever follows the last newline is torn. It was
// never confirmed, so it's ignored, and the next writer cuts it off. A bad line that has its
// newline is damage, and reading fails there.
//
// After a failed sync, bytes read back that no later sync will save, and their writer may have been
// killed. So whoever relies on the last newline, writer or reader, writes it again and syncs it.
//
// A line that has a whole line after it is therefore saved, and never changes. So a reader only
// needs the lock when it gets to the last line.

pub module

must only panic explicitly

import crc
import grants
import io
import json
import tasks
import ./calibrator { Entry, LogPage, PredictionLog }
import ./turns { Turns, try_lock }

const file_name = "predictions.log"

// A page ends with the line that passes this, unless it's the last page.
const page_bytes = 1 << 20
const search_bytes = 4096

pub type FolderLog { folder: grants.Writable, turns: Turns }

// The folder has to exist.
pub fn FolderLog.new(take folder: grants.Writable) -> FolderLog uses tasks {
  FolderLog { folder, turns: Turns.new() }
}

pub FolderLog is PredictionLog {
  fn append(self, entry: Entry) -> PredictionLog.append uses files, tasks {
    claim if result is :saved { append_line returned some(_) }
    claim before append_line(_, _, line) { line == line_of(entry).bytes }
    claim never uses files except [FolderLog.in_turn, append_line]

    line = line_of(entry)

    // It couldn't be read back, and would block every entry after it.
    if line.size > json.max_size { return :failed("the batch is over {json.max_size} bytes") }
    _ = @in_turn(file => append_line(@folder, file, line.bytes)) catch e {
      return if e.reason is :canceled { :canceled } else { :failed(e.unquoted()) }
    }

    :saved
  }

  fn read(self, from: Size) -> PredictionLog.read uses files, tasks {
    claim never uses files except [FolderLog.open, FolderLog.in_turn, inner_page, last_page]

    Lines { bytes, known_end } = @read_lines(from) catch e {
      return if e.reason is :canceled { :canceled } else { :failed(e.unquoted()) }
    }

    page = page_of(bytes, from, known_end) catch e {
      return :failed("{file_name} is damaged at byte {e.at}")
    }

    :page(page)
  }
}

// `attempt` returns none if the file's lock is busy, and the port's time limit ends the retries.
// The file is opened for each one, since closing it frees the lock.
fn FolderLog.in_turn<T: Owned>(self, attempt: fn(grants.File) -> T? fails io.Error) -> T
    fails io.Error {
  @turns.wait_for(@folder, () => @open(attempt))
}

fn FolderLog.open<T: Owned>(self, work: fn(grants.File) -> T fails io.Error) -> T fails io.Error {
  @folder.with_open(file_name, durable: false, work)
}

fn line_of(entry: Entry) -> Text {
  claim not result.is_empty()

  body = json.encode(entry)
  "{checksum(body.bytes)} {body}\n"
}

fn checksum(body: [u8]) -> Text { crc.crc32c(0, body).hex(8) }

// Returns the JSON in a line that's given without its newline, or none if the line is damaged.
fn body_of(line: [u8]) -> [u8]? {
  (sum, rest) = line.cut(' ')
  body = try rest
  if sum == checksum(body).bytes { body } else { none }
}

type Damage { at: Int }

// `bytes` comes from the position `from` in the file, which has lines at least up to `known_end`.
fn page_of(bytes: [u8], from: Size, known_end: Size) -> LogPage fails Damage {
  require from + bytes.size <= known_end
  claim if succeeds and result.has_more {
    from < known_end and (bytes.is_empty() or result.next > from)
  }

  // Each line that it moves past gives an entry, and no whole line is left behind.
  claim if succeeds {
    from <= result.next <= from + bytes.size
      and result.entries.size == bytes[..result.next - from].count_of('\n')
      and result.entries.size == bytes.count_of('\n')
  }

  var entries = List<Entry>(), used = 0
  while used < bytes.size {
    decreases bytes.size - used

    length = bytes[used..].find('\n')
      else return LogPage { entries, next: from + used, has_more: false }
    body = body_of(bytes[used..used + length]) else fail Damage { at: from + used }
    entries.push(json.decode<Entry>(body) catch _ { fail Damage { at: from + used } })
    used += length + 1
  }

  LogPage { entries, next: from + used, has_more: from + used < known_end }
}

// Saved lines, and a position that the file's lines are known to reach.
data Lines { bytes: List<u8>, known_end: Size }

fn FolderLog.read_lines(self, from: Size) -> Lines fails io.Error {
  claim if succeeds { from + result.bytes.size <= result.known_end }
  claim if succeeds and from < result.known_end { result.bytes.size > 0 }

  // A writer may cut off a torn line while this is looking at it.
  inner = @open(file => inner_page(file, from)) catch io.Error { reason: :changed, .. } { none }
  lines = inner else return @in_turn(file => last_page(file, from))
  _ = tasks.sleep(0s)  // That didn't wait, so a long log would hold up this core's other tasks.
  lines
}

// Reads a page without the lock, or returns none if no whole line comes after that page.
fn inner_page(file: grants.File, from: Size) -> Lines? fails io.Error {
  claim never uses files except [files.read]

  size = size_of(file)
  end = try end_of_line(file, min(from + page_bytes, size), size)
  known_end = try end_of_line(file, end, size)
  bytes = read_range(file, from, end)

  // If the page's own newline wasn't saved when it was found, a longer line may have replaced it.
  if bytes.ends_with("\n") { Lines { bytes, known_end } } else { none }
}

// Reads all the remaining lines, or returns none if the lock is busy. That includes any that were
// added while it waited, or busy writers could keep a reader from ever getting to the end.
fn last_page(file: grants.File, from: Size) -> Lines? fails io.Error {
  // It only writes under the lock, syncs what it wrote, and cuts nothing off.
  claim before grants.File.write_at(_, _, _) { is_locked() }
  claim if succeeds { has_synced_every_write() }
  claim never uses grants.File.resize

  if not try_lock(file, :exclusive) { return none }
  size = size_of(file)
  if from > size { fail file.error(:changed) }
  end = max(start_of_line(file, size), from)

  // If the log's last line vanished after this, its reader would have a position and a label cursor
  // that the log doesn't.
  if end > from {
    write_newline(file, end)
    file.sync()
  }

  Lines { bytes: read_range(file, from, end), known_end: end }
}

spec fn is_locked() -> Bool {
  last grants.File.lock(mode: mode) returned _ and mode is :exclusive
}

spec fn has_synced_every_write() -> Bool {
  after grants.File.write_at(_, _, _) returned _ { grants.File.sync returned _ }
}

// Returns where the line begins, or none if the lock is busy.
fn append_line(folder: grants.Writable, file: grants.File, line: [u8]) -> Size? fails io.Error {
  require not line.is_empty()

  // It only writes under the lock, and succeeds only once all that it wrote is synced.
  claim before grants.File.write_at(_, _, _) { is_locked() }
  claim before grants.File.resize(_, _) { is_locked() }
  claim if succeeds and result is not none {
    grants.File.write_at returned _ and has_synced_every_write()
  }

  if not try_lock(file, :exclusive) { return none }
  size = size_of(file)
  end = start_of_line(file, size)
  if end < size {
    // If a power cut undid this, the torn line's bytes could mix with the new one's.
    file.resize(end)
    file.sync()
  }

  // If the file has a whole line, then that line's writer made the file's name durable.
  if end == 0 { folder.sync_parent(file_name) }

  // The last writer may have failed, or been killed, before its newline was synced.
  write_newline(file, end)

  // A space holds the newline's place. If that began a new block of the disk, a failed sync could
  // lose the block for good.
  file.write_at(end, concat([line[..line.size - 1], " "]))
  file.sync()

  write_newline(file, end + line.size)
  file.sync()
  end
}

// Writes the last byte of the line that ends at `end`, if there is one.
fn write_newline(file: grants.File, end: Int) fails io.Error {
  if end > 0 { file.write_at(end - 1, "\n") }
}

// Returns the position after the last newline that's before `at`, or 0 if there's none.
fn start_of_line(file: grants.File, at: Size) -> Size fails io.Error {
  var end: Size = at
  while end > 0 {
    decreases end

    start = max(end - search_bytes, 0)
    if read_range(file, start, end).find_last('\n') is some(offset) { return start + offset + 1 }
    end = start
  }

  0
}

// Returns the position after the first newline from `at` on, if there is one.
fn end_of_line(file: grants.File, at: Size, size: Size) -> Size? fails io.Error {
  require at <= size
  claim if succeeds and result is some(end) { at < end <= size }

  for start in at..size by search_bytes {
    piece = read_range(file, start, min(start + search_bytes, size))
    if piece.find('\n') is some(offset) { return start + offset + 1 }
  }

  none
}

fn read_range(file: grants.File, start: Size, end: Size) -> List<u8> fails io.Error {
  require start <= end
  claim if succeeds { result.size == end - start }

  var bytes = List.filled(end - start, u8(0))
  if file.read_at(start, edit bytes) != bytes.size { fail file.error(:changed) }
  bytes
}

fn size_of(file: grants.File) -> Size fails io.Error {
  Size.of(file.size()) else fail file.error(:too_large)
}
