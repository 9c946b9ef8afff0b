// What FolderLog does with a torn line, and with a damaged one.

import calibrator { PredictionLog }
import grants { fake_folder }
import system { Disk, FakeDisk, Fs, OpenFile }
import unix { FileControl, FileInfo }
import /folder_log {
  FolderLog, add, contents, entry_of, line_for, line_with_body, overwrite, page_size, read_all,
  search_size,
}

with Fs, Disk, FileInfo, FileControl = FakeDisk.new()
with PredictionLog = FolderLog.new(fake_folder())

test "a last line that's cut anywhere is ignored, and then replaced" {
  add("a")
  whole = contents()
  torn = line_for(entry_of("torn"))
  for size in 0..torn.size {
    overwrite(concat([whole, torn.bytes[..size]]))
    expect read_all() == [entry_of("a")]
    add("b")
    expect read_all() == [entry_of("a"), entry_of("b")]
  }
}

test "damage before the last line is reported, and is never cut off" {
  for id in ["a", "b", "c"] { add(id) }
  damaged = contents().replace(`"b"`, `"x"`)
  overwrite(damaged)
  add("d")
  expect contents().starts_with(damaged)
  expect PredictionLog.read(0)
    == :failed("predictions.log is damaged at byte {line_for(entry_of("a")).size}")
}

test "a damaged newline doesn't take the last two entries with it" {
  for id in ["a", "b", "c"] { add(id) }
  line_size = line_for(entry_of("a")).size
  var damaged = contents()
  damaged[2 * line_size - 1] = '\t'
  overwrite(damaged)
  expect PredictionLog.read(0) == :failed("predictions.log is damaged at byte {line_size}")
  add("d")
  expect contents().starts_with(damaged)
}

// Only the last newline is spared, since a line without one can't be told from a torn one.
test "damage anywhere is reported at its line, and no writer erases it" (
  place: u16,
  length: u8,
  filler: u8,
) {
  for id in ["a", "b", "c"] { add(id) }
  whole = contents()
  start = Int(place) % (whole.size - 1)
  var damaged = copy whole
  for at in start..min(start + Int(length) + 1, whole.size - 1) { damaged[at] = filler }
  first_change = List.filled_by(whole.size, at => damaged[at] == whole[at]).find(false) else return
  line_start = first_change - first_change % line_for(entry_of("a")).size

  overwrite(damaged)
  expect PredictionLog.read(0) == :failed("predictions.log is damaged at byte {line_start}")
  add("d")
  expect contents() == concat([damaged, line_for(entry_of("d"))])
}

test "a whole line that isn't an entry is damage, even at the end" {
  overwrite(each(line_with_body("[]"), "\n", line_for(entry_of("a")).replace(`"a"`, `"x"`)))
  expect PredictionLog.read(0) == :failed("predictions.log is damaged at byte 0")
}

// Stands for a writer on another core, which replaces the file's end after some reads.
data Rewriter { after_reads: Int, at: Size, lines: Text }

Rewriter is Disk {
  fn read_at(self, file: OpenFile, at: Int, edit into: [u8]) -> Disk.read_at {
    if Disk.read_at.calls.size == @after_reads {
      expect Disk.resize(file, @at) == :done and Disk.write_at(file, @at, @lines) == :done
    }

    Disk.read_at(file, at, edit into)
  }

  forward open, open_like, open_to_change, open_above, save_target, draft, draft_in_turn, draft_like
  forward create_to_replace, publish, copy_range, read_at_yielding, write_at, sync, sync_yielding
  forward resize, reserve, truncate_and_reopen, size, stat_file, lock, is_locked, sync_parent
  forward unlink, keep_open, free_space, close, real_path
}

test "a read isn't misled by a writer that replaces an unsaved line while it looks" {
  first = entry_of("a".repeat(page_size - 1000))
  unsaved = line_for(entry_of("u".repeat(2 * search_size)))

  // It's either torn, or has a newline that a failed sync will lose, and a torn line after that.
  tail = each(unsaved.trim_end(), unsaved) + "t".repeat(2 * search_size)
  overwrite(line_for(first) + tail)
  added = [each(1, 3 * search_size), search_size].map(size => entry_of("b".repeat(size)))
  lines = added.map(one => line_for(one)).join("")
  with Disk = Rewriter { after_reads: each(0..4), at: line_for(first).size, lines } {
    with PredictionLog = FolderLog.new(fake_folder()) { expect read_all() == [first] + added }
  }
}

test "a log that has shrunk under its reader is reported" {
  add("a")
  expect PredictionLog.read(contents().size + 1) is :failed(_)
}
