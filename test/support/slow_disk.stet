// The real disk, with 2 ms added to each sync.

import system { Disk, OpenFile }
import tasks

pub data SlowDisk {}

pub SlowDisk is Disk {
  fn sync_yielding(self, file: OpenFile, whole: Bool) -> Disk.sync_yielding {
    _ = tasks.sleep(2ms)
    Disk.sync_yielding(file, whole)
  }

  forward open, open_like, open_to_change, open_above, save_target, draft, draft_in_turn, draft_like
  forward create_to_replace, publish, copy_range, read_at, read_at_yielding, write_at, sync, resize
  forward reserve, truncate_and_reopen, size, stat_file, lock, is_locked, sync_parent, unlink
  forward keep_open, free_space, close, real_path
}
