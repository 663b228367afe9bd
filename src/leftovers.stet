// Removes the hidden files that stopped builds have left in a folder.
//
// `file_changes.remove_temps` would take other programs' files too, such as tmp-2027-01-07-1.

import file_trees
import io
import system { Disk, Lock, OpenFile, OpenMode }

// What can't be listed or removed is passed over, and the next build tries again.
pub fn remove_all(folder: Path) {
  // Rule 10.
  claim before remove_if_abandoned(_) { last is_unfinished_download returned true }
  claim never uses files except [files.read, remove_if_abandoned]

  names = io.list_names(folder) catch _ { return }
  for name in names {
    if not is_unfinished_download(name) { continue }
    path = folder.inside(name) else continue
    remove_if_abandoned(path) catch _ {}
  }
}

// A save cuts a long name at a character's edge, which leaves at least this many bytes of it.
const min_cut_size = 219

// Whether it's .NAME.dl.TAG.saving~, as a save calls a download until it's finished.
fn is_unfinished_download(name: Str) -> Bool {
  tagged = name.strip_prefix(".")?.strip_suffix(".saving~") else return false
  (download, _) = tagged.cut_last('.')
  file_trees.is_unfinished(name) and (download.ends_with(".dl") or download.size >= min_cut_size)
}

// A save locks this byte of its hidden file until it's done, or until its program ends.
const in_use_byte = 1 << 62

fn remove_if_abandoned(path: Path) fails io.Error {
  // Rule 10. The lock is held until the file is gone, since a new save may want the same name.
  claim before Disk.unlink(removed) {
    last Disk.lock(removed, in_use_byte) returned :done
      and last Disk.is_locked(removed, in_use_byte) returned :unlocked
  }

  claim never uses files except [files.read, Disk.open, Disk.lock, Disk.unlink]

  if io.stat_no_follow(path)?.kind != :file { return }

  // A file that this user can't write, such as a colleague's, only takes a shared lock.
  (file, lock) = open(path, :write, :exclusive) else open(path, :manage, :shared) else return
  if Disk.lock(file, in_use_byte, 1, lock) is not :done { return }
  if Disk.is_locked(file, in_use_byte, 1) is :unlocked { _ = Disk.unlink(file) }
}

fn open(path: Path, mode: OpenMode, lock: Lock) -> (OpenFile, Lock)? {
  :ok(file) = Disk.open(:path(path), mode, :default) else return none
  (file, lock)
}
