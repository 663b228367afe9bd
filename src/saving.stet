// Saves a download, unless its file has it already.

import io
import ./versions

pub type Saving = written | left_alone

// The file is as it was, or else it has been replaced but might not survive a power cut.
pub type NotSaved = unwritten(io.Error) | unsynced(io.Error)

// Either way, the file has these bytes afterward, and would keep them through a power cut.
pub fn save_if_changed(path: Path, take pieces: List<List<u8>>) -> Saving fails NotSaved {
  claim if succeeds and result is :written { io.save_with(path) returned _ }
  claim if succeeds and result is :left_alone { io.save_with never called }

  // A file is only left alone once it's safely on the disk.
  claim if succeeds and result is :left_alone {
    io.File.sync returned _ and io.sync_parent(path) returned _
  }

  // If the file can't be read or synced, it's replaced, and the save reports what's in its way.
  is_there = is_saved(path, pieces) catch _ { false }
  if is_there { return :left_alone }

  save(path, pieces)
  :written
}

fn save(path: Path, take pieces: List<List<u8>>) fails NotSaved {
  claim if succeeds { io.save_with(path) returned _ }

  before = some(io.stat_no_follow(path)) catch _ { none }
  var is_filled = false
  io.save_with(path, add => {
    // The pieces are dropped before the wait for the disk.
    for piece in replace(edit pieces, []) { add(piece) }
    is_filled = true
  }) catch e {
    fail if is_as_it_was(path, before, is_filled, e) { NotSaved.unwritten(e) } else { :unsynced(e) }
  }
}

// Whether a save that failed is sure to have left the path as it was. `before` is none if the disk
// wouldn't say what was there, and `some(none)` if nothing was.
fn is_as_it_was(path: Path, before: io.Stat??, is_filled: Bool, failure: io.Error) -> Bool {
  // The new file only takes its place once it's filled, and any failure after that is `other`.
  if not is_filled or failure.reason is not :other { return true }

  // But a failure just before may be `other` too, so only the file can tell. That takes a Stat and
  // not a Version, which would differ if the old file had only been given a new mode or link.
  old_file = before else return false
  (io.stat_no_follow(path) == old_file) catch _ { false }
}

// Whether a plain file of that name, and not a link to one, has just these bytes on the disk.
fn is_saved(path: Path, pieces: [List<u8>]) -> Bool fails io.Error {
  claim if succeeds and result { io.File.sync returned _ and io.sync_parent(path) returned _ }

  version = versions.at(path) else return false
  size = pieces.sum(piece => piece.size)
  if version.stat.kind is not :file or version.stat.size != size { return false }

  // The size and the sum aren't enough: a damaged download has both, and so may another program.
  file = io.open(path)
  var at = 0
  for piece in pieces {
    if file.read_exact(at, piece.size) != piece { return false }
    at += piece.size
  }

  // It may have been copied here, or left by a build that was stopped before its last sync.
  file.sync()
  io.sync_parent(path)

  // The file may have been replaced meanwhile, or edited and given its old time.
  versions.at(path) == version
}
