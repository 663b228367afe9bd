// Saves a download, unless its file has it already.

import io
import ./versions

pub type Saving = written | left_alone

// The file is as it was, or else it has been replaced but might not survive a power cut.
pub type NotSaved = unwritten(io.Error) | unsynced(io.Error)

// Either way, the file has these bytes afterward, and would keep them through a power cut.
pub fn save_if_changed(path: Path, take pieces: List<List<u8>>) -> Saving fails NotSaved {
  claim if succeeds and result is :written { io.save_with(path) returned _ }
  claim if succeeds and result is :left_alone { io.save_with never called }

  // A file is only left alone once it's safely on the disk.
  claim if succeeds and result is :left_alone {
    io.File.sync returned _ and io.sync_parent(path) returned _
  }

  // If the file can't be read or synced, it's replaced, and the save reports what's in its way.
  is_there = is_saved(path, pieces) catch _ { false }
  if is_there { return :left_alone }

  before = look(path)
  var is_filled = false
  io.save_with(path, add => {
    // The pieces are dropped before the wait for the disk.
    for piece in replace(edit pieces, []) { add(piece) }
    is_filled = true
  }) catch e {
    // A save fails with `other` if its file is in place, but may do so before that too. If the disk
    // won't say which it was, the file has to count as replaced.
    may_be_in_place = is_filled and e.reason is :other
    if may_be_in_place and (before is :unknown or look(path) != before) {
      fail NotSaved.unsynced(e)
    }

    fail NotSaved.unwritten(e)
  }

  :written
}

type Sighting = found(io.Stat?) | unknown

fn look(path: Path) -> Sighting {
  Sighting.found(io.stat_no_follow(path)) catch _ { :unknown }
}

// Whether a plain file of that name, and not a link to one, has just these bytes on the disk.
fn is_saved(path: Path, pieces: [List<u8>]) -> Bool fails io.Error {
  claim if succeeds and result { io.File.sync returned _ and io.sync_parent(path) returned _ }

  version = versions.at(path) else return false
  if version.kind is not :file or version.size != pieces.sum(piece => piece.size) { return false }

  // The size and the sum aren't enough: a damaged download has both, and so may another program.
  file = io.open(path)
  var at = 0
  for piece in pieces {
    if file.read_exact(at, piece.size) != piece { return false }
    at += piece.size
  }

  // It may have been copied here, or left by a build that was stopped before its last sync.
  file.sync()
  io.sync_parent(path)

  // The file may have been changed or replaced meanwhile.
  versions.at(path) == version
}
