// Tells one version of a file from another, even if an edit kept its size and put its time back.

import file_details
import io
import system { FileTime }
import unix { Metadata }

// A Stat says which file is at a path, and is enough to tell that another has taken its place. To
// tell that its bytes are still the same takes `changed` too.
pub data Version {
  stat: io.Stat,
  changed: FileTime,  // The system sets this at every change, and no program can put it back.
}

fn version(found: Metadata) -> Version {
  Metadata { kind, size, modified, device, inode, changed, .. } = found
  Version { stat: io.Stat { kind, size, modified, device, inode }, changed }
}

// A link isn't followed.
pub fn at(path: Path) -> Version? fails io.Error {
  file_details.metadata(path, false).map(found => version(found))
}

// Fails with `changed` unless a plain file stays the same version for as long as `read` runs.
pub fn read_one<T: Owned, E>(file: io.File, read: fn() -> T fails E | io.Error) -> T
    fails E | io.Error {
  before = version(file_details.metadata_of(file))
  contents = read()
  if before.stat.kind is :file and version(file_details.metadata_of(file)) != before {
    fail file.error(:changed)
  }

  contents
}

const max_readings = 8  // As many as `io.read` tries.

// Reads a whole file or a pipe. A file that changes meanwhile is read again.
pub fn read_text(path: Path) -> Text fails io.Error {
  for _ in 0..max_readings {
    file = io.open(path)
    bytes = read_one(file, () => file.read_all()) catch io.Error { reason: :changed, .. } {
      continue
    }

    return bytes.into_text() else fail file.error(:not_utf8)
  }

  fail io.error(path, :changed)
}
