import system { FakeDisk }

with Fs, Disk, FileInfo, FileControl = FakeDisk.new()

test "a reading counts just if the file wasn't edited meanwhile, wherever its time was put" {
  (is_edited, seconds) = (each(false, true), each(-5, 0, 5))
  io.save("a.cls", "one")
  Disk.time += 1_000_000_000
  old_time = io.stat("a.cls")?.modified else panic("it was saved")
  file = io.open("a.cls")
  is_accepted = read_one(file, () => {
    if is_edited {
      io.open_to_write("a.cls").write_at(0, "two")
      time = FileTime.from_seconds(old_time.seconds + seconds, old_time.subsecond_nanos)
      file_details.set_times("a.cls", time, time)
    }

    file.read_all().size == 3
  }) catch io.Error { reason: :changed, .. } {
    false
  }

  expect is_accepted == not is_edited
}

test "a file that changes while it's read whole is read again, but not forever" {
  changes = each(0..=8)
  io.save("a.cls", "text")
  now = file_details.metadata("a.cls", false) else panic("it was saved")
  for _ in 0..changes {
    // Each reading looks at the file before it starts, and once it's done.
    FileInfo.stat_of.answer_next(:ok(Metadata { ..now, changed: FileTime.from_seconds(0) }))
    FileInfo.stat_of.answer_next(:ok(now))
  }

  if changes < 8 {
    expect read_text("a.cls") == "text" and FileInfo.stat_of.calls.size >= 2 * (changes + 1)
  } else {
    expect read_text("a.cls") fails io.Error { reason: :changed, .. }
  }
}
