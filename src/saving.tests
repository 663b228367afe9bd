import file_details
import system { FakeDisk }
import tasks

with Fs, Disk, FileInfo, FileControl = FakeDisk.new()

const download: List<List<u8>> = [[1, 2, 3], [], [4], [5, 6, 7, 8]]

// Puts the file there, and lets time pass so that a write would give it a new time.
fn put_old(bytes: [u8]) {
  io.save("a.dl", bytes)
  Disk.time += 5_000_000_000
}

test "a file is left alone just when it has the bytes, and always has them afterward" (
  pieces: List<List<u8>>,
  other: List<u8>,
) {
  bytes = pieces.join([])
  had = each(bytes, other, bytes + other, copy bytes[..bytes.size / 2])
  put_old(had)
  before = io.stat("a.dl")
  saved = save_if_changed("a.dl", pieces)
  expect (saved is :left_alone) == (had == bytes)
  expect (saved is :left_alone) == (io.stat("a.dl") == before)
  expect io.read("a.dl") == bytes and io.list_names(".") == ["a.dl"]
}

test "a file that differs in any one byte is written" {
  var damaged = download.join([])
  damaged[each(0..8)] ^= 1
  put_old(damaged)
  expect save_if_changed("a.dl", download) is :written and io.read("a.dl") == download.join([])
}

test "a file that's missing or can't be read is written" {
  expect save_if_changed("a.dl", download) is :written
  file_details.chmod("a.dl", 0o200)
  expect save_if_changed("a.dl", download) is :written
  file_details.chmod("a.dl", 0o600)
  expect io.read("a.dl") == download.join([])
}

test "leaving a file alone needs no room and no right to write" {
  put_old(download.join([]))
  file_details.chmod("a.dl", 0o444)
  file_details.chmod(".", 0o555)
  Fs.free_bytes = 0
  expect save_if_changed("a.dl", download) is :left_alone
}

test "a file that's left alone survives a power cut, even if it had never been synced" {
  io.save("a.dl", download.join([]), durable: false)
  expect save_if_changed("a.dl", download) is :left_alone
  Disk.restart(each(0..10))
  expect io.read("a.dl") == download.join([])
}

test "a file whose sync fails is written" {
  io.save("a.dl", download.join([]), durable: false)
  Fs.failing_syncs = 1
  expect save_if_changed("a.dl", download) is :written
  Disk.restart(each(0..10))
  expect io.read("a.dl") == download.join([])
}

test "a file that's replaced while it's being checked is written" {
  put_old(download.join([]))
  io.save("other", "another download")
  _ = tasks.map([true, false], is_saver => {
    if is_saver {
      expect save_if_changed("a.dl", download) is :written
    } else {
      io.rename("other", "a.dl", durable: false)  // This runs while the saver waits for a sync.
    }
  })

  expect io.read("a.dl") == download.join([])
}

test "a file that's edited while it's being checked is written, though its time is put back" {
  put_old(download.join([]))
  time = io.stat("a.dl")?.modified else panic("it was saved")
  file = io.open_to_write("a.dl", durable: false)
  _ = tasks.map([true, false], is_saver => {
    if is_saver {
      expect save_if_changed("a.dl", download) is :written
    } else {
      file.write_at(0, [9])  // This runs while the saver waits for a sync.
      file_details.set_times("a.dl", time, time)
    }
  })

  expect io.read("a.dl") == download.join([])
}
