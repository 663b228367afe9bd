import file_details
import system { FakeDisk }

with Fs, Disk, FileInfo, FileControl = FakeDisk.new()

test "a file is removed just when no save is writing it, even if it's read-only or write-only" {
  Fs.fixed_mode = each(0o644, 0o444, 0o200)
  Fs.write_file(".b.dl.0123456789abcdef.saving~", "abandoned")
  Fs.write_file(".b.dl.0123456789abcdef-2.saving~", "abandoned, beside another save")
  io.save_with("a.dl", add => {
    names = io.list_names(".")
    expect file_details.metadata("./{names[1]}", false)?.mode == Fs.fixed_mode
    remove_all(".")
    expect names.size == 3 and io.list_names(".") == names[..1]
    add("finished")
  })

  expect io.list_names(".") == ["a.dl"]
}

test "a folder, a link or a pipe with a leftover's name stays" {
  io.save("kept", "mine")
  io.make_folders(".a.dl.0123456789abcdef.saving~")
  file_details.make_symlink("kept", ".b.dl.0123456789abcdef.saving~")
  file_details.make_pipe(".c.dl.0123456789abcdef.saving~", 0o644)
  names = io.list_names(".")
  remove_all(".")
  expect io.list_names(".") == names and io.read_text("kept") == "mine"
}
