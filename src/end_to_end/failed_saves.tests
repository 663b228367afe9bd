// Downloads that can't be saved, because something is in the way or the disk fails.

import file_details
import io
import server/scenarios {
  CommandResult, check_all_or_nothing, main_host, read_file, read_file_bytes, run_command,
  write_file,
}
import ./setup { bob, build_ann, cafe, refused, with_tool }

type Report = unchanged | written | unsafe | unwritten

fn report_of(result: CommandResult) -> Report {
  expect (result.exit_code == 0) == (result.stdout != "")
  if result.stdout.ends_with(" (unchanged)\n") { return :unchanged }
  if result.exit_code == 0 { return :written }

  message = result.stderr.lines().last() else ""
  if not message.starts_with("wrote out/ann.dl, but it may not be safely") { return :unwritten }
  expect result.exit_code == 3
  :unsafe
}

test "a download isn't written through a link, even to a file in its own folder" with scenarios {
  with_tool(() => {
    write_file("out/notes", "mine")
    file_details.make_symlink("notes", "out/ann.dl")
    result = run_command("build --library lib.cls --out out ann.cls more/bob.cls")
    expect result.exit_code == 3 and result.stdout == bob.written("bob")
    expect read_file("out/notes") == "mine"
  })
}

test "a link is refused even if it leads to the right download" with scenarios {
  target: Path = if each(true, false) { "kept.dl" } else { "../kept.dl" }
  with_tool(() => {
    expect run_command(build_ann).exit_code == 0
    io.copy_file("out/ann.dl", "kept.dl")
    io.rename("out/ann.dl", "out/kept.dl")
    file_details.make_symlink(target, "out/ann.dl")
    result = run_command(build_ann)
    expect result.exit_code == 3 and result.stdout == ""
    expect result.stderr.lines().last()
      == "can't write out/ann.dl (it's a link that this program can't follow): access is denied"
  })
}

test "a folder or a pipe with a download's name is refused, and isn't waited for" with scenarios {
  with_tool(() => {
    io.make_folders("out/ann.dl")
    file_details.make_pipe("out/bob.dl", 0o644)
    expect run_command("{build_ann} more/bob.cls") == refused(
      3,
      "can't write out/ann.dl: it's a folder\n"
        + "can't write out/bob.dl: it's a pipe, a socket or a device that can't be used here",
    )
  })
}

test "a folder in a download's way keeps its files, and outranks the other clients' failures"
    with scenarios {
  with_tool(() => {
    write_file("empty.cls", "# Nothing yet.\n")
    write_file("gym.cls", cafe.text)
    write_file("cafe.cls", cafe.text)
    write_file("out/gym.dl/notes", "mine\n")
    expect run_command("build --library lib.cls --out out empty.cls gym.cls none.cls cafe.cls")
      == CommandResult {
        exit_code: 3,
        stdout: cafe.written("cafe"),
        stderr: "empty.cls: it needs a 'function main' with no parameters or result\n"
          + "can't write out/gym.dl: it's a folder\n"
          + "none.cls: no such file or folder\n",
      }

    expect io.list_names("out/gym.dl") == ["notes"] and read_file("out/gym.dl/notes") == "mine\n"
  })
}

test "a download with mode 000 is refused, and isn't replaced" with scenarios {
  with_tool(() => {
    write_file("out/ann.dl", "old")
    file_details.chmod("out/ann.dl", 0)
    expect run_command(build_ann) == refused(3, "can't write out/ann.dl: access is denied")
    file_details.chmod("out/ann.dl", 0o600)
    expect read_file("out/ann.dl") == "old"
  })
}

test "whatever fails, a download is the old one or the new one" with scenarios {
  with_tool(() => {
    write_file("out/ann.dl", "old")
    check_all_or_nothing(build_ann)
  })
}

test "whatever fails, an unchanged download stays whole" with scenarios {
  with_tool(() => {
    expect run_command(build_ann).exit_code == 0
    check_all_or_nothing(build_ann)
  })
}

test "a download that's in place when its folder can't be synced isn't called unwritten"
    with scenarios {
  with_tool(() => {
    expect run_command("{build_ann} --keep-all").stdout.starts_with("ann.dl: 145 bytes")

    // The folder's own name is synced, then the new file, and then the folder.
    scenarios.set_disk_fault(:error_after(2))
    result = run_command(build_ann)
    expect read_file_bytes("out/ann.dl")?.size == 57
    expect result.exit_code == 3 and result.stdout == ""
    expect result.stderr.lines().last()
      == "wrote out/ann.dl, but it may not be safely on the disk: the system reported an error"
  })
}

test "whichever call on the disk fails, a build says what it did to the download" with scenarios {
  set_time_limit(120s)
  old_file = each("missing", "different", "same")
  keeps_failing = each(false, true)
  with_tool(() => {
    expect run_command(build_ann).exit_code == 0
    download = read_file_bytes("out/ann.dl") else panic("it was built")
    var reports = Set<Report>(), good_calls = 0
    loop {
      io.remove("out/ann.dl")
      if old_file == "different" { io.save("out/ann.dl", download.reversed()) }
      if old_file == "same" { io.save("out/ann.dl", download) }
      scenarios.wait(1s)
      before = io.stat("out/ann.dl")

      var failures = List.filled(if keeps_failing { 100 } else { 1 }, 0)
      failures[0] = good_calls
      main_host().edit_disk(disk => disk.failing_calls = failures)
      report = report_of(run_command(build_ann))
      unused = main_host().edit_disk(disk => replace(edit disk.failing_calls, []))

      is_as_it_was = io.stat("out/ann.dl") == before
      is_in_place = read_file_bytes("out/ann.dl") == download
      expect match report {
        :unchanged => is_as_it_was and is_in_place
        :written => not is_as_it_was and is_in_place
        // A disk that keeps failing can't tell the build whether its save went through.
        :unsafe => if is_as_it_was { keeps_failing } else { is_in_place }
        :unwritten => is_as_it_was
      }

      reports.add(report)
      if unused.size == failures.size { break }
      good_calls += 1
    }

    expect reports.has(:unwritten)
    expect reports.has(if old_file == "same" { :unchanged } else { :unsafe })
  })
}
