// Building good and bad clients, alone and together.

import server/scenarios { CommandResult, read_file, read_file_bytes, run_command, write_file }
import ./setup { ann, bob, build_ann, library, long_comment, refused, with_tool }

const untrimmed_lines = """
  ann.dl: 145 bytes, 4 classes, 6 methods; calls: 0 direct, 1 virtual, 0 with no target
  bob.dl: 153 bytes, 4 classes, 6 methods; calls: 0 direct, 2 virtual, 0 with no target
  """

test "each client gets a download that runs the same, trimmed or not" with scenarios {
  (flag, lines) =
    each(("", ann.written("ann") + bob.written("bob")), (" --keep-all", "{untrimmed_lines}\n"))
  with_tool(() => {
    expect run_command("build --library lib.cls --out out ann.cls more/bob.cls{flag}")
      == CommandResult { stdout: lines }
    expect run_command("run out/ann.dl") == CommandResult { stdout: "40\n" }
    expect run_command("run out/bob.dl") == CommandResult {
      exit_code: 1,
      stdout: "20\n",
      stderr: "out/bob.dl: missing object in main, at instruction 4\n",
    }
  })
}

test "a library and a client can begin with a byte-order mark" with scenarios {
  with_tool(() => {
    write_file("lib.cls", "\u{feff}function unused\nreturn\n{library}")
    write_file("ann.cls", "\u{feff}{ann.text}")
    expect run_command(build_ann) == CommandResult { stdout: ann.written("ann") }
    expect run_command("run out/ann.dl") == CommandResult { stdout: "40\n" }
  })
}

test "a bad client doesn't hold up the others, and keeps its old download" with scenarios {
  with_tool(() => {
    write_file("bad.cls", "function main\nprint x\nreturn")
    write_file("empty.cls", "")
    write_file("out/bad.dl", "old")
    result = run_command("build --library lib.cls --out out bad.cls ann.cls empty.cls")
    expect result.exit_code == 1 and result.stdout.starts_with("ann.dl: ")
    expect result.stderr.lines() == [
      "bad.cls:2: there's no register 'x'",
      "empty.cls: it needs a 'function main' with no parameters or result",
    ]
    expect read_file("out/bad.dl") == "old" and read_file("out/empty.dl") is none
    expect run_command("run out/ann.dl") == CommandResult { stdout: "40\n" }
  })
}

test "bad input and bad commands have their own exit codes" with scenarios {
  with_tool(() => {
    write_file("binary", [u8(255)])
    expect run_command("build --out out ann.cls")
      == refused(1, "ann.cls:2: there's no class 'Widget'")
    expect run_command("build --library ann.cls --out out more/bob.cls")
      == refused(1, "ann.cls:2: there's no class 'Widget'")
    expect run_command("build --out out binary") == refused(1, "binary: it isn't UTF-8 text")
    expect run_command("run ann.cls") == refused(1, "ann.cls: it isn't a download")
    expect run_command("run none") == refused(2, "none: no such file or folder")
    expect run_command("build --out out none") == refused(2, "none: no such file or folder")
    expect run_command("build --out out").exit_code == 2
    expect run_command("build --library lib.cls --out binary ann.cls").exit_code == 3
  })
}

test "a function can't return an object of another class than it declares" with scenarios {
  with_tool(() => {
    write_file(
      "wrong.cls",
      """
        class Widget
        class Label extends Widget
        class Slider extends Widget
        function make -> Label
          local slider:Slider
          slider = new Slider
          return slider
        function main
          return
        """,
    )
    expect run_command("build --out out wrong.cls")
      == refused(1, "wrong.cls:7: expected Label, not Slider")
  })
}

test "the exit code is the highest of the clients' failures" with scenarios {
  clients = each("empty.cls none.cls", "none.cls empty.cls")
  with_tool(() => {
    write_file("empty.cls", "")
    expect run_command("build --out out {clients}").exit_code == 2
  })
}

test "a client's download is the same alone as beside others that use its names" with scenarios {
  with_tool(() => {
    write_file("cy.cls", "class Own extends Label\n{ann.text.replace("new Label", "new Own")}")
    write_file("di.cls", "class Own extends Slider\n{ann.text.replace("new Label", "new Own")}")
    expect run_command("build --library lib.cls --out all cy.cls di.cls ann.cls").exit_code == 0
    for (name, printed) in [("cy", "40\n"), ("di", "20\n"), ("ann", "40\n")] {
      expect run_command("build --library lib.cls --out one {name}.cls").exit_code == 0
      expect read_file_bytes("all/{name}.dl") == read_file_bytes("one/{name}.dl")
      expect run_command("run all/{name}.dl") == CommandResult { stdout: printed }
    }
  })
}

test "many clients are built at once, and are reported in order" with scenarios {
  with_tool(() => {
    expect run_command("build --library lib.cls --out one ann.cls more/bob.cls").exit_code == 0
    names = List.filled_by(40, i => "c{i}")
    var expected = CommandResult { exit_code: 1 }, downloads = Map<Text, List<u8>?>()
    for i, name in names {
      if i % 7 == 3 {
        write_file("{name}.cls", "")
        expected.stderr.add("{name}.cls: it needs a 'function main' with no parameters or result\n")
      } else {
        (client, original) = if i % 2 == 0 { (ann, "ann") } else { (bob, "bob") }
        write_file("{name}.cls", client.text)
        expected.stdout.add(client.written(name))
        downloads[name] = read_file_bytes("one/{original}.dl")
      }
    }

    expect run_command("build --library lib.cls --out out {names.join(".cls ")}.cls") == expected
    for name, download in downloads { expect read_file_bytes("out/{name}.dl") == download }
  })
}

test "a library of several pieces gives the same downloads, and its mistakes' lines"
    with scenarios {
  with_tool(() => {
    large = library.replace("class Slider", "{long_comment.repeat(530)}class Slider")
    write_file("lib.cls", large)
    expect run_command("build --library lib.cls --out out ann.cls more/bob.cls")
      == CommandResult { stdout: ann.written("ann") + bob.written("bob") }

    write_file("lib.cls", large.replace("const 20", "const two"))
    expect run_command(build_ann) == refused(1, "lib.cls:546: 'two' isn't a 64-bit integer")
  })
}
