// These tests run the real main on a simulated machine.
import file_details
import server/scenarios {
  CommandResult, main_host, read_file, read_file_bytes, run_command, write_file,
}
import ./end_to_end/setup { ann, bob, build_ann, library, long_comment, refused, with_tool }

const untrimmed_lines = """
  ann.dl: 145 bytes, 4 classes, 6 methods; calls: 0 direct, 1 virtual, 0 with no target
  bob.dl: 153 bytes, 4 classes, 6 methods; calls: 0 direct, 2 virtual, 0 with no target
  """

test "each client gets a download that runs the same, trimmed or not" with scenarios {
  (flag, lines) =
    each(("", ann.written("ann") + bob.written("bob")), (" --keep-all", "{untrimmed_lines}\n"))
  with_tool(() => {
    expect run_command("build --library lib.cls --out out ann.cls more/bob.cls{flag}")
      == CommandResult { stdout: lines }
    expect run_command("run out/ann.dl") == CommandResult { stdout: "40\n" }
    expect run_command("run out/bob.dl") == CommandResult {
      exit_code: 1,
      stdout: "20\n",
      stderr: "out/bob.dl: missing object in main, at instruction 4\n",
    }
  })
}

test "a library and a client can begin with a byte-order mark" with scenarios {
  with_tool(() => {
    write_file("lib.cls", "\u{feff}function unused\nreturn\n{library}")
    write_file("ann.cls", "\u{feff}{ann.text}")
    expect run_command(build_ann) == CommandResult { stdout: ann.written("ann") }
    expect run_command("run out/ann.dl") == CommandResult { stdout: "40\n" }
  })
}

test "a bad client doesn't hold up the others, and keeps its old download" with scenarios {
  with_tool(() => {
    write_file("bad.cls", "function main\nprint x\nreturn")
    write_file("empty.cls", "")
    write_file("out/bad.dl", "old")
    result = run_command("build --library lib.cls --out out bad.cls ann.cls empty.cls")
    expect result.exit_code == 1 and result.stdout.starts_with("ann.dl: ")
    expect result.stderr.lines() == [
      "bad.cls:2: there's no register 'x'",
      "empty.cls: it needs a 'function main' with no parameters or result",
    ]
    expect read_file("out/bad.dl") == "old" and read_file("out/empty.dl") is none
    expect run_command("run out/ann.dl") == CommandResult { stdout: "40\n" }
  })
}

test "bad input and bad commands have their own exit codes" with scenarios {
  with_tool(() => {
    write_file("binary", [u8(255)])
    expect run_command("build --out out ann.cls")
      == refused(1, "ann.cls:2: there's no class 'Widget'")
    expect run_command("build --library ann.cls --out out more/bob.cls")
      == refused(1, "ann.cls:2: there's no class 'Widget'")
    expect run_command("build --out out binary") == refused(1, "binary: it isn't UTF-8 text")
    expect run_command("run ann.cls") == refused(1, "ann.cls: it isn't a download")
    expect run_command("run none") == refused(2, "none: no such file or folder")
    expect run_command("build --out out none") == refused(2, "none: no such file or folder")
    expect run_command("build --out out").exit_code == 2
    expect run_command("build --library lib.cls --out binary ann.cls").exit_code == 3
  })
}

test "a function can't return an object of another class than it declares" with scenarios {
  with_tool(() => {
    write_file(
      "wrong.cls",
      """
        class Widget
        class Label extends Widget
        class Slider extends Widget
        function make -> Label
          local slider:Slider
          slider = new Slider
          return slider
        function main
          return
        """,
    )
    expect run_command("build --out out wrong.cls")
      == refused(1, "wrong.cls:7: expected Label, not Slider")
  })
}

test "the exit code is the highest of the clients' failures" with scenarios {
  clients = each("empty.cls none.cls", "none.cls empty.cls")
  with_tool(() => {
    write_file("empty.cls", "")
    expect run_command("build --out out {clients}").exit_code == 2
  })
}

test "a download never replaces another client's, or an input" with scenarios {
  with_tool(() => {
    write_file("bob.cls", ann.text)
    expect run_command("build --library lib.cls --out out bob.cls more/bob.cls")
      == refused(2, "more/bob.cls: another client's download is bob.dl too")
    expect read_file_bytes("out/bob.dl") is none

    write_file("more/ann.dl", library)
    expect run_command("build --library more/ann.dl --out more ann.cls")
      == refused(2, "ann.cls: its download, ann.dl, would replace an input")
    file_details.make_symlink("more/ann.dl", "linked.cls")
    expect run_command("build --library linked.cls --out more ann.cls")
      == refused(2, "ann.cls: its download, ann.dl, would replace an input")
    expect read_file("more/ann.dl") == library
  })
}

test "on a disk that ignores case, one client isn't given another's program" with scenarios {
  with_tool(() => {
    main_host().edit_disk(disk => disk.ignores_case = true)
    write_file("Bob.cls", ann.text)
    expect run_command("build --library lib.cls --out out Bob.cls more/bob.cls")
      == refused(2, "more/bob.cls: another client's download is Bob.dl too")
    expect read_file_bytes("out/Bob.dl") is none and read_file_bytes("out/bob.dl") is none
  })
}

// Each row has the ways to spell one name.
const spellings: List<List<Text>> = [
  ["cafe.cls", "cafe", "Cafe.cls"],
  ["caf\u{e9}.cls", "cafe\u{301}.cls", "CAF\u{c9}.cls"],
  ["cafe.cls.txt"],
]

test "on any disk, each client gets its own program, or nothing is written" with scenarios {
  names = spellings.join([])
  (first, second) = (names[each(0..names.size)], names[each(0..names.size)])
  ignores_case = each(false, true)
  with_tool(() => {
    main_host().edit_disk(disk => disk.ignores_case = ignores_case)
    write_file("north/{first}", ann.text)
    write_file("south/{second}", ann.text.replace("Label", "Slider"))
    result = run_command("build --library lib.cls --out out north/{first} south/{second}")
    are_alike = spellings.any(row => row.has(first) and row.has(second))
    expect result.exit_code == if are_alike { 2 } else { 0 }
    for (name, printed) in [(first, "40\n"), (second, "20\n")] {
      download = "out/{name.trim_suffix(".cls")}.dl"
      if are_alike {
        expect read_file_bytes(download) is none
      } else {
        expect run_command("run {download}") == CommandResult { stdout: printed }
      }
    }
  })
}

test "a client's download is the same alone as beside others that use its names" with scenarios {
  with_tool(() => {
    write_file("cy.cls", "class Own extends Label\n{ann.text.replace("new Label", "new Own")}")
    write_file("di.cls", "class Own extends Slider\n{ann.text.replace("new Label", "new Own")}")
    expect run_command("build --library lib.cls --out all cy.cls di.cls ann.cls").exit_code == 0
    for (name, printed) in [("cy", "40\n"), ("di", "20\n"), ("ann", "40\n")] {
      expect run_command("build --library lib.cls --out one {name}.cls").exit_code == 0
      expect read_file_bytes("all/{name}.dl") == read_file_bytes("one/{name}.dl")
      expect run_command("run all/{name}.dl") == CommandResult { stdout: printed }
    }
  })
}

const widgets: [u8] = embed "../example/widgets.cls"
const bakery: [u8] = embed "../example/bakery.cls"
const dentist: [u8] = embed "../example/dentist.cls"

const dentist_listing = """
  class Slider, 1 field
  method main, 0 parameters
    0: r0 = new Slider
    1: r1 = call_direct Slider.width r0
    2: print r1
    3: r0 = get r0 0
    4: r1 = call_direct Slider.width r0
    5: print r1
    6: return
  method Slider.width, 1 parameter
    0: r1 = const 120
    1: return r1
  """

fn build_example() {
  write_file("widgets.cls", widgets)
  write_file("bakery.cls", bakery)
  write_file("dentist.cls", dentist)
  expect run_command("build --library widgets.cls --out out bakery.cls dentist.cls").exit_code == 0
}

test "the example" with scenarios {
  with_tool(() => {
    build_example()
    expect run_command("run out/bakery.dl") == CommandResult { stdout: "84\n" }
    expect run_command("switches --library widgets.cls bakery.cls")
      == CommandResult { stdout: "bakery.cls: editing is off: 227 bytes, or 267 if on\n" }
    expect run_command("show out/dentist.dl") == CommandResult { stdout: "{dentist_listing}\n" }
    expect run_command("run out/dentist.dl") == CommandResult {
      exit_code: 1,
      stdout: "120\n",
      stderr: "out/dentist.dl: missing object in main, at instruction 4\n",
    }
  })
}

test "a download with one bit flipped is refused as damaged" with scenarios {
  command = each("run", "show")
  with_tool(() => {
    build_example()
    var bytes = read_file_bytes("out/bakery.dl") else panic("it was built")
    bytes[23] ^= 1
    write_file("flipped.dl", bytes)
    expect run_command("{command} flipped.dl")
      == refused(1, "flipped.dl: it's damaged, so fetch or build it again")
  })
}

test "a download's sum is gzip's, and one from an older version is refused" with scenarios {
  code = "\u{0}\u{1}\u{0}\u{0}\u{0}\u{4}main\u{0}\u{1}\u{3}\u{0}\u{0}B\u{c}\u{0}\u{e}"
  command = each("run", "show")
  with_tool(() => {
    write_file("good.dl", "CLD2{code}s7S2")
    expect run_command("run good.dl") == CommandResult { stdout: "33\n" }
    write_file("flipped.dl", "CLD2{code.replace("B", "@")}s7S2")
    expect run_command("{command} flipped.dl")
      == refused(1, "flipped.dl: it's damaged, so fetch or build it again")
    write_file("old.dl", "CLD1{code}")
    expect run_command("{command} old.dl")
      == refused(1, "old.dl: it was built by an older version, so build it again")
  })
}

const countdown = """
  function down n:int
    local one:int
    jump_if n more
    return
  more:
    one = const 1
    n = subtract n one
    invoke down n
    return
  function main
    local n:int
    n = const 999998
    invoke down n
    print n
    n = const 999999
    invoke down n
    print n
    return
  """

test "a run may have a million calls in progress, and fails at the one after that" with scenarios {
  set_time_limit(120s)
  with_tool(() => {
    write_file("deep.cls", countdown)
    expect run_command("build --out out deep.cls").stdout
      == "deep.dl: 73 bytes, 0 classes, 2 methods; calls: 0 direct, 0 virtual, 0 with no target\n"
    expect run_command("run out/deep.dl") == CommandResult {
      exit_code: 1,
      stdout: "999998\n",
      stderr: "out/deep.dl: calls too deep in down, at instruction 4\n",
    }
  })
}

test "many clients are built at once, and are reported in order" with scenarios {
  with_tool(() => {
    expect run_command("build --library lib.cls --out one ann.cls more/bob.cls").exit_code == 0
    names = List.filled_by(40, i => "c{i}")
    var expected = CommandResult { exit_code: 1 }, downloads = Map<Text, List<u8>?>()
    for i, name in names {
      if i % 7 == 3 {
        write_file("{name}.cls", "")
        expected.stderr.add("{name}.cls: it needs a 'function main' with no parameters or result\n")
      } else {
        (client, original) = if i % 2 == 0 { (ann, "ann") } else { (bob, "bob") }
        write_file("{name}.cls", client.text)
        expected.stdout.add(client.written(name))
        downloads[name] = read_file_bytes("one/{original}.dl")
      }
    }

    expect run_command("build --library lib.cls --out out {names.join(".cls ")}.cls") == expected
    for name, download in downloads { expect read_file_bytes("out/{name}.dl") == download }
  })
}

test "a library of several pieces gives the same downloads, and its mistakes' lines"
    with scenarios {
  with_tool(() => {
    large = library.replace("class Slider", "{long_comment.repeat(530)}class Slider")
    write_file("lib.cls", large)
    expect run_command("build --library lib.cls --out out ann.cls more/bob.cls")
      == CommandResult { stdout: ann.written("ann") + bob.written("bob") }

    write_file("lib.cls", large.replace("const 20", "const two"))
    expect run_command(build_ann) == refused(1, "lib.cls:546: 'two' isn't a 64-bit integer")
  })
}
