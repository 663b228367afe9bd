// These tests run the real main on a simulated machine.
import file_details
import server/scenarios {
  CommandResult, main_host, read_file, read_file_bytes, run_command, write_file,
}
import ./switched_model { switch_count }
import ./end_to_end/setup { Client, ann, bob, build_ann, library, long_comment, refused, with_tool }

const untrimmed_lines = """
  ann.dl: 145 bytes, 4 classes, 6 methods; calls: 0 direct, 1 virtual, 0 with no target
  bob.dl: 153 bytes, 4 classes, 6 methods; calls: 0 direct, 2 virtual, 0 with no target
  """

test "each client gets a download that runs the same, trimmed or not" with scenarios {
  (flag, lines) =
    each(("", ann.written("ann") + bob.written("bob")), (" --keep-all", "{untrimmed_lines}\n"))
  with_tool(() => {
    expect run_command("build --library lib.cls --out out ann.cls more/bob.cls{flag}")
      == CommandResult { stdout: lines }
    expect run_command("run out/ann.dl") == CommandResult { stdout: "40\n" }
    expect run_command("run out/bob.dl") == CommandResult {
      exit_code: 1,
      stdout: "20\n",
      stderr: "out/bob.dl: missing object in main, at instruction 4\n",
    }
  })
}

test "a library and a client can begin with a byte-order mark" with scenarios {
  with_tool(() => {
    write_file("lib.cls", "\u{feff}function unused\nreturn\n{library}")
    write_file("ann.cls", "\u{feff}{ann.text}")
    expect run_command(build_ann) == CommandResult { stdout: ann.written("ann") }
    expect run_command("run out/ann.dl") == CommandResult { stdout: "40\n" }
  })
}

test "a bad client doesn't hold up the others, and keeps its old download" with scenarios {
  with_tool(() => {
    write_file("bad.cls", "function main\nprint x\nreturn")
    write_file("empty.cls", "")
    write_file("out/bad.dl", "old")
    result = run_command("build --library lib.cls --out out bad.cls ann.cls empty.cls")
    expect result.exit_code == 1 and result.stdout.starts_with("ann.dl: ")
    expect result.stderr.lines() == [
      "bad.cls:2: there's no register 'x'",
      "empty.cls: it needs a 'function main' with no parameters or result",
    ]
    expect read_file("out/bad.dl") == "old" and read_file("out/empty.dl") is none
    expect run_command("run out/ann.dl") == CommandResult { stdout: "40\n" }
  })
}

test "bad input and bad commands have their own exit codes" with scenarios {
  with_tool(() => {
    write_file("binary", [u8(255)])
    expect run_command("build --out out ann.cls")
      == refused(1, "ann.cls:2: there's no class 'Widget'")
    expect run_command("build --library ann.cls --out out more/bob.cls")
      == refused(1, "ann.cls:2: there's no class 'Widget'")
    expect run_command("build --out out binary") == refused(1, "binary: it isn't UTF-8 text")
    expect run_command("run ann.cls") == refused(1, "ann.cls: it isn't a download")
    expect run_command("run none") == refused(2, "none: no such file or folder")
    expect run_command("build --out out none") == refused(2, "none: no such file or folder")
    expect run_command("build --out out").exit_code == 2
    expect run_command("build --library lib.cls --out binary ann.cls").exit_code == 3
  })
}

test "a function can't return an object of another class than it declares" with scenarios {
  with_tool(() => {
    write_file(
      "wrong.cls",
      """
        class Widget
        class Label extends Widget
        class Slider extends Widget
        function make -> Label
          local slider:Slider
          slider = new Slider
          return slider
        function main
          return
        """,
    )
    expect run_command("build --out out wrong.cls")
      == refused(1, "wrong.cls:7: expected Label, not Slider")
  })
}

test "the exit code is the highest of the clients' failures" with scenarios {
  clients = each("empty.cls none.cls", "none.cls empty.cls")
  with_tool(() => {
    write_file("empty.cls", "")
    expect run_command("build --out out {clients}").exit_code == 2
  })
}

test "a download never replaces another client's, or an input" with scenarios {
  with_tool(() => {
    write_file("bob.cls", ann.text)
    expect run_command("build --library lib.cls --out out bob.cls more/bob.cls")
      == refused(2, "more/bob.cls: another client's download is bob.dl too")
    expect read_file_bytes("out/bob.dl") is none

    write_file("more/ann.dl", library)
    expect run_command("build --library more/ann.dl --out more ann.cls")
      == refused(2, "ann.cls: its download, ann.dl, would replace an input")
    file_details.make_symlink("more/ann.dl", "linked.cls")
    expect run_command("build --library linked.cls --out more ann.cls")
      == refused(2, "ann.cls: its download, ann.dl, would replace an input")
    expect read_file("more/ann.dl") == library
  })
}

test "on a disk that ignores case, one client isn't given another's program" with scenarios {
  with_tool(() => {
    main_host().edit_disk(disk => disk.ignores_case = true)
    write_file("Bob.cls", ann.text)
    expect run_command("build --library lib.cls --out out Bob.cls more/bob.cls")
      == refused(2, "more/bob.cls: another client's download is Bob.dl too")
    expect read_file_bytes("out/Bob.dl") is none and read_file_bytes("out/bob.dl") is none
  })
}

// Each row has the ways to spell one name.
const spellings: List<List<Text>> = [
  ["cafe.cls", "cafe", "Cafe.cls"],
  ["caf\u{e9}.cls", "cafe\u{301}.cls", "CAF\u{c9}.cls"],
  ["cafe.cls.txt"],
]

test "on any disk, each client gets its own program, or nothing is written" with scenarios {
  names = spellings.join([])
  (first, second) = (names[each(0..names.size)], names[each(0..names.size)])
  ignores_case = each(false, true)
  with_tool(() => {
    main_host().edit_disk(disk => disk.ignores_case = ignores_case)
    write_file("north/{first}", ann.text)
    write_file("south/{second}", ann.text.replace("Label", "Slider"))
    result = run_command("build --library lib.cls --out out north/{first} south/{second}")
    are_alike = spellings.any(row => row.has(first) and row.has(second))
    expect result.exit_code == if are_alike { 2 } else { 0 }
    for (name, printed) in [(first, "40\n"), (second, "20\n")] {
      download = "out/{name.trim_suffix(".cls")}.dl"
      if are_alike {
        expect read_file_bytes(download) is none
      } else {
        expect run_command("run {download}") == CommandResult { stdout: printed }
      }
    }
  })
}

test "a client's download is the same alone as beside others that use its names" with scenarios {
  with_tool(() => {
    write_file("cy.cls", "class Own extends Label\n{ann.text.replace("new Label", "new Own")}")
    write_file("di.cls", "class Own extends Slider\n{ann.text.replace("new Label", "new Own")}")
    expect run_command("build --library lib.cls --out all cy.cls di.cls ann.cls").exit_code == 0
    for (name, printed) in [("cy", "40\n"), ("di", "20\n"), ("ann", "40\n")] {
      expect run_command("build --library lib.cls --out one {name}.cls").exit_code == 0
      expect read_file_bytes("all/{name}.dl") == read_file_bytes("one/{name}.dl")
      expect run_command("run all/{name}.dl") == CommandResult { stdout: printed }
    }
  })
}

const widgets: [u8] = embed "../example/widgets.cls"
const bakery: [u8] = embed "../example/bakery.cls"
const dentist: [u8] = embed "../example/dentist.cls"

const dentist_listing = """
  class Slider, 1 field
  method main, 0 parameters
    0: r0 = new Slider
    1: r1 = call_direct Slider.width r0
    2: print r1
    3: r0 = get r0 0
    4: r1 = call_direct Slider.width r0
    5: print r1
    6: return
  method Slider.width, 1 parameter
    0: r1 = const 120
    1: return r1
  """

fn build_example() {
  write_file("widgets.cls", widgets)
  write_file("bakery.cls", bakery)
  write_file("dentist.cls", dentist)
  expect run_command("build --library widgets.cls --out out bakery.cls dentist.cls").exit_code == 0
}

test "the example" with scenarios {
  with_tool(() => {
    build_example()
    expect run_command("run out/bakery.dl") == CommandResult { stdout: "84\n" }
    expect run_command("switches --library widgets.cls bakery.cls")
      == CommandResult { stdout: "bakery.cls: editing is off: 227 bytes, or 267 if on\n" }
    expect run_command("show out/dentist.dl") == CommandResult { stdout: "{dentist_listing}\n" }
    expect run_command("run out/dentist.dl") == CommandResult {
      exit_code: 1,
      stdout: "120\n",
      stderr: "out/dentist.dl: missing object in main, at instruction 4\n",
    }
  })
}

test "a download with one bit flipped is refused as damaged" with scenarios {
  command = each("run", "show")
  with_tool(() => {
    build_example()
    var bytes = read_file_bytes("out/bakery.dl") else panic("it was built")
    bytes[23] ^= 1
    write_file("flipped.dl", bytes)
    expect run_command("{command} flipped.dl")
      == refused(1, "flipped.dl: it's damaged, so fetch or build it again")
  })
}

test "a download's sum is gzip's, and one from an older version is refused" with scenarios {
  code = "\u{0}\u{1}\u{0}\u{0}\u{0}\u{4}main\u{0}\u{1}\u{3}\u{0}\u{0}B\u{c}\u{0}\u{e}"
  command = each("run", "show")
  with_tool(() => {
    write_file("good.dl", "CLD2{code}s7S2")
    expect run_command("run good.dl") == CommandResult { stdout: "33\n" }
    write_file("flipped.dl", "CLD2{code.replace("B", "@")}s7S2")
    expect run_command("{command} flipped.dl")
      == refused(1, "flipped.dl: it's damaged, so fetch or build it again")
    write_file("old.dl", "CLD1{code}")
    expect run_command("{command} old.dl")
      == refused(1, "old.dl: it was built by an older version, so build it again")
  })
}

const countdown = """
  function down n:int
    local one:int
    jump_if n more
    return
  more:
    one = const 1
    n = subtract n one
    invoke down n
    return
  function main
    local n:int
    n = const 999998
    invoke down n
    print n
    n = const 999999
    invoke down n
    print n
    return
  """

test "a run may have a million calls in progress, and fails at the one after that" with scenarios {
  set_time_limit(120s)
  with_tool(() => {
    write_file("deep.cls", countdown)
    expect run_command("build --out out deep.cls").stdout
      == "deep.dl: 73 bytes, 0 classes, 2 methods; calls: 0 direct, 0 virtual, 0 with no target\n"
    expect run_command("run out/deep.dl") == CommandResult {
      exit_code: 1,
      stdout: "999998\n",
      stderr: "out/deep.dl: calls too deep in down, at instruction 4\n",
    }
  })
}

test "many clients are built at once, and are reported in order" with scenarios {
  with_tool(() => {
    expect run_command("build --library lib.cls --out one ann.cls more/bob.cls").exit_code == 0
    names = List.filled_by(40, i => "c{i}")
    var expected = CommandResult { exit_code: 1 }, downloads = Map<Text, List<u8>?>()
    for i, name in names {
      if i % 7 == 3 {
        write_file("{name}.cls", "")
        expected.stderr.add("{name}.cls: it needs a 'function main' with no parameters or result\n")
      } else {
        (client, original) = if i % 2 == 0 { (ann, "ann") } else { (bob, "bob") }
        write_file("{name}.cls", client.text)
        expected.stdout.add(client.written(name))
        downloads[name] = read_file_bytes("one/{original}.dl")
      }
    }

    expect run_command("build --library lib.cls --out out {names.join(".cls ")}.cls") == expected
    for name, download in downloads { expect read_file_bytes("out/{name}.dl") == download }
  })
}

test "a library of several pieces gives the same downloads, and its mistakes' lines"
    with scenarios {
  with_tool(() => {
    large = library.replace("class Slider", "{long_comment.repeat(530)}class Slider")
    write_file("lib.cls", large)
    expect run_command("build --library lib.cls --out out ann.cls more/bob.cls")
      == CommandResult { stdout: ann.written("ann") + bob.written("bob") }

    write_file("lib.cls", large.replace("const 20", "const two"))
    expect run_command(build_ann) == refused(1, "lib.cls:546: 'two' isn't a 64-bit integer")
  })
}

const switched_library = """
  switch tooltips on
  switch shadows off
  {library}
  class Tooltip extends Widget
    method width -> int
      local n:int
      n = const 60
      return n
  function draw widget:Widget
    local n:int
    when tooltips
      local tip:Widget
      tip = new Tooltip
      when shadows
        n = const 2
      otherwise
        n = const 1
      end
      print n
      n = call tip width
      print n
    end
    n = call widget width
    print n
    return
  """

// This one leaves the switches as they are.
const usual = Client {
  text: """
    function main
      local widget:Widget
      widget = new Label
      invoke draw widget
      return
    """,
  summary: "111 bytes, 2 classes, 4 methods; calls: 0 direct, 2 virtual, 0 with no target",
}

const lean = Client {
  text: """
    turn tooltips off
    turn shadows on
    function main
      local widget:Widget
      widget = new Label
      invoke draw widget
      widget = null
      invoke draw widget
      return
    """,
  summary: "81 bytes, 1 class, 3 methods; calls: 1 direct, 0 virtual, 0 with no target",
}

const looping = Client {
  text: """
    switch noisy off
    turn shadows on
    function main
      local switch:int when:int end:int
      switch = const 3
      when = const 1
    again:
      when noisy
        print when
      end
      when shadows
        jump_if switch more
        jump end
      more:
      end
      print switch
      switch = subtract switch when
      when noisy
      otherwise
        jump again
      end
    end:
      end = const 9
      print end
      return
    """,
  summary: "46 bytes, 0 classes, 1 method; calls: 0 direct, 0 virtual, 0 with no target",
}

fn write_switched_files() {
  write_file("widgets.cls", switched_library)
  write_file("usual.cls", usual.text)
  write_file("lean.cls", lean.text)
  write_file("loop.cls", looping.text)
}

test "each client gets just the code that its switches choose" with scenarios {
  with_tool(() => {
    write_switched_files()
    expect run_command("build --library widgets.cls --out out usual.cls lean.cls loop.cls")
      == CommandResult {
        stdout: usual.written("usual") + lean.written("lean") + looping.written("loop"),
      }

    expect run_command("run out/usual.dl") == CommandResult { stdout: "1\n60\n40\n" }
    expect run_command("run out/loop.dl") == CommandResult { stdout: "3\n2\n1\n9\n" }
    expect run_command("run out/lean.dl") == CommandResult {
      exit_code: 1,
      stdout: "40\n",
      stderr: "out/lean.dl: missing object in draw, at instruction 0\n",
    }
  })
}

test "a mistake with a switch is treated like any other" with scenarios {
  with_tool(() => {
    write_switched_files()
    write_file("typo.cls", "turn tooltip off\n{usual.text}")
    expect run_command("build --library widgets.cls --out out typo.cls usual.cls")
      == CommandResult {
        exit_code: 1,
        stdout: usual.written("usual"),
        stderr: "typo.cls:1: there's no switch 'tooltip'\n",
      }

    write_file(
      "into.cls",
      "switch fast on\nfunction main\nlocal n:int\njump inside\nwhen fast\ninside:\nprint n\nend\nreturn",
    )
    expect run_command("build --out out into.cls")
      == refused(1, "into.cls:4: 'inside' is in a part that this jump isn't in")

    write_file(
      "hidden.cls",
      "switch debug off\nclass Box\nfunction main\nlocal n:int\nwhen debug\nn = new Box\nend\nreturn",
    )
    expect run_command("build --out out hidden.cls")
      == refused(1, "hidden.cls:6: expected int, not Box")
  })
}

test "clients that are built at once don't get each other's settings" with scenarios {
  set_time_limit(120s)
  flag = each("", " --keep-all")
  with_tool(() => {
    program = switched_model.generate(3)
    write_file("lib.cls", program.texts(switched_model.settings(0)).0)
    names = List.filled_by(1 << switch_count, number => "c{number}")
    for number, name in names {
      write_file("{name}.cls", program.texts(switched_model.settings(number)).1)
    }

    expect run_command(
      "build --library lib.cls --out all {names.join(".cls ")}.cls{flag}"
    ).exit_code == 0

    for number, name in names {
      (library_text, client_text) = program.chosen_texts(switched_model.settings(number))
      write_file("chosen.cls", library_text)
      write_file("alone.cls", client_text)
      expect run_command("build --library chosen.cls --out one alone.cls{flag}").exit_code == 0
      expect read_file_bytes("all/{name}.dl") == read_file_bytes("one/alone.dl")
    }

    expect Set.of(names.map(name => read_file_bytes("all/{name}.dl") else [])).size >= 8
  })
}

const usual_costs = """
  usual.cls: tooltips is on: 111 bytes, or 73 if off
  usual.cls: shadows is off: 111 bytes, or 111 if on
  """

const all_costs = """
  {usual_costs}
  lean.cls: tooltips is off: 81 bytes, or 119 if on
  lean.cls: shadows is on: 81 bytes, or 81 if off
  loop.cls: tooltips is on: 46 bytes, or 46 if off
  loop.cls: shadows is on: 46 bytes, or 41 if off
  loop.cls: noisy is off: 46 bytes, or 46 if on
  """

test "switches lists what each switch costs each client" with scenarios {
  with_tool(() => {
    write_switched_files()
    expect run_command("switches --library widgets.cls usual.cls lean.cls loop.cls")
      == CommandResult { stdout: "{all_costs}\n" }
  })
}

test "switches gives a client's path in full, and its sizes in plain digits" with scenarios {
  with_tool(() => {
    code = "function main\nlocal n:int\nwhen a\n{"print n\n".repeat(1000)}end\nreturn"
    write_file("more/ann.cls", "switch a on\n{code}")
    expect run_command("switches --library lib.cls ann.cls ./more/ann.cls")
      == CommandResult { stdout: "./more/ann.cls: a is on: 2023 bytes, or 22 if off\n" }
    expect run_command("build --out out more/ann.cls").stdout.starts_with("ann.dl: 2023 bytes")
  })
}

test "switches refuses a file just as build does, and goes on to the other clients" with scenarios {
  (files, is_listed) = each(
    ("widgets.cls typo.cls usual.cls", true),
    ("widgets.cls usual.cls none.cls empty.cls binary", true),
    ("typo.cls usual.cls", false),
    ("none.cls usual.cls", false),
    ("empty.cls binary", false),
  )

  with_tool(() => {
    write_switched_files()
    write_file("typo.cls", "turn tooltip off\n{usual.text}")
    write_file("empty.cls", "")
    write_file("binary", [u8(255)])
    built = run_command("build --out out --library {files}")
    stdout = if is_listed { "{usual_costs}\n" } else { "" }
    expect built.exit_code != 0
    expect run_command("switches --library {files}") == CommandResult { ..built, stdout }
  })
}

// Each of these is a program that has `count` of something.
fn with_classes(count: Size) -> Text {
  classes = List.filled_by(count, i => "class C{i} extends Base\nmethod go\nreturn\n").join("")
  creations = List.filled_by(count, i => "b = new C{i}\n").join("")
  "class Base\nabstract go\n{classes}function main\nlocal b:Base\n{creations}call b go\nreturn"
}

fn with_fields(count: Size) -> Text {
  fields = List.filled_by(count, i => "field f{i}:int\n").join("")
  "class Wide\n{fields}function main\nlocal w:Wide\nw = new Wide\nreturn"
}

fn with_parameters(count: Size, arguments: Size) -> Text {
  parameters = List.filled_by(count, i => " a{i}:int").join("")
  call = "invoke sum{" n".repeat(arguments)}"
  "function sum{parameters}\nreturn\nfunction main\nlocal n:int\n{call}\nreturn"
}

test "a count of a thousand has no comma, in a line, a listing or a message" with scenarios {
  with_tool(() => {
    write_file("many.cls", with_classes(1000))
    write_file("bad.cls", with_parameters(1000, 0))
    write_file("wide.cls", with_fields(1000))
    write_file("long.cls", with_parameters(1000, 1000))
    expect run_command("build --out out many.cls bad.cls wide.cls") == CommandResult {
      exit_code: 1,
      stdout: "many.dl: 21540 bytes, 1000 classes, 1001 methods; "
        + "calls: 0 direct, 1 virtual, 0 with no target\n"
        + "wide.dl: 34 bytes, 1 class, 1 method; calls: 0 direct, 0 virtual, 0 with no target\n",
      stderr: "bad.cls:5: 'sum' takes 1000 arguments\n",
    }

    expect run_command("show out/wide.dl").stdout
      == "class Wide, 1000 fields\nmethod main, 0 parameters\n  0: r0 = new Wide\n  1: return\n"
    expect run_command("build --out out long.cls").exit_code == 0
    expect run_command("show out/long.dl").stdout.lines().has("method sum, 1000 parameters")
  })
}

// Each command's output, with every number replaced by N, for programs with `count` of everything.
fn outputs_without_numbers(count: Size) -> List<Text> {
  calls = "call b go\ncall one go\ncall none go\n".repeat(count)
  write_file(
    "calls.cls",
    "switch a on\nclass Never\nabstract go\n"
      + with_classes(count).replace("call b go", "local one:C0 none:Never\n{calls}"),
  )
  write_file("wide.cls", with_fields(count))
  write_file("long.cls", with_parameters(count, count))
  write_file("bad.cls", "\n".repeat(count) + with_parameters(count, 0))

  var lines = List<Text>()
  for command in [
    "build --out out calls.cls wide.cls long.cls bad.cls",
    "switches calls.cls",
    "run out/calls.dl",
    "show out/calls.dl",
    "show out/wide.dl",
    "show out/long.dl",
  ] {
    result = run_command(command)
    for line in (result.stdout + result.stderr).lines() { lines.push(without_numbers(line)) }
  }

  lines
}

fn without_numbers(line: Str) -> Text {
  var text = ""
  for c in line.chars {
    if not c.is_digit() { text.push_char(c) } else if not text.ends_with("N") { text.push('N') }
  }

  // A call lists its arguments.
  while text.contains(" rN rN") { text = text.replace(" rN rN", " rN") }
  text
}

test "however large a program is, the commands' output differs only in its digits" with scenarios {
  count = each(999, 1000, 2345)
  with_tool(() => {
    small = Set.of(outputs_without_numbers(2))
    expect Set.of(outputs_without_numbers(count)) == small
  })
}
