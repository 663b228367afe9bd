// Building clients that have switches, and the `switches` command.

import server/scenarios { CommandResult, read_file_bytes, run_command, write_file }
import ../switched_model { switch_count }
import ./setup { Client, library, refused, with_tool }

const switched_library = """
  switch tooltips on
  switch shadows off
  {library}
  class Tooltip extends Widget
    method width -> int
      local n:int
      n = const 60
      return n
  function draw widget:Widget
    local n:int
    when tooltips
      local tip:Widget
      tip = new Tooltip
      when shadows
        n = const 2
      otherwise
        n = const 1
      end
      print n
      n = call tip width
      print n
    end
    n = call widget width
    print n
    return
  """

// This one leaves the switches as they are.
const usual = Client {
  text: """
    function main
      local widget:Widget
      widget = new Label
      invoke draw widget
      return
    """,
  summary: "111 bytes, 2 classes, 4 methods; calls: 0 direct, 2 virtual, 0 with no target",
}

const lean = Client {
  text: """
    turn tooltips off
    turn shadows on
    function main
      local widget:Widget
      widget = new Label
      invoke draw widget
      widget = null
      invoke draw widget
      return
    """,
  summary: "81 bytes, 1 class, 3 methods; calls: 1 direct, 0 virtual, 0 with no target",
}

const looping = Client {
  text: """
    switch noisy off
    turn shadows on
    function main
      local switch:int when:int end:int
      switch = const 3
      when = const 1
    again:
      when noisy
        print when
      end
      when shadows
        jump_if switch more
        jump end
      more:
      end
      print switch
      switch = subtract switch when
      when noisy
      otherwise
        jump again
      end
    end:
      end = const 9
      print end
      return
    """,
  summary: "46 bytes, 0 classes, 1 method; calls: 0 direct, 0 virtual, 0 with no target",
}

const usual_costs = """
  usual.cls: tooltips is on: 111 bytes, or 73 if off
  usual.cls: shadows is off: 111 bytes, or 111 if on
  """

const all_costs = """
  {usual_costs}
  lean.cls: tooltips is off: 81 bytes, or 119 if on
  lean.cls: shadows is on: 81 bytes, or 81 if off
  loop.cls: tooltips is on: 46 bytes, or 46 if off
  loop.cls: shadows is on: 46 bytes, or 41 if off
  loop.cls: noisy is off: 46 bytes, or 46 if on
  """

fn write_switched_files() {
  write_file("widgets.cls", switched_library)
  write_file("usual.cls", usual.text)
  write_file("lean.cls", lean.text)
  write_file("loop.cls", looping.text)
}

test "each client gets just the code that its switches choose" with scenarios {
  with_tool(() => {
    write_switched_files()
    expect run_command("build --library widgets.cls --out out usual.cls lean.cls loop.cls")
      == CommandResult {
        stdout: usual.written("usual") + lean.written("lean") + looping.written("loop"),
      }

    expect run_command("run out/usual.dl") == CommandResult { stdout: "1\n60\n40\n" }
    expect run_command("run out/loop.dl") == CommandResult { stdout: "3\n2\n1\n9\n" }
    expect run_command("run out/lean.dl") == CommandResult {
      exit_code: 1,
      stdout: "40\n",
      stderr: "out/lean.dl: missing object in draw, at instruction 0\n",
    }
  })
}

test "a mistake with a switch is treated like any other" with scenarios {
  with_tool(() => {
    write_switched_files()
    write_file("typo.cls", "turn tooltip off\n{usual.text}")
    expect run_command("build --library widgets.cls --out out typo.cls usual.cls")
      == CommandResult {
        exit_code: 1,
        stdout: usual.written("usual"),
        stderr: "typo.cls:1: there's no switch 'tooltip'\n",
      }

    write_file(
      "into.cls",
      "switch fast on\nfunction main\nlocal n:int\njump inside\nwhen fast\ninside:\nprint n\nend\nreturn",
    )
    expect run_command("build --out out into.cls")
      == refused(1, "into.cls:4: 'inside' is in a part that this jump isn't in")

    write_file(
      "hidden.cls",
      "switch debug off\nclass Box\nfunction main\nlocal n:int\nwhen debug\nn = new Box\nend\nreturn",
    )
    expect run_command("build --out out hidden.cls")
      == refused(1, "hidden.cls:6: expected int, not Box")
  })
}

test "clients that are built at once don't get each other's settings" with scenarios {
  set_time_limit(120s)
  flag = each("", " --keep-all")
  with_tool(() => {
    program = switched_model.generate(3)
    write_file("lib.cls", program.texts(switched_model.settings(0)).0)
    names = List.filled_by(1 << switch_count, number => "c{number}")
    for number, name in names {
      write_file("{name}.cls", program.texts(switched_model.settings(number)).1)
    }

    expect run_command(
      "build --library lib.cls --out all {names.join(".cls ")}.cls{flag}"
    ).exit_code == 0

    for number, name in names {
      (library_text, client_text) = program.chosen_texts(switched_model.settings(number))
      write_file("chosen.cls", library_text)
      write_file("alone.cls", client_text)
      expect run_command("build --library chosen.cls --out one alone.cls{flag}").exit_code == 0
      expect read_file_bytes("all/{name}.dl") == read_file_bytes("one/alone.dl")
    }

    expect Set.of(names.map(name => read_file_bytes("all/{name}.dl") else [])).size >= 8
  })
}

test "switches lists what each switch costs each client" with scenarios {
  with_tool(() => {
    write_switched_files()
    expect run_command("switches --library widgets.cls usual.cls lean.cls loop.cls")
      == CommandResult { stdout: "{all_costs}\n" }
  })
}

test "switches gives a client's path in full, and its sizes in plain digits" with scenarios {
  with_tool(() => {
    code = "function main\nlocal n:int\nwhen a\n{"print n\n".repeat(1000)}end\nreturn"
    write_file("more/ann.cls", "switch a on\n{code}")
    expect run_command("switches --library lib.cls ann.cls ./more/ann.cls")
      == CommandResult { stdout: "./more/ann.cls: a is on: 2023 bytes, or 22 if off\n" }
    expect run_command("build --out out more/ann.cls").stdout.starts_with("ann.dl: 2023 bytes")
  })
}

test "switches refuses a file just as build does, and goes on to the other clients" with scenarios {
  (files, is_listed) = each(
    ("widgets.cls typo.cls usual.cls", true),
    ("widgets.cls usual.cls none.cls empty.cls binary", true),
    ("typo.cls usual.cls", false),
    ("none.cls usual.cls", false),
    ("empty.cls binary", false),
  )

  with_tool(() => {
    write_switched_files()
    write_file("typo.cls", "turn tooltip off\n{usual.text}")
    write_file("empty.cls", "")
    write_file("binary", [u8(255)])
    built = run_command("build --out out --library {files}")
    stdout = if is_listed { "{usual_costs}\n" } else { "" }
    expect built.exit_code != 0
    expect run_command("switches --library {files}") == CommandResult { ..built, stdout }
  })
}
