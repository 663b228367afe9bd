// Running and listing downloads, including the example's and damaged ones.

import server/scenarios { CommandResult, read_file_bytes, run_command, write_file }
import ../example
import ./setup { Client, cafe, refused, with_tool }

const dentist_listing = """
  class Slider, 1 field
  method main, 0 parameters
    0: r0 = new Slider
    1: r1 = call_direct Slider.width r0
    2: print r1
    3: r0 = get r0 0
    4: r1 = call_direct Slider.width r0
    5: print r1
    6: return
  method Slider.width, 1 parameter
    0: r1 = const 120
    1: return r1
  """

const cafe_listing = """
  class Title, 0 fields
    slot 0: Label.width
  class Slider, 0 fields
    slot 0: Slider.width
  method main, 0 parameters
    0: r0 = new Title
    1: r2 = call_virtual 0 r0
    2: print r2
    3: r0 = new Slider
    4: call_direct Widget.hide r0
    5: call_missing r1
    6: return
  method Label.width, 1 parameter
    0: r1 = const 40
    1: return r1
  method Slider.width, 1 parameter
    0: r1 = const 20
    1: return r1
  method Widget.hide, 1 parameter
    0: return
  """

// It repeats an abstract method's parameter, names a function after a class, and assigns to `self`.
const odd = Client {
  text: """
    class Box
      abstract fit a:int a:int
    function Box -> int
      local self:int one:int
      self = const 9223372036854775807
      one = const 1
      self = add self one
      return self
    function main
      local n:int
      n = invoke Box
      print n
      return
    """,
  summary: "58 bytes, 0 classes, 2 methods; calls: 0 direct, 0 virtual, 0 with no target",
}

const countdown = """
  function down n:int
    local one:int
    jump_if n more
    return
  more:
    one = const 1
    n = subtract n one
    invoke down n
    return
  function main
    local n:int
    n = const 999998
    invoke down n
    print n
    n = const 999999
    invoke down n
    print n
    return
  """

fn build_example() {
  write_file("widgets.cls", example.widgets)
  write_file("bakery.cls", example.bakery)
  write_file("dentist.cls", example.dentist)
  expect run_command("build --library widgets.cls --out out bakery.cls dentist.cls").exit_code == 0
}

test "the example" with scenarios {
  with_tool(() => {
    build_example()
    expect run_command("run out/bakery.dl") == CommandResult { stdout: "84\n" }
    expect run_command("switches --library widgets.cls bakery.cls")
      == CommandResult { stdout: "bakery.cls: editing is off: 227 bytes, or 267 if on\n" }
    expect run_command("show out/dentist.dl") == CommandResult { stdout: "{dentist_listing}\n" }
    expect run_command("run out/dentist.dl") == CommandResult {
      exit_code: 1,
      stdout: "120\n",
      stderr: "out/dentist.dl: missing object in main, at instruction 4\n",
    }
  })
}

test "each kind of call is built, shown and run, and so are names that only look wrong"
    with scenarios {
  with_tool(() => {
    write_file("cafe.cls", cafe.text)
    write_file("odd.cls", "\u{feff}{odd.text}\n".replace("\n", "\r\n"))
    expect run_command("build --library lib.cls --out out cafe.cls odd.cls")
      == CommandResult { stdout: cafe.written("cafe") + odd.written("odd") }
    expect run_command("show out/cafe.dl") == CommandResult { stdout: "{cafe_listing}\n" }
    expect run_command("run out/cafe.dl") == CommandResult {
      exit_code: 1,
      stdout: "40\n",
      stderr: "out/cafe.dl: missing object in main, at instruction 5\n",
    }

    expect run_command("run out/odd.dl") == CommandResult { stdout: "-9223372036854775808\n" }
  })
}

test "a download with one bit flipped is refused as damaged" with scenarios {
  command = each("run", "show")
  with_tool(() => {
    build_example()
    var bytes = read_file_bytes("out/bakery.dl") else panic("it was built")
    bytes[23] ^= 1
    write_file("flipped.dl", bytes)
    expect run_command("{command} flipped.dl")
      == refused(1, "flipped.dl: it's damaged, so fetch or build it again")
  })
}

test "a download's sum is gzip's, and one from an older version is refused" with scenarios {
  code = "\u{0}\u{1}\u{0}\u{0}\u{0}\u{4}main\u{0}\u{1}\u{3}\u{0}\u{0}B\u{c}\u{0}\u{e}"
  command = each("run", "show")
  with_tool(() => {
    write_file("good.dl", "CLD2{code}s7S2")
    expect run_command("run good.dl") == CommandResult { stdout: "33\n" }
    write_file("flipped.dl", "CLD2{code.replace("B", "@")}s7S2")
    expect run_command("{command} flipped.dl")
      == refused(1, "flipped.dl: it's damaged, so fetch or build it again")
    write_file("old.dl", "CLD1{code}")
    expect run_command("{command} old.dl")
      == refused(1, "old.dl: it was built by an older version, so build it again")
  })
}

test "a run may have a million calls in progress, and fails at the one after that" with scenarios {
  set_time_limit(120s)
  with_tool(() => {
    write_file("deep.cls", countdown)
    expect run_command("build --out out deep.cls").stdout
      == "deep.dl: 73 bytes, 0 classes, 2 methods; calls: 0 direct, 0 virtual, 0 with no target\n"
    expect run_command("run out/deep.dl") == CommandResult {
      exit_code: 1,
      stdout: "999998\n",
      stderr: "out/deep.dl: calls too deep in down, at instruction 4\n",
    }
  })
}
