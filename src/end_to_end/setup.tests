// The tests in this folder run the real main on a simulated machine. This is what they share.

import sim
import server/scenarios { CommandResult, run_command }
import ../main

pub const library = """
  class Widget
    abstract width -> int
    method hide
      return
    method spin
      return
  class Label extends Widget
    method width -> int
      local n:int
      n = const 40
      return n
  class Title extends Label
  class Slider extends Widget
    method width -> int
      local n:int
      n = const 20
      return n
  class Clock
    method tick
      return
  """

// A client of that library, and what a build says of its trimmed download.
pub data Client { text: Text, summary: Text }

// She prints 40.
pub const ann = Client {
  text: """
    function main
      local widget:Widget n:int
      widget = new Label
      n = call widget width
      print n
      return
    """,
  summary: "57 bytes, 1 class, 2 methods; calls: 1 direct, 0 virtual, 0 with no target",
}

// He prints 20, and then calls through a missing object.
pub const bob = Client {
  text: """
    function main
      local widget:Widget n:int
      widget = new Slider
      n = call widget width
      print n
      widget = null
      n = call widget width
      return
    """,
  summary: "66 bytes, 1 class, 2 methods; calls: 2 direct, 0 virtual, 0 with no target",
}

// It has a call of each kind. It prints 40, and then makes the one that has no target.
pub const cafe = Client {
  text: """
    function main
      local w:Widget clock:Clock n:int
      w = new Title
      n = call w width
      print n
      w = new Slider
      call w hide
      call clock tick
      return
    """,
  summary: "115 bytes, 2 classes, 4 methods; calls: 1 direct, 1 virtual, 1 with no target",
}

// The line that a build prints when it writes this client's download as NAME.dl.
pub fn Client.written(self, name: Str) -> Text { "{name}.dl: {@summary}\n" }

pub fn Client.unchanged(self, name: Str) -> Text { "{name}.dl: {@summary} (unchanged)\n" }

// Runs a scene on a machine that has the library, ann and bob. It can write any other files.
pub fn with_tool(scene: fn()) {
  files: [(Str, [u8])] = [("lib.cls", library), ("ann.cls", ann.text), ("more/bob.cls", bob.text)]
  scenarios.run(main.main, autostart: false, files: files, scene)
}

pub const build_ann = "build --library lib.cls --out out ann.cls"

pub fn refused(exit_code: u8, message: Str) -> CommandResult {
  CommandResult { exit_code, stderr: "{message}\n" }
}

// A line of a thousand bytes, for making a file large.
pub const long_comment = "#{" ".repeat(998)}\n"

// Runs the command once for each of its operations on the disk, pausing it just before that one
// while `meanwhile` runs. In a last run it isn't paused at all. `prepare` comes before each run,
// and `check` after it.
pub fn pause_at_each_operation(
  command: Str,
  prepare: fn(),
  meanwhile: concurrent fn(),
  check: fn(CommandResult),
) {
  var operation = 1
  loop {
    prepare()
    (result, pause) =
      sim.pause_at_file_operation(operation, 1m, () => run_command(command), _ => meanwhile())
    check(result)
    if pause is none { break }
    operation += 1
  }

  expect operation > 1
}
