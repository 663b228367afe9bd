// Every number that a command prints is plain digits.

import server/scenarios { CommandResult, run_command, write_file }
import ./setup { with_tool }

// Each of these is a program that has `count` of something.
fn with_classes(count: Size) -> Text {
  classes = List.filled_by(count, i => "class C{i} extends Base\nmethod go\nreturn\n").join("")
  creations = List.filled_by(count, i => "b = new C{i}\n").join("")
  "class Base\nabstract go\n{classes}function main\nlocal b:Base\n{creations}call b go\nreturn"
}

fn with_fields(count: Size) -> Text {
  fields = List.filled_by(count, i => "field f{i}:int\n").join("")
  "class Wide\n{fields}function main\nlocal w:Wide\nw = new Wide\nreturn"
}

fn with_parameters(count: Size, arguments: Size) -> Text {
  parameters = List.filled_by(count, i => " a{i}:int").join("")
  call = "invoke sum{" n".repeat(arguments)}"
  "function sum{parameters}\nreturn\nfunction main\nlocal n:int\n{call}\nreturn"
}

// Each command's output, with every number replaced by N, for programs with `count` of everything.
fn outputs_without_numbers(count: Size) -> List<Text> {
  calls = "call b go\ncall one go\ncall none go\n".repeat(count)
  write_file(
    "calls.cls",
    "switch a on\nclass Never\nabstract go\n"
      + with_classes(count).replace("call b go", "local one:C0 none:Never\n{calls}"),
  )
  write_file("wide.cls", with_fields(count))
  write_file("long.cls", with_parameters(count, count))
  write_file("bad.cls", "\n".repeat(count) + with_parameters(count, 0))

  var lines = List<Text>()
  for command in [
    "build --out out calls.cls wide.cls long.cls bad.cls",
    "switches calls.cls",
    "run out/calls.dl",
    "show out/calls.dl",
    "show out/wide.dl",
    "show out/long.dl",
  ] {
    result = run_command(command)
    for line in (result.stdout + result.stderr).lines() { lines.push(without_numbers(line)) }
  }

  lines
}

fn without_numbers(line: Str) -> Text {
  var text = ""
  for c in line.chars {
    if not c.is_digit() { text.push_char(c) } else if not text.ends_with("N") { text.push('N') }
  }

  // A call lists its arguments.
  while text.contains(" rN rN") { text = text.replace(" rN rN", " rN") }
  text
}

test "a count of a thousand has no comma, in a line, a listing or a message" with scenarios {
  with_tool(() => {
    write_file("many.cls", with_classes(1000))
    write_file("bad.cls", with_parameters(1000, 0))
    write_file("wide.cls", with_fields(1000))
    write_file("long.cls", with_parameters(1000, 1000))
    expect run_command("build --out out many.cls bad.cls wide.cls") == CommandResult {
      exit_code: 1,
      stdout: "many.dl: 21540 bytes, 1000 classes, 1001 methods; "
        + "calls: 0 direct, 1 virtual, 0 with no target\n"
        + "wide.dl: 34 bytes, 1 class, 1 method; calls: 0 direct, 0 virtual, 0 with no target\n",
      stderr: "bad.cls:5: 'sum' takes 1000 arguments\n",
    }

    expect run_command("show out/wide.dl").stdout
      == "class Wide, 1000 fields\nmethod main, 0 parameters\n  0: r0 = new Wide\n  1: return\n"
    expect run_command("build --out out long.cls").exit_code == 0
    expect run_command("show out/long.dl").stdout.lines().has("method sum, 1000 parameters")
  })
}

test "however large a program is, the commands' output differs only in its digits" with scenarios {
  count = each(999, 1000, 2345)
  with_tool(() => {
    small = Set.of(outputs_without_numbers(2))
    expect Set.of(outputs_without_numbers(count)) == small
  })
}
