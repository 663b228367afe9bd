// Inputs that are changed while a build reads them.

import file_details
import io
import server/scenarios { run_command, write_file }
import ./setup { long_comment, pause_at_each_operation, with_tool }

// Two functions that print this number, with that many kilobytes of comments between them.
fn printers(number: Int, kilobytes: Size) -> Text {
  body = "local n:int\nn = const {number}\nprint n\nreturn\n"
  "function first\n{body}{long_comment.repeat(kilobytes)}function last\n{body}"
}

const print_both = "function main\ninvoke first\ninvoke last\nreturn\n"

// Writes over the file, and puts its time back, as `cp -p` can.
fn edit_in_place(path: Path, text: Str) {
  time = io.stat(path)?.modified else panic("it's there")
  scenarios.wait(1s)
  io.open_to_write(path).write_at(0, text)
  file_details.set_times(path, time, time)
}

// Builds once for each of a build's calls on the disk, and changes an input just before that call.
fn check_unmixed(input: Path, old_text: Str, change: concurrent fn()) {
  pause_at_each_operation(
    "build --library lib.cls --out out both.cls",
    prepare: () => io.save(input, old_text),
    meanwhile: change,
    check: built => {
      expect built.exit_code == 0
      expect run_command("run out/both.dl").stdout is "1\n1\n" | "2\n2\n"
    },
  )
}

test "a library that's edited and has its time put back isn't mixed with the old one"
    with scenarios {
  set_time_limit(120s)
  with_tool(() => {
    write_file("both.cls", print_both)
    check_unmixed("lib.cls", printers(1, 530), () => edit_in_place("lib.cls", printers(2, 530)))
  })
}

test "however and whenever an input is changed, a download comes from one version of it"
    with scenarios {
  set_time_limit(120s)
  (is_client, kilobytes) = each((false, 530), (false, 100), (true, 100))
  (is_in_place, added) = each((true, 0), (true, 1), (false, 0))
  with_tool(() => {
    write_file("both.cls", print_both)
    (input, rest): (Path, Str) = if is_client { ("both.cls", print_both) } else { ("lib.cls", "") }
    new_text = printers(2, kilobytes + added) + rest
    check_unmixed(input, printers(1, kilobytes) + rest, () => {
      if is_in_place { edit_in_place(input, new_text) } else { io.save(input, new_text) }
    })
  })
}
