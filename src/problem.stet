// What can go wrong in a command, as the user hears of it.

import cli
import io
import system
import ./source

// The last two are the codes that the runtime gives when `Console.print` loses its output.
pub table Kind  | exit_code: u8 {
  bad_input     | 1
  bad_command   | 2
  not_saved     | 3
  output_lost   | 101
  output_closed | 141
}

pub data Problem { kind: Kind, message: Text }

pub fn bad_input(file: cli.File, message: Str) -> Problem {
  Problem { kind: :bad_input, message: "{file.text()}: {message}" }
}

pub fn bad_source(file: cli.File, error: source.Error) -> Problem {
  Problem { kind: :bad_input, message: "{file.text()}:{error.line}: {error.message}" }
}

pub fn bad_command(file: cli.File, message: Str) -> Problem {
  Problem { kind: :bad_command, message: "{file.text()}: {message}" }
}

pub fn unreadable(file: cli.File, error: io.Error) -> Problem {
  if error.reason is :not_utf8 { return bad_input(file, "it isn't UTF-8 text") }
  bad_command(file, "{error.reason}")
}

pub fn not_saved(error: io.Error) -> Problem {
  Problem { kind: :not_saved, message: "can't write {error.unquoted()}" }
}

pub fn not_synced(error: io.Error) -> Problem {
  path = system.unquoted_line(error.path)
  Problem {
    kind: :not_saved,
    message: "wrote {path}, but it may not be safely on the disk: {error.reason}",
  }
}

pub fn output_lost() -> Problem {
  Problem { kind: :output_lost, message: "The program couldn't write its standard output." }
}
