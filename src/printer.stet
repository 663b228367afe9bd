// Prints the clients' lines and every command's messages, and works out the exit code.

import io
import ./problem { Kind, Problem }

pub type Outcome = done(lines: List<Text>) | failed(Problem)

// Prints the message, and returns its exit code.
pub fn report(failure: Problem) -> u8 {
  _ = Stdout.flush()  // In a shared pipe, the message has to follow what was printed before it.
  io.print_error(failure.message)
  failure.kind.exit_code
}

pub type Mode =
  | buffered  // A kill loses the buffer, and a closed pipe ends the program.
  | at_once   // Each line is written as it comes, and the program carries on if it can't be.

pub type Printer { mode: Mode, worst_failure: u8 = 0, lost_output: io.Error? = none }

pub fn Printer.new(mode: Mode) -> Printer { Printer { mode } }

pub fn Printer.print(edit self, outcome: Outcome) {
  match outcome {
    :done(lines) => for line in lines { @print_line(line) }
    :failed(failure) => @worst_failure = max(@worst_failure, report(failure))
  }
}

fn Printer.print_line(edit self, line: Str) {
  match @mode {
    :buffered => Console.print(line)

    // No line follows one that was lost, so the output never has a gap.
    :at_once => if @lost_output is none {
      io.write_stdout("{line}\n") catch e { @lost_output = e }
    }
  }
}

// Returns the exit code. If buffered output is lost, it's the runtime that says so.
pub fn Printer.finish(self) -> u8 {
  lost = @lost_output else return @worst_failure
  if lost.reason is :closed { return Kind.output_closed.exit_code }

  exit_code = report(problem.output_lost())
  if @worst_failure == 0 { exit_code } else { @worst_failure }
}
