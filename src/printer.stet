// Prints each outcome of a build at once, and carries on if the output can't be written.
// `Console.print` won't do: a kill would lose its buffer, and a closed pipe would end the build.

import io
import ./batch { Outcome }

pub type Printer { worst_failure: u8 = 0, lost_output: io.Error? = none }

pub fn Printer.new() -> Printer { Printer {} }

pub fn Printer.print(edit self, outcome: Outcome) {
  match outcome {
    // No line follows one that was lost, so the output never has a gap.
    :done(lines) => for line in lines {
      if @lost_output is none {
        io.write_stdout("{line}\n") catch e { @lost_output = e }
      }
    }
    :failed(failure) => {
      io.print_error(failure.message)
      @worst_failure = max(@worst_failure, failure.kind.exit_code)
    }
  }
}

// Returns the exit code. Lost output gets the one that it does in the other commands.
pub fn Printer.finish(self) -> u8 {
  lost = @lost_output else return @worst_failure
  if lost.reason is :closed { return 141 }

  io.print_error("The program couldn't write its standard output.")
  if @worst_failure == 0 { 101 } else { @worst_failure }
}
