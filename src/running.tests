// Builds and runs downloads in memory, for the other tests.

import crc
import ./assembler { assemble, assemble_library }
import ./download
import ./machine { Depth, Fault, Machine, usual_max_depth }
import ./plan
import ./writer

pub fn built(library_text: Str, client_text: Str, keep_all: Bool = false) -> List<u8> {
  library = assemble_library(library_text)
  whole = assemble(library, client_text)
  entry = whole.entry()
  kept = if keep_all { plan.untrimmed(whole, entry) } else { plan.trimmed(whole, entry) }
  var bytes = List<u8>()
  _ = writer.write(whole, kept, piece => bytes.extend(piece))
  bytes
}

// Returns the line and the message with which a client is refused.
pub fn complaint(library_text: Str, client_text: Str) -> Text {
  library = assemble_library(library_text)
  _ = assemble(library, client_text) catch e { return "{e.line}: {e.message}" }

  "accepted"
}

// Adds the right sum, so that the reader goes on to the contents.
pub fn with_sum(bytes: [u8]) -> List<u8> { concat([bytes, crc.crc32(0, bytes).le_bytes()]) }

pub fn without_sum(bytes: [u8]) -> List<u8> { copy bytes[..bytes.size - 4] }

pub type Ending = finished | failed(Fault) | still_running
pub data Run { printed: List<Int> = [], ending: Ending = :finished }

pub fn run(bytes: [u8], max_steps: Int = 10_000, max_depth: Depth = usual_max_depth) -> Run {
  program = download.read(bytes)
  var running = Machine.new(program, max_depth), printed = List<Int>()
  for _ in 0..max_steps {
    step = running.step() catch fault { return Run { printed, ending: :failed(fault) } }
    match step {
      :continued => {}
      :printed(value) => printed.push(value)
      :finished => return Run { printed }
    }
  }

  Run { printed, ending: :still_running }
}

pub fn missing_object(method: Str, instruction: Int) -> Ending {
  :failed(Fault { cause: :missing_object, method, instruction })
}

pub fn too_deep(method: Str, instruction: Int) -> Ending {
  :failed(Fault { cause: :too_deep, method, instruction })
}
