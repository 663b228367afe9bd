// This folder is a second, simple version of the tool, which follows the same rules with no regard
// for speed. The tests compare the two, so share no code with the tuned one but the opcodes.

import ./assembler { assemble, assemble_library }
import ./blocks { chosen_text }
import ./plan
import ./program { NoEntry }
import ./writer

pub type Outcome =
  | built(bytes: List<u8>, direct: Size, virtual: Size, missing: Size)
  | bad_library(line: Int, message: Text)
  | bad_client(line: Int, message: Text)
  | no_entry

pub fn outcome(library_text: Str, client_text: Str, keep_all: Bool) -> Outcome {
  all = assemble_library(library_text) catch e { return :bad_library(e.line, e.message) }
  checked = assemble(all, client_text) catch e { return :bad_client(e.line, e.message) }

  // Both files are assembled again, as if the unchosen parts had never been written.
  settings = checked.own.settings
  library = assemble_library(chosen_text(library_text, settings)) catch e { panic("{e.message}") }
  whole = assemble(library, chosen_text(client_text, settings)) catch e { panic("{e.message}") }
  entry = whole.entry() catch NoEntry(_) { return :no_entry }
  kept = if keep_all { plan.untrimmed(whole, entry) } else { plan.trimmed(whole, entry) }
  calls = kept.count_calls(whole)
  :built(writer.write(whole, kept), calls.direct, calls.virtual, calls.missing)
}
