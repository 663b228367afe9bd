// Works out what each of a client's switches costs it.

import cli
import cores
import parallel
import ./inputs
import ./plan { Plan }
import ./printer { Outcome }
import ./problem { Problem }
import ./program { MethodId, Program }
import ./writer

// Returns each client's outcome, in order, with a line for each of its switches.
pub fn measure(library_file: cli.File?, clients: [cli.File]) -> List<Outcome> fails Problem {
  library = inputs.read_library(library_file)
  cores.map(clients, client => {
    (whole, entry) = inputs.read_client(library, client) catch failure {
      return Outcome.failed(failure)
    }

    Outcome.done(describe(whole, entry).map(line => "{client.text()}: {line}"))
  })
}

// Returns a line for each switch, in the order declared.
fn describe(whole: Program, entry: MethodId) -> List<Text> {
  if whole.settings().is_empty() { return [] }

  kept = plan.trimmed(whole, entry)
  (size, are_named) = (size_of(whole, kept), named_switches(whole, kept))
  parallel.filled_by(whole.settings().size, switch => {
    other_size = if are_named[switch] { size_if_flipped(whole, entry, switch) } else { size }
    (state, other_state) = if whole.settings()[switch] { ("on", "off") } else { ("off", "on") }
    "{whole.switch_name(switch)} is {state}: {size} bytes, or {other_size} if {other_state}"
  })
}

// The download is written as a build writes it, and its bytes are dropped.
fn size_of(whole: Program, kept: Plan) -> Size {
  proved require kept.is_of(whole)

  writer.write(whole, kept, _ => {}).size
}

// For each switch, whether a kept method has a block for it. Flipping any other leaves those
// methods as they are, so they'd reach the same ones again, and the download would be the same.
fn named_switches(whole: Program, kept: Plan) -> List<Bool> {
  var are_named = List.filled(whole.settings().size, false)
  for id in kept.methods.ids {
    for stretch in whole.method(id).stretches() {
      if stretch.condition is some(condition) { are_named[condition.switch] = true }
    }
  }

  are_named
}

fn size_if_flipped(whole: Program, entry: MethodId, switch: Size) -> Size {
  var other = copy whole
  other.own.settings[switch] = not whole.settings()[switch]
  size_of(other, plan.trimmed(other, entry))
}
