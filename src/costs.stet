// Works out what each of a client's switches costs it.

import parallel
import ./plan { Plan }
import ./program { MethodId, Program }
import ./writer

// Returns a line for each switch, in the order declared.
pub fn describe(whole: Program, entry: MethodId) -> List<Text> {
  if whole.settings().is_empty() { return [] }

  size = size_of(whole, plan.trimmed(whole, entry))
  parallel.filled_by(whole.settings().size, switch => {
    other = flipped(whole, switch)
    other_size = size_of(other, plan.trimmed(other, entry))
    (state, other_state) = if whole.settings()[switch] { ("on", "off") } else { ("off", "on") }
    "{whole.switch_name(switch)} is {state}: {size} bytes, or {other_size} if {other_state}"
  })
}

// The download is written as a build writes it, and its bytes are dropped.
fn size_of(whole: Program, kept: Plan) -> Size {
  proved require kept.is_of(whole)

  writer.write(whole, kept, _ => {}).size
}

fn flipped(whole: Program, switch: Size) -> Program {
  var other = copy whole
  other.own.settings[switch] = not whole.settings()[switch]
  other
}
