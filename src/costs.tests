import ./assembler { assemble, assemble_library }
import ./plain/build as plain
import ./switched_model { Switched, state, switch_count }

fn plain_size(program: Switched, settings: [Bool]) -> Size {
  (library, client) = program.chosen_texts(settings)
  :built(bytes, _, _, _) = plain.outcome(library, client, false) else panic("it's a good program")
  bytes.size
}

test "each size is that of the download which the chosen lines alone give" (seed: u64, number: u8) {
  (program, settings) = (switched_model.generate(seed), switched_model.settings(number))
  size = plain_size(program, settings)
  expected = List.filled_by(switch_count, i => {
    other_size = plain_size(program, switched_model.settings(number ^ (1 << i)))
    "s{i} is {state(settings[i])}: {size} bytes, or {other_size} if {state(not settings[i])}"
  })

  (library_text, client_text) = program.texts(settings)
  library = assemble_library(library_text)
  whole = assemble(library, client_text)
  expect describe(whole, whole.entry()) == expected
}
