import ./assembler { assemble, assemble_library }
import ./plain/build as plain
import ./switched_model { Switched, state, switch_count }

fn plain_size(program: Switched, settings: [Bool]) -> Size {
  (library, client) = program.chosen_texts(settings)
  :built(bytes, _, _, _) = plain.outcome(library, client, false) else panic("it's a good program")
  bytes.size
}

test "each size is that of the download which the chosen lines alone give" (seed: u64, number: u8) {
  (program, settings) = (switched_model.generate(seed), switched_model.settings(number))
  size = plain_size(program, settings)
  expected = List.filled_by(switch_count, i => {
    other_size = plain_size(program, switched_model.settings(number ^ (1 << i)))
    "s{i} is {state(settings[i])}: {size} bytes, or {other_size} if {state(not settings[i])}"
  })

  (library_text, client_text) = program.texts(settings)
  library = assemble_library(library_text)
  whole = assemble(library, client_text)
  expect describe(whole, whole.entry()) == expected
}

test "a switch costs nothing until its block is reached" {
  library = assemble_library(
    "switch outer off\nswitch inner on\nfunction f\nlocal n:int\nwhen inner\nprint n\nend\nreturn"
  )

  main = "function main\nwhen outer\ninvoke f\nend\nreturn"
  off = assemble(library, main)
  expect describe(off, off.entry())
    == ["outer is off: 22 bytes, or 36 if on", "inner is on: 22 bytes, or 22 if off"]
  on = assemble(library, "turn outer on\n{main}")
  expect describe(on, on.entry())
    == ["outer is on: 36 bytes, or 22 if off", "inner is on: 36 bytes, or 34 if off"]
}
