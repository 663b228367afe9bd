import ./body { Draft, Mark, read_back }
import ./program { ClassId }

// Each of the five stretches has one byte, which is its number, and 100 instructions. The first
// ends with the count of instructions, and the last with a jump to its own second instruction.
//
//   0
//   when a
//     1
//     when b
//       2, which creates a class
//     end
//   otherwise
//     3
//   end
//   4
const conditions: List<Condition?> = [
  none,
  Condition { around: 0, switch: 0, is_on: true },
  Condition { around: 1, switch: 1, is_on: true },
  Condition { around: 0, switch: 0, is_on: false },
  none,
]

const targets: List<Place?> = [
  Place { stretch: 5, instructions: 0 },
  none,
  none,
  none,
  Place { stretch: 4, instructions: 1 },
]

test "a body has just the chosen stretches, and counts just their instructions" {
  var draft = Draft.new(), stored = Buffer.new(0), all = Stretches.new()
  draft.begin()
  for number, condition in conditions {
    (first, start) = (draft.mark(), u32(stored.size))
    draft.code.put_byte(u8(number))
    if number == 2 { draft.create(ClassId(7)) }
    if number == 4 { draft.jump_target(0) }
    draft.put_stretch(first, draft.mark(), edit stored)
    all.add(1, Stretch {
      start,
      end: u32(stored.size),
      instructions: 100,
      condition,
      target: targets[number],
    })
  }

  expect all.of(0).is_empty() and all.of(2).is_empty()
  var chooser = Chooser.new()
  cases: List<(List<Bool>, List<u8>)> = [
    ([true, true], [0, 128 + 16, 3, 1, 2, 4, 128 + 45, 2]),  // 400 and 301
    ([true, false], [0, 128 + 44, 2, 1, 4, 128 + 73, 1]),    // 300 and 201
    ([false, true], [0, 128 + 44, 2, 3, 4, 128 + 73, 1]),
    ([false, false], [0, 128 + 44, 2, 3, 4, 128 + 73, 1]),
  ]

  for (settings, code) in cases {
    chooser.choose(stored.padded(), all.of(1), settings)
    found = read_back(chooser.body())
    expect found.code == code
    expect found.gaps == if settings == [true, true] { [(5, :create(ClassId(7)))] } else { [] }
  }
}
