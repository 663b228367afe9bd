import ./download { Opcode }
import ./running { Run, run, with_sum }

fn op(opcode: Opcode, operands: [u8]) -> List<u8> { concat([[u8(Int(opcode))], operands]) }

// A download whose main, "m", has three registers and this code. Class 0 has one field, and in its
// table is method 1, which returns 7 and never looks at self.
fn with_main(code: [List<u8>]) -> List<u8> {
  var bytes = concat([download.magic])
  bytes.extend([1, 2, 0, 1, 'A', 1, 1, 1])
  bytes.extend([0, 0, 0, 1, 'm', 0, 3, u8(code.size + 1)])
  bytes.extend(code.join([]))
  bytes.extend(op(:return_nothing, []))
  bytes.extend([1, 0, 1, 'f', 1, 1, 2])
  bytes.extend(op(:constant, [1, 14]) + op(:return_value, [1]))
  with_sum(bytes)
}

fn damaged_at(instruction: Int) -> Run {
  Run { ending: :failed(Fault { cause: :damaged, method: "m", instruction }) }
}

test "a loop counts down" {
  bytes = with_main([
    op(:constant, [0, 6]),
    op(:constant, [1, 2]),
    op(:print, [0]),
    op(:subtract, [0, 0, 1]),
    op(:jump_if, [0, 2]),
  ])

  expect run(bytes) == Run { printed: [3, 2, 1] }
}

test "arithmetic wraps" {
  expect compute(:add, Int.max_value(), 1) == Int.min_value()
  expect compute(:subtract, Int.min_value(), 1) == Int.max_value()
  expect compute(:multiply, 1 << 62, 4) == 0
}

test "a comparison gives 1 or 0" {
  for (left, right, less, equal) in [(-1, 2, 1, 0), (2, 2, 0, 1), (2, -1, 0, 0)] {
    expect compute(:less, left, right) == less and compute(:equal, left, right) == equal
  }
}

test "jump_if jumps on a negative number too" {
  bytes = with_main([op(:constant, [0, 1]), op(:jump_if, [0, 3]), op(:print, [1]), op(:print, [0])])
  expect run(bytes) == Run { printed: [-1] }
}

test "each object has its own fields" {
  bytes = with_main([
    op(:create, [0, 0]),
    op(:create, [0, 1]),
    op(:constant, [2, 10]),
    op(:set, [0, 0, 2]),
    op(:get, [2, 1, 0]),
    op(:print, [2]),
    op(:get, [2, 0, 0]),
    op(:print, [2]),
  ])

  expect run(bytes) == Run { printed: [0, 5] }
}

test "a call returns its result" {
  call = each(op(:call_direct, [1, 2, 1, 0]), op(:call_virtual, [0, 2, 1, 0]))
  expect run(with_main([op(:create, [0, 0]), call, op(:print, [1])])) == Run { printed: [7] }
}

test "using a missing object fails at that instruction" {
  use = each(
    op(:call_direct, [1, 0, 1, 0]),
    op(:call_virtual, [0, 0, 1, 0]),
    op(:call_missing, [0, 1, 0]),
    op(:get, [1, 0, 0]),
    op(:set, [0, 0, 1]),
  )

  expect run(with_main([op(:print, [0]), use]))
    == Run { printed: [0], ending: running.missing_object("m", 1) }
}

test "at the limit on depth, a call fails there, and a missing object is still the reason" {
  call = each(op(:call_direct, [1, 0, 1, 0]), op(:call_virtual, [0, 0, 1, 0]))
  expect run(with_main([op(:create, [0, 0]), op(:print, [1]), call]), max_depth: 1)
    == Run { printed: [0], ending: running.too_deep("m", 2) }
  expect run(with_main([op(:create, [0, 0]), call, call]), max_depth: 2) == Run {}
  for on_missing in [call, op(:call_missing, [0, 1, 0])] {
    expect run(with_main([on_missing]), max_depth: 1)
      == Run { ending: running.missing_object("m", 0) }
  }
}

test "a value that's misused is damage" {
  expect run(with_main([op(:constant, [0, 2]), op(:get, [1, 0, 0])])) == damaged_at(1)
  misuse = each(
    op(:get, [1, 0, 1]),
    op(:call_virtual, [1, 0, 1, 0]),
    op(:call_direct, [1, 0, 2, 0, 0]),
    op(:call_missing, [0, 1, 0]),
  )

  expect run(with_main([op(:create, [0, 0]), misuse])) == damaged_at(1)
}
