import ./running { with_sum, without_sum }

// A download with one class, whose only method returns -2, and a main that prints that.
fn sample() -> List<u8> {
  var bytes = concat([magic])
  bytes.extend([1, 2])
  bytes.extend([0, 1, 'A', 3, 1, 1])  // class A: three fields, and method 1 in its table
  bytes.extend([0, 0, 0, 4, 'm', 'a', 'i', 'n', 0, 2, 4])
  bytes.extend([7, 0, 0, 17, 0, 2, 1, 0, 12, 1, 14])
  bytes.extend([1, 0, 1, 'f', 1, 1, 2])
  bytes.extend([0, 1, 3, 13, 1])
  with_sum(bytes)
}

fn with_contents(contents: [u8]) -> List<u8> { with_sum(concat([magic.bytes, contents])) }

// A download with no classes, and one method that has one register.
fn with_code(count: u8, code: [u8]) -> List<u8> {
  with_contents(concat([[0, 1, 0, 0, 1, 0, 1, count], code]))
}

test "the format, worked by hand" {
  download = read(sample())
  expect download.classes == [Class { name: "A", field_count: 3, methods: [1] }]
  expect download.methods.map(method => method.name) == ["main", "A.f"]
  call = Call { callee: :virtual(0), result: 1, arguments: [0] }
  expect download.methods[0].code == [:create(0, 0), :call(call), :print(1), :return_nothing]
  expect download.methods[1].code == [:constant(1, -2), :return_value(1)]
}

test "a download that's cut short or too long is refused" {
  bytes = sample()
  for size in 0..4 { expect read(bytes[..size]) fails :not_a_download }
  for size in 4..bytes.size { expect read(bytes[..size]) fails :wrong_sum }
  expect read(bytes + [0]) fails :wrong_sum
}

test "a download of the wrong length is refused even if its last four bytes are the right sum" {
  bytes = without_sum(sample())
  for size in 4..bytes.size { expect read(with_sum(bytes[..size])) fails :truncated }
  expect read(with_sum(bytes + [0])) fails :trailing_bytes
}

test "a changed byte after the magic is reported as damage, whatever else it breaks" {
  var bytes = sample()
  bytes[each(4..bytes.size)] ^= each(u8(1), 128, 255)
  expect read(bytes) fails :wrong_sum
}

test "whatever an instruction names has to exist" {
  expect read(with_code(2, [12, 0, 10, 1])).methods.size == 1
  expect read(with_code(2, [12, 1, 14])) fails :out_of_range        // a register
  expect read(with_code(2, [12, 0, 10, 2])) fails :out_of_range     // a jump's target
  expect read(with_code(2, [7, 0, 0, 14])) fails :out_of_range      // a class
  expect read(with_code(2, [15, 1, 0, 0, 14])) fails :out_of_range  // a method
  expect read(with_code(2, [15, 0, 2, 0, 14])) fails :out_of_range  // a call's result
  expect read(with_code(2, [16, 0, 0, 0, 14])) fails :out_of_range  // a call's object
  expect read(with_code(1, [19])) fails :bad_opcode
}

test "a program needs a start, and each method needs an end" {
  expect read(with_contents([0, 0])) fails :no_entry
  expect read(with_contents([0, 1, 0, 0, 1, 1, 0, 1, 14])) fails :no_entry
  expect read(with_code(0, [])) fails :open_ended
  expect read(with_code(1, [12, 0])) fails :open_ended
}

test "a name has to be printable text, or an earlier name" {
  expect read(with_contents([0, 1, 0, 1, 255])) fails :bad_name
  expect read(with_contents([0, 1, 0, 1, 27])) fails :bad_name
  expect read(with_contents([0, 1, 0, 0, 2])) fails :out_of_range
}
