import leb128

test "numbers are written as std writes them" (numbers: List<u64>) {
  var edges = List<u64>()
  for bits in 0..64 { edges.extend([(u64(1) << bits) - 1, u64(1) << bits]) }

  var buffer = Buffer.new(0), expected = List<u8>()
  for number in edges + numbers {
    buffer.put_number(number)
    before = expected.size
    leb128.put(edit expected, number)
    if u32.of(number) is some(small) {
      expect packed_number(small) == (expected[before..].load_le64_padded(), expected.size - before)
    }
  }

  expect buffer.contents() == expected
}

test "a buffer grows, and keeps its padding" (parts: List<List<u8>>) {
  var buffer = Buffer.new(0)
  for part in parts {
    if part.size > short {
      buffer.put(part)
    } else {
      buffer.put_short(part + List.filled(short, u8(9)), 0, part.size)
    }
  }

  expect buffer.contents() == parts.flatten()
  expect buffer.into_padded().size == parts.flatten().size + short
}
