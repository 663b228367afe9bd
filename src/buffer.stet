// A list of bytes that always has room to spare, so that a short write is one store of a fixed
// size, whatever its length.

import leb128

// The most that `put_short` takes. It reads this many bytes, and `into_padded` leaves this many.
pub const short = 32

pub type Buffer { bytes: List<u8>, pub readonly size: Size = 0 }
  claim @size + short <= @bytes.size

pub fn Buffer.new(capacity: Size) -> Buffer {
  claim result.size == 0

  Buffer { bytes: List.filled(capacity + short, 0) }
}

pub inline fn Buffer.contents(self) -> [u8] { @bytes[..@size] }

// The contents, and then at least `short` bytes that mean nothing.
pub inline fn Buffer.padded(self) -> [u8] { @bytes }

pub fn Buffer.into_padded(take self) -> List<u8> { copy @bytes[..@size + short] }

pub fn Buffer.shrink_to_fit(edit self) {
  @bytes.truncate(@size + short)
  @bytes.shrink_to_fit()
}

pub inline fn Buffer.clear(edit self) { @size = 0 }

pub inline fn Buffer.set(edit self, at: Size, byte: u8) { @bytes[at] = byte }

inline fn Buffer.make_room(edit self, count: Size) {
  claim @size + count + short <= @bytes.size and @contents() == (old self).contents()

  if @size + (count + short) > @bytes.size { @bytes.grow_by(@size + count, 0) }
}

// The lowest `count` bytes of a number, lowest first.
pub spec fn unpacked(bytes: u64, count: Int) -> [u8] {
  require 0 <= count <= 8
  claim result.size == count and every k in 0..count { result[k] == byte_of(bytes, k) }

  range_list(0, count).map(k => byte_of(bytes, k))
}

pub inline fn Buffer.put_packed(edit self, bytes: u64, count: Size) {
  proved require count <= 8
  claim @contents() == (old self).contents() + unpacked(bytes, count)

  @make_room(8)
  at = @size
  @bytes.store_le64(at, bytes)
  @size = at + count
}

pub inline fn Buffer.put_byte(edit self, byte: u8) {
  claim @contents() == (old self).contents() + [byte]

  @put_packed(byte, 1)
}

pub inline fn Buffer.put_short(edit self, padded: [u8], start: Size, count: Size) {
  proved require count <= short
  claim start + count <= padded.size
  claim @contents() == (old self).contents() + padded[start..start + count]

  @make_room(short)
  at = @size
  @bytes[at..at + short].copy_from(padded[start..start + short])
  @size = at + count
}

pub fn Buffer.put(edit self, bytes: [u8]) {
  claim @contents() == (old self).contents() + bytes

  @make_room(bytes.size)
  @bytes[@size..@size + bytes.size].copy_from(bytes)
  @size += bytes.size
}

// Puts a LEB128 varint.
pub inline fn Buffer.put_number(edit self, number: u64) {
  claim @contents() == (old self).contents() + leb128.encoding(number)

  if number >= 1 << 21 { return @put_any_number(number) }

  // Lengths vary too much to predict, so this has no branch.
  (second, third) = (u64(Int(number >= 1 << 7)), u64(Int(number >= 1 << 14)))
  groups = number + (number & 0x1f_ff80) + 2 * (number & 0x1f_c000)
  (bytes, count) = (groups | (second << 7) | (third << 15), Int(1 + second + third))
  proof spells_varint(bytes, count, u32(number))
  @put_packed(bytes, count)
}

// Returns the varint of a number, lowest byte first, and how many bytes it has.
pub inline fn packed_number(number: u32) -> (u64, Size) {
  claim 1 <= result.1 <= 5 and result.0 < 1 << 40
  claim unpacked(result.0, result.1) == leb128.encoding(number)

  var groups: u64 = 0
  for k in 0..5 { groups |= ((u64(number) >> (7 * k)) & 0x7f) << (8 * k) }
  more = (groups | 1).bit_width() >> 3
  bytes = groups | (0x8080_8080 >> (32 - 8 * more))
  proof spells_varint(bytes, more + 1, number)
  (bytes, more + 1)
}

// Each byte has seven of the number's bits, and a top bit that's set if it has more.
spec fn is_varint(bytes: u64, count: Int, number: u32) -> Bool {
  1 <= count <= 5 and every k in 0..5 {
    rest = u64(number) >> (7 * k)
    k >= count
      or (byte_of(bytes, k) == (if rest < 128 { rest } else { 128 + rest % 128 })
        and (rest < 128) == (k == count - 1))
  }
}

proof fn spells_varint(bytes: u64, count: Int, number: u32) {
  require is_varint(bytes, count, number)
  claim unpacked(bytes, count) == leb128.encoding(number)

  unfold leb128.encoding(number) 5
  cases count
}

// The same, for rare cases. It takes less code where it's called.
pub fn Buffer.put_any_number(edit self, number: u64) {
  claim @contents() == (old self).contents() + leb128.encoding(number)

  var rest = number
  while rest >= 128 {
    invariant @contents() + leb128.encoding(rest) == (old self).contents() + leb128.encoding(number)

    @put_byte(u8.wrap(rest) | 128)
    rest >>= 7
  }

  @put_byte(u8(rest))
}
