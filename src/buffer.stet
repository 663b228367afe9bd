// A list of bytes that always has room to spare, so that a short write is one store of a fixed
// size, whatever its length.

// The most that `put_short` takes. It reads this many bytes, and `into_padded` leaves this many.
pub const short = 32

pub type Buffer { bytes: List<u8>, pub readonly size: Size = 0 }

pub fn Buffer.new(capacity: Size) -> Buffer { Buffer { bytes: List.filled(capacity + short, 0) } }

pub inline fn Buffer.contents(self) -> [u8] { @bytes[..@size] }

// The contents, and then at least `short` bytes that mean nothing.
pub inline fn Buffer.padded(self) -> [u8] { @bytes }

pub fn Buffer.into_padded(take self) -> List<u8> { copy @bytes[..@size + short] }

pub fn Buffer.shrink_to_fit(edit self) {
  @bytes.truncate(@size + short)
  @bytes.shrink_to_fit()
}

pub inline fn Buffer.clear(edit self) { @size = 0 }

pub inline fn Buffer.set(edit self, at: Size, byte: u8) { @bytes[at] = byte }

inline fn Buffer.make_room(edit self, count: Size) {
  if @size + (count + short) > @bytes.size { @bytes.grow_by(@size + count, 0) }
}

// Puts the lowest `count` bytes of a number, lowest first.
pub inline fn Buffer.put_packed(edit self, bytes: u64, count: Size) {
  @make_room(8)
  at = @size
  @bytes.store_le64(at, bytes)
  @size = at + count
}

pub inline fn Buffer.put_byte(edit self, byte: u8) { @put_packed(byte, 1) }

pub inline fn Buffer.put_short(edit self, padded: [u8], start: Size, count: Size) {
  @make_room(short)
  at = @size
  @bytes[at..at + short].copy_from(padded[start..start + short])
  @size = at + count
}

pub fn Buffer.put(edit self, bytes: [u8]) {
  @make_room(bytes.size)
  @bytes[@size..@size + bytes.size].copy_from(bytes)
  @size += bytes.size
}

// Puts a LEB128 varint.
pub inline fn Buffer.put_number(edit self, number: u64) {
  if number >= 1 << 21 { return @put_any_number(number) }

  // Lengths vary too much to predict, so this has no branch.
  (second, third) = (u64(Int(number >= 1 << 7)), u64(Int(number >= 1 << 14)))
  groups = number + (number & 0x1f_ff80) + 2 * (number & 0x1f_c000)
  @put_packed(groups | (second << 7) | (third << 15), Int(1 + second + third))
}

// Returns the varint of a number, lowest byte first, and how many bytes it has.
pub inline fn packed_number(number: u32) -> (u64, Size) {
  var groups: u64 = 0
  for k in 0..5 { groups |= ((u64(number) >> (7 * k)) & 0x7f) << (8 * k) }
  more = (groups | 1).bit_width() >> 3
  (groups | (0x8080_8080 >> (32 - 8 * more)), more + 1)
}

// The same, for rare cases. It takes less code where it's called.
pub fn Buffer.put_any_number(edit self, number: u64) {
  var rest = number
  while rest >= 128 {
    @put_byte(u8.wrap(rest) | 128)
    rest >>= 7
  }

  @put_byte(u8(rest))
}
