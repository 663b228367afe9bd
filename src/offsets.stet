// A list of offsets that never go down, in four bytes each, however large they get.

// `carries` has a position for each time that the offsets pass a multiple of 2^32.
pub type Offsets { lows: List<u32> = [], carries: List<Size> = [] }

pub fn Offsets.new(capacity: Size = 0) -> Offsets {
  var offsets = Offsets {}
  offsets.lows.reserve_exact(capacity)
  offsets
}

pub inline fn Offsets.count(self) -> Size { @lows.size }

pub inline fn Offsets.push(edit self, offset: Size) {
  if offset >> 32 != 0 { @carries.grow_to(offset >> 32, @lows.size) }

  @lows.push(u32.wrap(offset))
}

pub spec fn Offsets.at(self, index: Int) -> Int {
  claim result >= 0

  @carries.count(position => position <= index) * (1 << 32) + (@lows.get(index) else 0)
}

pub inline fn Offsets.get(self, index: Size) -> Size {
  claim result == @at(index)

  if @carries.is_empty() { return @lows[index] }
  @get_large(index)
}

// Returns this offset, and how far on the next one is.
pub inline fn Offsets.span(self, index: Size) -> (Size, Size) {
  if @carries.is_empty() { return (@lows[index], @lows[index + 1] - @lows[index]) }
  (@get_large(index), @get_large(index + 1) - @get_large(index))
}

fn Offsets.get_large(self, index: Size) -> Size {
  (@carries.count(position => position <= index) << 32) + @lows[index]
}

pub inline fn Offsets.prefetch(self, index: Size) { @lows.prefetch(index) }

pub fn Offsets.shrink_to_fit(edit self) { @lows.shrink_to_fit() }
