// Many names in little space, and two ways to find one.

import masks
import ./buffer { Buffer }
import ./offsets { Offsets }
import ./words { Word }

// The names' bytes are kept end to end.
pub type Names { bytes: Buffer, bounds: Offsets }

pub fn Names.new() -> Names {
  var bounds = Offsets.new()
  bounds.push(0)
  Names { bytes: Buffer.new(0), bounds }
}

pub inline fn Names.count(self) -> Size { @bounds.count() - 1 }

pub inline fn Names.get(self, index: Size) -> Word {
  (at, size) = @bounds.span(index)
  Word { text: @bytes.padded(), at, size }
}

pub inline fn Names.prefetch(self, index: Size) { @bounds.prefetch(index) }

pub inline fn Names.add(edit self, name: Word) {
  name.put(edit @bytes)
  @bounds.push(@bytes.size)
}

pub fn Names.shrink_to_fit(edit self) {
  @bytes.shrink_to_fit()
  @bounds.shrink_to_fit()
}

// A hash table of numbers, each of which stands for a name that's kept elsewhere. An entry has the
// name's hash and the number plus 1, and a free one is all zeros.
data Entry { hash: u32, ordinal: u32 }

pub type Index { entries: List<Entry>, size: Size = 0 }

pub fn Index.new(capacity: Size = 0) -> Index {
  Index { entries: List.filled(1 << (2 * capacity + 1).bit_width(), Entry { hash: 0, ordinal: 0 }) }
}

pub inline fn Index.find(self, hash: u32, is_match: fn(u32) -> Bool) -> u32? {
  last = @entries.size - 1
  var at = Int(hash) & last
  loop {
    entry = @entries[at]
    if entry.ordinal == 0 { return none }
    if entry.hash == hash and is_match(entry.ordinal - 1) { return entry.ordinal - 1 }
    at = (at + 1) & last
  }
}

pub inline fn Index.prefetch(self, hash: u32) { @entries.prefetch(Int(hash) & (@entries.size - 1)) }

pub inline fn Index.add(edit self, hash: u32, number: u32) {
  @size += 1
  if 2 * @size > @entries.size { @grow() }
  @place(Entry { hash, ordinal: number + 1 })
}

inline fn Index.place(edit self, entry: Entry) {
  last = @entries.size - 1
  var at = Int(entry.hash) & last
  while @entries[at].ordinal != 0 { at = (at + 1) & last }
  @entries[at] = entry
}

fn Index.grow(edit self) {
  before = replace(edit @entries, List.filled(2 * @entries.size, Entry { hash: 0, ordinal: 0 }))
  for entry in before {
    if entry.ordinal != 0 { @place(entry) }
  }
}

// The members of one class, among those of many.
pub data Span { first: u32 = 0, count: u32 = 0 }

const lanes = 32

// A class that has more members than this gets a hash table.
const max_scanned = 128

// The names of fields or of methods, class by class.
//
// Each has a 16-bit tag from its hash. A usual class's tags fit in one vector, so it needs no
// table, and it takes one comparison to learn that it doesn't have a name.
pub type Members { names: Names, tags: List<u16>, large: Index }

pub fn Members.new() -> Members {
  Members { names: Names.new(), tags: List.filled(lanes, 0), large: Index.new() }
}

pub inline fn Members.count(self) -> Size { @names.count() }
pub inline fn Members.get(self, index: Size) -> Word { @names.get(index) }

pub inline fn Members.prefetch(self, index: Size) { @names.prefetch(index) }

pub fn Members.prefetch_all(self) {
  prefetch_all(@tags, 32)
  for index in 0..@count() by 16 { @prefetch(index) }
  prefetch_all(@names.bytes.contents(), 64)
}

// `step` is how many items fit in a cache line.
pub inline fn prefetch_all<T: Plain>(items: [T], step: Int) {
  for at in 0..items.size by step { items.prefetch(at) }
}

// Returns a span with no members, to which the next ones can be added.
pub inline fn Members.new_span(self) -> Span { Span { first: u32(@count()) } }

pub inline fn Members.find(self, span: Span, name: Word, hash: u32) -> Size? {
  if span.count > max_scanned { return @find_in_large(span, name, hash) }

  tag = u16.wrap(hash)
  var at = Int(span.first), left = Int(span.count)
  loop {
    tags = @tags[at..at + lanes]
    var found = u64(masks.bitmask_x32(k => tags[k] == tag)) & ((u64(1) << min(left, lanes)) - 1)
    while found != 0 {
      index = at + found.trailing_zeros()
      if @names.get(index).is_same(name) { return index }
      found &= found - 1
    }

    if left <= lanes { return none }
    at += lanes
    left -= lanes
  }
}

// The same name has a different hash in each class.
fn salted(span: Span, hash: u32) -> u32 { hash +% span.first *% 0x9e37_79b1 }

fn Members.find_in_large(self, span: Span, name: Word, hash: u32) -> Size? {
  found = @large.find(salted(span, hash), index => {
    index -% span.first < span.count and @names.get(index).is_same(name)
  })

  Int(try found)
}

// The span has to be the last one.
pub inline fn Members.add(edit self, edit span: Span, name: Word, hash: u32) {
  @tags[@count()] = u16.wrap(hash)
  @tags.push(0)
  @names.add(name)
  span.count += 1
  if span.count > max_scanned { @index_large(span) }
}

fn Members.index_large(edit self, span: Span) {
  first_new = if span.count == max_scanned + 1 { Int(span.first) } else { @count() - 1 }
  for index in first_new..@count() { @large.add(salted(span, @get(index).hash()), u32(index)) }
}

pub fn Members.shrink_to_fit(edit self) {
  @names.shrink_to_fit()
  @tags.shrink_to_fit()
}
