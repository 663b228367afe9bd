// The names in one method, such as its registers. It's used again for each method, and emptying it
// costs nothing.

import hint
import ./words { Key, Word, max_key_size }

// An entry is in use if it has the scope's present generation.
data Entry<T> { key: Key = Key { low: 0, high: 0 }, generation: Int = 0, value: T }

pub type Scope<T> {
  entries: List<Entry<T>>,  // a hash table, which is so empty that a name is nearly always in place
  shift: Int where 0 <= it < 64,
  long: Map<List<u8>, T>,  // the names that are too long for a key
  generation: Int,
  pub readonly size: Size,
}

// `filler` is any value, for the entries that aren't in use.
pub fn Scope.new<T: Plain>(filler: T) -> Scope<T> {
  entries = List.filled(512, Entry { value: filler })
  Scope { entries, shift: 64 - 9, long: Map(), generation: 1, size: 0 }
}

pub inline fn Scope.clear<T: Plain>(edit self) {
  @generation += 1
  @size = 0
  if not @long.is_empty() { @long.clear() }
}

inline fn Scope.home<T: Plain>(self, key: Key) -> Int {
  Int((key.low *% 0x9e37_79b9_7f4a_7c15 +% key.high *% 0xd6e8_feb8_6659_fd93) >> @shift)
}

pub inline fn Scope.get<T: Plain>(self, name: Word) -> T? {
  key = name.key()
  entry = @entries[@home(key)]
  if entry.key == key and entry.generation == @generation { return entry.value }
  if entry.generation != @generation and name.size <= max_key_size { return none }
  hint.cold_path()
  @search(key, name.bytes())
}

fn Scope.search<T: Plain>(self, key: Key, name: [u8]) -> T? {
  hint.no_inline()
  if name.size > max_key_size { return @long.get(name) }
  entry = @entries[@place(key)]
  if entry.generation == @generation { entry.value } else { none }
}

// Returns the entry that has this key, or else the free one that it would take.
fn Scope.place<T: Plain>(self, key: Key) -> Int {
  var at = @home(key)
  while @entries[at].generation == @generation and @entries[at].key != key {
    at = (at + 1) & (@entries.size - 1)
  }

  at
}

// Returns false, and changes nothing, if the name is there already.
pub inline fn Scope.add<T: Plain>(edit self, name: Word, value: T) -> Bool {
  key = name.key()
  at = @home(key)
  if @entries[at].generation == @generation or name.size > max_key_size or @is_crowded() {
    hint.cold_path()
    return @add_anywhere(key, name.bytes(), value)
  }

  @entries[at] = Entry { key, generation: @generation, value }
  @size += 1
  true
}

inline fn Scope.is_crowded<T: Plain>(self) -> Bool { @size >= @entries.size >> 2 }

fn Scope.add_anywhere<T: Plain>(edit self, key: Key, name: [u8], value: T) -> Bool {
  hint.no_inline()
  if @search(key, name) is not none { return false }
  if @is_crowded() {
    before = replace(edit @entries, List.filled(2 * @entries.size, Entry { value }))
    @shift -= 1
    for entry in before {
      if entry.generation == @generation { @entries[@place(entry.key)] = entry }
    }
  }

  if name.size > max_key_size {
    @long[name] = value
  } else {
    @entries[@place(key)] = Entry { key, generation: @generation, value }
  }

  @size += 1
  true
}
