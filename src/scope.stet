// The names in one method, such as its registers. It's used again for each method, and emptying it
// costs nothing.

import ./words { Key, Word, max_key_size }

// An entry is in use if it has the scope's present generation.
data Entry<T> { key: Key = Key { low: 0, high: 0 }, generation: Int = 0, value: T }

const table_bits = 9
const table_size = 1 << table_bits

// The table is kept so empty that a name is nearly always in its first place.
const max_in_table = table_size / 4

pub type Scope<T> {
  entries: [Entry<T>; table_size],
  others: Map<List<u8>, T> = Map(),  // names that are too long for a key, or came after the table's
  generation: Int = 1,
  pub readonly size: Size = 0,
}

// `filler` is any value, for the entries that aren't in use.
pub inline fn Scope.new<T: Plain>(filler: T) -> Scope<T> {
  Scope { entries: [Entry { value: filler }; table_size] }
}

pub inline fn Scope.clear<T: Plain>(edit self) {
  @generation += 1
  @size = 0
  if not @others.is_empty() { @others.clear() }
}

inline fn home(key: Key) -> Int {
  Int(((key.low ^ key.high) *% 0x9e37_79b9_7f4a_7c15) >> (64 - table_bits))
}

pub inline fn Scope.get<T: Plain>(self, name: Word) -> T? {
  key = name.key()
  entry = @entries[home(key)]
  if entry.key == key and entry.generation == @generation { return entry.value }
  if entry.generation != @generation and @others.is_empty() { return none }
  @search(key, name.bytes())
}

fn Scope.search<T: Plain>(self, key: Key, name: [u8]) -> T? {
  entry = @entries[@place(key)]
  if entry.generation == @generation { entry.value } else { @others.get(name) }
}

// Returns the entry that has this key, or else the free one that it would take.
fn Scope.place<T: Plain>(self, key: Key) -> Int {
  var at = home(key)
  while @entries[at].generation == @generation and @entries[at].key != key {
    at = (at + 1) % table_size
  }

  at
}

// Returns false, and changes nothing, if the name is there already.
pub inline fn Scope.add<T: Plain>(edit self, name: Word, value: T) -> Bool {
  key = name.key()
  at = home(key)
  if @entries[at].generation == @generation or not @has_room_for(name.size) {
    return @add_anywhere(key, name.bytes(), value)
  }

  @entries[at] = Entry { key, generation: @generation, value }
  @size += 1
  true
}

inline fn Scope.has_room_for<T: Plain>(self, name_size: Int) -> Bool {
  name_size <= max_key_size and @size < max_in_table
}

fn Scope.add_anywhere<T: Plain>(edit self, key: Key, name: [u8], value: T) -> Bool {
  if @search(key, name) is not none { return false }
  if @has_room_for(name.size) {
    @entries[@place(key)] = Entry { key, generation: @generation, value }
  } else {
    @others[name] = value
  }

  @size += 1
  true
}
