// What one client's build keeps about the classes and methods that it meets.
//
// These are indexed by id, so nothing is hashed. A client meets only a small part of the library,
// so only the classes that it meets get a row.

import ./program { ClassId, MethodId, Program, Slot }

pub trait Id { index(self) -> Size }

pub ClassId is Id {
  fn index(self) -> Size { Int(self) }
}

pub MethodId is Id {
  fn index(self) -> Size { Int(self) }
}

const page_size = 256

// Numbers ids in the order that they're added.
//
// `counts` has each id's number plus 1, or else 0, in pages. The ids that a client meets lie close
// together, so most pages are never needed, and share the first one, which stays all zeros.
pub type Numbering<T> { pub readonly ids: List<T>, pages: List<u32>, counts: List<u32> }

pub fn Numbering.new<T: Id + Plain>(id_count: Size) -> Numbering<T> {
  pages = List<u32>.filled(id_count.ceil_div(page_size), 0)
  Numbering { ids: [], pages, counts: List.filled(page_size, 0) }
}

inline fn Numbering.place<T: Id + Plain>(self, id: T) -> Int {
  Int(@pages[id.index() / page_size]) * page_size + id.index() % page_size
}

// Returns false if the id has a number already. That's hard to predict, so there's no branch on it.
pub inline fn Numbering.add<T: Id + Plain>(edit self, id: T) -> ignorable Bool {
  var at = @place(id)
  if at < page_size {
    @pages[id.index() / page_size] = u32(@counts.size / page_size)
    at += @counts.size
    @counts.grow_by(page_size, 0)
  }

  known = @counts[at]
  @ids.push(id)
  count = u32(@ids.size)
  @counts[at] = if known == 0 { count } else { known }
  @ids.truncate(@ids.size - Int(known != 0))
  known == 0
}

pub inline fn Numbering.find<T: Id + Plain>(self, id: T) -> u32? {
  count = @counts[@place(id)]
  if count == 0 { none } else { count - 1 }
}

pub inline fn Numbering.number<T: Id + Plain>(self, id: T) -> u32 {
  @find(id) else panic("whatever a download names is in it")
}

// The full method tables of some of the classes, with the inherited methods.
pub type Tables {
  starts: List<Size>,  // by class, and 0 if it has no table here
  cells: List<MethodId> = [MethodId(0)],
  missing: List<ClassId> = [],
}

// Where a class's table starts.
pub type Table = distinct Int

pub fn Tables.new(program: Program) -> Tables {
  Tables { starts: List.filled(program.class_count(), 0) }
}

// Returns a class's table. The first time, it's laid out from the nearest one above it.
pub fn Tables.of(edit self, program: Program, class: ClassId) -> Table {
  if @starts[Int(class)] != 0 { return Table(@starts[Int(class)]) }
  start = @cells.size
  @cells.grow_by(program.class(class).slot_count, MethodId(0))
  for id in program.lineage(class) {
    if @starts[Int(id)] != 0 {
      @cells.copy_items(@starts[Int(id)], start, program.class(id).slot_count)
      break
    }

    @missing.push(id)
  }

  while @missing.pop() is some(id) {
    edit row = @cells[start..]
    program.each_own_method(id, (method, slot) => row[slot] = method)
  }

  @starts[Int(class)] = start
  Table(start)
}

// One slot of one table.
pub type Cell = distinct Int

// Returns a cell, and starts to load it.
pub inline fn Tables.fetch(self, table: Table, slot: Slot) -> Cell {
  @cells.prefetch(Int(table) + slot)
  Cell(Int(table) + slot)
}

pub inline fn Tables.at(self, cell: Cell) -> MethodId { @cells[Int(cell)] }

pub inline fn Tables.method(self, table: Table, slot: Slot) -> MethodId {
  @cells[Int(table) + slot]
}
