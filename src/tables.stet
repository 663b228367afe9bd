// The method tables of the classes that one client's build meets.
//
// They're indexed by id, so nothing is hashed. A client meets only a small part of the library,
// so only the classes that it meets get a row.

import ./program { ClassId, MethodId, Program, Slot }

// The full method tables of some of the classes, with the inherited methods.
pub type Tables {
  starts: List<Size>,  // by class, and 0 if it has no table here
  cells: List<MethodId> = [MethodId(0)],
  missing: List<ClassId> = [],
}

// Where a class's table starts.
pub type Table = distinct Int

pub fn Tables.new(program: Program) -> Tables {
  Tables { starts: List.filled(program.class_count(), 0) }
}

// Returns a class's table. The first time, it's laid out from the nearest one above it.
pub fn Tables.of(edit self, program: Program, class: ClassId) -> Table {
  if @starts[Int(class)] != 0 { return Table(@starts[Int(class)]) }
  start = @cells.size
  @cells.grow_by(program.class(class).slot_count, MethodId(0))
  for id in program.lineage(class) {
    if @starts[Int(id)] != 0 {
      @cells.copy_items(@starts[Int(id)], start, program.class(id).slot_count)
      break
    }

    @missing.push(id)
  }

  while @missing.pop() is some(id) {
    edit row = @cells[start..]
    program.each_own_method(id, (method, slot) => row[slot] = method)
  }

  @starts[Int(class)] = start
  Table(start)
}

// One slot of one table.
pub type Cell = distinct Int

// Returns a cell, and starts to load it.
pub inline fn Tables.fetch(self, table: Table, slot: Slot) -> Cell {
  @cells.prefetch(Int(table) + slot)
  Cell(Int(table) + slot)
}

pub inline fn Tables.at(self, cell: Cell) -> MethodId { @cells[Int(cell)] }

pub inline fn Tables.method(self, table: Table, slot: Slot) -> MethodId {
  @cells[Int(table) + slot]
}
