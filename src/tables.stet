// The method tables of the classes that one client's build meets.
//
// They're indexed by id, so nothing is hashed. A client meets only a small part of the library,
// so only the classes that it meets get a row.

import ./program { ClassId, MethodId, Program, Slot }
import ./rules { target }

// The full method tables of some of the classes, with the inherited methods.
pub type Tables {
  starts: List<Size>,  // by class, and 0 if it has no table here
  pub readonly cells: List<MethodId> = [MethodId(0)],
  missing: List<ClassId> = [],
}

// Where a class's table starts.
pub data Table { start: Size, class: ProofOnly<ClassId> }

// Each slot of the table has the method that an object of its class would run.
pub spec fn Table.is_right(self, program: Program, cells: [MethodId]) -> Bool {
  @start + program.slot_count(@class) <= cells.size
    and is_row(program, @class, cells, @start, program.slot_count(@class))
}

spec fn is_row(
  program: Program,
  class: ClassId?,
  cells: [MethodId],
  start: Int,
  size: Int,
) -> Bool {
  every slot: Slot {
    method = if class is some(id) { target(program, id, slot) } else { MethodId(0) }
    if slot < size { cells.get(start + slot) == method } else { method == MethodId(0) }
  }
}

pub spec fn Tables.are_right(self, program: Program) -> Bool {
  @missing.is_empty() and every class: ClassId {
    if @starts.get(Int(class)) is some(start) and start != 0 {
      start + program.slot_count(class) <= @cells.size
        and is_row(program, class, @cells, start, program.slot_count(class))
    }
  }
}

pub fn Tables.new(program: Program) -> Tables {
  claim result.are_right(program)

  Tables { starts: List.filled(program.class_count(), 0) }
}

// Returns a class's table. The first time, it's laid out from the nearest one above it.
pub fn Tables.of(edit self, program: Program, class: ClassId) -> Table {
  proved require @are_right(program)
  claim result.class == class and result.is_right(program, @cells)
  claim @are_right(program) and (old @cells).is_prefix_of(@cells)

  if @starts[Int(class)] != 0 {
    return Table { start: @starts[Int(class)], class: proof_only(class) }
  }

  start = @cells.size
  size = program.class(class).slot_count
  @cells.grow_by(size, MethodId(0))

  // The row has the methods of `above`, and lacks those of the missing classes.
  var above: ClassId? = class
  while above is some(id) and @starts[Int(id)] == 0 {
    // The missing classes are the line from this class up to `above`.
    invariant is_path(program, class, @missing, above)

    @missing.push(id)
    above = program.parent(id)
  }

  if above is some(id) {
    @cells.copy_items(@starts[Int(id)], start, program.class(id).slot_count)
  }

  spec var filled = above
  while @missing.pop() is some(id) {
    invariant is_path(program, class, @missing, filled)
    invariant @cells.size == start + size and (old @cells).is_prefix_of(@cells)
    invariant is_row(program, filled, @cells, start, size)

    program.put_own_methods(id, edit @cells[start..])
    spec filled = id
  }

  @starts[Int(class)] = start
  Table { start, class: proof_only(class) }
}

// The path leads from a class up to `end`, but doesn't include that.
spec fn is_path(program: Program, class: ClassId, path: [ClassId], end: ClassId?) -> Bool {
  last = path.last() else return end == class
  program.parent_of(last) == end and is_path(program, class, path[..path.size - 1], last)
}

// One slot of one table.
pub type Cell = distinct Int

// Returns a cell, and starts to load it.
pub inline fn Tables.fetch(self, table: Table, slot: Slot) -> Cell {
  @cells.prefetch(table.start + slot)
  Cell(table.start + slot)
}

pub inline fn Tables.at(self, cell: Cell) -> MethodId { @cells[Int(cell)] }

pub inline fn Tables.method(self, table: Table, slot: Slot) -> MethodId {
  @cells[table.start + slot]
}
