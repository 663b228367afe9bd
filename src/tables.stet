// What one client's build keeps about the classes and methods that it meets.
//
// These are indexed by id, so nothing is hashed. A client meets only a small part of the library,
// so only the classes that it meets get a row.

import hint
import ./program { ClassId, MethodId, Program, Selector }

pub trait Id { index(self) -> Size }

pub ClassId is Id {
  fn index(self) -> Size { Int(self) }
}

pub MethodId is Id {
  fn index(self) -> Size { Int(self) }
}

const page_size = 256

// Numbers ids in the order that they're added.
//
// `counts` has each id's number plus 1, or else 0, in pages. The ids that a client meets lie close
// together, so most pages are never needed, and share the first one, which stays all zeros.
pub type Numbering<T> { pub readonly ids: List<T>, pages: List<u32>, counts: List<u32> }

pub fn Numbering.new<T: Id + Plain>(id_count: Size) -> Numbering<T> {
  pages = List<u32>.filled(id_count.ceil_div(page_size), 0)
  Numbering { ids: [], pages, counts: List.filled(page_size, 0) }
}

inline fn Numbering.place<T: Id + Plain>(self, id: T) -> Int {
  Int(@pages[id.index() / page_size]) * page_size + id.index() % page_size
}

// Returns false if the id has a number already.
pub inline fn Numbering.add<T: Id + Plain>(edit self, id: T) -> ignorable Bool {
  var at = @place(id)
  if @counts[at] != 0 { return false }
  if at < page_size {
    hint.cold_path()
    @pages[id.index() / page_size] = u32(@counts.size / page_size)
    at += @counts.size
    @counts.grow_by(page_size, 0)
  }

  @ids.push(id)
  @counts[at] = u32(@ids.size)
  true
}

pub inline fn Numbering.find<T: Id + Plain>(self, id: T) -> u32? {
  count = @counts[@place(id)]
  if count == 0 { none } else { count - 1 }
}

pub inline fn Numbering.number<T: Id + Plain>(self, id: T) -> u32 {
  @find(id) else panic("whatever a download names is in it")
}

// A row for some of the classes, with a cell for each slot. A start of 0 means that there's none.
pub type Rows { starts: List<Size>, cells: List<u32> = [0] }

pub fn Rows.new(program: Program) -> Rows { Rows { starts: List.filled(program.class_count(), 0) } }

pub inline fn Rows.has(self, class: ClassId) -> Bool { @starts[Int(class)] != 0 }

pub fn Rows.add_zeros(edit self, program: Program, class: ClassId) {
  @starts[Int(class)] = @cells.size
  @cells.grow_by(program.class(class).slot_count, 0)
}

pub inline fn Rows.cell(self, selector: Selector) -> edit u32 {
  @cells[@starts[Int(selector.class)] + selector.slot]
}

pub inline fn Rows.prefetch(self, selector: Selector) {
  @cells.prefetch(@starts[Int(selector.class)] + selector.slot)
}

// Full method tables, with the inherited methods.
pub type Tables { rows: Rows, missing: List<ClassId> = [] }

pub fn Tables.new(program: Program) -> Tables { Tables { rows: Rows.new(program) } }

// Lays out the tables of a class and of those above it, each from its parent's.
pub fn Tables.add(edit self, program: Program, class: ClassId) {
  for id in program.lineage(class) {
    if @rows.has(id) { break }
    @missing.push(id)
  }

  while @missing.pop() is some(id) {
    @rows.add_zeros(program, id)
    start = @rows.starts[Int(id)]
    if program.class(id).parent is some(parent) {
      @rows.cells.copy_items(@rows.starts[Int(parent)], start, program.class(parent).slot_count)
    }

    edit row = @rows.cells[start..]
    program.each_own_method(id, (method, slot) => row[slot] = u32(method))
  }
}

pub inline fn Tables.prefetch(self, selector: Selector) { @rows.prefetch(selector) }

// Returns the method that an object of exactly the selector's class would run.
pub inline fn Tables.method(self, selector: Selector) -> MethodId { MethodId(@rows.cell(selector)) }
