// A client's whole program: the library, which all clients share, and the client's own code.
//
// The client's classes and methods are numbered on from the library's. So the library is assembled
// once, and is never copied or changed for a client.

import ./body { Body }
import ./words { Mistake, Word }

pub type ClassId = distinct u32
pub type MethodId = distinct u32

// A position in a class's full method table. A subclass keeps its parent's slots.
pub type Slot = u32

// A class's id, or else `int_type`.
pub type Type = distinct u32
pub const int_type = Type(u32.max_value())

pub inline fn ClassId.type(self) -> Type { Type(u32(self)) }

pub inline fn Type.class(self) -> ClassId? {
  if self == int_type { none } else { ClassId(u32(self)) }
}

pub data Field { position: u32, type: Type }

// A parent always has a lower id than its subclasses.
pub data Class {
  name: Text,
  parent: ClassId? = none,
  field_count: u32 = 0,              // this includes the inherited fields
  fields: Map<Text, Field> = Map(),  // only those that this class adds
  slots: Map<Text, Slot> = Map(),    // only those that this class adds
  methods: List<MethodId> = [],      // the full table, with the inherited methods
  slot_count: u32 = 0,               // the size of that table
  abstract_count: Size = 0,          // how many of those have no code
}

pub fn Class.can_be_created(self) -> Bool { @abstract_count == 0 }

// What a virtual call asks for: a slot, on an object of this class or of one below it.
pub data Selector { class: ClassId, slot: Slot }

// The bodies of a batch of methods, one after another, and where each starts.
pub data Code { bytes: List<u8>, starts: List<Size> }

pub const batch_size = 1024

// A function is a method with no owner. The parameters don't include self.
pub data Method {
  owner: ClassId?,
  name: Text,
  parameters: List<Type>,
  result: Type?,
  is_abstract: Bool,
}

// What one file declares.
pub data Unit {
  classes: List<Class> = [],
  methods: List<Method> = [],
  code: List<Code> = [],
  class_ids: Map<Text, ClassId> = Map(),
  function_ids: Map<Text, MethodId> = Map(),
}

pub data Program { library: read Unit, own: Unit = Unit {} }

pub fn Program.class_count(self) -> Int { @library.classes.size + @own.classes.size }
pub fn Program.method_count(self) -> Int { @library.methods.size + @own.methods.size }

pub fn Program.class(self, id: ClassId) -> read Class {
  own_index = Int(id) - @library.classes.size
  if own_index < 0 { @library.classes[Int(id)] } else { @own.classes[own_index] }
}

pub fn Program.own_class(self, id: ClassId) -> edit Class {
  @own.classes[Int(id) - @library.classes.size]
}

pub fn Program.method(self, id: MethodId) -> read Method {
  own_index = Int(id) - @library.methods.size
  if own_index < 0 { @library.methods[Int(id)] } else { @own.methods[own_index] }
}

pub inline fn Program.body(self, id: MethodId) -> Body {
  own_index = Int(id) - @library.methods.size
  index = if own_index < 0 { Int(id) } else { own_index }
  code = if own_index < 0 { @library.code[..] } else { @own.code[..] }
  batch = code[index / batch_size]
  Body { bytes: batch.bytes, start: batch.starts[index % batch_size] }
}

pub fn Program.find_class(self, name: Str) -> ClassId? {
  @library.class_ids.get(name) else @own.class_ids.get(name)
}

pub fn Program.find_function(self, name: Str) -> MethodId? {
  @library.function_ids.get(name) else @own.function_ids.get(name)
}

pub fn Program.find_field(self, class: ClassId, name: Str) -> Field? {
  for id in @lineage(class) {
    if @class(id).fields.get(name) is some(field) { return field }
  }

  none
}

pub fn Program.find_slot(self, class: ClassId, name: Str) -> Slot? {
  for id in @lineage(class) {
    if @class(id).slots.get(name) is some(slot) { return slot }
  }

  none
}

pub inline fn Program.each_own_method(self, class: ClassId, visit: fn(MethodId, Slot)) {
  for slot, id in @class(class).methods {
    if @method(id).owner == class { visit(id, u32(slot)) }
  }
}

// Returns the method that an object of exactly the selector's class would run.
pub fn Program.method_in(self, selector: Selector) -> MethodId {
  @class(selector.class).methods[selector.slot]
}

// Yields a class, then its parent, and so on up.
pub type Lineage { program: read Program, upcoming: ClassId? }

pub Lineage is Iterator {
  fn next(edit self) -> ClassId? {
    id = try @upcoming
    @upcoming = @program.class(id).parent
    id
  }
}

pub fn Program.lineage(self, class: ClassId) -> Lineage {
  Lineage { program: self, upcoming: class }
}

// Whether a value of one type may be stored where another is expected.
pub fn Program.is_below(self, given: Type, expected: Type) -> Bool {
  (some(class), some(ancestor)) = (given.class(), expected.class()) else return false
  for id in @lineage(class) {
    if id <= ancestor { return id == ancestor }
  }

  false
}

pub inline fn Program.named_class(self, name: Word) -> ClassId fails Mistake {
  @find_class("{name}") else fail name.mistake("there's no class '{name}'")
}

pub inline fn Program.named_type(self, name: Word) -> Type fails Mistake {
  if name.term() == :int { int_type } else { @named_class(name).type() }
}

pub fn Program.type_name(self, type: Type) -> Str {
  if type.class() is some(class) { @class(class).name } else { "int" }
}

pub data NoEntry {}

pub fn Program.entry(self) -> MethodId fails NoEntry {
  id = @find_function("main") else fail NoEntry {}
  if not @method(id).parameters.is_empty() or @method(id).result is not none { fail NoEntry {} }
  id
}
