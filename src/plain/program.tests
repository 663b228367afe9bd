// A client's whole program: the library, which all clients share, and the client's own code.
//
// The client's classes and methods are numbered on from the library's. So the library is assembled
// once, and is never copied or changed for a client.

pub type ClassId = distinct u32
pub type MethodId = distinct u32

// A position in a class's full method table. A subclass keeps its parent's slots.
pub type Slot = u32

pub type Type = int | object(ClassId)
pub data Field { position: u32, type: Type }

// A parent always has a lower id than its subclasses.
pub data Class {
  name: Text,
  parent: ClassId? = none,
  field_count: u32 = 0,              // this includes the inherited fields
  fields: Map<Text, Field> = Map(),  // only those that this class adds
  slots: Map<Text, Slot> = Map(),    // only those that this class adds
  methods: List<MethodId> = [],      // the full table, with the inherited methods
  abstract_count: Size = 0,          // how many of those have no code
}

pub fn Class.can_be_created(self) -> Bool { @abstract_count == 0 }

// What a virtual call asks for: a slot, on an object of this class or of one below it.
pub data Selector { class: ClassId, slot: Slot }

pub type Use = create(ClassId) | plain_call(MethodId) | virtual_call(Selector)

// A gap in a method's code, for an opcode and an operand that differ from one client to the next.
pub data Reference { offset: Size, use: Use }

// The code is already in a download's encoding, apart from its gaps, much as in a linker's object
// file. So a client's build looks only at the references, and copies the rest.
pub data Body {
  local_count: Size = 0,
  instruction_count: Size = 0,
  code: List<u8> = [],
  references: List<Reference> = [],
}

// A function is a method with no owner. The parameters don't include self.
pub data Method {
  owner: ClassId?,
  name: Text,
  parameters: List<Type>,
  result: Type?,
  is_abstract: Bool,
  body: Body = Body {},
}

// What one file declares.
pub data Unit {
  classes: List<Class> = [],
  methods: List<Method> = [],
  class_ids: Map<Text, ClassId> = Map(),
  function_ids: Map<Text, MethodId> = Map(),
  settings: Map<Text, Bool> = Map(),  // a client's include the library's
}

pub data Program { library: read Unit, own: Unit = Unit {} }

pub fn Program.class_count(self) -> Int { @library.classes.size + @own.classes.size }
pub fn Program.method_count(self) -> Int { @library.methods.size + @own.methods.size }

pub fn Program.class(self, id: ClassId) -> read Class {
  own_index = Int(id) - @library.classes.size
  if own_index < 0 { @library.classes[Int(id)] } else { @own.classes[own_index] }
}

pub fn Program.own_class(self, id: ClassId) -> edit Class {
  @own.classes[Int(id) - @library.classes.size]
}

pub fn Program.method(self, id: MethodId) -> read Method {
  own_index = Int(id) - @library.methods.size
  if own_index < 0 { @library.methods[Int(id)] } else { @own.methods[own_index] }
}

pub fn Program.find_class(self, name: Str) -> ClassId? {
  @library.class_ids.get(name) else @own.class_ids.get(name)
}

pub fn Program.find_function(self, name: Str) -> MethodId? {
  @library.function_ids.get(name) else @own.function_ids.get(name)
}

pub fn Program.find_field(self, class: ClassId, name: Str) -> Field? {
  for id in @lineage(class) {
    if @class(id).fields.get(name) is some(field) { return field }
  }

  none
}

pub fn Program.find_slot(self, class: ClassId, name: Str) -> Slot? {
  for id in @lineage(class) {
    if @class(id).slots.get(name) is some(slot) { return slot }
  }

  none
}

// Returns the method that an object of exactly the selector's class would run.
pub fn Program.method_in(self, selector: Selector) -> MethodId {
  @class(selector.class).methods[selector.slot]
}

// Yields a class, then its parent, and so on up.
pub type Lineage { program: read Program, upcoming: ClassId? }

pub Lineage is Iterator {
  fn next(edit self) -> ClassId? {
    id = try @upcoming
    @upcoming = @program.class(id).parent
    id
  }
}

pub fn Program.lineage(self, class: ClassId) -> Lineage {
  Lineage { program: self, upcoming: class }
}

// Whether a value of one type may be stored where the other is expected.
pub fn Program.fits(self, given: Type, expected: Type) -> Bool {
  (:object(class), :object(ancestor)) = (given, expected) else return given == expected
  @lineage(class).has(ancestor)
}

pub fn Program.type_name(self, type: Type) -> Str {
  if type is :object(class) { @class(class).name } else { "int" }
}

pub data NoEntry {}

pub fn Program.entry(self) -> MethodId fails NoEntry {
  id = @find_function("main") else fail NoEntry {}
  if not @method(id).parameters.is_empty() or @method(id).result is not none { fail NoEntry {} }
  id
}
