// A client's whole program: the library, which all clients share, and the client's own code.
//
// The client's classes and methods are numbered on from the library's. So the library is assembled
// once, and is never copied or changed for a client.

import ./body { Body, Use, uses_in }
import ./names { Index, Members, Names, Span }
import ./offsets { Offsets }
import ./stretches { Chooser, Stretch, Stretches, chosen_body }
import ./words { Mistake, Word }

pub type ClassId = distinct u32
pub type MethodId = distinct u32

// A position in a class's full method table. A subclass keeps its parent's slots.
pub type Slot = u32

// A class's id, or else `int_type`.
pub type Type = distinct u32
pub const int_type = Type(u32.max_value())

pub inline fn ClassId.type(self) -> Type { Type(u32(self)) }

pub inline fn Type.class(self) -> ClassId? {
  if self == int_type { none } else { ClassId(u32(self)) }
}

pub data Field { position: u32, type: Type }

// A parent always has a lower id than its subclasses. The spans give the members that this class
// itself declares, in its piece, while the counts include what it inherits.
pub data Class {
  parent: ClassId? = none,
  piece: u32 = 0,
  fields: Span = Span {},
  methods: Span = Span {},
  field_count: u32 = 0,
  slot_count: u32 = 0,
  abstract_count: u32 = 0,
}

pub inline fn Class.can_be_created(self) -> Bool { @abstract_count == 0 }

// What a virtual call asks for: a slot, on an object of this class or of one below it.
pub data Selector { class: ClassId, slot: Slot }

// The parameters are a range of the piece's `parameter_types`, and don't include self.
pub data Signature { first: Size, count: u32 = 0, result: Type? = none, is_abstract: Bool }

// `owner` counts the piece's classes from 1. A function is a method whose owner is 0.
pub data MethodEntry { owner: u32, signature: u32, slot: Slot = 0 }

// The members and functions in one piece of a file. They stay in the lists that they were read
// into, so no core has to join them.
pub data Piece {
  offset: Size,  // in the file
  number: u32 = 0,
  first_class: u32 = 0,
  first_method: u32 = 0,
  field_names: Members = Members.new(),
  field_types: List<Type> = [],
  method_names: Members = Members.new(),
  methods: List<MethodEntry> = [],
  method_lines: Offsets = Offsets.new(),  // where each is declared, until the code has been added
  signatures: List<Signature> = [],
  parameter_types: List<Type> = [],
  code: List<u8> = [],  // the methods' bodies, one after another
  starts: Offsets = Offsets.new(),
  stretches: Stretches = Stretches.new(),
}

pub fn Piece.shrink_to_fit(edit self) {
  @field_names.shrink_to_fit()
  @method_names.shrink_to_fit()
  @methods.shrink_to_fit()
  @method_lines.shrink_to_fit()
}

// Starts to load the members. Most of those that a piece's code names are its own.
pub fn Piece.prefetch_members(self) {
  @field_names.prefetch_all()
  @method_names.prefetch_all()
  names.prefetch_all(@methods, 5)
}

// Makes a mistake's offset count from the start of the file.
pub fn Piece.in_file(self, mistake: Mistake) -> Mistake {
  Mistake { ..mistake, at: @offset + mistake.at }
}

pub data Method { piece: read Piece, index: Size }

pub inline fn Method.id(self) -> MethodId { MethodId(u32(@piece.first_method + @index)) }
pub inline fn Method.name(self) -> Word { @piece.method_names.get(@index) }
pub inline fn Method.slot(self) -> Slot { @piece.methods[@index].slot }
pub inline fn Method.line(self) -> Size { @piece.method_lines.get(@index) }
inline fn Method.start(self) -> Size { @piece.starts.get(@index) }
pub inline fn Method.result(self) -> Type? { @signature().result }
pub inline fn Method.is_abstract(self) -> Bool { @signature().is_abstract }

pub inline fn Method.stretches(self) -> [Stretch] { @piece.stretches.of(@index) }

pub spec fn Method.packed(self, settings: [Bool]) -> [u8] { @piece.code_from(@index, settings) }

spec fn Piece.code_from(self, index: Int, settings: [Bool]) -> [u8] {
  chosen_body(@code[min(@starts.at(index), @code.size)..], @stretches.at(index), settings)
}

pub spec fn Method.is_ready(self, settings: [Bool], chooser: Chooser) -> Bool {
  @piece.stretches.at(@index).size == 0 or chooser.bytes() == @packed(settings)
}

// Gets the method's body ready. One with no blocks is ready as it's stored.
pub inline fn Method.choose(self, settings: [Bool], edit chooser: Chooser) {
  claim @is_ready(settings, chooser)

  if not @stretches().is_empty() {
    chooser.choose(@piece.code[@start()..], @stretches(), settings)
  }
}

pub inline fn Method.body(self, chooser: Chooser) -> Body {
  claim every settings: List<Bool> {
    if @is_ready(settings, chooser) { result.rest() == @packed(settings) }
  }

  if @stretches().is_empty() {
    Body { bytes: @piece.code, start: @start() }
  } else {
    chooser.body()
  }
}

inline fn Method.signature(self) -> Signature {
  @piece.signatures[@piece.methods[@index].signature]
}

pub inline fn Method.owner(self) -> ClassId? {
  owner = @piece.methods[@index].owner
  if owner == 0 { none } else { ClassId(@piece.first_class + owner - 1) }
}

pub inline fn Method.parameters(self) -> [Type] {
  signature = @signature()
  @piece.parameter_types[signature.first..signature.first + signature.count]
}

pub inline fn Method.has_same_types(self, other: Method) -> Bool {
  @result() == other.result() and @parameters() == other.parameters()
}

// A method's piece is found from that of the first method in its block of ids.
const block_size = 64

// What one file declares.
pub data Unit {
  classes: List<Class> = [],
  class_names: Names = Names.new(),
  class_index: Index = Index.new(),     // of positions in `classes`
  function_index: Index = Index.new(),  // of ids
  pieces: List<Piece> = [],
  method_count: Size = 0,
  block_pieces: List<u32> = [],
  switch_names: Names = Names.new(),
  switch_index: Index = Index.new(),  // of positions in `switch_names`

  // Whether each switch is on. A client has its own copy of the library's, and then its own
  // switches.
  settings: List<Bool> = [],
}

// The body of a method that's in this piece or a later one.
spec fn Unit.packed_from(self, number: Int, id: MethodId, settings: [Bool]) -> [u8] {
  decreases @pieces.size - number

  piece = @pieces.get(number) else return []
  index = Int(id) - piece.first_method
  if index < piece.methods.size {
    piece.code_from(index, settings)
  } else {
    @packed_from(number + 1, id, settings)
  }
}

spec fn Unit.packed(self, id: MethodId, position: Int, settings: [Bool]) -> [u8] {
  @packed_from(@block_pieces.get(position / block_size) else 0, id, settings)
}

inline fn Unit.method(self, id: MethodId, position: Size) -> Method {
  claim result.piece.first_method + result.index == Int(id)
  claim every settings: List<Bool> { result.packed(settings) == @packed(id, position, settings) }

  var number = Int(@block_pieces[position / block_size])
  while Int(id) >= @pieces[number].first_method + @pieces[number].methods.size { number += 1 }

  Method { piece: @pieces[number], index: Int(id) - @pieces[number].first_method }
}

inline fn Unit.find_class(self, name: Word, hash: u32) -> u32? {
  @class_index.find(hash, position => @class_names.get(position).is_same(name))
}

fn Unit.find_switch(self, name: Word, hash: u32) -> u32? {
  @switch_index.find(hash, position => @switch_names.get(position).is_same(name))
}

pub data Program { library: read Unit, own: Unit = Unit {}, classes_in_pieces: Size = 0 }

pub inline fn Program.class_count(self) -> Int { @library.classes.size + @own.classes.size }
pub inline fn Program.method_count(self) -> Int { @library.method_count + @own.method_count }

// Adds the file's next piece, which has the next of its classes.
pub fn Program.add_piece(edit self, take piece: Piece, class_count: Size) {
  piece.number = u32(@library.pieces.size + @own.pieces.size)
  piece.first_class = u32(@library.classes.size + @classes_in_pieces)
  piece.first_method = u32(@method_count())
  @classes_in_pieces += class_count
  @own.method_count += piece.methods.size
  @own.block_pieces.grow_to(@own.method_count.ceil_div(block_size), u32(@own.pieces.size))
  @own.pieces.push(piece)
}

pub spec fn Program.class_at(self, id: ClassId) -> Class? {
  @library.classes.get(Int(id)) else @own.classes.get(Int(id) - @library.classes.size)
}

pub spec fn Program.slot_count(self, id: ClassId) -> Int { @class_at(id)?.slot_count else 0 }

pub spec fn Program.has_slot_for(self, use: Use) -> Bool {
  use.kind is not :virtual_call or use.member < @slot_count(ClassId(use.group))
}

pub inline fn Program.class(self, id: ClassId) -> read Class {
  own_index = Int(id) - @library.classes.size
  if own_index < 0 { @library.classes[Int(id)] } else { @own.classes[own_index] }
}

pub inline fn Program.class_name(self, id: ClassId) -> Word {
  own_index = Int(id) - @library.classes.size
  if own_index < 0 { @library.class_names.get(Int(id)) } else { @own.class_names.get(own_index) }
}

spec fn Program.piece_at(self, number: u32) -> Piece? {
  @library.pieces.get(number) else @own.pieces.get(number - @library.pieces.size)
}

pub inline fn Program.piece(self, number: u32) -> read Piece {
  own_index = number - @library.pieces.size
  if own_index < 0 { @library.pieces[number] } else { @own.pieces[own_index] }
}

// The bytes from the start of a method's body on, with just the parts that the settings choose.
pub spec fn Program.packed(self, id: MethodId) -> [u8] {
  opaque

  own_index = Int(id) - @library.method_count
  if own_index < 0 {
    @library.packed(id, Int(id), @settings())
  } else {
    @own.packed(id, own_index, @settings())
  }
}

// All that these methods' code creates and calls, in order.
pub spec fn Program.uses_of(self, ids: [MethodId]) -> [Use] {
  ids.flat_map(id => uses_in(@packed(id)))
}

pub inline fn Program.method(self, id: MethodId) -> Method {
  claim result.piece.first_method + result.index == Int(id)
    and result.packed(@settings()) == @packed(id)

  own_index = Int(id) - @library.method_count
  if own_index < 0 { @library.method(id, Int(id)) } else { @own.method(id, own_index) }
}

// How many methods `fetch` is given at a time.
pub const fetch_count = 64

// Replaces `methods` with these ones, and starts to load their bodies. They're scattered through
// the library, and waiting for them together takes little longer than waiting for one.
pub inline fn Program.fetch(self, ids: [MethodId], edit methods: List<Method>) {
  from self

  claim methods.size == ids.size
    and every i, id in ids { methods[i].packed(@settings()) == @packed(id) }

  methods.clear()
  for id in ids {
    method = @method(id)
    method.piece.starts.prefetch(method.index)
    method.piece.stretches.prefetch(method.index)
    methods.push(method)
  }

  for method in methods {
    method.piece.code.prefetch(method.start())
    method.piece.code.prefetch(method.start() + 63)
    names.prefetch_all(method.stretches(), 1)
  }
}

pub inline fn Program.find_class(self, name: Word) -> ClassId? {
  hash = name.hash()
  if @library.find_class(name, hash) is some(position) { return ClassId(position) }
  ClassId(u32(@library.classes.size + try @own.find_class(name, hash)))
}

pub inline fn Program.find_function(self, name: Word) -> Method? {
  from self

  hash = name.hash()
  id = @library.function_index.find(hash, id => @method(MethodId(id)).name().is_same(name))
    else @own.function_index.find(hash, id => @method(MethodId(id)).name().is_same(name))
  @method(MethodId(try id))
}

pub inline fn Program.settings(self) -> [Bool] { @own.settings }

// Returns a position in the settings.
pub fn Program.find_switch(self, name: Word) -> Size? {
  hash = name.hash()
  if @library.find_switch(name, hash) is some(position) { return Int(position) }
  @library.settings.size + try @own.find_switch(name, hash)
}

pub fn Program.switch_name(self, switch: Size) -> Word {
  own_index = switch - @library.settings.size
  if own_index < 0 { @library.switch_names.get(switch) } else { @own.switch_names.get(own_index) }
}

pub fn Program.add_switch(edit self, name: Word, is_on: Bool) {
  @own.switch_index.add(name.hash(), u32(@own.switch_names.count()))
  @own.switch_names.add(name)
  @own.settings.push(is_on)
}

// Returns the class that declares a field, and the field's index in that class's piece.
pub inline fn Program.find_field_owner(self, start: ClassId, name: Word) -> (ClassId, Size)? {
  hash = name.hash()
  var id = start
  loop {
    class = @class(id)
    if @piece(class.piece).field_names.find(class.fields, name, hash) is some(index) {
      return (id, index)
    }

    id = try class.parent
  }
}

pub inline fn Program.find_field(self, start: ClassId, name: Word) -> Field? {
  (owner, index) = try @find_field_owner(start, name)
  class = @class(owner)
  position = class.field_count - class.fields.count + u32(index - class.fields.first)
  Field { position, type: @piece(class.piece).field_types[index] }
}

// Returns the method that an object of exactly this class would run.
pub inline fn Program.find_method(self, owner: ClassId, name: Word) -> Method? {
  from self

  hash = name.hash()
  var id = owner
  loop {
    class = @class(id)
    piece = @piece(class.piece)
    if piece.method_names.find(class.methods, name, hash) is some(index) {
      return Method { piece, index }
    }

    id = try class.parent
  }
}

// The method that a class itself declares for a slot.
pub spec fn Program.own_method(self, id: ClassId, slot: Slot) -> MethodId? {
  class = try @class_at(id)
  piece = try @piece_at(class.piece)
  piece.method_for(slot, class.methods.first, class.methods.first + class.methods.count)
}

spec fn Piece.method_for(self, slot: Slot, first: Int, end: Int) -> MethodId? {
  decreases end - first

  if end <= first { return none }
  entry = try @methods.get(end - 1)
  if entry.slot != slot { return @method_for(slot, first, end - 1) }
  MethodId(u32((@first_method + end - 1) % (1 << 32)))
}

// Puts each method that a class itself declares in its slot.
pub inline fn Program.put_own_methods(self, id: ClassId, edit row: [MethodId]) {
  claim every slot: Slot {
    if slot < row.size {
      row[slot] == (@own_method(id, slot) else (old row)[slot])
    } else {
      @own_method(id, slot) is none
    }
  }

  class = @class(id)
  piece = @piece(class.piece)
  for index in Int(class.methods.first)..class.methods.first + class.methods.count {
    invariant every slot: Slot {
      found = piece.method_for(slot, class.methods.first, index)
      if slot < row.size { row[slot] == (found else (old row)[slot]) } else { found is none }
    }

    method = Method { piece, index }
    row[method.slot()] = method.id()
  }
}

pub spec fn Program.parent_of(self, id: ClassId) -> ClassId? {
  claim if result is some(parent) { parent < id and @slot_count(parent) <= @slot_count(id) }

  parent = try (try @class_at(id)).parent
  if parent < id and @slot_count(parent) <= @slot_count(id) { parent } else { none }
}

pub inline fn Program.parent(self, id: ClassId) -> ClassId? {
  claim result == @parent_of(id)

  class = @class(id)
  parent = try class.parent
  if parent >= id or @class(parent).slot_count > class.slot_count {
    panic("a class comes after its parent, and has all of its slots")
  }

  parent
}

// Yields a class, then its parent, and so on up. No proof follows it, so it skips `parent`'s check.
pub type Lineage { program: read Program, upcoming: ClassId? }

pub Lineage is Iterator {
  fn next(edit self) -> ClassId? {
    id = try @upcoming
    @upcoming = @program.class(id).parent
    id
  }
}

pub fn Program.lineage(self, class: ClassId) -> Lineage {
  Lineage { program: self, upcoming: class }
}

// Whether a value of one type may be stored where another is expected.
pub fn Program.is_below(self, given: Type, expected: Type) -> Bool {
  (some(class), some(ancestor)) = (given.class(), expected.class()) else return false
  for id in @lineage(class) {
    if id <= ancestor { return id == ancestor }
  }

  false
}

pub inline fn Program.named_class(self, name: Word) -> ClassId fails Mistake {
  @find_class(name) else fail name.mistake("there's no class '{name}'")
}

pub inline fn Program.named_type(self, name: Word) -> Type fails Mistake {
  if name.term() == :int { int_type } else { @named_class(name).type() }
}

pub fn Program.type_name(self, type: Type) -> Text {
  if type.class() is some(class) { "{@class_name(class)}" } else { "int" }
}

pub data NoEntry {}

const main_text = words.padded("main")

pub fn Program.entry(self) -> MethodId fails NoEntry {
  main = @find_function(words.word_at(main_text, 0)) else fail NoEntry {}
  if not main.parameters().is_empty() or main.result() is not none { fail NoEntry {} }
  main.id()
}
