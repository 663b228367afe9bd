// Checks the types in each method, and encodes its instructions.
//
// Trimming is only sound because of these checks. A register of type C holds a missing object or
// one of C or a class below it, so those classes are the only ones that a call on it can reach.

import leb128
import parallel
import ./blocks { Blocks, Part }
import ./body { Counts, Draft }
import ./buffer { Buffer }
import ./cutter { Cutter }
import ./declarations
import ./download { Opcode }
import ./nouns { counted }
import ./offsets { Offsets }
import ./outline { Outline }
import ./program { ClassId, Field, Method, Piece, Program, Selector, Type, Unit, int_type }
import ./scope { Scope }
import ./source { usual_piece_size }
import ./statements { Statement, Statements }
import ./stretches { Stretches }
import ./switches { Role }
import ./words { Line, Mistake, Term, Word, line_at, padded, padding }

pub fn assemble_library(text: Str, piece_size: Size = usual_piece_size) -> Unit fails source.Error {
  empty = Unit {}
  var program = assemble(empty, text, piece_size, :library)
  take program.own
}

pub fn assemble(
  library: Unit,
  text: Str,
  piece_size: Size = usual_piece_size,
  role: Role = :client,
) -> Program fails source.Error {
  from library

  assemble_input(library, InMemory { text: text.bytes }, piece_size, role) catch mistake {
    fail source.locate(text.bytes, mistake)
  }
}

// A mistake's offset is from the start of the file.
pub fn assemble_input<T: Input>(library: Unit, input: T, piece_size: Size, role: Role) -> Program
    fails Mistake | T.Failure {
  from library

  bounds = source.cut(input.size(), piece_size, (at, count) => input.find_cut(at, count))
  var program = declarations.declare(library, input.read_outlines(bounds), role)
  code = input.read_code(program, bounds)
  add_code(edit program, code)
  program
}

// A file's text, in memory or on the disk. Its pieces are read twice, on all cores: first for their
// declarations, and then for their code. Only the way to the bytes and to the cores differs.
pub trait Input {
  type Failure
  size(self) -> Size fails Self.Failure
  find_cut(self, at: Size, count: Size) -> Size? fails Self.Failure
  read_outlines(self, bounds: [Size]) -> List<Outline> fails Self.Failure
  read_code(self, program: Program, bounds: [Size]) -> List<Code> fails Mistake | Self.Failure
}

data InMemory { text: [u8] }

InMemory is Input {
  fn size(self) -> Size { @text.size }

  fn find_cut(self, at: Size, count: Size) -> Size? { source.find_cut(@text[at..at + count]) }

  fn read_outlines(self, bounds: [Size]) -> List<Outline> {
    parallel.filled_by(bounds.size - 1, k => outline.read(@piece(bounds, k), bounds[k]))
  }

  fn read_code(self, program: Program, bounds: [Size]) -> List<Code> fails Mistake {
    parallel.filled_by(bounds.size - 1, k => assemble_piece(program, k, @piece(bounds, k)))
  }
}

fn InMemory.piece(self, bounds: [Size], number: Size) -> List<u8> {
  padded(@text[bounds[number]..bounds[number + 1]])
}

// The bodies of a piece's methods, one after another, and where each starts.
pub data Code { bytes: List<u8>, starts: Offsets, stretches: Stretches }

fn add_code(edit program: Program, take code: List<Code>) {
  for number, piece in take code {
    program.own.pieces[number].code = take piece.bytes
    program.own.pieces[number].starts = take piece.starts
    program.own.pieces[number].stretches = take piece.stretches
    program.own.pieces[number].method_lines = Offsets.new()
  }
}

// The text is padded. A mistake's offset is from the start of the file.
pub simd fn assemble_piece(program: Program, number: Size, text: [u8]) -> Code fails Mistake {
  piece = program.own.pieces[number]
  var out = Buffer.new(text.size / 4), starts = Offsets.new(piece.methods.size)
  var assembler = Assembler {}, input = Statements.new(text, source.first_line(text, piece.offset))
  piece.prefetch_members()
  for index in 0..piece.methods.size {
    starts.push(out.size)
    method = Method { piece, index }
    header = next_header(method, edit input)
    if method.is_abstract() { continue }
    assembler.assemble(program, method, header, edit input, edit out) catch found {
      mistake = first_mistake(text, header.at, assembler.labels, found) catch first { first }
      fail piece.in_file(mistake)
    }
  }

  if input.next_method() is some(extra) { fail changed(piece, extra.at) }
  assembler.stretches.shrink_to_fit()
  Code { bytes: out.into_padded(), starts, stretches: take assembler.stretches }
}

inline fn next_header(method: Method, edit input: Statements) -> Statement fails Mistake {
  // The two readings agree on where the method starts, so it never gets another one's code.
  claim if succeeds { result.at == method.piece.method_lines.at(method.index) }

  header = input.next_method() else fail changed(method.piece, method.line())
  if header.at != method.line() { fail changed(method.piece, header.at) }
  header
}

// The outline has checked each method's first line, but a file may change before it's read again.
const changed_message = "the file has changed"

fn changed(piece: Piece, at: Size) -> Mistake {
  piece.in_file(Mistake { at, message: changed_message })
}

data Register { number: u32, type: Type }

// `at` and `size` give the word that first named the label.
data Label {
  at: Size,
  size: Size,
  instruction: Size? = none,
  stretch: Size = 0,
  part: Part = Part {},
}

// A part is one range of the text, so if any jump forward enters it, the first does.
inline fn Label.enters(self, part: Part) -> Bool { @at < part.start }

// What's known of the method that's being assembled, and the stretches of those before it.
type Assembler {
  registers: Scope<Register> = Scope.new(Register { number: 0, type: int_type }),
  label_numbers: Scope<Size> = Scope.new(0),
  labels: List<Label> = [],
  has_self: Bool = false,
  draft: Draft = Draft.new(),
  cutter: Cutter = Cutter.new(),
  stretches: Stretches = Stretches.new(),
}

// Reads a method once, from its first line up to the next declaration.
inline fn Assembler.assemble(
  edit self,
  program: Program,
  method: Method,
  header: Statement,
  edit input: Statements,
  edit out: Buffer,
) fails Mistake {
  text = input.text
  @begin(method, header.rest.line(text))
  parameters = @registers.size

  var instructions = 0, is_closed = false
  loop {
    statement = input.next()
    first = Word { text, at: statement.at, size: statement.size }
    is_assigned = statement.is_assigned
    var line = statement.rest.line(text)
    match statement.kind {
      :declaration => break
      :locals => {
        @add_locals(program, edit line)
        continue
      }
      :other => {
        if not is_assigned and is_label(first, line) {
          @add_label(first, instructions)
          is_closed = false
        } else {
          @add_other(program, first, line, is_assigned, instructions)
        }

        continue
      }
      :constant => @add_constant(program, @destination(first), edit line)
      :null => @add_null(@destination(first), line)
      :move => @add_move(program, @destination(first), edit line)
      :compute => @add_arithmetic(program, statement.term, @destination(first), edit line)
      :create => @add_create(program, @destination(first), edit line)
      :get => @add_get(program, @destination(first), edit line)
      :set => @add_set(program, edit line)
      :print => @add_print(program, edit line)
      :call => @add_call(program, @result(first, is_assigned), edit line)
      :call_parent => @add_super(program, method, @result(first, is_assigned), edit line)
      :invoke => @add_invoke(program, @result(first, is_assigned), edit line)
      :jump_if => @add_jump_if(edit line, instructions)
      :jump => @add_jump(edit line, instructions)
      :leave => @add_return(program, method, edit line)
    }

    instructions += 1
    is_closed = statement.kind is :jump | :leave
  }

  input.step_back()
  @check_ending(method, header, is_closed, instructions)
  counts = Counts { parameters, locals: @registers.size - parameters, instructions }
  @finish(text, method, counts, edit out)
}

inline fn Assembler.begin(edit self, method: Method, take header: Line) fails Mistake {
  @registers.clear()
  @label_numbers.clear()
  @labels.clear()
  @draft.begin()
  @cutter.begin(@draft)
  @add_parameters(method, edit header)
}

// A line that isn't an instruction, a label or a `local` line has to be one of a block's.
inline fn Assembler.add_other(
  edit self,
  program: Program,
  first: Word,
  rest: Line,
  is_assigned: Bool,
  instructions: Size,
) fails Mistake {
  if is_assigned {
    _ = @destination(first)
    fail unknown(first)
  }

  line = blocks.block_line(first, rest) else {
    fail if switches.begins_line(first) { switches.too_late(first) } else { unknown(first) }
  }

  @cutter.add_line(program, line, first.at, @draft, instructions)
}

// `is_closed` says that the last instruction is a return or a jump, and that no label follows it.
inline fn Assembler.check_ending(
  self,
  method: Method,
  header: Statement,
  is_closed: Bool,
  instructions: Size,
) fails Mistake {
  @cutter.blocks.check_closed()
  if not is_closed or @cutter.ends_in_block(instructions) {
    hint = if is_closed { ", outside every block" } else { "" }
    fail Mistake {
      at: header.at,
      message: "'{method.name()}' must end with a return or a jump{hint}",
    }
  }
}

inline fn Assembler.finish(edit self, text: [u8], method: Method, counts: Counts, edit out: Buffer)
    fails Mistake {
  if @cutter.has_blocks { return @finish_in_stretches(text, method, counts, edit out) }
  labels = @labels[..]
  @draft.finish(counts, edit out, number => {
    labels[number].instruction else fail missing_label(text, labels[number])
  })
}

fn Assembler.finish_in_stretches(
  edit self,
  text: [u8],
  method: Method,
  counts: Counts,
  edit out: Buffer,
) fails Mistake {
  @cutter.cut(@draft, counts.instructions)
  @cutter.pack(
    @draft,
    [counts.parameters, counts.locals],
    edit out,
    number => {
      label = @labels[number]
      instruction = label.instruction else fail missing_label(text, label)
      if label.enters(label.part) { fail entered_label(label.word(text)) }
      (label.stretch, instruction)
    },
    stretch => @stretches.add(method.index, stretch),
  )
}

inline fn is_label(first: Word, rest: Line) -> Bool {
  rest.left == 0 and first.text[first.at + first.size - 1] == ':'
}

// A method is read once, but its mistakes are reported as if its labels had been read first. So a
// bad character or label comes before any other, and a jump to no label counts where it stands. So
// does a jump forward into a part, if the method's blocks match up.
fn first_mistake(text: [u8], start: Size, named: [Label], take found: Mistake) -> Mistake
    fails Mistake {
  var labels = Map<List<u8>, Part>(), at = line_at(text, start).1.next
  var open = Blocks.new(), is_matched = true
  while at < text.size - padding {
    var (line, end) = line_at(text, at)
    at = end.next
    if line.left == 0 { continue }
    word = line.word()
    if word.term().is_keyword() { break }
    if is_label(word, line) {
      name = Word { ..word, size: word.size - 1 }
      name.check_name()
      if labels.put(name.bytes(), open.part()) is not none { fail repeated_label(name) }
    } else if blocks.block_line(word, line) is some(block_line) {
      open.follow(block_line, word.at) catch _ { is_matched = false }
    }
  }

  open.check_closed() catch _ { is_matched = false }
  for label in named {
    part = labels.get(label.word(text).bytes()) else return missing_label(text, label)
    if is_matched and label.enters(part) { return entered_label(label.word(text)) }
  }

  found
}

fn Label.word(self, text: [u8]) -> Word { Word { text, at: @at, size: @size } }

fn missing_label(text: [u8], label: Label) -> Mistake {
  name = label.word(text)
  name.mistake("there's no label '{name}'")
}

fn entered_label(name: Word) -> Mistake {
  name.mistake("'{name}' is in a part that this jump isn't in")
}

fn repeated_label(name: Word) -> Mistake { name.mistake("there's already a label '{name}'") }

const unknown_message = "unknown instruction, or the wrong number of operands"

fn unknown(word: Word) -> Mistake { word.mistake(unknown_message) }

inline fn check_operands(line: Line, is_right: Bool) fails Mistake {
  if not is_right { fail line.mistake(unknown_message) }
}

inline fn Assembler.add_parameters(edit self, method: Method, edit header: Line) fails Mistake {
  if header.left < 1 + method.parameters().size { fail header.mistake(changed_message) }
  _ = header.word()
  @has_self = method.owner() is not none
  if method.owner() is some(class) {
    _ = @registers.add(self_word(), Register { number: 0, type: class.type() })
  }

  for type in method.parameters() { @add_register(header.word().leading_name(), type) }
}

const self_text = words.padded("self")

inline fn self_word() -> Word { Word { text: self_text, at: 0, size: 4 } }

inline fn Assembler.add_locals(edit self, program: Program, edit line: Line) fails Mistake {
  count = line.left
  while line.left > 0 {
    word = line.word()
    (name, type) = word.typed_name() catch mistake {
      fail if count == 1 and word.bytes() == "=" { unknown(word) } else { mistake }
    }

    @add_register(name, program.named_type(type))
  }
}

inline fn Assembler.add_register(edit self, name: Word, type: Type) fails Mistake {
  if not @registers.add(name, Register { number: u32(@registers.size), type }) {
    fail name.mistake("there's already a register '{name}'")
  }
}

inline fn Assembler.add_label(edit self, word: Word, instruction: Size) fails Mistake {
  name = Word { ..word, size: word.size - 1 }
  name.check_name()
  number = @label_number(name)
  edit label = @labels[number]
  if replace(edit label.instruction, instruction) is not none { fail repeated_label(name) }
  (label.stretch, label.part) = (@cutter.stretch(), @cutter.blocks.part())
}

inline fn Assembler.label_number(edit self, name: Word) -> Size {
  if @label_numbers.get(name) is some(number) { return number }
  _ = @label_numbers.add(name, @labels.size)
  @labels.push(Label { at: name.at, size: name.size })
  @labels.size - 1
}

inline fn Assembler.add_constant(edit self, program: Program, to: Register, edit line: Line)
    fails Mistake {
  check_operands(line, line.left == 1)
  digits = line.word()
  value = digits.bytes().to_int() else fail line.mistake("'{digits}' isn't a 64-bit integer")
  check_fits(program, line, int_type, to.type)
  @emit(:constant, [to.number])
  @draft.code.put_number(leb128.zigzag(value))
}

inline fn Assembler.add_null(edit self, to: Register, line: Line) fails Mistake {
  check_operands(line, line.left == 0)
  _ = class_of(line, to)
  @emit(:constant, [to.number, 0])
}

inline fn Assembler.add_move(edit self, program: Program, to: Register, edit line: Line)
    fails Mistake {
  check_operands(line, line.left == 1)
  @emit(:move, [to.number, @operand(program, edit line, to.type)])
}

inline fn Assembler.add_arithmetic(
  edit self,
  program: Program,
  term: Term,
  to: Register,
  edit line: Line,
) fails Mistake {
  check_operands(line, line.left == 2)
  check_fits(program, line, int_type, to.type)
  left = @operand(program, edit line, int_type)

  // The two types list the operators in the same order.
  opcode = Opcode.all[Int(Opcode.add) + Int(term) - Int(Term.add)]
  @emit(opcode, [to.number, left, @operand(program, edit line, int_type)])
}

inline fn Assembler.add_create(edit self, program: Program, to: Register, edit line: Line)
    fails Mistake {
  check_operands(line, line.left == 1)
  name = line.word()
  class = program.named_class(name)
  if not program.class(class).can_be_created() {
    fail line.mistake("'{name}' has an abstract method, so it can't be created")
  }

  check_fits(program, line, class.type(), to.type)
  @draft.create(class)
  @emit_numbers([to.number])
}

inline fn Assembler.add_get(edit self, program: Program, to: Register, edit line: Line)
    fails Mistake {
  check_operands(line, line.left == 2)
  object = @register(line.word())
  field = @field(program, object, edit line)
  check_fits(program, line, field.type, to.type)
  @emit(:get, [to.number, object.number, field.position])
}

inline fn Assembler.add_set(edit self, program: Program, edit line: Line) fails Mistake {
  check_operands(line, line.left == 3)
  object = @register(line.word())
  field = @field(program, object, edit line)
  @emit(:set, [object.number, field.position, @operand(program, edit line, field.type)])
}

inline fn Assembler.add_print(edit self, program: Program, edit line: Line) fails Mistake {
  check_operands(line, line.left == 1)
  @emit(:print, [@operand(program, edit line, int_type)])
}

inline fn Assembler.add_jump(edit self, edit line: Line, instruction: Size) fails Mistake {
  check_operands(line, line.left == 1)
  @draft.code.put_byte(u8(Int(Opcode.jump)))
  @add_target(line.word(), instruction)
}

inline fn Assembler.add_jump_if(edit self, edit line: Line, instruction: Size) fails Mistake {
  check_operands(line, line.left == 2)
  @emit(:jump_if, [@register(line.word()).number])
  @add_target(line.word(), instruction)
}

// A jump back is checked here, and one forward when its method ends.
inline fn Assembler.add_target(edit self, name: Word, instruction: Size) fails Mistake {
  number = @label_number(name)
  if not @cutter.blocks.is_in(@labels[number].part) { fail entered_label(name) }
  @draft.jump_target(number)
  @cutter.cut(@draft, instruction + 1, number)
}

inline fn Assembler.add_return(edit self, program: Program, method: Method, edit line: Line)
    fails Mistake {
  check_operands(line, line.left <= 1)
  if line.left == 1 {
    type = result_of(line, method)
    @emit(:return_value, [@operand(program, edit line, type)])
  } else {
    if method.result() is not none { fail line.mistake("'{method.name()}' must return a value") }
    @draft.code.put_byte(u8(Int(Opcode.return_nothing)))
  }
}

inline fn Assembler.add_call(edit self, program: Program, to: Register?, edit line: Line)
    fails Mistake {
  check_operands(line, line.left >= 2)
  object = @register(line.word())
  class = class_of(line, object)
  callee = named_method(program, class, line.word())
  @draft.virtual_call(Selector { class, slot: callee.slot() })
  @emit_call(program, callee, to, object.number, edit line)
}

inline fn Assembler.add_super(
  edit self,
  program: Program,
  method: Method,
  to: Register?,
  edit line: Line,
) fails Mistake {
  check_operands(line, line.left >= 1)
  parent = (method.owner().map(owner => program.class(owner).parent) else none)
    else fail line.mistake("there's no parent class here")
  name = line.word()
  callee = named_method(program, parent, name)
  if callee.is_abstract() { fail line.mistake("the parent's '{name}' is abstract") }
  @draft.plain_call(callee.id())
  @emit_call(program, callee, to, 0, edit line)
}

inline fn Assembler.add_invoke(edit self, program: Program, to: Register?, edit line: Line)
    fails Mistake {
  check_operands(line, line.left >= 1)
  name = line.word()
  callee = program.find_function(name) else fail line.mistake("there's no function '{name}'")
  @draft.plain_call(callee.id())
  @emit_call(program, callee, to, none, edit line)
}

inline fn Assembler.emit_call(
  edit self,
  program: Program,
  callee: Method,
  to: Register?,
  object: u32?,
  edit line: Line,
) fails Mistake {
  parameters = callee.parameters()
  if line.left != parameters.size {
    fail line.mistake("'{callee.name()}' takes {counted(parameters.size, "argument", "arguments")}")
  }

  var result_code: u32 = 0
  if to is some(register) {
    check_fits(program, line, result_of(line, callee), register.type)
    result_code = register.number + 1
  }

  if object is some(number) {
    @emit_numbers([result_code, u32(parameters.size + 1), number])
  } else {
    @emit_numbers([result_code, u32(parameters.size)])
  }

  for type in parameters { @emit_numbers([@operand(program, edit line, type)]) }
}

inline fn Assembler.emit<n>(edit self, opcode: Opcode, operands: [u32; n]) {
  @emit_after(u64(Int(opcode)), 1, operands)
}

inline fn Assembler.emit_numbers<n>(edit self, numbers: [u32; n]) { @emit_after(0, 0, numbers) }

// Puts `size` bytes, and then the numbers. Nearly always each takes one byte, and it's one store.
inline fn Assembler.emit_after<n>(edit self, bytes: u64, size: Size, numbers: [u32; n]) {
  var packed = bytes, all: u32 = 0
  for k in 0..n {
    packed |= u64(numbers[k]) <<% (8 * (size + k))
    all |= numbers[k]
  }

  if all < 128 { return @draft.code.put_packed(packed, size + n) }
  @draft.code.put_packed(bytes, size)
  for k in 0..n { @draft.code.put_any_number(numbers[k]) }
}

inline fn Assembler.register(self, name: Word) -> Register fails Mistake {
  @registers.get(name) else fail name.mistake("there's no register '{name}'")
}

// A `super` call isn't checked for a missing object, so self must stay what it was.
inline fn Assembler.destination(self, name: Word) -> Register fails Mistake {
  register = @register(name)
  if register.number == 0 and @has_self { fail name.mistake("self can't be changed") }

  register
}

inline fn Assembler.result(self, name: Word, is_assigned: Bool) -> Register? fails Mistake {
  if is_assigned { @destination(name) } else { none }
}

// Takes a register that's read as this type, and returns its number.
inline fn Assembler.operand(self, program: Program, edit line: Line, expected: Type) -> u32
    fails Mistake {
  register = @register(line.word())
  check_fits(program, line, register.type, expected)
  register.number
}

inline fn check_fits(program: Program, line: Line, given: Type, expected: Type) fails Mistake {
  if given != expected and not program.is_below(given, expected) {
    fail line.mistake("expected {program.type_name(expected)}, not {program.type_name(given)}")
  }
}

inline fn class_of(line: Line, register: Register) -> ClassId fails Mistake {
  register.type.class() else fail line.mistake("expected an object, not int")
}

inline fn result_of(line: Line, method: Method) -> Type fails Mistake {
  method.result() else fail line.mistake("'{method.name()}' has no result")
}

// Takes the name of one of the object's fields.
inline fn Assembler.field(self, program: Program, object: Register, edit line: Line) -> Field
    fails Mistake {
  name = line.word()
  program.find_field(class_of(line, object), name)
    else fail line.mistake("{program.type_name(object.type)} has no field '{name}'")
}

inline fn named_method(program: Program, class: ClassId, name: Word) -> Method fails Mistake {
  from program

  program.find_method(class, name)
    else fail name.mistake("{program.class_name(class)} has no method '{name}'")
}
