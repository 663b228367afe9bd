// Checks the types in each method, and encodes its instructions, whether they're chosen or not.
//
// Trimming is only sound because of these checks. A register of type C holds a missing object or
// one of C or a class below it, so those classes are the only ones that a call on it can reach.

import leb128
import ./blocks { Part }
import ./declarations { named_class, split_signature, typed_name }
import ../download { Opcode }
import ./program { Body, ClassId, Field, Method, Program, Reference, Selector, Type, Unit, Use }
import ./source { Declaration, Lines }

pub fn assemble_library(text: Str) -> Unit fails source.Error {
  empty = Unit {}
  var program = assemble(empty, text, is_library: true)
  take program.own
}

pub fn assemble(library: Unit, text: Str, is_library: Bool = false) -> Program fails source.Error {
  from library

  (top, all) = source.declarations(text)
  var program = declarations.declare(library, top, all, is_library)

  // These are in the same order as the program's own methods.
  sources = all.filter(declaration => declaration.keyword is :method | :abstract | :function)
  bodies =
    List.filled_by(sources.size, i => assemble_body(program, program.own.methods[i], sources[i]))
  for i, body in take bodies { program.own.methods[i].body = body }
  program
}

data Register { number: Size, type: Type }

data Label { instruction: Size, line: Int, parts: List<Part> }

type Assembler {
  program: read Program,
  method: read Method,
  lines: Lines,
  registers: Map<Str, Register> = Map(),
  labels: Map<Str, Label>,
  is_matched: Bool,
  parts: List<Part> = [],
  body: Body = Body {},
}

fn assemble_body(program: Program, method: Method, declaration: Declaration) -> Body {
  if method.is_abstract { return Body {} }

  var words = List<Str>()
  (labels, is_matched) = find_labels(declaration)
  var assembler = Assembler { program, method, lines: declaration.lines(), labels, is_matched }
  _ = assembler.lines.next(edit words)
  if method.owner is some(class) { assembler.add_register("self", :object(class)) }
  for i, word in split_signature(words).0 {
    assembler.add_register(word.cut(':').0, method.parameters[i])
  }

  var is_closed = false, is_in_block = false
  while assembler.lines.next(edit words) {
    match line_kind(words) {
      :label(_) => is_closed = false
      :locals => assembler.add_locals(words[1..])
      :block => assembler.add_block_line(words)
      :instruction => {
        assembler.add_instruction(words)
        is_closed = words is ["return"] | ["return", _] | ["jump", _]
        is_in_block = not assembler.parts.is_empty()
      }
    }
  }

  if assembler.parts.first() is some(part) {
    fail source.Error { line: part.line, message: "this block has no 'end'" }
  }

  if not is_closed or is_in_block {
    var message = "'{method.name}' must end with a return or a jump"
    if is_closed { message.add(", outside every block") }
    fail source.Error { line: declaration.line, message }
  }

  take assembler.body
}

type LineKind = label(Str) | locals | block | instruction

fn line_kind(words: [Str]) -> LineKind {
  if words is [word] and word.strip_suffix(":") is some(name) { return :label(name) }
  if blocks.is_block_line(words) { return :block }
  if words[0] == "local" and words is not [_, "=", ..] { :locals } else { :instruction }
}

// Returns the labels, and whether the blocks match up.
fn find_labels(declaration: Declaration) -> (Map<Str, Label>, Bool) {
  var labels = Map<Str, Label>(), count = 0, lines = declaration.lines(), words = List<Str>()
  var parts = List<Part>(), is_matched = true
  _ = lines.next(edit words)
  while lines.next(edit words) {
    match line_kind(words) {
      :label(name) => {
        lines.check_name(name)
        if labels.put(name, Label { instruction: count, line: lines.number, parts }) is not none {
          fail lines.error("there's already a label '{name}'")
        }
      }
      :locals => {}
      :block => blocks.follow(edit parts, lines, words) catch _ { is_matched = false }
      :instruction => count += 1
    }
  }

  (labels, is_matched and parts.is_empty())
}

fn Assembler.add_block_line(edit self, words: [Str]) {
  if words is [_, switch] and not @program.own.settings.has(switch) {
    fail @lines.error("there's no switch '{switch}'")
  }

  blocks.follow(edit @parts, @lines, words)
}

fn Assembler.add_locals(edit self, words: [Str]) {
  from words

  for word in words {
    (name, type) = typed_name(@program, @lines, word)
    @add_register(name, type)
    @body.local_count += 1
  }
}

fn Assembler.add_register(edit self, name: Str, type: Type) {
  from name

  if @registers.put(name, Register { number: @registers.size, type }) is not none {
    fail @lines.error("there's already a register '{name}'")
  }
}

fn Assembler.add_instruction(edit self, words: [Str]) {
  @body.instruction_count += 1
  match words {
    [to, "=", _, ..] => @add_assignment(@destination(to), words[2..])
    ["switch" | "turn", ..] => fail @lines.too_late(words)
    ["set", object_name, field_name, source_name] => {
      object = @register(object_name)
      field = @field(object, field_name)
      @emit(:set, [object.number, field.position, @operand(source_name, field.type)])
    }
    ["jump", label] => @emit(:jump, [@label(label)])
    ["jump_if", condition, label] => @emit(:jump_if, [@register(condition).number, @label(label)])
    ["print", name] => @emit(:print, [@operand(name, :int)])
    ["return"] => {
      if @method.result is not none { fail @lines.error("'{@method.name}' must return a value") }
      @emit(:return_nothing, [])
    }
    ["return", name] => @emit(:return_value, [@operand(name, @result_of(@method))])
    else => @add_call(none, words)
  }
}

fn Assembler.add_assignment(edit self, to: Register, words: [Str]) {
  match words {
    ["const", digits] => {
      value = digits.to_int() else fail @lines.error("'{digits}' isn't a 64-bit integer")
      @check_fits(:int, to.type)
      @emit_constant(to, value)
    }
    ["null"] => {
      _ = @class_of(to)
      @emit_constant(to, 0)
    }
    ["move", name] => @emit(:move, [to.number, @operand(name, to.type)])
    ["add", left, right] => @add_arithmetic(:add, to, left, right)
    ["subtract", left, right] => @add_arithmetic(:subtract, to, left, right)
    ["multiply", left, right] => @add_arithmetic(:multiply, to, left, right)
    ["less", left, right] => @add_arithmetic(:less, to, left, right)
    ["equal", left, right] => @add_arithmetic(:equal, to, left, right)
    ["new", name] => {
      class = named_class(@program, @lines, name)
      if not @program.class(class).can_be_created() {
        fail @lines.error("'{name}' has an abstract method, so it can't be created")
      }

      @check_fits(:object(class), to.type)
      @leave_gap(:create(class))
      @emit_number(to.number)
    }
    ["get", object_name, field_name] => {
      object = @register(object_name)
      field = @field(object, field_name)
      @check_fits(field.type, to.type)
      @emit(:get, [to.number, object.number, field.position])
    }
    else => @add_call(to, words)
  }
}

fn Assembler.add_arithmetic(edit self, opcode: Opcode, to: Register, left: Str, right: Str) {
  @check_fits(:int, to.type)
  @emit(opcode, [to.number, @operand(left, :int), @operand(right, :int)])
}

fn Assembler.add_call(edit self, to: Register?, words: [Str]) {
  program = @program
  match words {
    ["call", object_name, name, ..] => {
      object = @register(object_name)
      selector = @selector(@class_of(object), name)
      @leave_gap(:virtual_call(selector))
      @emit_call(program.method(program.method_in(selector)), to, object, words[3..])
    }
    ["super", name, ..] => {
      parent = @method.owner.map(owner => program.class(owner).parent) else none
      selector = @selector(parent else fail @lines.error("there's no parent class here"), name)
      id = program.method_in(selector)
      if program.method(id).is_abstract { fail @lines.error("the parent's '{name}' is abstract") }
      @leave_gap(:plain_call(id))
      @emit_call(program.method(id), to, @register("self"), words[2..])
    }
    ["invoke", name, ..] => {
      id = program.find_function(name) else fail @lines.error("there's no function '{name}'")
      @leave_gap(:plain_call(id))
      @emit_call(program.method(id), to, none, words[2..])
    }
    else => fail @lines.error("unknown instruction, or the wrong number of operands")
  }
}

fn Assembler.emit_call(
  edit self,
  callee: Method,
  to: Register?,
  object: Register?,
  arguments: [Str],
) {
  if arguments.size != callee.parameters.size {
    noun = if callee.parameters.size == 1 { "argument" } else { "arguments" }
    fail @lines.error("'{callee.name}' takes {callee.parameters.size} {noun}")
  }

  if to is some(register) { @check_fits(@result_of(callee), register.type) }
  @emit_number(if to is some(register) { register.number + 1 } else { 0 })
  @emit_number(arguments.size + Int(object is not none))
  if object is some(register) { @emit_number(register.number) }
  for i, name in arguments { @emit_number(@operand(name, callee.parameters[i])) }
}

fn Assembler.emit(edit self, opcode: Opcode, operands: [Int]) {
  @body.code.push(u8(Int(opcode)))
  for operand in operands { @emit_number(operand) }
}

fn Assembler.emit_constant(edit self, to: Register, value: Int) {
  @emit(:constant, [to.number])
  leb128.put_zigzag(edit @body.code, value)
}

fn Assembler.emit_number(edit self, number: Int) { leb128.put(edit @body.code, u64(number)) }

fn Assembler.leave_gap(edit self, use: Use) {
  @body.references.push(Reference { offset: @body.code.size, use })
}

fn Assembler.register(self, name: Str) -> Register {
  @registers.get(name) else fail @lines.error("there's no register '{name}'")
}

// A `super` call isn't checked for a missing object, so self must stay what it was.
fn Assembler.destination(self, name: Str) -> Register {
  if name == "self" and @method.owner is not none { fail @lines.error("self can't be changed") }
  @register(name)
}

// Returns the number of a register that's read as this type.
fn Assembler.operand(self, name: Str, expected: Type) -> Size {
  register = @register(name)
  @check_fits(register.type, expected)
  register.number
}

fn Assembler.check_fits(self, given: Type, expected: Type) {
  if not @program.fits(given, expected) {
    fail @lines.error("expected {@program.type_name(expected)}, not {@program.type_name(given)}")
  }
}

fn Assembler.class_of(self, register: Register) -> ClassId {
  :object(class) = register.type else fail @lines.error("expected an object, not int")
  class
}

fn Assembler.result_of(self, method: Method) -> Type {
  method.result else fail @lines.error("'{method.name}' has no result")
}

fn Assembler.field(self, object: Register, name: Str) -> Field {
  @program.find_field(@class_of(object), name)
    else fail @lines.error("{@program.type_name(object.type)} has no field '{name}'")
}

fn Assembler.selector(self, class: ClassId, name: Str) -> Selector {
  slot = @program.find_slot(class, name)
    else fail @lines.error("{@program.class(class).name} has no method '{name}'")
  Selector { class, slot }
}

fn Assembler.label(self, name: Str) -> Size {
  label = @labels.get(name) else fail @lines.error("there's no label '{name}'")
  is_reported = @is_matched or label.line < @lines.number
  if is_reported and not label.parts.all(part => @parts.has(part)) {
    fail @lines.error("'{name}' is in a part that this jump isn't in")
  }

  label.instruction
}
