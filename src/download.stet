// The format of a download, and its reader.
//
// Every number is an unsigned LEB128 varint, apart from a constant, which is zigzag encoded first.
//
//   download   "CLD2", the number of classes, the number of methods, the classes, the methods, sum
//   class      name, number of fields, size of its table, the method in each slot of the table
//   method     owner's name (empty for a function), name, number of parameters, number of locals,
//              number of instructions, the instructions
//   name       0, a length and UTF-8 bytes; or n, to repeat the nth name that was spelled out
//   sum        four bytes, lowest first: the CRC-32 (as in gzip) of all the bytes before them
//
// An instruction is an Opcode's position as one byte, and then its operands in the order of
// Instruction's case. A call's opcode says which Callee it has. After the callee's operand comes 0
// if the result is dropped or else its register plus 1, then the number of arguments, and their
// registers. Method 0 is where the program starts.

must not panic

part proofs/download

import crc
import cursor { Cursor }

pub const magic = "CLD2"
const older_magic = "CLD1"
const sum_size = 4

pub type Opcode =
  | constant
  | move
  | add
  | subtract
  | multiply
  | less
  | equal
  | create
  | get
  | set
  | jump
  | jump_if
  | print
  | return_value
  | return_nothing
  | call_plain
  | call_direct
  | call_virtual
  | call_missing

pub type Register = u32
pub type Operator = add | subtract | multiply | less | equal

// Every kind of call but the first has its object as its first argument, and fails if that's
// missing.
pub type Callee =
  | plain(method: u32)   // a function, or a parent's method on self
  | direct(method: u32)  // a virtual call that had exactly one possible target
  | virtual(slot: u32)   // the object's class picks the method from its table
  | missing              // a virtual call that no created class could receive

pub data Call { callee: Callee, result: Register?, arguments: List<Register> }

pub type Instruction =
  | constant(to: Register, value: Int)
  | move(to: Register, source: Register)
  | compute(Operator, to: Register, left: Register, right: Register)
  | create(class: u32, to: Register)
  | get(to: Register, object: Register, field: u32)
  | set(object: Register, field: u32, source: Register)
  | jump(target: u32)
  | jump_if(condition: Register, target: u32)
  | print(Register)
  | return_value(Register)
  | return_nothing
  | call(Call)

pub data Class { name: Text, field_count: u32, methods: List<u32> }

// The parameters are the first registers, with self before the others, and the locals follow them.
pub data Method { name: Text, parameter_count: u32, local_count: u32, code: List<Instruction> }

// Only `read` makes one. It has somewhere to start, it can't run off the end of a method, and each
// register, jump target, class and method that it names exists.
pub type Download { pub readonly classes: List<Class>, pub readonly methods: List<Method> }
  claim @methods.size > 0 and @methods[0].parameter_count == 0
  claim every method in @methods { is_closed(method.code) }
  claim names_what_exists(@classes, @methods, @classes.size, @methods.size)

pub table Damage | message: Str {
  not_a_download | "it isn't a download"
  older_version  | "it was built by an older version, so build it again"
  wrong_sum      | "it's damaged, so fetch or build it again"
  truncated      | "it ends too soon"
  trailing_bytes | "there's more data after the last method"
  out_of_range   | "a number in it is out of range"
  bad_name       | "a name in it isn't printable text"
  bad_opcode     | "it has an unknown instruction"
  open_ended     | "a method doesn't end with a return or a jump"
  no_entry       | "it has no method to start with"
}

pub fn read(bytes: [u8]) -> Download fails Damage {
  claim if succeeds { has_right_sum(bytes) }

  var input = cursor.new(checked_contents(bytes))
  (classes, methods) = read_parts(edit input) catch cursor.Error(e) {
    fail if e.kind is :truncated { Damage.truncated } else { Damage.out_of_range }
  }

  if not input.is_at_end() { fail Damage.trailing_bytes }
  if not methods.all(method => is_closed(method.code)) { fail Damage.open_ended }
  entry = methods.first() else fail Damage.no_entry
  if entry.parameter_count != 0 { fail Damage.no_entry }
  Download { classes, methods }
}

// Returns what's between the magic and the sum.
fn checked_contents(bytes: [u8]) -> [u8] fails Damage {
  if bytes.starts_with(older_magic) { fail Damage.older_version }
  if not bytes.starts_with(magic) { fail Damage.not_a_download }
  end = bytes.size - sum_size
  if end < magic.size or bytes.le32(end) != crc.crc32(0, bytes[..end]) { fail Damage.wrong_sum }
  bytes[magic.size..end]
}

spec fn has_right_sum(bytes: [u8]) -> Bool {
  end = bytes.size - sum_size
  end >= 0 and bytes.le32(end) == crc.crc32_of(0, bytes[..end])
}

// If one byte of a good download is changed, in any way, it's refused.
pub proof fn a_changed_byte_is_refused(good: [u8], damaged: [u8], at: Size, byte: u8) {
  require at < good.size, byte != good[at], damaged == good.with_item_at(at, byte)
  claim not (read(good) succeeds and read(damaged) succeeds)

  end = good.size - sum_size
  if at < end { crc.crc32_shows_change(0, good[..end], at, byte) }
}

fn is_closed(code: [Instruction]) -> Bool {
  code.last() is some(:jump(_) | :return_value(_) | :return_nothing)
}

// How many there are of each thing that an instruction can name.
data Limits { classes: u32, methods: u32, registers: Int = 0, instructions: u32 = 0 }

// Lists grow as their items are read, so a false count can't make the reader allocate.
fn read_parts(edit input: Cursor) -> (List<Class>, List<Method>) {
  claim if succeeds {
    names_what_exists(result.0, result.1, result.0.size, result.1.size)
  }

  limits = Limits { classes: read_number(edit input), methods: read_number(edit input) }
  var classes = List<Class>(), methods = List<Method>(), names = List<Text>()
  for number in 0..limits.classes {
    invariant classes.size == number and names_what_exists(classes, [], 0, limits.methods)

    name = read_name(edit input, edit names)
    field_count = read_number(edit input)
    classes.push(Class { name, field_count, methods: read_indexes(edit input, limits.methods) })
  }

  for number in 0..limits.methods {
    invariant methods.size == number
      and names_what_exists(classes, methods, limits.classes, limits.methods)

    methods.push(read_method(edit input, edit names, limits))
  }

  (classes, methods)
}

fn read_method(edit input: Cursor, edit names: List<Text>, totals: Limits) -> Method {
  claim if succeeds { result.names_what_exists(totals.classes, totals.methods) }

  owner = read_name(edit input, edit names)
  name = read_name(edit input, edit names)
  parameter_count = read_number(edit input)
  local_count = read_number(edit input)
  limits = Limits {
    ..totals,
    registers: Int(parameter_count) + local_count,
    instructions: read_number(edit input),
  }

  var code = List<Instruction>()
  for _ in 0..limits.instructions { code.push(read_instruction(edit input, limits)) }

  full_name = if owner.is_empty() { name } else { "{owner}.{name}" }
  Method { name: full_name, parameter_count, local_count, code }
}

fn read_instruction(edit input: Cursor, limits: Limits) -> Instruction {
  claim if succeeds {
    result.names_what_exists(limits.classes, limits.methods, limits.registers, limits.instructions)
  }

  registers = limits.registers
  opcode = Opcode.all.get(input.u8()) else fail Damage.bad_opcode
  match opcode {
    :constant => :constant(read_index(edit input, registers), input.zigzag_varint())
    :move => :move(read_index(edit input, registers), read_index(edit input, registers))
    :add => read_compute(edit input, :add, registers)
    :subtract => read_compute(edit input, :subtract, registers)
    :multiply => read_compute(edit input, :multiply, registers)
    :less => read_compute(edit input, :less, registers)
    :equal => read_compute(edit input, :equal, registers)
    :create => :create(read_index(edit input, limits.classes), read_index(edit input, registers))
    :get => {
      to = read_index(edit input, registers)
      :get(to, read_index(edit input, registers), read_number(edit input))
    }
    :set => {
      object = read_index(edit input, registers)
      :set(object, read_number(edit input), read_index(edit input, registers))
    }
    :jump => :jump(read_index(edit input, limits.instructions))
    :jump_if => {
      condition = read_index(edit input, registers)
      :jump_if(condition, read_index(edit input, limits.instructions))
    }
    :print => :print(read_index(edit input, registers))
    :return_value => :return_value(read_index(edit input, registers))
    :return_nothing => :return_nothing
    :call_plain | :call_direct | :call_virtual | :call_missing => {
      callee: Callee = match opcode {
        :call_plain => :plain(read_index(edit input, limits.methods))
        :call_direct => :direct(read_index(edit input, limits.methods))
        :call_virtual => :virtual(read_number(edit input))
        else => :missing
      }

      :call(read_call(edit input, callee, registers))
    }
  }
}

fn read_compute(edit input: Cursor, operator: Operator, registers: Int) -> Instruction {
  to = read_index(edit input, registers)
  left = read_index(edit input, registers)
  :compute(operator, to, left, read_index(edit input, registers))
}

fn read_call(edit input: Cursor, callee: Callee, registers: Int) -> Call {
  result_code = read_number(edit input)
  if result_code > registers { fail Damage.out_of_range }
  arguments = read_indexes(edit input, registers)
  if arguments.is_empty() and callee is not :plain(_) { fail Damage.out_of_range }
  Call { callee, result: if result_code == 0 { none } else { result_code - 1 }, arguments }
}

fn read_name(edit input: Cursor, edit names: List<Text>) -> Text {
  number = Int(read_number(edit input))
  if number > 0 { return names.get(number - 1) else fail Damage.out_of_range }
  name: Text = input.length_prefixed().utf8() else fail Damage.bad_name
  if name.has_controls() { fail Damage.bad_name }  // It would act on the terminal when it's shown.
  names.push(name)
  name
}

fn read_number(edit input: Cursor) -> u32 { u32.of(input.varint()) else fail Damage.out_of_range }

fn read_index(edit input: Cursor, count: Int) -> u32 {
  index = read_number(edit input)
  if index >= count { fail Damage.out_of_range }
  index
}

fn read_indexes(edit input: Cursor, count: Int) -> List<u32> {
  claim if succeeds {
    every index in result { index < count }
  }

  size = read_number(edit input)
  var indexes = List<u32>()
  for _ in 0..size { indexes.push(read_index(edit input, count)) }
  indexes
}
