// Writes the download that a plan describes. download.stet gives the format.
//
// Each instruction is written as one instruction, whatever it has become. That keeps the targets of
// jumps right, and keeps each failure in its place.

import ./buffer { Buffer }
import ./download { Opcode }
import ./names { Index }
import ./plan { Plan }
import ./program { ClassId, MethodId, Program }
import ./words { Word }

// How many of the virtual calls in the kept methods have become each kind of call.
pub data CallCounts { direct: Size = 0, virtual: Size = 0, missing: Size = 0 }

pub data Summary { size: Size = 0, classes: Size, methods: Size, calls: CallCounts = CallCounts {} }

// A download is passed on in pieces of about this size, while they're still in the cache.
const flush_size = 128 * 1024

// Where a name that has been spelled out came from.
type NameSource = empty | class(ClassId) | method(MethodId)

type Writer {
  program: read Program,
  out: Buffer,
  summary: Summary,
  names: List<NameSource> = [],
  name_index: Index,
  owner_names: List<u32>,  // the number of each class's name, or 0 if it hasn't been written
}

pub simd fn write<E>(program: Program, plan: Plan, add: fn([u8]) fails E) -> Summary fails E {
  summary = Summary { classes: plan.classes.ids.size, methods: plan.methods.ids.size }
  var writer = Writer {
    program,
    out: Buffer.new(1024),
    summary,
    name_index: Index.new(summary.methods / 2),
    owner_names: List.filled(program.class_count(), 0),
  }

  writer.out.put(download.magic)
  writer.put_number(summary.classes)
  writer.put_number(summary.methods)
  for number, id in plan.classes.ids {
    writer.put_class_name(id)
    writer.put_number(program.class(id).field_count)
    writer.put_number(plan.tables[number].size)
    for method in plan.tables[number] { writer.put_number(plan.methods.number(method)) }
    if writer.out.size >= flush_size { writer.flush(add) }
  }

  for id in plan.methods.ids {
    writer.put_method(program, plan, id)
    if writer.out.size >= flush_size { writer.flush(add) }
  }

  writer.flush(add)
  writer.summary
}

fn Writer.flush<E>(edit self, add: fn([u8]) fails E) fails E {
  add(@out.contents())
  @summary.size += @out.size
  @out.clear()
}

inline fn Writer.put_method(edit self, program: Program, plan: Plan, id: MethodId) {
  method = program.method(id)
  if method.owner() is some(class) { @put_class_name(class) } else { _ = @put_name(:empty) }
  _ = @put_name(:method(id))

  body = method.body()
  body.each_part(part => match part {
    :code(start, size) => @out.put_short(body.bytes, start, size)
    :create(class) => @put_instruction(:create, plan.classes.number(class))
    :plain_call(callee) => @put_instruction(:call_plain, plan.methods.number(callee))
    :virtual_call(selector) => match plan.call(selector) {
      :missing => {
        @put_opcode(:call_missing)
        @summary.calls.missing += 1
      }
      :direct(callee) => {
        @put_instruction(:call_direct, plan.methods.number(callee))
        @summary.calls.direct += 1
      }
      :virtual(slot) => {
        @put_instruction(:call_virtual, slot)
        @summary.calls.virtual += 1
      }
    }
  })
}

inline fn Writer.put_class_name(edit self, class: ClassId) {
  number = @owner_names[Int(class)]
  if number != 0 { return @put_number(number) }
  @owner_names[Int(class)] = @put_name(:class(class))
}

// Returns the name's number, counting from 1.
inline fn Writer.put_name(edit self, source: NameSource) -> u32 {
  program = @program
  name = spelling(program, source)
  hash = name.hash()
  if @name_index.find(hash, i => spelling(program, @names[i]).is_same(name)) is some(i) {
    @put_number(i + 1)
    return i + 1
  }

  @name_index.add(hash, u32(@names.size))
  @names.push(source)
  @put_number(0)
  @put_number(name.size)
  name.put(edit @out)
  u32(@names.size)
}

const no_text = words.padded("")

inline fn spelling(program: Program, source: NameSource) -> Word {
  match source {
    :empty => Word { text: no_text, at: 0, size: 0 }
    :class(class) => program.class_name(class)
    :method(id) => program.method(id).name()
  }
}

inline fn Writer.put_instruction(edit self, opcode: Opcode, operand: u32) {
  @put_opcode(opcode)
  @put_number(operand)
}

inline fn Writer.put_opcode(edit self, opcode: Opcode) { @out.put_byte(u8(Int(opcode))) }
inline fn Writer.put_number(edit self, number: Size) { @out.put_number(u64(number)) }
