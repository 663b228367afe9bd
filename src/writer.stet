// Writes the download that a plan describes. download.stet gives the format.
//
// Each instruction is written as one instruction, whatever it has become. That keeps the targets of
// jumps right, and keeps each failure in its place.

import ./buffer { Buffer }
import ./download { Opcode }
import ./plan { Plan }
import ./program { MethodId, Program }

// How many of the virtual calls in the kept methods have become each kind of call.
pub data CallCounts { direct: Size = 0, virtual: Size = 0, missing: Size = 0 }

pub data Summary { size: Size = 0, classes: Size, methods: Size, calls: CallCounts = CallCounts {} }

// A download is passed on in pieces of about this size, while they're still in the cache.
const flush_size = 128 * 1024

type Writer { out: Buffer, summary: Summary, names: Map<Text, Size> = Map() }

pub fn write<E>(program: Program, plan: Plan, add: fn([u8]) fails E) -> Summary fails E {
  summary = Summary { classes: plan.classes.ids.size, methods: plan.methods.ids.size }
  var writer = Writer { out: Buffer.new(1024), summary }
  writer.out.put(download.magic)
  writer.put_number(summary.classes)
  writer.put_number(summary.methods)
  for number, id in plan.classes.ids {
    class = program.class(id)
    writer.put_name(class.name)
    writer.put_number(class.field_count)
    writer.put_number(plan.tables[number].size)
    for method in plan.tables[number] { writer.put_number(plan.methods.number(method)) }
    if writer.out.size >= flush_size { writer.flush(add) }
  }

  for id in plan.methods.ids {
    writer.put_method(program, plan, id)
    if writer.out.size >= flush_size { writer.flush(add) }
  }

  writer.flush(add)
  writer.summary
}

fn Writer.flush<E>(edit self, add: fn([u8]) fails E) fails E {
  add(@out.contents())
  @summary.size += @out.size
  @out.clear()
}

inline fn Writer.put_method(edit self, program: Program, plan: Plan, id: MethodId) {
  method = program.method(id)
  @put_name(if method.owner is some(class) { program.class(class).name } else { "" })
  @put_name(method.name)

  body = program.body(id)
  body.each_part(part => match part {
    :code(start, size) => @out.put_short(body.bytes, start, size)
    :create(class) => @put_instruction(:create, plan.classes.number(class))
    :plain_call(callee) => @put_instruction(:call_plain, plan.methods.number(callee))
    :virtual_call(selector) => match plan.call(selector) {
      :missing => {
        @put_opcode(:call_missing)
        @summary.calls.missing += 1
      }
      :direct(callee) => {
        @put_instruction(:call_direct, plan.methods.number(callee))
        @summary.calls.direct += 1
      }
      :virtual(slot) => {
        @put_instruction(:call_virtual, slot)
        @summary.calls.virtual += 1
      }
    }
  })
}

fn Writer.put_name(edit self, name: Str) {
  if @names.get(name) is some(number) { return @put_number(number) }
  @names[name] = @names.size + 1
  @put_number(0)
  @put_number(name.size)
  @out.put(name)
}

inline fn Writer.put_instruction(edit self, opcode: Opcode, operand: u32) {
  @put_opcode(opcode)
  @put_number(operand)
}

inline fn Writer.put_opcode(edit self, opcode: Opcode) { @out.put_byte(u8(Int(opcode))) }
inline fn Writer.put_number(edit self, number: Size) { @out.put_number(u64(number)) }
