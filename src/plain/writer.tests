// Writes the download that a plan describes. download.stet gives the format.
//
// Each instruction is written as one instruction, whatever it has become. That keeps the targets of
// jumps right, and keeps each failure in its place.

import crc
import cursor
import leb128
import ../download { Opcode }
import ./plan { Plan }
import ./program { ClassId, Method, MethodId, Program, Use }

type Writer {
  bytes: List<u8>,
  class_numbers: Map<ClassId, Size> = Map(),
  method_numbers: Map<MethodId, Size> = Map(),
  names: Map<Text, Size> = Map(),
}

pub fn write(program: Program, plan: Plan) -> List<u8> {
  var writer = Writer { bytes: copy download.magic.bytes }
  for number, class in plan.classes { writer.class_numbers[class.id] = number }
  for number, id in plan.methods { writer.method_numbers[id] = number }

  writer.put_number(plan.classes.size)
  writer.put_number(plan.methods.size)
  for kept in plan.classes {
    class = program.class(kept.id)
    writer.put_name(class.name)
    writer.put_number(class.field_count)
    writer.put_number(kept.methods.size)
    for id in kept.methods { writer.put_number(writer.method_numbers[id]) }
  }

  for id in plan.methods { writer.put_method(program, plan, program.method(id)) }
  sum = crc.crc32(0, writer.bytes)
  writer.bytes.put_le32(sum)
  take writer.bytes
}

fn Writer.put_method(edit self, program: Program, plan: Plan, method: Method) {
  body = method.body
  @put_name(if method.owner is some(class) { program.class(class).name } else { "" })
  @put_name(method.name)
  @put_number(method.parameters.size + Int(method.owner is not none))
  @put_number(body.local_count)
  @put_number(body.instruction_count)

  var copied = 0
  for reference in body.references {
    @bytes.extend(body.code[copied..reference.offset])
    copied = reference.offset
    @fill_gap(plan, reference.use)
  }

  @bytes.extend(body.code[copied..])
}

fn Writer.fill_gap(edit self, plan: Plan, use: Use) {
  match use {
    :create(class) => @put_instruction(:create, @class_numbers[class])
    :plain_call(method) => @put_instruction(:call_plain, @method_numbers[method])
    :virtual_call(selector) => match plan.calls[selector] {
      :missing => @put_opcode(:call_missing)
      :direct(method) => @put_instruction(:call_direct, @method_numbers[method])
      :virtual(slot) => @put_instruction(:call_virtual, slot)
    }
  }
}

fn Writer.put_name(edit self, name: Str) {
  if @names.get(name) is some(number) { return @put_number(number) }
  @names[name] = @names.size + 1
  @put_number(0)
  cursor.put_length_prefixed(edit @bytes, name)
}

fn Writer.put_instruction(edit self, opcode: Opcode, operand: Int) {
  @put_opcode(opcode)
  @put_number(operand)
}

fn Writer.put_opcode(edit self, opcode: Opcode) { @bytes.push(u8(Int(opcode))) }
fn Writer.put_number(edit self, number: Int) { leb128.put(edit @bytes, u64(number)) }
