// What the writer's claims say that a download's bytes are. Nothing here is compiled.

part of writer

// All the bytes that were passed on, and what each class and method has in them.
pub spec data Written { bytes: List<u8>, classes: List<Entry>, methods: List<Entry> }

// The claims say nothing of how a class or a method is named, only of what follows that.
pub spec data Entry { names: List<u8>, rest: List<u8> }

spec fn joined(entries: [Entry]) -> [u8] { entries.flat_map(entry => entry.names + entry.rest) }

spec fn header(plan: Plan) -> [u8] {
  download.magic.bytes + encoding(plan.classes.ids.size) + encoding(plan.methods.ids.size)
}

spec fn with_sum(bytes: [u8]) -> [u8] { bytes + crc.crc32_of(0, bytes).le_bytes() }

spec fn method_number(plan: Plan, id: MethodId) -> [u8] {
  encoding(plan.methods.ids.find(id) else 0)
}

spec fn class_bytes(program: Program, plan: Plan, number: Int) -> [u8] {
  id = plan.classes.ids.get(number) else return []
  class = program.class_at(id) else return []
  table = plan.tables.get(number) else return []
  encoding(class.field_count)
    + encoding(table.size)
    + table.flat_map(method => method_number(plan, method))
}

spec fn method_bytes(program: Program, plan: Plan, number: Int) -> [u8] {
  id = plan.methods.ids.get(number) else return []
  filled(plan, program.packed(id), program.uses_of(plan.methods.ids[..number]).size)
}

// A packed body's code, with each gap filled as the plan decided for that gap's own use. `gap`
// counts those that came before it in the download.
spec fn filled(plan: Plan, bytes: [u8], gap: Int) -> [u8] {
  decreases bytes.size

  head = bytes.first() else return []
  code = bytes[1..min(1 + code_size(head), bytes.size)]
  use = first_gap(bytes) else return code
  position = plan.uses.gaps.get(gap) else return []
  if plan.uses.all.get(position) != use { return [] }
  code + instruction(plan, position) + filled(plan, after_run(bytes), gap + 1)
}

// The opcode and the operand that a use becomes.
spec fn instruction(plan: Plan, position: Int) -> [u8] {
  use = plan.uses.all.get(position) else return []
  match use.kind {
    :nothing => []
    :create => opcode_byte(:create) + encoding(plan.classes.ids.find(ClassId(use.id())) else 0)
    :plain_call => opcode_byte(:call_plain) + method_number(plan, MethodId(use.id()))
    :virtual_call => match (plan.dispatches.get(position) else Dispatch.missing) {
      :missing => opcode_byte(:call_missing)
      :direct(callee) => opcode_byte(:call_direct) + method_number(plan, callee)
      :virtual(slot) => opcode_byte(:call_virtual) + encoding(slot)
    }
  }
}

spec fn opcode_byte(code: Opcode) -> [u8] { [u8(Int(code))] }
