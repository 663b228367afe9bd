// What's true at each step of the writer.

part of writer

spec fn Writer.has_written(
  self,
  program: Program,
  plan: Plan,
  front: [u8],
  entries: [Entry],
  count: Int,
) -> Bool {
  entries.size == count
    and count <= plan.methods.ids.size
    and @output() == front + joined(entries)
    and @gap_count == program.uses_of(plan.methods.ids[..count]).size
    and every number, method in entries { method.rest == method_bytes(program, plan, number) }
}

proof fn gaps_line_up(program: Program, ids: [MethodId], number: Int) {
  require 0 <= number < ids.size

  spec before = program.uses_of(ids[..number])
  spec own = uses_in(program.packed(ids[number]))
  claim program.uses_of(ids[..number + 1]) == before + own
  claim own.is_prefix_of(program.uses_of(ids)[before.size..])
}

spec fn is_filling(plan: Plan, position: Int, bytes: u64) -> Bool {
  bytes >> 56 <= 8 and unpacked(bytes, bytes >> 56) == instruction(plan, position)
}

spec fn are_fillings(plan: Plan, fillings: [u64]) -> Bool {
  every position, bytes in fillings { is_filling(plan, position, bytes) }
}
