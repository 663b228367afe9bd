// The spec's rules, in the terms that the claims use. Nothing here is compiled.
//
// They're about a program as the assembler leaves it: each class has a parent and its own methods,
// and a method has the slot of the one that it overrides.

import ./body { Use }
import ./program { ClassId, MethodId, Program, Slot }

// The method that an object of exactly this class runs: its own, or else the one that it inherits.
// The assembler only lets code ask for a slot that has one, so method 0 is just a filler.
pub spec fn target(program: Program, class: ClassId, slot: Slot) -> MethodId {
  decreases Int(class)

  if program.own_method(class, slot) is some(method) { return method }
  parent = program.parent_of(class) else return MethodId(0)
  target(program, parent, slot)
}

pub spec fn is_at_or_below(program: Program, class: ClassId, ancestor: ClassId) -> Bool {
  decreases Int(class)
  claim if result {
    ancestor <= class and program.slot_count(ancestor) <= program.slot_count(class)
  }

  class == ancestor
    or (program.parent_of(class) is some(parent) and is_at_or_below(program, parent, ancestor))
}

// The use is a virtual call, and an object of this class could be the one that it's made on.
pub spec fn can_receive(program: Program, class: ClassId, use: Use) -> Bool {
  use.kind is :virtual_call and is_at_or_below(program, class, ClassId(use.group))
}

pub proof fn parent_is_above(program: Program, class: ClassId, ancestor: ClassId) {
  require is_at_or_below(program, class, ancestor)
  claim if program.parent_of(ancestor) is some(parent) { is_at_or_below(program, class, parent) }
}
