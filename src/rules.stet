// The spec's rules, in the terms that the claims use. Nothing here is compiled.
//
// They're about a program as the assembler leaves it: each class has a parent and its own methods,
// and a method has the slot of the one that it overrides.

import ./program { ClassId, MethodId, Program, Slot }

// The method that an object of exactly this class runs: its own, or else the one that it inherits.
// The assembler only lets code ask for a slot that has one, so method 0 is just a filler.
pub spec fn target(program: Program, class: ClassId, slot: Slot) -> MethodId {
  decreases Int(class)

  if program.own_method(class, slot) is some(method) { return method }
  parent = program.parent_of(class) else return MethodId(0)
  target(program, parent, slot)
}
