// The spec's rules, in the terms that the claims use. Nothing here is compiled.
//
// They're about a program as the assembler leaves it: each class has a parent and its own methods,
// and a method has the slot of the one that it overrides.

import ./body { Use }
import ./program { ClassId, MethodId, Program, Slot }

// The method that an object of exactly this class runs: its own, or else the one that it inherits.
// The assembler only lets code ask for a slot that has one, so method 0 is just a filler.
pub spec fn target(program: Program, class: ClassId, slot: Slot) -> MethodId {
  decreases Int(class)

  if program.own_method(class, slot) is some(method) { return method }
  parent = program.parent_of(class) else return MethodId(0)
  target(program, parent, slot)
}

pub spec fn is_at_or_below(program: Program, class: ClassId, ancestor: ClassId) -> Bool {
  decreases Int(class)
  claim if result {
    ancestor <= class and program.slot_count(ancestor) <= program.slot_count(class)
  }

  class == ancestor
    or (program.parent_of(class) is some(parent) and is_at_or_below(program, parent, ancestor))
}

// The use is a virtual call, and an object of this class could be the one that it's made on.
pub spec fn can_receive(program: Program, class: ClassId, use: Use) -> Bool {
  use.kind is :virtual_call and is_at_or_below(program, class, ClassId(use.group))
}

pub proof fn parent_is_above(program: Program, class: ClassId, ancestor: ClassId) {
  require is_at_or_below(program, class, ancestor)
  claim if program.parent_of(ancestor) is some(parent) { is_at_or_below(program, class, parent) }
}

// These classes and methods have all that this use needs of them.
pub spec fn is_served(program: Program, classes: [ClassId], methods: [MethodId], use: Use) -> Bool {
  match use.kind {
    :nothing => true
    :create => classes.has(ClassId(use.id()))
    :plain_call => methods.has(MethodId(use.id()))
    :virtual_call => every class in classes {
      if can_receive(program, class, use) { methods.has(target(program, class, use.member)) }
    }
  }
}

// Rule 1. They have the entry, and all that their own code needs.
pub spec fn are_enough(
  program: Program,
  entry: MethodId,
  classes: [ClassId],
  methods: [MethodId],
) -> Bool {
  methods.has(entry)
    and every use in program.uses_of(methods) { is_served(program, classes, methods, use) }
}

// Rule 2. Any classes and methods that are enough include all of these.
pub spec fn are_needed(
  program: Program,
  entry: MethodId,
  classes: [ClassId],
  methods: [MethodId],
) -> Bool {
  every other_classes: List<ClassId> {
    every other_methods: List<MethodId> {
      if are_enough(program, entry, other_classes, other_methods) {
        (every class in classes { other_classes.has(class) })
          and every method in methods { other_methods.has(method) }
      }
    }
  }
}

// One of these classes would run this method for this use.
pub spec fn could_run(program: Program, classes: [ClassId], use: Use, method: MethodId) -> Bool {
  any class in classes {
    can_receive(program, class, use) and target(program, class, use.member) == method
  }
}

// Rule 3. This method could answer the call, and no other could.
pub spec fn is_only_target(
  program: Program,
  classes: [ClassId],
  use: Use,
  method: MethodId,
) -> Bool {
  could_run(program, classes, use, method) and every class in classes {
    if can_receive(program, class, use) { target(program, class, use.member) == method }
  }
}

pub spec fn has_no_target(program: Program, classes: [ClassId], use: Use) -> Bool {
  every class in classes { not can_receive(program, class, use) }
}

pub spec fn has_several_targets(program: Program, classes: [ClassId], use: Use) -> Bool {
  any a in classes {
    any b in classes {
      can_receive(program, a, use)
        and can_receive(program, b, use)
        and target(program, a, use.member) != target(program, b, use.member)
    }
  }
}
