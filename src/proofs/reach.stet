// What's true at each step of the search.

part of reach

// The uses before `done` have been followed, though some of their targets may still be pending.
spec fn Search.has_followed(self, program: Program, done: Int) -> Bool {
  (classes, methods, all) = (@found.classes.ids, @found.methods.ids, @found.uses.all)
  0 <= done <= all.size
    and @found.targets.size == all.size
    and @found.tables.are_right(program)
    and @meetings.are_right(program, @found.tables.cells)
    and @meetings.classes == classes
    and (every call in @meetings.calls { call.position < done and all[call.position] == call.use })
    and (every position in 0..done {
      is_followed(classes, methods, @meetings.calls, all[position], position)
    })
    and are_possible(program, classes, all, @found.targets)
    and are_counted(program, classes, @meetings.calls, methods, @found.targets, @meetings.pending)
}

spec fn Search.is_settled(self, program: Program) -> Bool {
  @has_followed(program, @found.uses.all.size) and @meetings.pending == []
}

spec fn is_followed(
  classes: [ClassId],
  methods: [MethodId],
  calls: [VirtualCall],
  use: Use,
  position: Int,
) -> Bool {
  match use.kind {
    :nothing => true
    :create => classes.has(ClassId(use.id()))
    :plain_call => methods.has(MethodId(use.id()))
    :virtual_call =>
      0 <= position < 1 << 32 and calls.has(VirtualCall { use, position: u32(position) })
  }
}

// No tally has a target that it shouldn't.
spec fn are_possible(program: Program, classes: [ClassId], all: [Use], tallies: [Targets]) -> Bool {
  every position, tally in tallies {
    all.get(position) is some(use) and tally.is_possible(program, classes, use)
  }
}

spec fn Targets.is_possible(self, program: Program, classes: [ClassId], use: Use) -> Bool {
  match self {
    :nothing => true
    :one(method) => could_run(program, classes, use, method)
    :several => has_several_targets(program, classes, use)
  }
}

// Each target of each call is kept and is in that call's tally, or else it's pending.
spec fn are_counted(
  program: Program,
  classes: [ClassId],
  calls: [VirtualCall],
  methods: [MethodId],
  tallies: [Targets],
  pending: [meetings.Meeting],
) -> Bool {
  every call in calls {
    every class in classes {
      method = target(program, class, call.use.member)
      not can_receive(program, class, call.use)
        or (methods.has(method)
          and tallies.get(call.position) is some(tally)
          and tally.covers(method))
        or has_meeting(pending, call.position, class)
    }
  }
}

spec fn Targets.covers(self, method: MethodId) -> Bool { self == :one(method) or self == :several }

proof fn stays_possible(
  program: Program,
  classes: [ClassId],
  use: Use,
  tally: Targets,
  class: ClassId,
) {
  require tally.is_possible(program, classes, use),
    classes.has(class),
    can_receive(program, class, use)
  claim tally.including(target(program, class, use.member)).is_possible(program, classes, use)
}

proof fn settled_is_enough(search: Search, program: Program) {
  require search.is_settled(program), search.found.uses.fit(program)
  claim search.found.is_tallied(program)
  claim every use in search.found.uses.seen {
    rules.is_served(program, search.found.classes.ids, search.found.methods.ids, use)
  }

  prove every use in search.found.uses.all {
    rules.is_served(program, search.found.classes.ids, search.found.methods.ids, use)
  }

  prove every i, use in search.found.uses.seen {
    search.found.uses.all[search.found.uses.gaps[i]] == use
  }
}

spec fn Search.adds_only_needed(
  self,
  program: Program,
  classes: [ClassId],
  methods: [MethodId],
) -> Bool {
  are_forced(program, @found.uses.all, classes, methods, @found.classes.ids, @found.methods.ids)
}

// Whatever serves these uses, and has the first classes and methods, has the later ones too.
spec fn are_forced(
  program: Program,
  all: [Use],
  classes: [ClassId],
  methods: [MethodId],
  later_classes: [ClassId],
  later_methods: [MethodId],
) -> Bool {
  every other_classes: List<ClassId> {
    every other_methods: List<MethodId> {
      if serve_all(program, other_classes, other_methods, all)
          and are_within(classes, other_classes)
          and are_within(methods, other_methods) {
        are_within(later_classes, other_classes) and are_within(later_methods, other_methods)
      }
    }
  }
}

spec fn serve_all(program: Program, classes: [ClassId], methods: [MethodId], all: [Use]) -> Bool {
  every use in all { rules.is_served(program, classes, methods, use) }
}

spec fn are_within<T: Exact + Equal>(some_ids: [T], ids: [T]) -> Bool {
  every id in some_ids { ids.has(id) }
}

proof fn uses_within(program: Program, some_ids: [MethodId], ids: [MethodId]) {
  require are_within(some_ids, ids)
  claim are_within(program.uses_of(some_ids), program.uses_of(ids))
}

proof fn stay_needed(
  program: Program,
  entry: MethodId,
  classes: [ClassId],
  methods: [MethodId],
  read_count: Int,
  all: [Use],
  later_classes: [ClassId],
  later_methods: [MethodId],
) {
  require rules.are_needed(program, entry, classes, methods), 0 <= read_count <= methods.size
  require are_within(all, program.uses_of(methods[..read_count]))
  require are_forced(program, all, classes, methods, later_classes, later_methods)
  claim rules.are_needed(program, entry, later_classes, later_methods)

  prove every other_classes: List<ClassId> {
    every other_methods: List<MethodId> {
      if rules.are_enough(program, entry, other_classes, other_methods) {
        serve_all(program, other_classes, other_methods, all)
      }
    }
  } by {
    if rules.are_enough(program, entry, other_classes, other_methods) {
      uses_within(program, methods[..read_count], other_methods)
    }
  }
}
