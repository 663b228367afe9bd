// What the classes' states hold, in terms of the classes and calls that have been added.

part of meetings

spec fn States.has_only_classes(
  self,
  program: Program,
  cells: [MethodId],
  classes: [ClassId],
) -> Bool {
  every id: ClassId {
    every table in @of(id).created_below {
      classes.has(table.class)
        and is_at_or_below(program, table.class, id)
        and table.is_right(program, cells)
    }
  }
}

spec fn States.has_class(self, id: ClassId, class: ClassId) -> Bool {
  any table in @of(id).created_below { table.class == class }
}

spec fn States.has_all_classes(self, program: Program, classes: [ClassId]) -> Bool {
  every class in classes {
    every id: ClassId {
      if is_at_or_below(program, class, id) { @has_class(id, class) }
    }
  }
}

spec fn Waiting.call(self, class: ClassId) -> VirtualCall {
  VirtualCall {
    use: Use { kind: :virtual_call, group: u32(class), member: @slot },
    position: @position,
  }
}

spec fn States.has_just_calls(self, program: Program, calls: [VirtualCall]) -> Bool {
  (every id: ClassId {
    every waiting in @of(id).calls {
      calls.has(waiting.call(id)) and waiting.slot < program.slot_count(id)
    }
  })
    and every call in calls {
      @of(ClassId(call.use.group)).calls
        .has(Waiting { slot: call.use.member, position: call.position })
    }
}
