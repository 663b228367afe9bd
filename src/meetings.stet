// Brings each virtual call together with each created class that could receive it, when the later
// of the two is found.

part proofs/meetings

import ./body { Use }
import ./program { ClassId, MethodId, Program, Slot }
import ./rules { can_receive, is_at_or_below, target }
import ./tables { Cell, Table, Tables }

// A virtual call, with its position among the uses.
pub data VirtualCall { use: Use, position: u32 }

// A call at this position has met a created class, whose table has its target in this cell. The
// targets are looked up afterward, in order, so that their cache misses overlap.
pub data Meeting { position: u32, cell: Cell, use: ProofOnly<Use>, class: ProofOnly<ClassId> }

data Waiting { slot: Slot, position: u32 }

// What's known so far of a class that's created or called on, or that's above one that's created.
data ClassState {
  created_below: List<Table> = [],  // this includes the class itself, if it's created
  calls: List<Waiting> = [],
}

type States {
  ordinals: List<u32>,  // by class, its position in `items` plus 1, or else 0
  items: List<ClassState> = [],
}
  claim every ordinal in @ordinals { ordinal <= @items.size }
  claim every i, a in @ordinals {
    every j, b in @ordinals { a != b or a == 0 or i == j }
  }

spec fn States.of(self, class: ClassId) -> ClassState {
  @items.get((@ordinals.get(Int(class)) else 0) - 1) else ClassState {}
}

// Returns the position of the class's state.
inline fn States.meet(edit self, class: ClassId) -> u32 {
  claim @ordinals.get(Int(class)) == result + 1
    and every id: ClassId { @of(id) == (old self).of(id) }

  if @ordinals[Int(class)] == 0 {
    @items.push(ClassState {})
    @ordinals[Int(class)] = u32(@items.size)
  }

  @ordinals[Int(class)] - 1
}

// Returns the position of the class's state, and so does `add_call`.
inline fn States.add_table(edit self, class: ClassId, table: Table) -> u32 {
  claim @items.get(result) == @of(class)
  claim every id: ClassId {
    before = (old self).of(id)
    @of(id).calls == before.calls
      and @of(id).created_below
        == if id == class { before.created_below + [table] } else { before.created_below }
  }

  at = @meet(class)
  @items[at].created_below.push(table)
  at
}

inline fn States.add_call(edit self, class: ClassId, call: Waiting) -> u32 {
  claim @items.get(result) == @of(class)
  claim every id: ClassId {
    before = (old self).of(id)
    @of(id).created_below == before.created_below
      and @of(id).calls == if id == class { before.calls + [call] } else { before.calls }
  }

  at = @meet(class)
  @items[at].calls.push(call)
  at
}

pub type Meetings {
  pub readonly pending: List<Meeting> = [],
  states: States,
  pub readonly classes: ProofOnly<List<ClassId>> = proof_only([]),  // all that have been added
  pub readonly calls: ProofOnly<List<VirtualCall>> = proof_only([]),
}

// The meeting is of a call and a class that could receive it, and its cell has their target.
pub spec fn Meeting.is_right(
  self,
  program: Program,
  cells: [MethodId],
  classes: [ClassId],
  calls: [VirtualCall],
) -> Bool {
  classes.has(@class)
    and calls.has(VirtualCall { use: @use, position: @position })
    and can_receive(program, @class, @use)
    and cells.get(Int(@cell)) == target(program, @class, @use.member)
}

pub spec fn has_meeting(meetings: [Meeting], position: Int, class: ClassId) -> Bool {
  any meeting in meetings { meeting.position == position and meeting.class == class }
}

pub spec fn Meetings.are_right(self, program: Program, cells: [MethodId]) -> Bool {
  (every meeting in @pending { meeting.is_right(program, cells, @classes, @calls) })
    and @states.has_only_classes(program, cells, @classes)
    and @states.has_all_classes(program, @classes)
    and @states.has_just_calls(program, @calls)
}

pub fn Meetings.new(program: Program) -> Meetings {
  claim result.pending == [] and result.classes == [] and result.calls == []
  claim every cells: List<MethodId> { result.are_right(program, cells) }

  Meetings { states: States { ordinals: List.filled(program.class_count(), 0) } }
}

pub fn Meetings.add_class(edit self, program: Program, edit tables: Tables, class: ClassId) {
  proved require tables.are_right(program) and @are_right(program, tables.cells)
  claim tables.are_right(program) and @are_right(program, tables.cells)
  claim @classes == old @classes + [class] and (old @pending).is_prefix_of(@pending)

  // The class meets each call that it could receive.
  claim every call in @calls {
    if can_receive(program, class, call.use) { has_meeting(@pending, call.position, class) }
  }

  table = tables.of(program, class)
  @classes = proof_only(@classes + [class])
  var above: ClassId? = class
  while above is some(ancestor) {
    invariant every meeting in @pending {
      meeting.is_right(program, tables.cells, @classes, @calls)
    }

    invariant @states.has_all_classes(program, old @classes)
    invariant @states.has_just_calls(program, @calls)
    invariant if above is some(next) { is_at_or_below(program, class, next) }
    invariant every id: ClassId {
      if is_at_or_below(program, class, id)
          and not (above is some(next) and is_at_or_below(program, next, id)) {
        @states.has_class(id, class) and every waiting in @states.of(id).calls {
          has_meeting(@pending, waiting.position, class)
        }
      }
    }

    at = @states.add_table(ancestor, table)
    for i, call in @states.items[at].calls {
      invariant every meeting in @pending {
        meeting.is_right(program, tables.cells, @classes, @calls)
      }

      invariant every k in 0..i {
        has_meeting(@pending, @states.of(ancestor).calls[k].position, class)
      }

      @pending.push(Meeting {
        position: call.position,
        cell: tables.fetch(table, call.slot),
        use: proof_only(call.call(ancestor).use),
        class: proof_only(class),
      })
    }

    above = program.parent(ancestor)
    proof rules.parent_is_above(program, class, ancestor)
  }
}

pub inline fn Meetings.add_call(
  edit self,
  program: ProofOnly<Program>,
  tables: Tables,
  call: VirtualCall,
) {
  proved require @are_right(program, tables.cells)
    and call.use.kind is :virtual_call
    and program.has_slot_for(call.use)
  claim @are_right(program, tables.cells)
  claim @calls == old @calls + [call] and (old @pending).is_prefix_of(@pending)

  // The call meets each class that could receive it.
  claim every class in @classes {
    if can_receive(program, class, call.use) { has_meeting(@pending, call.position, class) }
  }

  selector = call.use.selector()
  at = @states.add_call(selector.class, Waiting { slot: selector.slot, position: call.position })
  @calls = proof_only(@calls + [call])
  for table in @states.items[at].created_below {
    @pending.push(Meeting {
      position: call.position,
      cell: tables.fetch(table, selector.slot),
      use: proof_only(call.use),
      class: table.class,
    })
  }
}

pub inline fn Meetings.clear_pending(edit self) { @pending.clear() }
