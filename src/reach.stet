// Finds the classes that a program creates and the methods that it can reach. This is known as
// rapid type analysis.
//
// Each set feeds the other. A reachable method may create a class, which gives new targets to the
// virtual calls that were found before it. It may also make a new virtual call, whose targets come
// from the classes that were found before that. So a selector and a created class below it meet
// exactly once, when the later of the two is found, and each method's references are read once.

import ./program { ClassId, MethodId, Program, Selector, Slot }
import ./tables { Numbering, Rows, Tables }

// The methods that a virtual call could run.
pub type Targets = nothing | one(MethodId) | several

// Two classes that inherit the same method count as one target.
fn Targets.including(self, method: MethodId) -> Targets {
  tested claim result is not :nothing
  tested claim (result is :one(_)) == (self == :nothing or self == :one(method))
  tested claim if result is :one(only) { only == method }

  match self {
    :nothing => :one(method)
    :one(only) if only == method => self
    else => :several
  }
}

pub data Call { selector: Selector, targets: Targets }

// Everything is in the order that it was found, so the first method is the entry.
pub data Reach {
  methods: Numbering<MethodId>,
  classes: Numbering<ClassId>,
  calls: List<Call> = [],
  call_counts: Rows,  // each selector's position in `calls` plus 1, or else 0
  tables: Tables,     // for the created classes
}

// A call that has been found, with its position in `Reach.calls`.
data Waiting { slot: Slot, position: u32 }

// What's known so far of a class that's created or called on, or that's above one that's created.
data ClassState {
  created_below: List<ClassId> = [],  // this includes the class itself, if it's created
  calls: List<Waiting> = [],
}

type Search {
  program: read Program,
  found: Reach,
  met: Numbering<ClassId>,
  states: List<ClassState> = [],  // in the order of `met`
}

pub fn find(program: Program, entry: MethodId) -> Reach {
  var search = Search {
    program,
    found: Reach {
      methods: Numbering.new(program.method_count()),
      classes: Numbering.new(program.class_count()),
      call_counts: Rows.new(program),
      tables: Tables.new(program),
    },
    met: Numbering.new(program.class_count()),
  }

  search.found.methods.add(entry)

  // The list of reached methods is also the queue of those that haven't been read yet.
  var next = 0
  while next < search.found.methods.ids.size {
    id = search.found.methods.ids[next]
    next += 1
    program.method(id).body().each_part(part => match part {
      :code(_, _) => {}
      :create(class) => if search.found.classes.add(class) { search.add_class(class) }
      :plain_call(method) => _ = search.found.methods.add(method)
      :virtual_call(selector) => if search.is_new(selector) { search.add_call(selector) }
    })
  }

  take search.found
}

inline fn Search.is_new(self, selector: Selector) -> Bool {
  not @found.call_counts.has(selector.class) or @found.call_counts.cell(selector) == 0
}

// Returns the position of the class's state.
inline fn Search.meet(edit self, class: ClassId) -> u32 {
  if @met.add(class) { @states.push(ClassState {}) }
  @met.number(class)
}

fn Search.add_class(edit self, class: ClassId) {
  program = @program
  @found.tables.add(program, class)
  for ancestor in program.lineage(class) {
    at = @meet(ancestor)
    edit state = @states[at]
    state.created_below.push(class)
    for call in state.calls {
      @found.add_target(call.position, Selector { class, slot: call.slot })
    }
  }
}

fn Search.add_call(edit self, selector: Selector) {
  position = u32(@found.calls.size)
  @found.calls.push(Call { selector, targets: :nothing })
  if not @found.call_counts.has(selector.class) {
    @found.call_counts.add_zeros(@program, selector.class)
  }

  @found.call_counts.cell(selector) = position + 1
  at = @meet(selector.class)
  edit state = @states[at]
  state.calls.push(Waiting { slot: selector.slot, position })
  for class in state.created_below {
    @found.add_target(position, Selector { class, slot: selector.slot })
  }
}

inline fn Reach.add_target(edit self, position: u32, receiver: Selector) {
  method = @tables.method(receiver)
  edit targets = @calls[position].targets
  targets = targets.including(method)
  @methods.add(method)
}
