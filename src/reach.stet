// Finds the classes that a program creates and the methods that it can reach. This is known as
// rapid type analysis.
//
// Each set feeds the other. A reachable method may create a class, which gives new targets to the
// virtual calls that were found before it. It may also make a new virtual call, whose targets come
// from the classes that were found before that. So a selector and a created class below it meet
// exactly once, when the later of the two is found, and each method's references are read once.

import ./body { Part }
import ./program { ClassId, Method, MethodId, Program, Selector, Slot, fetch_count }
import ./tables { Numbering, Rows, Tables }

// The methods that a virtual call could run.
pub type Targets = nothing | one(MethodId) | several

// Two classes that inherit the same method count as one target.
fn Targets.including(self, method: MethodId) -> Targets {
  tested claim result is not :nothing
  tested claim (result is :one(_)) == (self == :nothing or self == :one(method))
  tested claim if result is :one(only) { only == method }

  match self {
    :nothing => :one(method)
    :one(only) if only == method => self
    else => :several
  }
}

pub data Call { selector: Selector, targets: Targets }

// Everything is in the order that it was found, so the first method is the entry.
pub data Reach {
  methods: Numbering<MethodId>,
  classes: Numbering<ClassId>,
  calls: List<Call> = [],
  sites: List<u32> = [],  // for each virtual call in the methods' code, its position in `calls`
  tables: Tables,         // for the created classes
}

// A call that has been found, with its position in `Reach.calls`.
data Waiting { slot: Slot, position: u32 }

// What's known so far of a class that's created or called on, or that's above one that's created.
data ClassState {
  created_below: List<ClassId> = [],  // this includes the class itself, if it's created
  calls: List<Waiting> = [],
}

type Search {
  program: read Program,
  found: Reach,
  call_counts: Rows,  // each selector's position in `Reach.calls` plus 1, or else 0
  met: Numbering<ClassId>,
  states: List<ClassState> = [],  // in the order of `met`
}

pub fn find(program: Program, entry: MethodId) -> Reach {
  var search = Search {
    program,
    found: Reach {
      methods: Numbering.new(program.method_count()),
      classes: Numbering.new(program.class_count()),
      tables: Tables.new(program),
    },
    call_counts: Rows.new(program),
    met: Numbering.new(program.class_count()),
  }

  search.found.methods.add(entry)

  // The list of reached methods is also the queue of those that haven't been read yet.
  var next = 0, methods = List<Method>(), uses = List<Part>()
  while next < search.found.methods.ids.size {
    program.fetch(search.found.methods.ids[next..].first_items(fetch_count), edit methods)
    next += methods.size
    search.gather(methods, edit uses)
    for use in uses {
      match use {
        :code(_, _) => {}
        :create(class) => if search.found.classes.add(class) { search.add_class(class) }
        :plain_call(callee) => search.found.methods.add(callee)
        :virtual_call(selector) => search.add_site(selector)
      }
    }
  }

  take search.found
}

// Replaces `uses` with the methods' gaps, and starts to load the cells that their calls will need.
fn Search.gather(self, methods: [Method], edit uses: List<Part>) {
  uses.clear()
  for method in methods {
    method.body().each_part(part => {
      if part is :virtual_call(selector) {
        @call_counts.prefetch(selector)
        @found.tables.prefetch(selector)
      }

      if part is not :code(_, _) { uses.push(part) }
    })
  }
}

inline fn Search.add_site(edit self, selector: Selector) {
  if not @call_counts.has(selector.class) { @call_counts.add_zeros(@program, selector.class) }
  var count = @call_counts.cell(selector)
  if count == 0 {
    @add_call(selector)
    count = u32(@found.calls.size)
    @call_counts.cell(selector) = count
  }

  @found.sites.push(count - 1)
}

// Returns the position of the class's state.
inline fn Search.meet(edit self, class: ClassId) -> u32 {
  if @met.add(class) { @states.push(ClassState {}) }
  @met.number(class)
}

fn Search.add_class(edit self, class: ClassId) {
  program = @program
  @found.tables.add(program, class)
  for ancestor in program.lineage(class) {
    at = @meet(ancestor)
    edit state = @states[at]
    state.created_below.push(class)
    for call in state.calls {
      method = @found.tables.method(Selector { class, slot: call.slot })
      edit targets = @found.calls[call.position].targets
      targets = targets.including(method)
      @found.methods.add(method)
    }
  }
}

inline fn Search.add_call(edit self, selector: Selector) {
  at = @meet(selector.class)
  edit state = @states[at]
  state.calls.push(Waiting { slot: selector.slot, position: u32(@found.calls.size) })

  var targets = Targets.nothing
  for class in state.created_below {
    method = @found.tables.method(Selector { class, slot: selector.slot })
    if targets == :one(method) { continue }
    targets = targets.including(method)
    @found.methods.add(method)
  }

  @found.calls.push(Call { selector, targets })
}
