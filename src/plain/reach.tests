// Finds the classes that a program creates and the methods that it can reach. This is known as
// rapid type analysis.
//
// Each set feeds the other. A reachable method may create a class, which gives new targets to the
// virtual calls that were found before it. It may also make a new virtual call, whose targets come
// from the classes that were found before that. So a selector and a created class below it meet
// exactly once, when the later of the two is found, and each method's references are read once.

import ./program { ClassId, MethodId, Program, Selector, Slot }

// The methods that a virtual call could run.
pub type Targets = nothing | one(MethodId) | several

// Two classes that inherit the same method count as one target.
fn Targets.including(self, method: MethodId) -> Targets {
  match self {
    :nothing => :one(method)
    :one(only) if only == method => self
    else => :several
  }
}

// Each list is in the order that its items were found, so the first method is the entry.
pub data Reach {
  methods: List<MethodId> = [],
  classes: List<ClassId> = [],
  calls: Map<Selector, Targets> = Map(),
}

// A call that has been found, with its position in `Reach.calls`.
data Waiting { slot: Slot, position: u32 }

// What's known so far of a class that's created or called on, or that's above one that's created.
data ClassState {
  is_created: Bool = false,
  created_below: List<ClassId> = [],  // this includes the class itself, if it's created
  calls: List<Waiting> = [],
}

type Search {
  program: read Program,
  found: Reach = Reach {},
  is_reached: List<Bool>,
  classes: List<ClassState>,
}

pub fn find(program: Program, entry: MethodId) -> Reach {
  var search = Search {
    program,
    is_reached: List.filled(program.method_count(), false),
    classes: List.filled(program.class_count(), ClassState {}),
  }

  search.add_method(entry)

  // The list of reached methods is also the queue of those that haven't been read yet.
  var next = 0
  while next < search.found.methods.size {
    id = search.found.methods[next]
    next += 1
    for reference in program.method(id).body.references {
      match reference.use {
        :create(class) => search.add_class(class)
        :plain_call(method) => search.add_method(method)
        :virtual_call(selector) => search.add_call(selector)
      }
    }
  }

  take search.found
}

fn Search.add_method(edit self, id: MethodId) {
  if not replace(edit @is_reached[Int(id)], true) { @found.methods.push(id) }
}

fn Search.add_class(edit self, id: ClassId) {
  if replace(edit @classes[Int(id)].is_created, true) { return }
  @found.classes.push(id)

  program = @program
  methods = program.class(id).methods
  for ancestor in program.lineage(id) {
    @classes[Int(ancestor)].created_below.push(id)
    for i in 0..@classes[Int(ancestor)].calls.size {
      call = @classes[Int(ancestor)].calls[i]
      @add_target(call.position, methods[call.slot])
    }
  }
}

fn Search.add_call(edit self, selector: Selector) {
  known = @found.calls.size
  position = @found.calls.position_or_insert(selector, :nothing)
  if position < known { return }

  class = Int(selector.class)
  @classes[class].calls.push(Waiting { slot: selector.slot, position: u32(position) })
  for i in 0..@classes[class].created_below.size {
    created = @classes[class].created_below[i]
    @add_target(position, @program.class(created).methods[selector.slot])
  }
}

fn Search.add_target(edit self, position: Int, method: MethodId) {
  edit targets = @found.calls.value_at(position)
  targets = targets.including(method)
  @add_method(method)
}
