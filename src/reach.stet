// Finds the classes that a program creates and the methods that it can reach. This is known as
// rapid type analysis.
//
// Each set feeds the other. A reachable method may create a class, which gives new targets to the
// virtual calls that were found before it. It may also make a new virtual call, whose targets come
// from the classes that were found before that. So a selector and a created class below it meet
// exactly once, when the later of the two is found, and each method's references are read once.

import ./meetings { Call, Meetings }
import ./numbering { Numbering }
import ./program { ClassId, Method, MethodId, Program, fetch_count }
import ./tables { Tables }
import ./uses { Uses }

// The methods that a virtual call could run.
pub type Targets = nothing | one(MethodId) | several

// Two classes that inherit the same method count as one target.
inline fn Targets.including(self, method: MethodId) -> Targets {
  claim result is not :nothing
  claim (result is :one(_)) == (self == :nothing or self == :one(method))
  claim if result is :one(only) { only == method }

  // This has no branch, since the answer is hard to predict.
  is_only = (self == :nothing) | (self == :one(method))
  if is_only { :one(method) } else { :several }
}

// Everything is in the order that it was found, so the first method is the entry.
pub data Reach {
  methods: Numbering<MethodId>,
  classes: Numbering<ClassId>,
  uses: Uses,
  targets: List<Targets> = [],  // for each use, though only a virtual call has any
  tables: Tables,
}

type Search { found: Reach, meetings: Meetings }

pub fn find(program: Program, entry: MethodId) -> Reach {
  var search = Search {
    found: Reach {
      methods: Numbering.new(program.method_count()),
      classes: Numbering.new(program.class_count()),
      uses: Uses.new(program),
      tables: Tables.new(program),
    },
    meetings: Meetings.new(program),
  }

  search.found.methods.add(entry)

  // The list of reached methods is also the queue of those that haven't been read yet.
  var next = 0, methods = List<Method>()
  while next < search.found.methods.ids.size {
    program.fetch(search.found.methods.ids[next..].first_items(fetch_count), edit methods)
    next += methods.size
    search.found.uses.read(program, methods)
    search.follow_new_uses(program)
  }

  search.found.uses.finish()
  take search.found
}

fn Search.follow_new_uses(edit self, program: Program) {
  first = @found.targets.size
  @found.targets.grow_to(@found.uses.all.size, :nothing)
  for position in first..@found.uses.all.size {
    use = @found.uses.all[position]
    if use.kind is :virtual_call {
      @meetings.add_call(proof_only(program), @found.tables, Call { use, position: u32(position) })
    } else if use.kind is :plain_call and @found.methods.find(use.method()) is none {
      @add_targets()
      @found.methods.add(use.method())
    } else if use.kind is :create and @found.classes.add(use.class()) {
      @meetings.add_class(program, edit @found.tables, use.class())
    }

    if @meetings.pending.size >= max_meetings { @add_targets() }
  }

  @add_targets()
}

// More than this would push their own cells out of the cache.
const max_meetings = 256

fn Search.add_targets(edit self) {
  edit found = @found
  for meeting in @meetings.pending {
    method = found.tables.at(meeting.cell)
    edit targets = found.targets[meeting.position]
    targets = targets.including(method)
    found.methods.add(method)
  }

  @meetings.clear_pending()
}
