// Finds the classes that a program creates and the methods that it can reach. This is known as
// rapid type analysis.
//
// Each set feeds the other. A reachable method may create a class, which gives new targets to the
// virtual calls that were found before it. It may also make a new virtual call, whose targets come
// from the classes that were found before that. So a selector and a created class below it meet
// exactly once, when the later of the two is found, and each method's references are read once.

part proofs/reach

import ./body { Use }
import ./meetings { VirtualCall, Meetings, has_meeting }
import ./numbering { Numbering }
import ./program { ClassId, Method, MethodId, Program, fetch_count }
import ./rules { can_receive, could_run, has_several_targets, target }
import ./tables { Tables }
import ./uses { Uses }

// The methods that a virtual call could run.
pub type Targets = nothing | one(MethodId) | several

pub spec fn Targets.are_of(self, program: Program, classes: [ClassId], use: Use) -> Bool {
  match self {
    :nothing => rules.has_no_target(program, classes, use)
    :one(method) => rules.is_only_target(program, classes, use, method)
    :several => has_several_targets(program, classes, use)
  }
}

// Two classes that inherit the same method count as one target.
inline fn Targets.including(self, method: MethodId) -> Targets {
  claim result is not :nothing
  claim (result is :one(_)) == (self == :nothing or self == :one(method))
  claim if result is :one(only) { only == method }

  // This has no branch, since the answer is hard to predict.
  is_only = (self == :nothing) | (self == :one(method))
  if is_only { :one(method) } else { :several }
}

// Everything is in the order that it was found, so the first method is the entry.
pub data Reach {
  methods: Numbering<MethodId>,
  classes: Numbering<ClassId>,
  uses: Uses,
  targets: List<Targets> = [],  // for each use, though only a virtual call has any
  tables: Tables,
}

// Each use has the targets that the created classes give it.
pub spec fn Reach.is_tallied(self, program: Program) -> Bool {
  @targets.size == @uses.all.size and every position, use in @uses.all {
    @targets[position].are_of(program, @classes.ids, use) and program.has_slot_for(use)
  }
}

type Search { found: Reach, meetings: Meetings }

pub fn find(program: Program, entry: MethodId) -> Reach {
  claim rules.are_enough(program, entry, result.classes.ids, result.methods.ids)
  claim rules.are_needed(program, entry, result.classes.ids, result.methods.ids)
  claim result.methods.ids.first() == entry
    and result.uses.seen == program.uses_of(result.methods.ids)
  claim result.is_tallied(program) and result.tables.are_right(program)

  var search = Search {
    found: Reach {
      methods: Numbering.new(program.method_count()),
      classes: Numbering.new(program.class_count()),
      uses: Uses.new(program),
      tables: Tables.new(program),
    },
    meetings: Meetings.new(program),
  }

  search.found.methods.add(entry)

  // The list of reached methods is also the queue of those that haven't been read yet.
  var next = 0, methods = List<Method>()
  while next < search.found.methods.ids.size {
    invariant 0 <= next <= search.found.methods.ids.size
      and search.found.methods.ids.first() == entry
    invariant search.found.uses.seen == program.uses_of(search.found.methods.ids[..next])

    // Every use that's been read is served, and nothing needless has been added. So when there's
    // nothing left to read, both rules hold.
    invariant search.is_settled(program)
    invariant rules.are_needed(program, entry, search.found.classes.ids, search.found.methods.ids)

    spec (classes, ids) = (search.found.classes.ids, search.found.methods.ids)
    program.fetch(search.found.methods.ids[next..].first_items(fetch_count), edit methods)
    proof uses.add_up(program, ids, next, methods)
    next += methods.size
    search.read_methods(program, methods)
    proof stay_needed(
      program, entry, classes, ids, next, search.found.uses.all, search.found.classes.ids,
      search.found.methods.ids,
    )
  }

  proof settled_is_enough(search, program)
  search.found.uses.finish()
  take search.found
}

fn Search.read_methods(edit self, program: Program, methods: [Method]) {
  proved require @found.uses.fit(program) and @is_settled(program)
  claim @found.uses.fit(program) and @is_settled(program)
  claim @found.uses.seen == old @found.uses.seen + uses.uses_of(methods, program.settings())
  claim (old @found.methods.ids).is_prefix_of(@found.methods.ids)
  claim @adds_only_needed(program, old @found.classes.ids, old @found.methods.ids)

  first = @found.targets.size
  @found.uses.read(program, methods)
  @found.targets.grow_to(@found.uses.all.size, :nothing)
  for position in first..@found.uses.all.size {
    invariant @adds_only_needed(program, old @found.classes.ids, old @found.methods.ids)

    @follow(program, position)
    if @meetings.pending.size >= max_meetings {
      @add_targets(proof_only(program), proof_only(position + 1))
    }
  }

  @add_targets(proof_only(program), proof_only(@found.uses.all.size))
}

// More than this would push their own cells out of the cache.
const max_meetings = 256

inline fn Search.follow(edit self, program: Program, position: Size) {
  proved require @has_followed(program, position) and @found.uses.fit(program)
  claim @has_followed(program, position + 1)
    and (old @found.methods.ids).is_prefix_of(@found.methods.ids)
  claim @adds_only_needed(program, old @found.classes.ids, old @found.methods.ids)

  use = @found.uses.all[position]
  if use.kind is :virtual_call {
    @meetings.add_call(proof_only(program), @found.tables, VirtualCall {
      use,
      position: u32(position),
    })
  } else if use.kind is :plain_call and @found.methods.find(use.method()) is none {
    @add_targets(proof_only(program), proof_only(position))
    @found.methods.add(use.method())
  } else if use.kind is :create and @found.classes.add(use.class()) {
    @meetings.add_class(program, edit @found.tables, use.class())
  }
}

fn Search.add_targets(edit self, program: ProofOnly<Program>, done: ProofOnly<Int>) {
  proved require @has_followed(program, done)
  claim @has_followed(program, done) and @meetings.pending == []
  claim (old @found.methods.ids).is_prefix_of(@found.methods.ids)
  claim @adds_only_needed(program, old @found.classes.ids, old @found.methods.ids)

  edit found = @found
  for i, meeting in @meetings.pending {
    invariant found.targets.size == found.uses.all.size
      and are_possible(program, found.classes.ids, found.uses.all, found.targets)
    invariant are_counted(
      program,
      found.classes.ids,
      @meetings.calls,
      found.methods.ids,
      found.targets,
      @meetings.pending[i..],
    )

    method = found.tables.at(meeting.cell)
    prove method == target(program, meeting.class, meeting.use.member)
      and found.uses.all[meeting.position] == meeting.use
    spec (tallies, methods) = (found.targets, found.methods.ids)
    edit targets = found.targets[meeting.position]
    proof stays_possible(program, found.classes.ids, meeting.use, targets, meeting.class)
    targets = targets.including(method)
    found.methods.add(method)
    prove every position, before in tallies {
      every other: MethodId {
        if before.covers(other) { found.targets[position].covers(other) }
      }
    }

    prove every position: u32 {
      every class: ClassId {
        if has_meeting(@meetings.pending[i..], position, class) {
          (position == meeting.position and class == meeting.class)
            or has_meeting(@meetings.pending[i + 1..], position, class)
        }
      }
    }
  }

  @meetings.clear_pending()
}
