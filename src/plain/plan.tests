// Decides what goes into a download, and what each virtual call becomes.

import ./program { ClassId, MethodId, Program, Selector, Slot }
import ./reach { Reach, Targets }

pub type Dispatch = missing | direct(MethodId) | virtual(Slot)
pub data KeptClass { id: ClassId, methods: List<MethodId> }

// The methods and classes are in the download's order, so the first method is the entry.
pub data Plan { methods: List<MethodId>, classes: List<KeptClass>, calls: Map<Selector, Dispatch> }

pub fn trimmed(program: Program, entry: MethodId) -> Plan {
  var found = reach.find(program, entry)
  layouts = lay_out(program, found)

  var calls = Map<Selector, Dispatch>()
  for selector, targets in found.calls {
    calls[selector] = dispatch(targets, () => layouts[selector.class][selector.slot])
  }

  classes = found.classes.map(id => {
    full_table = program.class(id).methods
    KeptClass { id, methods: layouts[id].map((slot, _) => full_table[slot]) }
  })

  Plan { methods: take found.methods, classes, calls }
}

fn dispatch(targets: Targets, new_slot: fn() -> Slot) -> Dispatch {
  match targets {
    :nothing => :missing
    :one(method) => :direct(method)
    :several => :virtual(new_slot())
  }
}

// Maps each slot of a class's full table that's still used to its place in the compacted table. The
// entries are in the compacted table's order.
type Layout = Map<Slot, Slot>

// Returns the layout of each class that's created, or that's above one that is.
//
// A call that stays virtual gets its slot in the class that it's made on, and not in the class that
// first declared the method. Every created class from there down is one that the call can reach, so
// no table has a hole. A class starts with its parent's layout, so a slot is the same all the way
// down.
fn lay_out(program: Program, found: Reach) -> Map<ClassId, Layout> {
  var used_slots = Map<ClassId, List<Slot>>()
  for class in found.classes {
    for ancestor in program.lineage(class) {
      if used_slots.has(ancestor) { break }
      used_slots[ancestor] = []
    }
  }

  for selector, targets in found.calls {
    if targets is :several { used_slots[selector.class].push(selector.slot) }
  }

  // In the order of their ids, parents come first.
  var layouts = Map<ClassId, Layout>()
  for class in used_slots.keys().sorted() {
    var layout = if program.class(class).parent is some(parent) {
      layouts[parent]
    } else {
      Layout()
    }

    for slot in used_slots[class] {
      if not layout.has(slot) { layout[slot] = u32(layout.size) }
    }

    layouts[class] = layout
  }

  layouts
}

// Keeps everything, with full tables, as a baseline for sizes and behavior.
pub fn untrimmed(program: Program, entry: MethodId) -> Plan {
  var plan = Plan { methods: [entry], classes: [], calls: Map() }
  for number in 0..program.class_count() {
    id = ClassId(u32(number))
    class = program.class(id)
    if class.can_be_created() { plan.classes.push(KeptClass { id, methods: class.methods }) }
  }

  for number in 0..program.method_count() {
    id = MethodId(u32(number))
    method = program.method(id)
    if id != entry and not method.is_abstract { plan.methods.push(id) }
    for reference in method.body.references {
      if reference.use is :virtual_call(selector) { plan.calls[selector] = :virtual(selector.slot) }
    }
  }

  plan
}

// How many of the virtual calls in the kept methods have become each kind of call.
pub data CallCounts { direct: Size = 0, virtual: Size = 0, missing: Size = 0 }

pub fn Plan.count_calls(self, program: Program) -> CallCounts {
  var counts = CallCounts {}
  for id in @methods {
    for reference in program.method(id).body.references {
      :virtual_call(selector) = reference.use else continue
      match @calls[selector] {
        :missing => counts.missing += 1
        :direct(_) => counts.direct += 1
        :virtual(_) => counts.virtual += 1
      }
    }
  }

  counts
}
