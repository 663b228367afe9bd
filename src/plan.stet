// Decides what goes into a download, and what each virtual call becomes.

import ./numbering { Numbering }
import ./program { ClassId, Method, MethodId, Program, Slot }
import ./reach { Reach, Targets }
import ./tables { Tables }
import ./uses { Uses }

pub type Dispatch = missing | direct(MethodId) | virtual(Slot)

// The methods and classes are in the download's order, so the first method is the entry.
pub type Plan {
  pub readonly methods: Numbering<MethodId>,
  pub readonly classes: Numbering<ClassId>,
  pub readonly tables: List<List<MethodId>>,  // in the order of the classes
  pub readonly uses: Uses,                    // of the methods, in order
  pub readonly dispatches: List<Dispatch>,    // for each use, though it's only for a virtual call
}

pub fn trimmed(program: Program, entry: MethodId) -> Plan {
  var found = reach.find(program, entry)
  layouts = lay_out(program, found)
  dispatches =
    List.filled_by(found.targets.size, i => dispatch(found.targets[i], () => layouts.call_slots[i]))

  var kept_tables = List<List<MethodId>>()
  for class in found.classes.ids {
    table = found.tables.of(program, class)
    slots = layouts.slots[layouts.classes.number(class)]
    kept_tables.push(slots.map(slot => found.tables.method(table, slot)))
  }

  Plan {
    methods: take found.methods,
    classes: take found.classes,
    tables: kept_tables,
    uses: take found.uses,
    dispatches,
  }
}

fn dispatch(targets: Targets, new_slot: fn() -> Slot) -> Dispatch {
  claim every method: MethodId { (result == :direct(method)) == (targets == :one(method)) }
  claim (result is :missing) == (targets is :nothing)

  match targets {
    :nothing => :missing
    :one(method) => :direct(method)
    :several => :virtual(new_slot())
  }
}

data Layouts {
  classes: Numbering<ClassId>,  // those that are created, or are above one that is
  slots: List<List<Slot>>,      // for each, the slots of its full table that it keeps, in order
  call_slots: List<Slot>,       // for each call that stays virtual, its place in those
}

// A call that stays virtual gets its slot in the class that it's made on, and not in the class that
// first declared the method. Every created class from there down is one that the call can reach, so
// no table has a hole. A class starts with its parent's layout, so a slot is the same all the way
// down.
fn lay_out(program: Program, found: Reach) -> Layouts {
  var classes = Numbering<ClassId>.new(program.class_count())
  for class in found.classes.ids {
    for ancestor in program.lineage(class) {
      if not classes.add(ancestor) { break }
    }
  }

  var calls_on = List<List<Size>>.filled(classes.ids.size, [])
  for position, targets in found.targets {
    if targets is not :several { continue }
    calls_on[classes.number(found.uses.all[position].selector().class)].push(position)
  }

  var slots = List<List<Slot>>.filled(classes.ids.size, [])
  var call_slots = List<Slot>.filled(found.targets.size, 0)
  var places = List<Slot?>()  // by full slot, and all none between one class and the next

  // In the order of their ids, parents come first.
  for id in classes.ids.sorted() {
    class = program.class(id)
    var layout: List<Slot> = if class.parent is some(parent) {
      copy slots[classes.number(parent)]
    } else {
      []
    }

    places.grow_to(class.slot_count, none)
    for place, slot in layout { places[slot] = u32(place) }
    for position in calls_on[classes.number(id)] {
      slot = found.uses.all[position].selector().slot
      call_slots[position] = places[slot] else u32(layout.size)
      if places[slot] is none { layout.push(slot) }  // No other call has this class and slot.
    }

    for slot in layout { places[slot] = none }
    slots[classes.number(id)] = layout
  }

  Layouts { classes, slots, call_slots }
}

// Keeps everything, with full tables, as a baseline for sizes and behavior.
pub fn untrimmed(program: Program, entry: MethodId) -> Plan {
  var plan = Plan {
    methods: Numbering.new(program.method_count()),
    classes: Numbering.new(program.class_count()),
    tables: [],
    dispatches: [],
    uses: Uses.new(program),
  }

  var full = Tables.new(program)
  for number in 0..program.class_count() {
    class = ClassId(u32(number))
    if not program.class(class).can_be_created() { continue }
    table = full.of(program, class)
    plan.classes.add(class)
    plan.tables.push(
      List.filled_by(program.class(class).slot_count, slot => full.method(table, u32(slot)))
    )
  }

  plan.methods.add(entry)
  for number in 0..program.method_count() {
    id = MethodId(u32(number))
    if not program.method(id).is_abstract() { plan.methods.add(id) }
  }

  plan.uses.read(program, plan.methods.ids.map(id => program.method(id)))
  plan.uses.finish()
  plan.dispatches = plan.uses.all.map(use => Dispatch.virtual(use.member))
  plan
}
