// Decides what goes into a download, and what each virtual call becomes.

part proofs/plan

import ./body { Use }
import ./numbering { Numbering }
import ./program { ClassId, Method, MethodId, Program, Slot }
import ./reach { Reach, Targets }
import ./rules { can_receive, is_at_or_below, target }
import ./tables { Tables }
import ./uses { Uses }

pub type Dispatch = missing | direct(MethodId) | virtual(Slot)

// The methods and classes are in the download's order, so the first method is the entry.
pub type Plan {
  pub readonly methods: Numbering<MethodId>,
  pub readonly classes: Numbering<ClassId>,
  pub readonly tables: List<List<MethodId>>,  // in the order of the classes
  pub readonly uses: Uses,                    // of the methods, in order
  pub readonly dispatches: List<Dispatch>,    // for each use, though it's only for a virtual call
}

// The plan's uses are those of its methods' code, gap for gap.
pub spec fn Plan.is_of(self, program: Program) -> Bool {
  @uses.seen == program.uses_of(@methods.ids)
}

// A call is direct just when one method could answer it. If several could, its slot has the right
// one in every created class that could receive it.
spec fn Plan.is_dispatched(self, program: Program, use: Use, dispatch: Dispatch) -> Bool {
  match dispatch {
    :missing => rules.has_no_target(program, @classes.ids, use)
    :direct(method) => rules.is_only_target(program, @classes.ids, use, method)
    :virtual(slot) => rules.has_several_targets(program, @classes.ids, use)
      and every number, class in @classes.ids {
        if can_receive(program, class, use) {
          @tables.get(number) is some(table)
            and table.get(slot) == target(program, class, use.member)
        }
      }
  }
}

// Some call goes through this slot, and could be made on this class.
spec fn Plan.uses_slot(self, program: Program, class: ClassId, slot: Int) -> Bool {
  any position, use in @uses.all {
    can_receive(program, class, use)
      and @dispatches.get(position) is some(:virtual(used))
      and used == slot
  }
}

pub fn trimmed(program: Program, entry: MethodId) -> Plan {
  claim result.is_of(program) and result.methods.ids.first() == entry

  // Rule 1: it has every class and method that its code could need.
  claim rules.are_enough(program, entry, result.classes.ids, result.methods.ids)

  // Rule 2: it has no others, and no table entry that no call uses.
  claim rules.are_needed(program, entry, result.classes.ids, result.methods.ids)
  claim result.tables.size == result.classes.ids.size
    and every number, class in result.classes.ids {
      every slot in 0..result.tables[number].size { result.uses_slot(program, class, slot) }
    }

  // Rule 3, and the part of rule 4 that says that a call runs the method that it would have.
  claim result.dispatches.size == result.uses.all.size and every position, use in result.uses.all {
    result.is_dispatched(program, use, result.dispatches[position])
  }

  var found = reach.find(program, entry)
  layouts = lay_out(program, found)
  dispatches =
    List.filled_by(found.targets.size, i => dispatch(found.targets[i], () => layouts.call_slots[i]))

  prove every position, targets in found.targets {
    dispatches[position] == match targets {
      :nothing => Dispatch.missing
      :one(method) => :direct(method)
      :several => :virtual(layouts.call_slots[position])
    }
  }

  var kept_tables = List<List<MethodId>>()
  for done, class in found.classes.ids {
    invariant kept_tables.size == done and found.tables.are_right(program)
    invariant every number in 0..done {
      is_compacted(
        program,
        found.uses.all,
        found.targets,
        layouts.call_slots,
        found.classes.ids[number],
        kept_tables[number],
      )
    }

    table = found.tables.of(program, class)
    slots = layouts.slots[layouts.classes.number(class)]
    kept = slots.map(slot => found.tables.method(table, slot))
    kept_tables.push(kept)
  }

  Plan {
    methods: take found.methods,
    classes: take found.classes,
    tables: kept_tables,
    uses: take found.uses,
    dispatches,
  }
}

fn dispatch(targets: Targets, new_slot: fn() -> Slot) -> Dispatch {
  claim every method: MethodId { (result == :direct(method)) == (targets == :one(method)) }
  claim (result is :missing) == (targets is :nothing)

  match targets {
    :nothing => :missing
    :one(method) => :direct(method)
    :several => :virtual(new_slot())
  }
}

data Layouts {
  classes: Numbering<ClassId>,  // those that are created, or are above one that is
  slots: List<List<Slot>>,      // for each, the slots of its full table that it keeps, in order
  call_slots: List<Slot>,       // for each call that stays virtual, its place in those
}

// A call that stays virtual gets its slot in the class that it's made on, and not in the class that
// first declared the method. Every created class from there down is one that the call can reach, so
// no table has a hole. A class starts with its parent's layout, so a slot is the same all the way
// down.
fn lay_out(program: Program, found: Reach) -> Layouts {
  proved require found.is_tallied(program)
  claim result.slots.size == result.classes.ids.size
    and result.call_slots.size == found.targets.size
  claim every number, class in result.classes.ids {
    is_laid_out(
      program,
      found.uses.all,
      found.targets,
      result.call_slots,
      class,
      result.slots[number],
    )
  }

  var classes = Numbering<ClassId>.new(program.class_count())
  for class in found.classes.ids {
    for ancestor in program.lineage(class) {
      if not classes.add(ancestor) { break }
    }
  }

  calls_on = group_calls(found, classes)
  var slots = List<List<Slot>>.filled(classes.ids.size, [])
  var call_slots = List<Slot>.filled(found.targets.size, 0)
  var places = List<Slot?>()

  // In the order of their ids, parents come first.
  in_order = classes.ids.sorted()
  for done, id in in_order {
    invariant every number, class in classes.ids {
      if done == in_order.size or class < in_order[done] {
        is_laid_out(program, found.uses.all, found.targets, call_slots, class, slots[number])
      }
    }

    var layout: List<Slot> = if program.parent(id) is some(parent) {
      copy slots[classes.number(parent)]
    } else {
      []
    }

    spec (inherited, earlier) = (layout, call_slots)
    number = classes.number(id)
    places.grow_to(program.class(id).slot_count, none)
    place_calls(calls_on[number], found.uses.all, edit layout, edit call_slots, edit places)
    proof extends_parent(
      program,
      found.uses.all,
      found.targets,
      id,
      calls_on[number],
      inherited,
      earlier,
      layout,
      call_slots,
    )
    prove every n, class in classes.ids {
      if class < id {
        is_laid_out(program, found.uses.all, found.targets, call_slots, class, slots[n])
      }
    } by {
      if class < id {
        stays_laid_out(program, found.uses.all, found.targets, earlier, call_slots, class, slots[n])
      }
    }

    slots[number] = layout
  }

  Layouts { classes, slots, call_slots }
}

// For each class, the positions of the calls on it that stay virtual.
fn group_calls(found: Reach, classes: Numbering<ClassId>) -> List<List<Size>> {
  claim result.size == classes.ids.size and every number, class in classes.ids {
    are_calls_on(found.uses.all, found.targets, class, result[number])
  }

  var calls_on = List<List<Size>>.filled(classes.ids.size, [])
  for position, targets in found.targets {
    invariant calls_on.size == classes.ids.size and every number, class in classes.ids {
      are_calls_on(found.uses.all, found.targets[..position], class, calls_on[number])
    }

    if targets is not :several { continue }
    calls_on[classes.number(found.uses.all[position].selector().class)].push(position)
  }

  calls_on
}

// Finds each call's slot in the layout, or adds it. `places` is scratch space, by full slot.
inline fn place_calls(
  calls: [Size],
  all: [Use],
  edit layout: List<Slot>,
  edit call_slots: [Slot],
  edit places: [Slot?],
) {
  proved require every place in places { place is none }
  claim every place in places { place is none }
  claim are_placed(calls, all, old layout, old call_slots, layout, call_slots)

  for place, slot in layout { places[slot] = u32(place) }

  for done, position in calls {
    invariant are_places_in(places, layout)
    invariant every placed in calls[..done] {
      places.get(all[placed].member) == some(some(call_slots[placed]))
    }

    slot = all[position].selector().slot
    place = places[slot] else u32(layout.size)
    if places[slot] is none { layout.push(slot) }
    places[slot] = place
    call_slots[position] = place
  }

  for slot in layout { places[slot] = none }
}

// Keeps everything, with full tables, as a baseline for sizes and behavior.
pub fn untrimmed(program: Program, entry: MethodId) -> Plan {
  claim result.is_of(program)

  var plan = Plan {
    methods: Numbering.new(program.method_count()),
    classes: Numbering.new(program.class_count()),
    tables: [],
    dispatches: [],
    uses: Uses.new(program),
  }

  var full = Tables.new(program)
  for number in 0..program.class_count() {
    class = ClassId(u32(number))
    if not program.class(class).can_be_created() { continue }
    table = full.of(program, class)
    plan.classes.add(class)
    plan.tables.push(
      List.filled_by(program.class(class).slot_count, slot => full.method(table, u32(slot)))
    )
  }

  plan.methods.add(entry)
  for number in 0..program.method_count() {
    id = MethodId(u32(number))
    if not program.method(id).is_abstract() { plan.methods.add(id) }
  }

  methods = plan.methods.ids.map(id => program.method(id))
  proof uses.add_up(program, plan.methods.ids, 0, methods)
  plan.uses.read(program, methods)
  plan.uses.finish()
  plan.dispatches = plan.uses.all.map(use => Dispatch.virtual(use.member))
  plan
}
