// Why the compacted tables are right. `all` is the uses, and `tallies` has their targets.

part of plan

spec fn stays_virtual(
  program: Program,
  all: [Use],
  tallies: [Targets],
  position: Int,
  class: ClassId,
) -> Bool {
  tallies.get(position) == :several
    and all.get(position) is some(use)
    and can_receive(program, class, use)
}

// Some call that could be made on this class has each of these places.
spec fn are_used(
  program: Program,
  all: [Use],
  tallies: [Targets],
  call_slots: [Slot],
  class: ClassId,
  count: Int,
) -> Bool {
  every place in 0..count {
    any position, slot in call_slots {
      slot == place and stays_virtual(program, all, tallies, position, class)
    }
  }
}

// The layout has the full slot of each call that could be made on this class, at that call's place.
spec fn is_laid_out(
  program: Program,
  all: [Use],
  tallies: [Targets],
  call_slots: [Slot],
  class: ClassId,
  layout: [Slot],
) -> Bool {
  are_used(program, all, tallies, call_slots, class, layout.size)
    and every position, place in call_slots {
      if stays_virtual(program, all, tallies, position, class) {
        layout.get(place) == all[position].member
      }
    }
}

// The same, of the methods that are in those slots.
spec fn is_compacted(
  program: Program,
  all: [Use],
  tallies: [Targets],
  call_slots: [Slot],
  class: ClassId,
  table: [MethodId],
) -> Bool {
  are_used(program, all, tallies, call_slots, class, table.size)
    and every position, place in call_slots {
      if stays_virtual(program, all, tallies, position, class) {
        table.get(place) == target(program, class, all[position].member)
      }
    }
}

spec fn is_call_on(all: [Use], tallies: [Targets], position: Int, class: ClassId) -> Bool {
  tallies.get(position) == :several
    and all.get(position) is some(use)
    and ClassId(use.group) == class
}

spec fn are_calls_on(all: [Use], tallies: [Targets], class: ClassId, calls: [Size]) -> Bool {
  (every position in calls { is_call_on(all, tallies, position, class) })
    and every position in 0..tallies.size {
      if is_call_on(all, tallies, position, class) { calls.has(position) }
    }
}

spec fn are_places_in(places: [Slot?], layout: [Slot]) -> Bool {
  every slot, place in places {
    place is not some(at) or (at < layout.size and layout[at] == slot)
  }
}

// The layout has grown by just what these calls need, and no other call's place has changed.
spec fn are_placed(
  calls: [Size],
  all: [Use],
  inherited: [Slot],
  earlier: [Slot],
  layout: [Slot],
  call_slots: [Slot],
) -> Bool {
  inherited.is_prefix_of(layout)
    and call_slots.size == earlier.size
    and (every position in calls {
      position < all.size
        and position < call_slots.size
        and layout.get(call_slots[position]) == all[position].member
    })
    and (every position, place in call_slots { calls.has(position) or place == earlier[position] })
    and every place in inherited.size..layout.size {
      any position in calls { call_slots[position] == place }
    }
}

proof fn stays_laid_out(
  program: Program,
  all: [Use],
  tallies: [Targets],
  earlier: [Slot],
  call_slots: [Slot],
  class: ClassId,
  layout: [Slot],
) {
  require is_laid_out(program, all, tallies, earlier, class, layout),
    call_slots.size == earlier.size
  require every position, place in call_slots {
    if stays_virtual(program, all, tallies, position, class) { place == earlier[position] }
  }

  claim is_laid_out(program, all, tallies, call_slots, class, layout)
}

proof fn extends_parent(
  program: Program,
  all: [Use],
  tallies: [Targets],
  class: ClassId,
  calls: [Size],
  inherited: [Slot],
  earlier: [Slot],
  layout: [Slot],
  call_slots: [Slot],
) {
  require every position, use in all {
    if tallies.get(position) == :several { use.kind is :virtual_call }
  }

  require are_calls_on(all, tallies, class, calls),
    are_placed(calls, all, inherited, earlier, layout, call_slots)
  require if program.parent_of(class) is some(parent) {
    is_laid_out(program, all, tallies, earlier, parent, inherited)
  } else {
    inherited == []
  }

  claim is_laid_out(program, all, tallies, call_slots, class, layout)
}
