// Decides what goes into a download, and what each virtual call becomes.

import ./program { ClassId, MethodId, Program, Selector, Slot }

pub type Dispatch = missing | direct(MethodId) | virtual(Slot)
pub data KeptClass { id: ClassId, methods: List<MethodId> }

// The methods and classes are in the download's order, so the first method is the entry.
pub data Plan { methods: List<MethodId>, classes: List<KeptClass>, calls: Map<Selector, Dispatch> }

// Keeps everything, with full tables, as a baseline for sizes and behavior.
pub fn untrimmed(program: Program, entry: MethodId) -> Plan {
  var plan = Plan { methods: [entry], classes: [], calls: Map() }
  for number in 0..program.class_count() {
    id = ClassId(u32(number))
    class = program.class(id)
    if class.can_be_created() { plan.classes.push(KeptClass { id, methods: class.methods }) }
  }

  for number in 0..program.method_count() {
    id = MethodId(u32(number))
    method = program.method(id)
    if id != entry and not method.is_abstract { plan.methods.push(id) }
    for reference in method.body.references {
      if reference.use is :virtual_call(selector) { plan.calls[selector] = :virtual(selector.slot) }
    }
  }

  plan
}
