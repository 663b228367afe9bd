// What it means that everything a download names exists.

part of download

spec fn names_what_exists(
  classes: [Class],
  methods: [Method],
  class_count: Int,
  method_count: Int,
) -> Bool {
  (every class in classes {
    every method in class.methods { method < method_count }
  }) and every method in methods { method.names_what_exists(class_count, method_count) }
}

pub spec fn Method.register_count(self) -> Int { @parameter_count + @local_count }

spec fn Method.names_what_exists(self, classes: Int, methods: Int) -> Bool {
  every instruction in @code {
    instruction.names_what_exists(classes, methods, @register_count(), @code.size)
  }
}

pub spec fn Instruction.names_what_exists(
  self,
  classes: Int,
  methods: Int,
  registers: Int,
  instructions: Int,
) -> Bool {
  match self {
    :constant(to, _) => to < registers
    :move(to, source) => to < registers and source < registers
    :compute(_, to, left, right) => to < registers and left < registers and right < registers
    :create(class, to) => class < classes and to < registers
    :get(to, object, _) => to < registers and object < registers
    :set(object, _, source) => object < registers and source < registers
    :jump(target) => target < instructions
    :jump_if(condition, target) => condition < registers and target < instructions
    :print(source) | :return_value(source) => source < registers
    :return_nothing => true
    :call(call) => call.names_what_exists(methods, registers)
  }
}

pub spec fn Call.names_what_exists(self, methods: Int, registers: Int) -> Bool {
  (@callee is not :plain(method) | :direct(method) or method < methods)
    and (@callee is :plain(_) or @arguments.size > 0)
    and (@result is not some(to) or to < registers)
    and every argument in @arguments { argument < registers }
}
