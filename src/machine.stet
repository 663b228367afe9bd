// Runs a download, one instruction at a time.
//
// Every value is an Int. An object is its position in the heap plus 1, so 0 is the missing object,
// and that's what each local and field starts as. Objects are never freed.
//
// A download carries no types. The assembler has checked them, so one that misuses a value has been
// edited since, and given a new sum.

must not panic

part proofs/machine

import ./download { Call, Download, Operator }

const missing_object = 0

// How many methods and functions may be in progress, counting main. Only tests pass a smaller one.
pub type Depth = Int where 1 <= it <= usual_max_depth
pub const usual_max_depth = 1_000_000

pub table Cause  | message: Str {
  missing_object | "missing object"
  too_deep       | "calls too deep"
  damaged        | "damaged code"
}

// Why a program stopped, and where. A method's instructions are counted from 0.
pub data Fault { cause: Cause, method: Text, instruction: Int }

Fault is Shown {
  fn text(self) -> Text {
    "{@cause.message} in {@method}, at instruction {@instruction}"
  }
}

pub type Step = continued | printed(Int) | finished

// A caller's frame stays at its call until that returns.
type Frame { method: u32, instruction: Int, first_register: Int }
type Object { class: u32, first_field: Int }

pub type Machine {
  download: read Download,
  max_depth: Depth,
  frame: Frame,
  callers: List<Frame> = [],
  registers: List<Int>,
  objects: List<Object> = [],
  fields: List<Int> = [],
}
  claim @callers.size + 1 <= @max_depth
  claim @frame.is_in(@download) and @frame.end(@download) <= @registers.size
  claim are_waiting(@download, @callers, @frame.first_register)
  claim every object in @objects { object.fits(@download, @fields.size) }

pub fn Machine.new(download: Download, max_depth: Depth = usual_max_depth) -> Machine {
  Machine {
    download,
    max_depth,
    frame: Frame { method: 0, instruction: 0, first_register: 0 },
    registers: List.filled(download.methods[0].local_count, 0),
  }
}

spec fn Machine.next_call(self) -> Call? {
  method = try @download.methods.get(@frame.method)
  if method.code.get(@frame.instruction) is some(:call(call)) { call } else { none }
}

spec fn Machine.is_at_call_on_missing(self) -> Bool {
  call = @next_call() else return false
  call.callee is not :plain(_)
    and call.arguments.first() is some(object)
    and @registers.get(@frame.first_register + object) == missing_object
}

pub fn Machine.step(edit self) -> Step fails Fault {
  // Whatever a virtual call has become, a missing object fails there, and that place is reported.
  claim if (old self).is_at_call_on_missing() {
    fails fault
      and fault.cause == :missing_object
      and fault.method == (old @download).methods[old @frame.method].name
      and fault.instruction == old @frame.instruction
  }

  // Only a call that would pass the limit is too deep, and it's that call that is reported.
  claim if fails fault and fault.cause == :too_deep {
    old @callers.size + 1 == old @max_depth
      and (old self).next_call() is not none
      and fault.method == (old @download).methods[old @frame.method].name
      and fault.instruction == old @frame.instruction
  }

  claim @max_depth == old @max_depth

  @execute() catch cause {
    method = @download.methods[@frame.method].name
    fail Fault { cause, method, instruction: @frame.instruction }
  }
}

// An instruction that fails leaves the frame where it was.
fn Machine.execute(edit self) -> Step fails Cause {
  download = @download
  base = @frame.first_register
  var step = Step.continued, next = @frame.instruction + 1
  match download.methods[@frame.method].code[@frame.instruction] {
    :constant(to, value) => @registers[base + to] = value
    :move(to, source) => @registers[base + to] = @registers[base + source]
    :compute(operator, to, left, right) => {
      @registers[base + to] = compute(operator, @registers[base + left], @registers[base + right])
    }
    :create(class, to) => {
      @objects.push(Object { class, first_field: @fields.size })
      @fields.grow_by(download.classes[class].field_count, 0)
      @registers[base + to] = @objects.size
    }
    :get(to, object, field) => {
      @registers[base + to] = @fields[@find_field(@registers[base + object], field)]
    }
    :set(object, field, source) => {
      position = @find_field(@registers[base + object], field)
      @fields[position] = @registers[base + source]
    }
    :jump(target) => next = target
    :jump_if(condition, target) => if @registers[base + condition] != 0 { next = target }
    :print(source) => step = :printed(@registers[base + source])
    :return_value(source) => return @leave(@registers[base + source])
    :return_nothing => return @leave(0)
    :call(call) => {
      @enter(@find_target(call), call)
      next = 0
    }
  }

  @frame.instruction = next
  step
}

// The bytecode's arithmetic wraps at 64 bits.
fn compute(operator: Operator, left: Int, right: Int) -> Int {
  match operator {
    :add => left +% right
    :subtract => left -% right
    :multiply => left *% right
    :less => Int(left < right)
    :equal => Int(left == right)
  }
}

fn Machine.find_object(self, value: Int) -> Object fails Cause {
  if value == missing_object { fail Cause.missing_object }
  if not 1 <= value <= @objects.size { fail Cause.damaged }
  @objects[value - 1]
}

fn Machine.find_field(self, value: Int, field: u32) -> Int fails Cause {
  object = @find_object(value)
  if field >= @download.classes[object.class].field_count { fail Cause.damaged }
  object.first_field + field
}

fn Machine.receiver(self, call: Call) -> Int {
  proved require @next_call() == call and call.callee is not :plain(_)

  @registers[@frame.first_register + call.arguments[0]]
}

fn Machine.find_target(self, call: Call) -> u32 fails Cause {
  proved require @next_call() == call
  claim if succeeds { result < @download.methods.size }

  // Whatever a virtual call has become, a missing object stops it before any method is entered.
  claim if call.callee is not :plain(_) and @receiver(call) == missing_object {
    fails Cause.missing_object
  }

  if call.callee is :plain(method) { return method }
  object = @find_object(@receiver(call))
  match call.callee {
    :direct(method) => method
    :virtual(slot) => @download.classes[object.class].methods.get(slot) else fail Cause.damaged
    else => fail Cause.damaged
  }
}

fn Machine.enter(edit self, method: u32, call: Call) fails Cause {
  proved require @next_call() == call and method < @download.methods.size

  download = @download
  target = download.methods[method]
  if call.arguments.size != target.parameter_count { fail Cause.damaged }
  if @callers.size + 1 == @max_depth { fail Cause.too_deep }

  first_register = @registers.size
  for argument in call.arguments {
    @registers.push(@registers[@frame.first_register + argument])
  }

  @registers.grow_by(target.local_count, 0)
  @callers.push(@frame)
  @frame = Frame { method, instruction: 0, first_register }
}

fn Machine.leave(edit self, value: Int) -> Step {
  caller = @callers.pop() else return :finished
  @registers.truncate(@frame.first_register)
  download = @download
  :call(call) = download.methods[caller.method].code[caller.instruction]
    else panic("a caller waits at its call")
  if call.result is some(to) { @registers[caller.first_register + to] = value }
  @frame = Frame { ..caller, instruction: caller.instruction + 1 }
  :continued
}
