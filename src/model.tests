// Random programs, and a slow, plain account of how they run and what trimming should keep.
//
// This is written from the spec's words, and uses nothing of the assembler's or the pass's. It has
// no slots or tables: it finds a method by its name, going up from the object's class, and an
// object keeps its fields by their names.

import random { Rng }

pub type Type = int | object(class: Int)

// A routine has a few locals for numbers, and one for each class that it can name.
pub type Register = receiver | parameter(Int) | number(Int) | object(class: Int)

pub data Call { arguments: List<Register>, result: Register? }

pub type Step =
  | constant(to: Register, value: Int)
  | create(to: Register, class: Int)
  | move(to: Register, source: Register)
  | clear(Register)
  | get(to: Register, object: Register, field: Int)
  | set(object: Register, field: Int, source: Register)
  | print(Register)
  | call(object: Register, name: Int, Call)
  | call_super(name: Int, Call)
  | invoke(function: Int, Call)
  | skip_if(Register, count: Int)
  | skip(count: Int)
  | leave(Register?)

// The depth comes after these parameters. Methods that have the same name have the same signature.
pub data Signature { parameters: List<Type>, result: Type? }

// A method with no steps is abstract. A function has no owner.
pub data Routine { owner: Int?, name: Int, signature: Signature, steps: List<Step>? }

pub data Field { owner: Int, type: Type }

// The first classes and functions are the library's. The last function is the one that main
// invokes.
//
// `unused` is how many classes that nobody names come first, and how many methods that nobody calls
// the first real class has. They only make the ids and slots of the others large.
pub data World {
  parents: List<Int?>,
  library_classes: Int,
  fields: List<Field> = [],
  routines: List<Routine>,
  unused: Int = 0,
}

const name_count = 3
const function_count = 3
const library_functions = 1
const number_count = 3
const max_parameters = 6
const max_own_fields = 4

// Each routine takes a depth, and returns at once if that's 0, so every program ends.
const start_depth = 5
const first_step = 6  // four instructions see to the depth, and two print the routine's number

fn World.is_below(self, class: Int, ancestor: Int) -> Bool {
  class == ancestor or (@parents[class] is some(parent) and @is_below(parent, ancestor))
}

fn World.lookup(self, class: Int?, name: Int) -> Int? {
  owner = try class
  @routines.find_where(routine => routine.owner == owner and routine.name == name)
    else @lookup(@parents[owner], name)
}

fn World.target(self, class: Int?, name: Int) -> Int {
  @lookup(class, name) else panic("only a method that exists is called")
}

// The fields that a class declares or inherits.
fn World.fields_of(self, class: Int) -> List<Int> {
  List.filled_by(@fields.size, i => i).filter(i => @is_below(class, @fields[i].owner))
}

fn World.can_create(self, class: Int) -> Bool {
  List
    .filled_by(name_count, name => @lookup(class, name))
    .all(found => found is not some(i) or @routines[i].steps is not none)
}

fn World.function(self, name: Int) -> Int {
  @routines.find_where(routine => routine.owner is none and routine.name == name)
    else panic("only a function that exists is invoked")
}

fn Routine.type_of(self, register: Register) -> Type {
  match register {
    :receiver => :object(@owner else panic("only a method has self"))
    :parameter(i) => @signature.parameters[i]
    :number(_) => :int
    :object(class) => :object(class)
  }
}

fn Routine.class_of(self, register: Register) -> Int {
  :object(class) = @type_of(register) else panic("only an object's register has a class")
  class
}

fn Routine.parameters(self) -> List<Register> {
  List.filled_by(@signature.parameters.size, i => Register.parameter(i))
}

fn World.locals(self, routine: Routine) -> List<Register> {
  List.filled_by(number_count, i => Register.number(i))
    + List.filled_by(@visible_classes(routine), class => Register.object(class))
}

fn Type.local(self) -> Register {
  if self is :object(class) { :object(class) } else { :number(0) }
}

fn World.fits(self, given: Type, wanted: Type) -> Bool {
  if (given, wanted) is (:object(class), :object(ancestor)) {
    @is_below(class, ancestor)
  } else {
    given == wanted
  }
}

fn World.parent_for(self, routine: Routine) -> Int? { @parents[try routine.owner] }

fn World.is_in_library(self, routine: Routine) -> Bool {
  if routine.owner is some(class) {
    class < @library_classes
  } else {
    routine.name < library_functions
  }
}

fn World.visible_classes(self, routine: Routine) -> Int {
  if @is_in_library(routine) { @library_classes } else { @parents.size }
}

pub fn Routine.full_name(self) -> Text {
  if @owner is some(class) { "C{class}.m{@name}" } else { "f{@name}" }
}

// This has more methods than one batch, and its ids and slots lie on both sides of 256.
pub fn generate_large(seed: u64) -> World {
  var world = generate(seed, 60, 90)
  world.unused = 240 + Int(seed % 20)
  world
}

pub fn generate(seed: u64, min_classes: Int = 2, max_classes: Int = 9) -> World {
  var rng = random.new(seed)
  class_count = rng.between(min_classes, max_classes)
  var world = World { parents: [], library_classes: rng.between(1, class_count), routines: [] }
  signatures = List.filled_by(name_count, _ => draw_signature(edit rng, world.library_classes))
  for class in 0..class_count {
    world.parents.push(if class == 0 or rng.chance(0.1) { none } else { rng.below(class) })
    visible = if class < world.library_classes { world.library_classes } else { class_count }
    for _ in 0..rng.between(0, max_own_fields) {
      world.fields.push(Field { owner: class, type: draw_type(edit rng, visible) })
    }

    for name, signature in signatures {
      if rng.chance(0.5) { continue }
      steps: List<Step>? = if rng.chance(0.1) { none } else { [] }
      world.routines.push(Routine { owner: class, name, signature, steps })
    }
  }

  for name in 0..function_count {
    var signature = draw_signature(edit rng, world.library_classes)
    if name == function_count - 1 { signature.parameters = [] }
    world.routines.push(Routine { owner: none, name, signature, steps: [] })
  }

  for i in 0..world.routines.size {
    if world.routines[i].steps is none { continue }
    count = if i == world.routines.size - 1 { max(12, class_count) } else { rng.below(5) }
    var author = Author { world, routine: world.routines[i], rng }
    steps = author.body(count)
    rng = author.rng
    world.routines[i].steps = steps
  }

  world
}

fn draw_type(edit rng: Rng, class_count: Int) -> Type {
  if rng.chance(0.7) { :int } else { :object(rng.below(class_count)) }
}

fn draw_signature(edit rng: Rng, class_count: Int) -> Signature {
  count = rng.between(0, max_parameters)
  parameters = List.filled_by(count, _ => draw_type(edit rng, class_count))
  Signature {
    parameters,
    result: if rng.chance(0.2) { none } else { draw_type(edit rng, class_count) },
  }
}

// Draws one routine's steps, which are always well typed.
type Author { world: read World, routine: read Routine, rng: Rng }

fn Author.body(edit self, count: Int) -> List<Step> {
  var steps = @routine.parameters().flat_map(parameter => @show(parameter))
  for _ in 0..count { steps += @some_steps() }
  type = @routine.signature.result else return steps + [:leave(none)]
  result = @source(type)
  steps + @refill(result) + [:leave(result)]
}

// Returns a few steps, or none.
fn Author.some_steps(edit self) -> List<Step> {
  (world, routine) = (@world, @routine)
  class = @rng.below(world.visible_classes(routine))
  holder = @destination(:object(class))
  name = @rng.below(name_count)
  match @rng.below(14) {
    0..=4 => if world.can_create(class) {
      steps = [Step.create(holder, class)] + @set_fields(holder)
      return steps + if @rng.chance(0.7) { @call(holder, name) } else { [] }
    }
    5 => return [:move(holder, @source(:object(class)))]
    6 => return [:clear(holder)]
    7 | 8 => return @usually_guarded(holder, @call(holder, name))
    9 => if routine.owner is not none { return @call(:receiver, name) }
    10 => if world.lookup(world.parent_for(routine), name) is some(callee)
        and world.routines[callee].steps is not none {
      return @around_call(callee, call => :call_super(name, call))
    }
    11 | 12 => {
      object = @source(:object(class))
      return @usually_guarded(object, @set_fields(object) + @get_fields(object))
    }
    else => {
      function =
        @rng.below(if world.is_in_library(routine) { library_functions } else { function_count })
      return @around_call(world.function(function), call => :invoke(function, call))
    }
  }

  []
}

// Most uses pass over a missing object, so that programs get further.
fn Author.usually_guarded(edit self, object: Register, steps: [Step]) -> List<Step> {
  if @rng.chance(0.8) { unless_missing(object, steps) } else { copy steps }
}

// Some fields are left as they were.
fn Author.set_fields(edit self, object: Register) -> List<Step> {
  var steps = List<Step>()
  for field in @world.fields_of(@routine.class_of(object)) {
    if @rng.chance(0.4) { continue }
    source = @source(@world.fields[field].type)
    steps += @refill(source) + [:set(object, field, source)]
  }

  steps
}

// An object that's read goes to a register that fits, where a later call may use it.
fn Author.get_fields(edit self, object: Register) -> List<Step> {
  var steps = List<Step>()
  for field in @world.fields_of(@routine.class_of(object)) {
    to = @destination(@world.fields[field].type)
    steps += [Step.get(to, object, field)] + @show(to)
  }

  steps
}

fn unless_missing(object: Register, steps: [Step]) -> List<Step> {
  [Step.skip_if(object, 1), :skip(steps.size)] + steps
}

fn Author.call(edit self, object: Register, name: Int) -> List<Step> {
  callee = @world.lookup(@routine.class_of(object), name) else return []
  @around_call(callee, call => :call(object, name, call))
}

// The result's register usually has a value already, so it shows if a result of 0 isn't stored.
fn Author.around_call(edit self, callee: Int, step: fn(Call) -> Step) -> List<Step> {
  world = @world
  signature = world.routines[callee].signature
  arguments = signature.parameters.map(type => @source(type))
  result = if signature.result is some(type) and @rng.chance(0.8) {
    @destination(type)
  } else {
    none
  }

  results: List<Register> = if result is some(register) { [register] } else { [] }
  before = (arguments + results).flat_map(register => @refill(register))
  before + [step(Call { arguments, result })] + results.flat_map(register => @show(register))
}

// May give a register a new value.
fn Author.refill(edit self, register: Register) -> List<Step> {
  if register == :receiver or @rng.chance(0.3) { return [] }
  match @routine.type_of(register) {
    :int => [:constant(register, if @rng.chance(0.2) { 0 } else { @rng.between(-999, 999) })]
    :object(class) => if @world.can_create(class) { [:create(register, class)] } else { [] }
  }
}

// Prints a number. For an object that isn't missing, it prints something, and then its numbers.
fn Author.show(self, register: Register) -> List<Step> {
  :object(class) = @routine.type_of(register) else return [:print(register)]
  var steps: List<Step> = [:print(:number(0))]
  for field in @world.fields_of(class) {
    if @world.fields[field].type != :int { continue }
    steps.extend([:get(:number(0), register, field), :print(:number(0))])
  }

  unless_missing(register, steps)
}

// Draws a register whose value fits this type.
fn Author.source(edit self, type: Type) -> Register {
  (world, routine) = (@world, @routine)
  var all = routine.parameters() + world.locals(routine)
  if routine.owner is not none { all.push(:receiver) }
  @one_of(all.filter(register => world.fits(routine.type_of(register), type)))
}

// Draws a register that can be given a value of this type.
fn Author.destination(edit self, type: Type) -> Register {
  (world, routine) = (@world, @routine)
  all = routine.parameters() + world.locals(routine)
  @one_of(all.filter(register => world.fits(type, routine.type_of(register))))
}

fn Author.one_of(edit self, registers: [Register]) -> Register {
  registers[@rng.below(registers.size)]
}

// Returns the text of the library, and of the client.
pub fn World.texts(self) -> (Text, Text) {
  var texts = ["", "function main\nlocal depth:int\ndepth = const {start_depth}\n"]
  texts[1].add("invoke f{function_count - 1} depth\nreturn\n")
  for i in 0..@unused { texts[0].add("class Unused{i}\n") }
  for class, parent in @parents {
    edit text = texts[Int(class >= @library_classes)]
    text.add(
      if parent is some(above) { "class C{class} extends C{above}\n" } else { "class C{class}\n" }
    )
    if class == 0 {
      for i in 0..@unused { text.add("method unused{i}\nreturn\n") }
    }

    for i, field in @fields {
      if field.owner == class { text.add("field x{i}:{type_name(field.type)}\n") }
    }

    for i, routine in @routines {
      if routine.owner == class { text.add(@routine_text(i)) }
    }
  }

  for i, routine in @routines {
    if routine.owner is none {
      texts[Int(not @is_in_library(routine))].add(@routine_text(i))
    }
  }

  (texts[0], texts[1])
}

fn World.routine_text(self, number: Int) -> Text {
  routine = @routines[number]
  result = routine.signature.result
  var header = "{routine.name}{routine.declared(routine.parameters())} depth:int"
  if result is some(type) { header.add(" -> {type_name(type)}") }
  steps = routine.steps else return "abstract m{header}\n"
  """
    {if routine.owner is none { "function f" } else { "method m" }}{header}
    local n:int{routine.declared(@locals(routine))}
    jump_if depth go
    {step_text(:leave(result?.local()), 0)}
    go:
    n = const 1
    depth = subtract depth n
    n = const {number}
    print n
    {List.filled_by(steps.size, i => "s{i}:\n{step_text(steps[i], i + 1)}\n").join("")}
    """
}

fn Routine.declared(self, registers: [Register]) -> Text {
  registers.map(register => " {register}:{type_name(@type_of(register))}").join("")
}

fn type_name(type: Type) -> Text {
  if type is :object(class) { "C{class}" } else { "int" }
}

Register is Shown {
  fn text(self) -> Text {
    match self {
      :receiver => "self"
      :parameter(i) => "p{i}"
      :number(i) => "n{i}"
      :object(class) => "r{class}"
    }
  }
}

fn step_text(step: Step, next: Int) -> Text {
  match step {
    :constant(to, value) => "{to} = const {value}"
    :create(to, class) => "{to} = new C{class}"
    :move(to, source) => "{to} = move {source}"
    :clear(register) => "{register} = null"
    :get(to, object, field) => "{to} = get {object} x{field}"
    :set(object, field, source) => "set {object} x{field} {source}"
    :print(register) => "print {register}"
    :call(object, name, call) => call_text("call {object} m{name}", call)
    :call_super(name, call) => call_text("super m{name}", call)
    :invoke(function, call) => call_text("invoke f{function}", call)
    :skip_if(register, count) => "jump_if {register} s{next + count}"
    :skip(count) => "jump s{next + count}"
    :leave(some(register)) => "return {register}"
    :leave(none) => "return"
  }
}

fn call_text(callee: Str, call: Call) -> Text {
  text = "{callee}{call.arguments.map(register => " {register}").join("")} depth"
  if call.result is some(to) { "{to} = {text}" } else { text }
}

pub data Site { method: Text, instruction: Int }
pub type Stop = missing_object(Site) | too_deep(Site)
pub data Outcome { printed: List<Int>, stop: Stop? }

// `max_calls` is how many routines may be in progress, counting main.
pub fn World.run(self, max_calls: Int) -> Outcome {
  var run = Run { world: self, max_calls }, main = Frame { depth: start_depth }
  place = Site { method: "main", instruction: 1 }
  run.call(place, edit main, @routines.size - 1, :missing, Call {
    arguments: [],
    result: none,
  }) catch stop {
    return Outcome { printed: run.printed, stop }
  }

  Outcome { printed: run.printed, stop: none }
}

// An object is its position among the run's.
type Value = number(Int) | object(Int) | missing
type Object { class: Int, fields: Map<Int, Value> }

fn Type.initial(self) -> Value {
  if self == :int { :number(0) } else { :missing }
}

type Run {
  world: read World,
  max_calls: Int,
  in_progress: Int = 1,
  objects: List<Object> = [],
  printed: List<Int> = [],
}

// `depth` is what the routine passes on.
type Frame { depth: Int, values: Map<Register, Value> = Map() }

fn Frame.get(self, register: Register) -> Value {
  @values.get(register) else panic("only a register that's declared is read")
}

fn Frame.object(self, register: Register, place: Site) -> Int fails Stop {
  :object(position) = @get(register) else fail Stop.missing_object(place)
  position
}

fn Run.call(edit self, place: Site, edit caller: Frame, callee: Int, receiver: Value, call: Call)
    fails Stop {
  if @in_progress == @max_calls { fail Stop.too_deep(place) }
  world = @world
  routine = world.routines[callee]
  var frame = Frame { depth: caller.depth - 1 }
  frame.values[:receiver] = receiver
  for i, argument in call.arguments { frame.values[:parameter(i)] = caller.get(argument) }
  for local in world.locals(routine) { frame.values[local] = routine.type_of(local).initial() }

  @in_progress += 1
  returned = if caller.depth == 0 {
    routine.signature.result?.local()
  } else {
    @take_steps(callee, edit frame)
  }

  @in_progress -= 1
  if call.result is some(to) {
    caller.values[to] = frame.get(returned else panic("only a result that exists is stored"))
  }
}

// Returns the register that the routine returns.
fn Run.take_steps(edit self, number: Int, edit frame: Frame) -> Register? fails Stop {
  @printed.push(number)
  world = @world
  routine = world.routines[number]
  steps = routine.steps else panic("an abstract method never runs")
  var at = 0
  loop {
    place = Site { method: routine.full_name(), instruction: first_step + at }
    step = steps[at]
    at += 1
    match step {
      :constant(to, value) => frame.values[to] = :number(value)
      :create(to, class) => {
        frame.values[to] = :object(@objects.size)
        fields = Map.of(world.fields_of(class), i => (i, world.fields[i].type.initial()))
        @objects.push(Object { class, fields })
      }
      :move(to, source) => frame.values[to] = frame.get(source)
      :clear(register) => frame.values[register] = :missing
      :get(to, object, field) => {
        frame.values[to] = @objects[frame.object(object, place)].fields.get(field)
          else panic("only a field that the object has is read")
      }
      :set(object, field, source) => {
        @objects[frame.object(object, place)].fields[field] = frame.get(source)
      }
      :print(register) => {
        :number(value) = frame.get(register) else panic("only a number is printed")
        @printed.push(value)
      }
      :call(object, name, call) => {
        class = @objects[frame.object(object, place)].class
        @call(place, edit frame, world.target(class, name), frame.get(object), call)
      }
      :call_super(name, call) => {
        callee = world.target(world.parent_for(routine), name)
        @call(place, edit frame, callee, frame.get(:receiver), call)
      }
      :invoke(function, call) => @call(place, edit frame, world.function(function), :missing, call)
      :skip_if(register, count) => if frame.get(register) is not :missing | :number(0) {
        at += count
      }
      :skip(count) => at += count
      :leave(register) => return register
    }
  }
}

// A virtual call in a reachable routine, with the routine that each created class would run for it.
pub data CallSite { routine: Int, instruction: Int, targets: Map<Int, Int> }
pub data Needed { classes: Set<Int>, routines: Set<Int>, calls: List<CallSite> }

// Reads every reachable routine again and again, until neither set changes.
pub fn World.needed(self) -> Needed {
  var known = Needed { classes: Set(), routines: Set.of([@routines.size - 1]), calls: [] }
  loop {
    var next = Needed { ..known, calls: [] }
    for number in known.routines {
      routine = @routines[number]
      for at, step in routine.steps else panic("an abstract method is never a target") {
        match step {
          :create(_, class) => next.classes.add(class)
          :call(register, name, _) => {
            receivers =
              known.classes.keys().filter(class => @is_below(class, routine.class_of(register)))
            targets = Map.of(receivers, class => (class, @target(class, name)))
            next.routines.extend(targets.values())
            next.calls.push(CallSite { routine: number, instruction: first_step + at, targets })
          }
          :call_super(name, _) => next.routines.add(@target(@parent_for(routine), name))
          :invoke(function, _) => next.routines.add(@function(function))
          else => {}
        }
      }
    }

    if next.classes == known.classes and next.routines == known.routines { return next }
    known = next
  }
}
