// Random programs, and a slow, plain account of how they run and what trimming should keep.
//
// This is written from the spec's words, and uses nothing of the assembler's or the pass's. It has
// no slots or tables: it finds a method by its name, going up from the object's class.

import random { Rng }

// Register 0 is self, in a method. Register c + 1 has the type of class c.
pub type Step =
  | create(register: Int, class: Int)
  | move(to: Int, source: Int)
  | clear(register: Int)
  | call(register: Int, name: Int)
  | call_super(name: Int)
  | invoke(function: Int)
  | jump_if(register: Int, target: Int)
  | jump(target: Int)

// A method with no steps is abstract. A function has no owner.
pub data Routine { owner: Int?, name: Int, steps: List<Step>? }

// The first classes and functions are the library's. The last function is the one that main
// invokes.
//
// `unused` is how many classes that nobody names come first, and how many methods that nobody calls
// the first real class has. They only make the ids and slots of the others large.
pub data World {
  parents: List<Int?>,
  library_classes: Int,
  routines: List<Routine>,
  unused: Int = 0,
}

const name_count = 3
const function_count = 3
const library_functions = 1

// Each routine takes a depth, and returns at once if that's 0, so every program ends.
const start_depth = 5
const preamble = "jump_if depth go\nreturn\ngo:\nn = const 1\ndepth = subtract depth n\n"
const first_step = 6  // the preamble's four instructions, and two that print the routine's number

fn World.is_below(self, class: Int, ancestor: Int) -> Bool {
  class == ancestor or (@parents[class] is some(parent) and @is_below(parent, ancestor))
}

fn World.lookup(self, class: Int?, name: Int) -> Int? {
  owner = try class
  @routines.find_where(routine => routine.owner == owner and routine.name == name)
    else @lookup(@parents[owner], name)
}

fn World.target(self, class: Int?, name: Int) -> Int {
  @lookup(class, name) else panic("only a method that exists is called")
}

fn World.function(self, name: Int) -> Int {
  @routines.find_where(routine => routine.owner is none and routine.name == name)
    else panic("only a function that exists is invoked")
}

fn Routine.class_of(self, register: Int) -> Int {
  if register == 0 { @owner else panic("only a method has self") } else { register - 1 }
}

fn World.parent_for(self, routine: Routine) -> Int? { @parents[try routine.owner] }

fn World.is_in_library(self, routine: Routine) -> Bool {
  if routine.owner is some(class) {
    class < @library_classes
  } else {
    routine.name < library_functions
  }
}

fn World.visible_classes(self, routine: Routine) -> Int {
  if @is_in_library(routine) { @library_classes } else { @parents.size }
}

pub fn Routine.full_name(self) -> Text {
  if @owner is some(class) { "C{class}.m{@name}" } else { "f{@name}" }
}

// This has more methods than one batch, and its ids and slots lie on both sides of 256.
pub fn generate_large(seed: u64) -> World {
  var world = generate(seed, 60, 90)
  world.unused = 240 + Int(seed % 20)
  world
}

pub fn generate(seed: u64, min_classes: Int = 2, max_classes: Int = 9) -> World {
  var rng = random.new(seed)
  class_count = rng.between(min_classes, max_classes)
  var world = World { parents: [], library_classes: rng.between(1, class_count), routines: [] }
  for class in 0..class_count {
    world.parents.push(if class == 0 or rng.chance(0.1) { none } else { rng.below(class) })
    for name in 0..name_count {
      if rng.chance(0.5) { continue }
      world.routines.push(Routine {
        owner: class,
        name,
        steps: if rng.chance(0.1) { none } else { [] },
      })
    }
  }

  for name in 0..function_count {
    world.routines.push(Routine { owner: none, name, steps: [] })
  }

  for i in 0..world.routines.size {
    if world.routines[i].steps is none { continue }
    var steps = List<Step>()
    for _ in 0..if i == world.routines.size - 1 { max(12, class_count) } else { rng.below(5) } {
      add_steps(world, world.routines[i], edit rng, edit steps)
    }

    world.routines[i].steps = steps
  }

  world
}

// Adds a few steps that are well typed, or none.
fn add_steps(world: World, routine: Routine, edit rng: Rng, edit steps: List<Step>) {
  visible = world.visible_classes(routine)
  class = rng.below(visible)
  above = List.filled_by(visible, i => i).filter(ancestor => world.is_below(class, ancestor))
  holder = above[rng.below(above.size)] + 1
  name = rng.below(name_count)
  has_code = List
    .filled_by(name_count, n => world.lookup(class, n))
    .all(found => found is not some(i) or world.routines[i].steps is not none)
  can_call = world.lookup(holder - 1, name) is not none
  match rng.below(12) {
    0..=4 => if has_code {
      steps.push(:create(holder, class))
      if can_call and rng.chance(0.7) { steps.push(:call(holder, name)) }
    }
    5 => steps.push(:move(holder, if routine.owner == class { 0 } else { class + 1 }))
    6 => steps.push(:clear(holder))
    7 | 8 => if can_call {
      // Most calls pass over a missing object, so that programs get further.
      if rng.chance(0.8) {
        steps.extend([:jump_if(holder, steps.size + 2), :jump(steps.size + 3)])
      }

      steps.push(:call(holder, name))
    }
    9 => if world.lookup(routine.owner, name) is not none { steps.push(:call(0, name)) }
    10 => if world.lookup(world.parent_for(routine), name) is some(i)
        and world.routines[i].steps is not none {
      steps.push(:call_super(name))
    }
    else => {
      functions = if world.is_in_library(routine) { library_functions } else { function_count }
      steps.push(:invoke(rng.below(functions)))
    }
  }
}

// Returns the text of the library, and of the client.
pub fn World.texts(self) -> (Text, Text) {
  var texts = ["", "function main\nlocal depth:int\ndepth = const {start_depth}\n"]
  texts[1].add("invoke f{function_count - 1} depth\nreturn\n")
  for i in 0..@unused { texts[0].add("class Unused{i}\n") }
  for class, parent in @parents {
    edit text = texts[Int(class >= @library_classes)]
    text.add(
      if parent is some(above) { "class C{class} extends C{above}\n" } else { "class C{class}\n" }
    )
    if class == 0 {
      for i in 0..@unused { text.add("method unused{i}\nreturn\n") }
    }

    for i, routine in @routines {
      if routine.owner == class { text.add(@routine_text(i)) }
    }
  }

  for i, routine in @routines {
    if routine.owner is none {
      texts[Int(not @is_in_library(routine))].add(@routine_text(i))
    }
  }

  (texts[0], texts[1])
}

fn World.routine_text(self, number: Int) -> Text {
  routine = @routines[number]
  steps = routine.steps else return "abstract m{routine.name} depth:int\n"
  var text = if routine.owner is none { "function f" } else { "method m" }
  text.add("{routine.name} depth:int\nlocal n:int")
  for class in 0..@visible_classes(routine) { text.add(" {register_name(class + 1)}:C{class}") }
  text.add("\n{preamble}n = const {number}\nprint n\n")
  for i, step in steps { text.add("s{i}:\n{step_text(step)}\n") }
  text + "s{steps.size}:\nreturn\n"
}

fn register_name(register: Int) -> Text {
  if register == 0 { "self" } else { "r{register}" }
}

fn step_text(step: Step) -> Text {
  match step {
    :create(register, class) => "{register_name(register)} = new C{class}"
    :move(to, source) => "{register_name(to)} = move {register_name(source)}"
    :clear(register) => "{register_name(register)} = null"
    :call(register, name) => "call {register_name(register)} m{name} depth"
    :call_super(name) => "super m{name} depth"
    :invoke(function) => "invoke f{function} depth"
    :jump_if(register, target) => "jump_if {register_name(register)} s{target}"
    :jump(target) => "jump s{target}"
  }
}

pub data Place { method: Text, instruction: Int }
pub type Stop = missing_object(Place) | too_deep(Place)

// `max_calls` is how many routines may be in progress, counting main.
pub fn World.run(self, max_calls: Int, edit printed: List<Int>) fails Stop {
  var run = Run { world: self, max_calls }
  place = Place { method: "main", instruction: 1 }
  run.call(place, @routines.size - 1, none, start_depth, edit printed)
}

type Run { world: read World, max_calls: Int, in_progress: Int = 1 }

// An object is just its class.
fn Run.call(
  edit self,
  place: Place,
  number: Int,
  receiver: Int?,
  depth: Int,
  edit printed: List<Int>,
) fails Stop {
  if @in_progress == @max_calls { fail Stop.too_deep(place) }
  @in_progress += 1
  if depth > 0 { @take_steps(number, receiver, depth - 1, edit printed) }
  @in_progress -= 1
}

fn Run.take_steps(edit self, number: Int, receiver: Int?, depth: Int, edit printed: List<Int>)
    fails Stop {
  printed.push(number)
  world = @world
  routine = world.routines[number]
  steps = routine.steps else panic("an abstract method never runs")
  var registers = List<Int?>.filled(world.parents.size + 1, none), at = 0
  registers[0] = receiver
  while at < steps.size {
    place = Place { method: routine.full_name(), instruction: first_step + at }
    step = steps[at]
    at += 1
    match step {
      :create(register, class) => registers[register] = class
      :move(to, source) => registers[to] = registers[source]
      :clear(register) => registers[register] = none
      :call(register, name) => {
        class = registers[register] else fail Stop.missing_object(place)
        @call(place, world.target(class, name), class, depth, edit printed)
      }
      :call_super(name) => {
        @call(place, world.target(world.parent_for(routine), name), receiver, depth, edit printed)
      }
      :invoke(function) => @call(place, world.function(function), none, depth, edit printed)
      :jump_if(register, target) => if registers[register] is not none { at = target }
      :jump(target) => at = target
    }
  }
}

// A virtual call in a reachable routine, with the routine that each created class would run for it.
pub data CallSite { routine: Int, instruction: Int, targets: Map<Int, Int> }
pub data Needed { classes: Set<Int>, routines: Set<Int>, calls: List<CallSite> }

// Reads every reachable routine again and again, until neither set changes.
pub fn World.needed(self) -> Needed {
  var known = Needed { classes: Set(), routines: Set.of([@routines.size - 1]), calls: [] }
  loop {
    var next = Needed { ..known, calls: [] }
    for number in known.routines {
      routine = @routines[number]
      for at, step in routine.steps else panic("an abstract method is never a target") {
        match step {
          :create(_, class) => next.classes.add(class)
          :call(register, name) => {
            receivers =
              known.classes.keys().filter(class => @is_below(class, routine.class_of(register)))
            targets = Map.of(receivers, class => (class, @target(class, name)))
            next.routines.extend(targets.values())
            next.calls.push(CallSite { routine: number, instruction: first_step + at, targets })
          }
          :call_super(name) => next.routines.add(@target(@parent_for(routine), name))
          :invoke(function) => next.routines.add(@function(function))
          else => {}
        }
      }
    }

    if next.classes == known.classes and next.routines == known.routines { return next }
    known = next
  }
}
